// Runs the largest filter through the built server, for what a simulation can't show: real time and
// memory limits, and a real kill in the middle of a scan.
import tasks
import web
import ./built_server { Server }
import ./filters { Architecture, deny, filter_json, long_tokens, smallest_filter }
import ./steps { Counts, PolicyResult, ScanResult, submit, wait_for_scans }

const token_count = 32
const routines_per_token = 2048
const backlog = 8

// Every call reaches one routine, and the rules deny just two calls that reach it, so this has
// nearly as many gaps as a filter can. The rules also split one token's numbers into 8,192 runs.
fn largest_filter() -> Text {
  tokens = long_tokens(token_count)
  rules = List.filled_by(4096, i => {
    number = if i == 0 { 511 } else if i == 1 { 1023 } else { i * 256 }
    deny(tokens[0], number, number)
  })

  routines = List.filled_by(routines_per_token, i => (i * 512 + 511, Text("a_routine")))
  filter_json(rules, Map.of(tokens, token => (token, Architecture { routines })))
}

fn repair_the_largest_policy(api: web.Client) {
  team = steps.create_team(api)
  submit(api, team, "ci", filters.largest_policy())
  if policy_result(api, team) != PolicyResult { verdict: "fail", unwaived: 129_024, waived: 2048 } {
    panic("the verdict is wrong")
  }

  sheet = api.request("/teams/{team}/filters/ci/violations.csv", web.Request { max_body: 64 << 20 })
  if sheet.text().lines().size != 131_072 + 1 { panic("the sheet lacks some violations") }

  submit(api, team, "ci", api.get("/teams/{team}/filters/ci/repaired").text())
  if policy_result(api, team) != PolicyResult { verdict: "pass", unwaived: 0, waived: 2048 } {
    panic("the repair doesn't pass")
  }
}

// Waits for the scan of the team's only filter.
fn policy_result(api: web.Client, team: Str) -> PolicyResult? {
  wait_for_scans(api, team)
  steps.summaries(api, team)[0].result?.policy
}

fn main() {
  var server = Server()
  api = steps.sign_up("ann")
  (busy, quiet) = (steps.create_team(api), steps.create_team(api))

  largest = largest_filter()
  tasks.each_index(backlog, i => submit(api, busy, "{i}", largest))
  submit(api, quiet, "small", smallest_filter)
  wait_for_scans(api, quiet)
  if steps.count_pending(api, busy) == 0 { panic("one team waited for all of another's scans") }
  for i in 0..backlog { steps.rename(api, busy, "{i}", "renamed-{i}") }

  server.kill_and_restart()
  wait_for_scans(api, busy)
  steps.rename(api, busy, "renamed-0", "0")

  gaps = token_count * routines_per_token * 2 - 2
  expected = ScanResult {
    gaps,
    calls: Counts { allowed: (token_count << 21) - 4096, denied: 4096 },
  }

  summaries = steps.summaries(api, busy)
  if summaries.count(it => it.result == expected) != backlog { panic("a report is wrong") }

  sheet = api.request("/teams/{busy}/filters/0/gaps.csv", web.Request { max_body: 64 << 20 })
  if sheet.text().lines().size != gaps + 1 { panic("the sheet lacks some gaps") }
  if api.get("/teams/{busy}/filters/0/source").text().trim() != largest {
    panic("the filter has changed")
  }

  repair_the_largest_policy(api)
  server.stop()
}
