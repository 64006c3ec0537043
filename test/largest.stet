// Runs the largest filter through the built server, for what a simulation can't show: real time and
// memory limits, and a real kill in the middle of a scan.
import exec
import json { Json }
import settings
import tasks
import web

const token_count = 32
const routines_per_token = 2048
const backlog = 8

fn token(index: Int) -> Text { "{index}".pad_start(64, 't') }

// Every call reaches one routine, and the rules deny just two calls that reach it, so this has
// nearly as many gaps as a filter can. The rules also split one token's numbers into 8,192 runs.
fn largest_filter() -> Text {
  rules = List.filled_by(4096, i => {
    number = if i == 0 { 511 } else if i == 1 { 1023 } else { i * 256 }
    json.object()
      .put("token", token(0))
      .put("from", number)
      .put("to", number)
      .put("action", "deny")
      .finish()
  })

  routines = List.filled_by(routines_per_token, i => "[{i * 512 + 511},\"a_routine\"]").join(",")
  table = List.filled_by(token_count, i => {
    "\"{token(i)}\":\{\"alternate_abi\":true,\"routines\":[{routines}]}"
  })

  "\{\"default\":\"allow\",\"rules\":[{rules.join(",")}],\"table\":\{{table.join(",")}}}"
}

const smallest_filter =
  `{"default":"deny","rules":[],"table":{"a":{"alternate_abi":true,"routines":[]}}}`

data Joined is Json { token: Text }
data Team is Json { id: Text }
data Counts { allowed: Int, denied: Int }
data ScanResult { gaps: Int, calls: Counts }
data Summary is Json { result: ScanResult? }
data Summaries is Json { filters: List<Summary> }

fn start() -> exec.Child {
  program = settings.program("PROGRAM") else panic("PROGRAM isn't set")
  options = exec.Start { output: :pipe, error: :inherit, overrides: exec.any_environment() }
  :started(server) = exec.start(program, options) else panic("the server didn't start")
  if Exec.stream(server, :output)?.next() is none { panic("the server didn't start") }
  server
}

fn submit(api: web.Client, team: Str, name: Str, filter: Str) {
  _ = api.request("/teams/{team}/filters/{name}", web.Request {
    method: "PUT",
    body: :bytes("application/json", filter.bytes),
  })
}

fn count_pending(api: web.Client, team: Str) -> Int {
  api.get_json<Summaries>("/teams/{team}/filters").filters.count(it => it.result is none)
}

fn wait_for_scans(api: web.Client, team: Str) {
  for _ in 0..6000 {
    if count_pending(api, team) == 0 { return }
    _ = tasks.sleep(20ms)
  }

  panic("the scans didn't finish")
}

fn main() {
  url = settings.url("URL") else panic("URL isn't set")
  var api = web.Client { site: web.site(url) }, server = start()
  joined = api.post_json<Joined>("/join", `{"name": "ann", "password": "a long password"}`)
  api.auth = web.bearer_from_secret(copy joined.token, url)
  busy = api.post_json<Team>("/teams", `{"name": "Busy"}`).id
  quiet = api.post_json<Team>("/teams", `{"name": "Quiet"}`).id

  largest = largest_filter()
  tasks.each_index(backlog, i => submit(api, busy, "{i}", largest))
  submit(api, quiet, "small", smallest_filter)
  wait_for_scans(api, quiet)
  if count_pending(api, busy) == 0 { panic("one team waited for all of another's scans") }

  _ = exec.stop(server, :kill, 0s)
  server = start()
  wait_for_scans(api, busy)

  gaps = token_count * routines_per_token * 2 - 2
  expected = ScanResult {
    gaps,
    calls: Counts { allowed: (token_count << 21) - 4096, denied: 4096 },
  }

  summaries = api.get_json<Summaries>("/teams/{busy}/filters").filters
  if summaries.count(it => it.result == expected) != backlog { panic("a report is wrong") }

  sheet = api.request("/teams/{busy}/filters/0/gaps.csv", web.Request { max_body: 64 << 20 })
  if sheet.text().lines().size != gaps + 1 { panic("the sheet lacks some gaps") }
  if api.get("/teams/{busy}/filters/0/source").text().trim() != largest {
    panic("the filter has changed")
  }

  if exec.stop(server, :term, 30s) is not :exited(0) { panic("the server didn't stop cleanly") }
}
