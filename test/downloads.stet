// Asks the built server for more of the costliest downloads than it can send at once.
import exec
import json
import tasks
import web
import ./steps { run_a_build, submit }

// It has 131,072 violations, and its rules make them as slow to find as they can be while there's
// still room for a repair.
fn costliest_policy() -> Text {
  tokens = List.filled_by(32, i => json.quote(`"`.repeat(62) + i.zero_pad(2)))
  rules = List.filled_by(4032, i => {
    "\{\"token\":{tokens[i % 32]},\"from\":{i / 32 * 2},\"to\":{i / 32 * 2},\"action\":\"allow\"}"
  })

  routines = List.filled_by(2048, i => "[{i},\"a\"]").join(",")
  table = tokens.map(token => "{token}:\{\"alternate_abi\":true,\"routines\":[{routines}]}")
  policy = `{"block":["a"],"waive":[]}`
  "\{\"default\":\"allow\",\"rules\":[{rules.join(",")}],\"table\":\{{table.join(",")}},\"policy\":{policy}}"
}

// Returns how many lines came, or none for a 503.
fn download(api: web.Client, team: Str, name: Str, result: Str) -> Int? {
  request = web.Request { max_body: 64 << 20, timeout: 1m }
  :response(reply) =
    api.send("/teams/{team}/filters/{name}/{result}", request) else panic("no whole reply came")
  if reply.status == 503 { return none }
  if reply.status != 200 { panic("{result} got {reply.status}") }
  reply.text().lines().size
}

// Fetches this result 48 times at once, from the team's first few filters.
fn flood(api: web.Client, team: Str, filter_count: Size, result: Str, lines: Int) {
  found = tasks.map_index(48, max_tasks: 48, i => download(api, team, "{i % filter_count}", result))
  if found.any(it => it is not none and it != lines) { panic("{result} wasn't whole") }
  if found.all(it => it is none) { panic("nobody got {result}") }
}

fn run_a_build_meanwhile(api: web.Client, team: Text) {
  _ = tasks.sleep(500ms)
  run_a_build(api, team)
  if download(api, team, "ci", "gaps.csv") != 2 + 1 { panic("a small sheet was refused") }
}

fn main() {
  server = steps.start([exec.EnvVar { name: "STET_MEMORY", value: "600M" }])
  (ann, bo) = (steps.sign_up("ann"), steps.sign_up("bo"))
  (quiet, busy, wide) = (steps.create_team(ann), steps.create_team(bo), steps.wide_filter())
  for i in 0..15 { submit(bo, busy, "{i}", wide) }
  steps.wait_for_scans(bo, busy)
  for _ in 0..3 {
    _ = tasks.all(
      () => flood(bo, busy, 15, "gaps.csv", 129_024 + 1),
      () => run_a_build_meanwhile(ann, quiet),
    )
  }

  submit(bo, busy, "0", costliest_policy())
  steps.wait_for_scans(bo, busy)
  results: List<(Text, Int)> = [("violations.csv", 131_072 + 1), ("repaired", 1), ("source", 1)]
  for (result, lines) in results {
    _ = tasks.all(() => flood(bo, busy, 1, result, lines), () => run_a_build_meanwhile(ann, quiet))
  }

  steps.stop(server)
}
