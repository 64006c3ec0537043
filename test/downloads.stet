// Asks the built server for more of the largest downloads than it can send at once.
import exec
import tasks
import web
import ./steps { run_a_build, submit }

// Returns how many lines came, or none for a 503.
fn download(api: web.Client, path: Url) -> Int? {
  request = web.Request { max_body: 64 << 20, timeout: 1m }
  :response(reply) = api.send(path, request) else panic("no whole reply came")
  if reply.status == 503 { return none }
  if reply.status != 200 { panic("a download got {reply.status}") }
  reply.body.count(byte => byte == '\n')
}

// Fetches one of the results of the team's 15 filters, this many times at once.
fn flood(api: web.Client, team: Str, result: Str, count: Size, lines: Int) {
  found = tasks.map_index(count, max_tasks: count, i => {
    download(api, "/teams/{team}/filters/{i % 15}/{result}")
  })

  if found.any(it => it is not none and it != lines) { panic("{result} wasn't whole") }
  if found.all(it => it is none) { panic("nobody got {result}") }
}

fn run_a_build_meanwhile(api: web.Client, team: Text) {
  _ = tasks.sleep(500ms)
  run_a_build(api, team)
  if download(api, "/teams/{team}/filters/ci/gaps.csv") != 3 { panic("a small sheet was refused") }
}

fn main() {
  server = steps.start([exec.EnvVar { name: "STET_MEMORY", value: "600M" }])
  (ann, bo) = (steps.sign_up("ann"), steps.sign_up("bo"))
  (quiet, busy, wide) = (steps.create_team(ann), steps.create_team(bo), steps.wide_filter())
  for i in 0..15 { submit(bo, busy, "{i}", wide) }
  steps.wait_for_scans(bo, busy)

  for _ in 0..3 {
    _ = tasks.all(
      () => flood(bo, busy, "gaps.csv", 48, 129_024 + 1),
      () => run_a_build_meanwhile(ann, quiet),
    )
  }

  steps.stop(server)
}
