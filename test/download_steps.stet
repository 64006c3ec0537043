// Steps for the scripts that ask for many downloads at once.
import tasks
import web
import ./filters
import ./steps { run_a_build, submit }

// Bo's team is busy, and has 15 large filters.
pub type Scene { pub bo: web.Client, pub busy: Text, ann: web.Client, quiet: Text }

pub fn Scene.new() -> Scene {
  (ann, bo) = (steps.sign_up("ann"), steps.sign_up("bo"))
  (quiet, busy, wide) = (steps.create_team(ann), steps.create_team(bo), filters.wide_filter())
  for i in 0..15 { submit(bo, busy, "{i}", wide) }
  steps.wait_for_scans(bo, busy)
  Scene { bo, busy, ann, quiet }
}

// Returns how many lines came, or none for a 503.
fn download(api: web.Client, team: Str, name: Str, result: Str) -> Int? {
  request = web.Request { max_body: 64 << 20, timeout: 1m }
  :response(reply) =
    api.send("/teams/{team}/filters/{name}/{result}", request) else panic("no whole reply came")
  if reply.status == 503 { return none }
  if reply.status != 200 { panic("{result} got {reply.status}") }
  reply.text().lines().size
}

// Bo fetches this result 48 times at once, from his first few filters, while Ann runs a build.
pub fn Scene.flood(self, filter_count: Size, result: Str, lines: Int) {
  (found, anns) = tasks.all(
    () => tasks.map_index(
      48,
      max_tasks: 48,
      i => download(@bo, @busy, "{i % filter_count}", result),
    ),
    () => {
      _ = tasks.sleep(500ms)
      run_a_build(@ann, @quiet)
      download(@ann, @quiet, "ci", "gaps.csv")
    },
  )

  if found.any(it => it is not none and it != lines) { panic("{result} wasn't whole") }
  if found.all(it => it is none) { panic("nobody got {result}") }
  if anns != 2 + 1 { panic("a small sheet was refused") }
}
