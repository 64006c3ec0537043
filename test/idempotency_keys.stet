// Sends the built server more idempotency keys than its memory could hold replies for.
import tasks
import web
import ./built_server { Server }
import ./steps { run_a_build }

// Renames the team's filter to its own name 100,000 times, with this many of the team's API keys.
fn flood(api: web.Client, key_count: Size) {
  team = steps.create_team(api)
  run_a_build(api, team)
  keys = List.filled_by(key_count, _ => steps.create_key(api, team))
  tasks.each_index(100_000, max_tasks: 64, i => {
    _ = keys[i % key_count].request("/teams/{team}/filters/ci/rename", web.Request {
      method: "POST",
      headers: [("idempotency-key", "rename-{i}")],
      body: :json(`{"name": "ci"}`),
    })
  })
}

fn main() {
  var server = Server(memory: "48M")
  (ann, bo) = (steps.sign_up("ann"), steps.sign_up("bo"))
  team = steps.create_team(ann)
  run_a_build(ann, team)
  for key_count in [4, 100] {
    flood(bo, key_count)
    run_a_build(ann, team)

    server.restart()
    run_a_build(ann, team)
  }

  server.stop()
}
