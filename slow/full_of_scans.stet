// Replaces a few small filters far faster than the built server can get to their scans. It can take
// over a minute, so the gate doesn't run it. README.md says how to.
import tasks
import web
import ../test/built_server { Server }
import ../test/filters { Architecture, filter_json, smallest_filter, table_of }
import ../test/steps { run_a_build, submit }

// It has one entry, and its scan tries 67 million calls.
fn slow_filter() -> Text {
  var table = table_of(List.filled_by(32, i => "{i}"), [])
  table["0"] = Architecture { routines: [(1_048_575, "a")] }
  filter_json([], table)
}

fn keep_the_workers_busy(api: web.Client) {
  (teams, filter) = (List.filled_by(20, _ => steps.create_team(api)), slow_filter())
  while not tasks.is_canceled() {
    for team in teams {
      if steps.count_pending(api, team) > 0 { continue }
      for name in ["a", "b", "c"] { submit(api, team, name, filter) }
    }

    _ = tasks.sleep(100ms)
  }
}

// Each of the account's teams sends as many as it may have waiting, and then deletes its filter.
fn flood(api: web.Client) {
  for _ in 0..20 {
    team = steps.create_team(api)
    for _ in 0..500 { submit(api, team, "ci", smallest_filter) }
    steps.delete(api, team, "ci")
  }
}

fn main() {
  server = Server(memory: "48M")
  (ann, bo) = (steps.sign_up("ann"), steps.sign_up("bo"))
  (team, others) = (steps.create_team(ann), List.filled_by(20, i => steps.sign_up("cy-{i}")))
  run_a_build(ann, team)

  tasks.cancel_when(
    () => {
      tasks.each_index(others.size, i => flood(others[i]))
      run_a_build(ann, team)
    },
    () => keep_the_workers_busy(bo) catch e {
      if not tasks.is_canceled() { panic("a slow filter was refused: {e}") }
    },
  )

  server.stop()
}
