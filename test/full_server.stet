// Sends the built server more filters than its memory could hold, all inside the teams' quotas.
import exec
import web
import ./steps { submit, submit_if_room, wait_for_scans }

// The example in README.md.
const small_filter = `
  {
    "default": "allow",
    "rules": [{"token": "x86_64", "from": 59, "to": 59, "action": "deny"}],
    "table": {
      "x86_64": {"alternate_abi": true, "routines": [[0, "read"], [59, "execve"]]},
      "i386": {"alternate_abi": false, "routines": [[3, "read"], [11, "execve"]]}
    }
  }
  `

fn start() -> exec.Child {
  steps.start([exec.EnvVar { name: "STET_MEMORY", value: "600M" }])
}

fn stop(take server: exec.Child) {
  if exec.stop(server, :term, 30s) is not :exited(0) { panic("the server didn't stop cleanly") }
}

// Waits for the teams' scans, and returns each filter's number of gaps.
fn gap_counts(api: web.Client, teams: [Text]) -> List<Int> {
  teams.flat_map(team => {
    wait_for_scans(api, team)
    steps.summaries(api, team).filter_map(summary => summary.result?.gaps)
  })
}

fn run_a_build(api: web.Client, team: Text) {
  submit(api, team, "ci", small_filter)
  if gap_counts(api, [team]) != [2] { panic("the small filter's report is wrong") }
}

fn main() {
  var server = start()
  (ann, bo) = (steps.sign_up("ann"), steps.sign_up("bo"))
  (quiet, busy) = (steps.create_team(ann), List.filled_by(4, _ => steps.create_team(bo)))
  run_a_build(ann, quiet)

  filter = steps.filter_of_gaps()
  accepted =
    List.filled_by(60, i => submit_if_room(bo, busy[i / 15], "{i}", filter)).count(it => it)
  if accepted < 15 { panic("there wasn't room for one team's quota") }
  if gap_counts(bo, busy) != List.filled(accepted, 131_071) { panic("a report is wrong") }
  run_a_build(ann, quiet)

  stop(server)
  server = start()
  if busy.any(team => steps.count_pending(bo, team) > 0) { panic("a report was lost") }
  stop(server)
}
