// Fills the built server with the costliest policies, and restarts it.
import tasks
import web
import ./built_server { Server }
import ./filters { Policy, deny, filter_json, long_waiver, table_of }
import ./steps { submit, submit_if_room, wait_for_scans }

// It has 2,052 entries and 513 gaps. Half of the entries are waivers with the longest token and
// reason, which cost more than names do. A routine can have two, so its list is half as long.
fn policy_of_long_waivers() -> Text {
  token = "t".repeat(64)
  routines = List.filled_by(513, i => "{i}".pad_start(64, 'r'))
  waive = List.filled_by(1025, i => long_waiver(token, i / 2 + ((i % 2) << 30)))
  filter_json([deny(token, 0, 512)], table_of([token], routines), Policy { block: routines, waive })
}

// Waits for the teams' scans, and returns each filter's number of unwaived violations.
fn unwaived_counts(api: web.Client, teams: [Text]) -> List<Int> {
  teams.flat_map(team => {
    wait_for_scans(api, team)
    steps.summaries(api, team).filter_map(summary => summary.result?.policy?.unwaived)
  })
}

fn main() {
  var server = Server(memory: "600M")
  (ann, bo) = (steps.sign_up("ann"), steps.sign_up("bo"))
  (quiet, busy) = (steps.create_team(ann), List.filled_by(6, _ => steps.create_team(bo)))
  large = filters.largest_policy()
  submit(ann, quiet, "large", large)

  filter = policy_of_long_waivers()
  had_room =
    tasks.map_index(600, max_tasks: 64, i => submit_if_room(bo, busy[i % 6], "{i}", filter))
  kept = had_room.count(it => it)
  if kept != 457 { panic("the server took {kept} filters") }
  if unwaived_counts(bo, busy) != List.filled(kept, 1) { panic("a verdict is wrong") }

  // What it reads back has to leave room for the largest scan too.
  server.restart()
  submit(ann, quiet, "large", large)
  if unwaived_counts(ann, [quiet]) != [129_024] { panic("a verdict is wrong") }
  server.stop()
}
