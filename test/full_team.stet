// Fills a team up to its quotas in the built server, which has real limits on time and memory.
import ./built_server { Server }
import ./filters { deny, filter_json, filter_of_gaps, table_of }
import ./steps { submit, wait_for_scans }

// Each rule names another token that isn't declared, and JSON takes six bytes for most of theirs.
fn filter_of_undeclared_tokens() -> Text {
  rules = List.filled_by(4096, i => deny("{i}".pad_start(64, '\u{1}'), 0, 0))
  filter_json(rules, table_of(["a"], []))
}

fn list_the_most_filters() {
  api = steps.sign_up("ann")
  (team, filter) = (steps.create_team(api), filter_of_undeclared_tokens())
  for i in 0..100 { submit(api, team, "{i}", filter) }
  if steps.summaries(api, team).size != 100 { panic("the list lacks some filters") }
}

fn leave_room_for_a_neighbor() {
  (api, neighbor, filter) = (steps.sign_up("bo"), steps.sign_up("cy"), filter_of_gaps())
  (full, other) = (steps.create_team(api), steps.create_team(neighbor))

  // A sixteenth would go over the team's quota.
  for i in 0..15 { submit(api, full, "{i}", filter) }
  wait_for_scans(api, full)
  submit(neighbor, other, "ci", filter)
  wait_for_scans(neighbor, other)
}

fn main() {
  // The default capacity allows for costlier filters than these, so it wouldn't hold them all.
  server = Server(memory: "600M", max_entries: "1500000")
  list_the_most_filters()
  leave_room_for_a_neighbor()
  server.stop()
}
