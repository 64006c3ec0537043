// Sends the built server more filters than its memory could hold, all inside the teams' quotas.
import tasks
import ./built_server { Server }
import ./filters { deny, filter_json, long_tokens, numbered, table_of }
import ./steps { gap_counts, run_a_build, submit_if_room }

// Enough to fill the memory for bodies twice over, but few enough that none waits 30 s for its turn
// on a slow machine.
const uploaders = 64

// It has 16,416 entries and 16,400 gaps. Each routine has a long name of its own, which the report
// keeps too, and each list is just too long for a power of two, so it has the most spare room.
fn costliest_filter() -> Text {
  tokens = long_tokens(16)
  table = Map.of_pairs(List.filled_by(16, at => {
    (tokens[at], numbered(List.filled_by(1025, i => "{at}-{i}".pad_start(64, 'r'))))
  }))

  filter_json(tokens.map(token => deny(token, 0, 1024)), table)
}

// It has no entries, and takes the most memory that such a filter can.
fn costliest_empty_filter() -> Text { filter_json([], table_of(long_tokens(32), [])) }

// Sends such filters, under the longest names, until the server has no place for another.
fn take_every_place() {
  filter = costliest_empty_filter()
  for account in 0..100 {
    api = steps.sign_up("cy-{account}")
    for _ in 0..20 {
      team = steps.create_team(api)
      had_room = tasks.map_index(100, max_tasks: uploaders, i => {
        submit_if_room(api, team, "😀".repeat(98) + i.zero_pad(2), filter)
      })

      steps.wait_for_scans(api, team)
      if had_room.has(false) { return }
    }
  }

  panic("the places didn't run out")
}

fn flood_one_at_a_time() {
  var server = Server(memory: "600M", folder: "one")
  (ann, bo) = (steps.sign_up("ann"), steps.sign_up("bo"))
  (quiet, busy) = (steps.create_team(ann), List.filled_by(4, _ => steps.create_team(bo)))
  run_a_build(ann, quiet)

  filter = filters.filter_of_gaps()
  accepted =
    List.filled_by(60, i => submit_if_room(bo, busy[i / 15], "{i}", filter)).count(it => it)
  if accepted < 15 { panic("there wasn't room for one team's quota") }
  if gap_counts(bo, busy) != List.filled(accepted, 131_071) { panic("a report is wrong") }
  run_a_build(ann, quiet)

  server.restart()
  if busy.any(team => steps.count_pending(bo, team) > 0) { panic("a report was lost") }
  server.stop()
}

fn flood_all_at_once() {
  var server = Server(memory: "600M", folder: "all")
  (ann, bo) = (steps.sign_up("ann"), steps.sign_up("bo"))
  (quiet, busy) = (steps.create_team(ann), List.filled_by(4, _ => steps.create_team(bo)))
  run_a_build(ann, quiet)

  filter = costliest_filter()
  had_room =
    tasks.map_index(160, max_tasks: uploaders, i => submit_if_room(bo, busy[i % 4], "{i}", filter))
  kept = List.filled_by(160, i => i).filter(i => had_room[i])
  if kept.size != 61 { panic("the server took {kept.size} filters") }
  if gap_counts(bo, busy) != List.filled(61, 16_400) { panic("a report is wrong") }

  take_every_place()
  replaced = tasks.map(
    kept + kept + kept,
    max_tasks: uploaders,
    i => submit_if_room(bo, busy[i % 4], "{i}", filter),
  )
  if replaced.has(false) { panic("a replacement was refused") }
  if gap_counts(bo, busy) != List.filled(61, 16_400) { panic("a report is wrong") }

  tasks.each_index(kept.size, max_tasks: uploaders, at => {
    (team, name) = (busy[kept[at] % 4], "{kept[at]}")
    steps.rename(bo, team, name, "renamed-{name}")
    steps.rename(bo, team, "renamed-{name}", name)
  })

  if gap_counts(bo, busy) != List.filled(61, 16_400) { panic("a rename lost a report") }
  run_a_build(ann, quiet)

  // What it reads back has to leave room for the largest scans too.
  server.restart()
  for i in kept[..4] { steps.delete(bo, busy[i % 4], "{i}") }

  large = filters.filter_of_gaps()
  if tasks.map_index(60, _ => submit_if_room(ann, quiet, "large", large)).has(false) {
    panic("deleting filters didn't make room")
  }

  if gap_counts(ann, [quiet]) != [2, 131_071] { panic("a report is wrong") }
  server.stop()
}

fn main() {
  flood_one_at_a_time()
  flood_all_at_once()
}
