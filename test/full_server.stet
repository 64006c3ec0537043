// Sends the built server more filters than its memory could hold, all inside the teams' quotas.
import tasks
import web
import ./built_server { Server }
import ./filters { deny, filter_json, long_tokens, numbered, table_of }
import ./steps { gap_counts, run_a_build, submit_if_room }

// Enough to fill the memory for bodies twice over, but few enough that none waits 30 s for its turn
// on a slow machine.
const uploaders = 64

// It has 16,416 entries and 16,400 gaps. Each routine has a long name of its own, which the report
// keeps too, and each list is just too long for a power of two, so it has the most spare room.
fn costliest_filter() -> Text {
  tokens = long_tokens(16)
  table = Map.of_pairs(List.filled_by(16, at => {
    (tokens[at], numbered(List.filled_by(1025, i => "{at}-{i}".pad_start(64, 'r'))))
  }))

  filter_json(tokens.map(token => deny(token, 0, 1024)), table)
}

// It has no entries, and takes the most memory that such a filter can.
fn costliest_empty_filter() -> Text { filter_json([], table_of(long_tokens(32), [])) }

// Sends such filters, under the longest names, until the server has no place for another.
fn take_every_place() {
  filter = costliest_empty_filter()
  for account in 0..100 {
    api = steps.sign_up("cy-{account}")
    for _ in 0..20 {
      team = steps.create_team(api)
      had_room = tasks.map_index(100, max_tasks: uploaders, i => {
        submit_if_room(api, team, "😀".repeat(98) + i.zero_pad(2), filter)
      })

      steps.wait_for_scans(api, team)
      if had_room.has(false) { return }
    }
  }

  panic("the places didn't run out")
}

// Ann's team is quiet, and has one small filter. Bo's four are busy.
data Scene { ann: web.Client, quiet: Text, bo: web.Client, busy: List<Text> }

fn Scene.new() -> Scene {
  (ann, bo) = (steps.sign_up("ann"), steps.sign_up("bo"))
  (quiet, busy) = (steps.create_team(ann), List.filled_by(4, _ => steps.create_team(bo)))
  run_a_build(ann, quiet)
  Scene { ann, quiet, bo, busy }
}

fn flood_one_at_a_time() {
  var server = Server(memory: "600M", folder: "one")
  Scene { ann, quiet, bo, busy } = Scene()

  filter = filters.filter_of_gaps()
  accepted =
    List.filled_by(60, i => submit_if_room(bo, busy[i / 15], "{i}", filter)).count(it => it)
  if accepted < 15 { panic("there wasn't room for one team's quota") }
  if gap_counts(bo, busy) != List.filled(accepted, 131_071) { panic("a report is wrong") }
  run_a_build(ann, quiet)

  server.restart()
  if busy.any(team => steps.count_pending(bo, team) > 0) { panic("a report was lost") }
  server.stop()
}

fn flood_all_at_once() {
  var server = Server(memory: "600M", folder: "all")
  scene = Scene()
  kept = scene.take_every_entry()
  take_every_place()
  scene.replace_each(kept)
  scene.rename_each(kept)
  run_a_build(scene.ann, scene.quiet)

  // What it reads back has to leave room for the largest scans too.
  server.restart()
  scene.give_room_to_ann(kept[..4])
  server.stop()
}

// One of the filters that Bo sends.
data Upload { team: Text, name: Text }

// Bo sends more of the costliest filters than fit. This returns those that the server took.
fn Scene.take_every_entry(self) -> List<Upload> {
  sent = List.filled_by(160, i => Upload { team: @busy[i % 4], name: "{i}" })
  kept = @send_at_once(sent)
  if kept.size != 61 { panic("the server took {kept.size} filters") }
  if not @has_reports_of(kept) { panic("a report is wrong") }
  kept
}

fn Scene.replace_each(self, kept: [Upload]) {
  sent = kept + kept + kept
  if @send_at_once(sent) != sent { panic("a replacement was refused") }
  if not @has_reports_of(kept) { panic("a report is wrong") }
}

fn Scene.rename_each(self, kept: [Upload]) {
  tasks.each_index(kept.size, max_tasks: uploaders, i => {
    Upload { team, name } = kept[i]
    steps.rename(@bo, team, name, "renamed-{name}")
    steps.rename(@bo, team, "renamed-{name}", name)
  })

  if not @has_reports_of(kept) { panic("a rename lost a report") }
}

// Bo deletes these filters, and Ann then sends a large one 60 times at once.
fn Scene.give_room_to_ann(self, spare: [Upload]) {
  for upload in spare { steps.delete(@bo, upload.team, upload.name) }

  large = filters.filter_of_gaps()
  if tasks.map_index(60, _ => submit_if_room(@ann, @quiet, "large", large)).has(false) {
    panic("deleting filters didn't make room")
  }

  if gap_counts(@ann, [@quiet]) != [2, 131_071] { panic("a report is wrong") }
}

// Sends the costliest filter for each, and returns those that there was room for.
fn Scene.send_at_once(self, uploads: [Upload]) -> List<Upload> {
  filter = costliest_filter()
  taken = tasks.map(uploads, max_tasks: uploaders, upload => {
    if submit_if_room(@bo, upload.team, upload.name, filter) { some(upload) } else { none }
  })

  taken.filter_map(upload => upload)
}

fn Scene.has_reports_of(self, kept: [Upload]) -> Bool {
  gap_counts(@bo, @busy) == List.filled(kept.size, 16_400)
}

fn main() {
  flood_one_at_a_time()
  flood_all_at_once()
}
