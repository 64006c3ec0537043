// Sends the built server more small filters than its memory could hold, and then uses up its
// entries too.
import tasks
import web
import ./built_server { Server }
import ./filters { deny, filter_json, table_of }
import ./steps { gap_counts, run_a_build, submit, submit_if_room }

data Team { api: web.Client, id: Text }

// It has 33 entries and 63 gaps, and is nearly all tokens, which aren't entries.
fn filter_of_tokens() -> Text {
  tokens = List.filled_by(32, i => i.zero_pad(64))
  filter_json([deny(tokens[0], 0, 0)], table_of(tokens, ["r".repeat(64)]))
}

// Fourteen accounts send 100 filters to each of their 20 teams.
fn flood() {
  teams = List.filled_by(14, i => steps.sign_up("bo-{i}")).flat_map(api => {
    List.filled_by(20, _ => Team { api, id: steps.create_team(api) })
  })

  (small, wide) = (filter_of_tokens(), filters.wide_filter())
  had_room = tasks.map_index(28_000, max_tasks: 32, i => {
    submit_if_room(teams[i % 280].api, teams[i % 280].id, "{i / 280}", small)
  })

  kept = had_room.count(it => it)
  if kept < 1998 { panic("the server took only {kept} filters") }

  widened = teams.find_where(team => not submit_if_room(team.api, team.id, "0", wide))
    else panic("the entries didn't run out")

  counts = teams.flat_map(team => gap_counts(team.api, [team.id]))
  if widened == 0
      or counts.sorted() != List.filled(kept - widened, 63) + List.filled(widened, 129_024) {
    panic("a report is wrong")
  }
}

fn main() {
  var server = Server(memory: "600M")
  ann = steps.sign_up("ann")
  (builds, plugins) = (steps.create_team(ann), steps.create_team(ann))
  run_a_build(ann, builds)
  submit(ann, plugins, "wide", filters.wide_filter())
  steps.wait_for_scans(ann, plugins)

  flood()
  run_a_build(ann, builds)
  steps.rename(ann, plugins, "wide", "kept")
  sheet = ann.request("/teams/{plugins}/filters/kept/gaps.csv", web.Request { max_body: 64 << 20 })
  if sheet.text().lines().size != 129_024 + 1 { panic("the sheet lacks some gaps") }

  server.restart()
  run_a_build(steps.log_in("ann"), builds)
  server.stop()
}
