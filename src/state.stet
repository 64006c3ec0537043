// The stored data, and the rules that it follows.
import server/private_rows { Private }
import server/saved_state { Tx }
import server/store

pub type TeamName = Text where 1 <= it.char_count() <= 100

pub data Team { name: TeamName }

// Each `Private` row is owned by its team, and can only be read through access.stet.
pub type State { pub teams: store.Table<Text, Private<Team>> = store.Table() }
pub State is store.Tables

pub const database = saved_state.Database<State>.new()

pub State is saved_state.Stored {
  keeps_members = true

  fn rules(before: State, after: State, edit tx: Tx) {
    // A new table won't compile until it's listed here.
    State { teams } = after

    true_owner = teams.all_changes(before.teams, (id, _, row) => row is none or row?.owner == id)
    tx.guard_rule("a row belongs to the team in its key", true_owner)
  }
}
