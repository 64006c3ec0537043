// What ends when a member leaves a team.
import server/api_keys
import server/saved_state { Tx }
import ./scanner
import ./state { State }

// The keys that the member made and the team's open invitations end too, since those would let
// them back in. A team is deleted with its last member, as nobody could manage it any more.
pub fn remove_member(edit state: State, edit tx: Tx, team: Str, member: Str) {
  // A new table won't compile until it's listed here.
  State { teams: _, memberships: _, invitations: _, filters: _ } = state

  if not state.teams.has(team) { panic("a team that has members exists") }
  state.memberships.remove((team, member))
  _ = state.invitations.remove_range(:under(team))
  for key in api_keys.list(tx.members, :team(team)) {
    invariant tx.user_id == (old tx).user_id

    if key.creator == member { api_keys.revoke(edit tx, :team(team), key.id) }
  }

  if state.memberships.count_under(team) > 0 { return }
  state.teams.remove(team)
  _ = state.filters.remove_range(:under(team))
  scanner.cancel_jobs(edit tx, team)
}

spec fn has_team_with(state: State, team: Str, member: Str) -> Bool {
  state.teams.row(team) is not none and state.memberships.row((team, member)) is not none
}

// The library calls this as the member whose account was deleted.
pub fn leave_all_teams(edit state: State, edit tx: Tx, member: Str) {
  require member == tx.user_id

  for team in state.teams_of(member) {
    invariant tx.user_id == member
    invariant every id: Text {
      if state.teams.row(id) is not none { (old state).teams.row(id) is not none }
    }

    // Only the member's own teams change.
    invariant every id: Text {
      has_team_with(old state, id, member)
        or identical(state.teams.row(id), (old state).teams.row(id))
    }

    invariant every key: (Text, Text) {
      has_team_with(old state, key.0, member)
        or identical(state.memberships.row(key), (old state).memberships.row(key))
    }

    invariant every key: (Text, [u8; 32]) {
      has_team_with(old state, key.0, member)
        or identical(state.invitations.row(key), (old state).invitations.row(key))
    }

    remove_member(edit state, edit tx, team, member)
  }
}
