// Who may see a team's rows. Handlers look inside rows only through these functions.
import error
import server/api_keys
import server/http { SignedIn }
import server/members { Members }
import server/private_rows { Private, Reader }
import server/saved_state { Tx }
import ./state { State, Submission, is_by_key }

// Someone who has been let into one team. The field is private, so a handler can't read without
// one.
pub check Viewer { reader: Reader }

// An outsider gets 404, as if the team didn't exist.
pub fn viewer_for(state: State, caller: SignedIn<Text>, team: Str) -> Viewer {
  claim succeeds == state.has_member(team, caller.id)
  claim if succeeds { result.reader.owner == team }

  if not state.has_member(team, caller.id) { fail error.not_found() }
  Viewer { reader: private_rows.read_as(team) }
}

// How claims say that the caller is one of the team's members or keys.
pub spec fn is_insider(state: State, accounts: Members, caller: SignedIn<Text>, team: Str) -> Bool {
  state.memberships.row((team, caller.id)) is not none or api_keys.team_of(accounts, caller) == team
}

// Like `viewer_for`, but it also lets in the team's own keys.
pub fn viewer_for_filters(
  state: State,
  accounts: Members,
  caller: SignedIn<Text>,
  team: Str,
) -> Viewer {
  claim succeeds == is_insider(state, accounts, caller, team)
  claim if succeeds { result.reader.owner == team }

  if api_keys.team_of(accounts, caller) != team { return viewer_for(state, caller, team) }
  Viewer { reader: private_rows.read_as(team) }
}

// A change asks about `tx.user_id`, since that's who `State.rules` holds responsible for it.
pub fn permit_team_change(state: State, tx: Tx, team: Str) {
  claim succeeds == state.has_member(team, tx.user_id)

  if not state.has_member(team, tx.user_id) { fail error.not_found() }
}

// Like `permit_team_change`, but it also lets in the team's own keys.
pub fn permit_filter_change(state: State, tx: Tx, team: Str) {
  claim succeeds == (state.has_member(team, tx.user_id) or is_by_key(tx.members, tx.user_id, team))

  if not is_by_key(tx.members, tx.user_id, team) { permit_team_change(state, tx, team) }
}

// `row` has to be stored under the viewer's team, so `State.rules` has made sure that it's theirs.
pub fn Viewer.open<T>(self, row: Private<T>) -> read T {
  claim row.owner == @reader.owner

  row.read(@reader) else panic("a row belongs to the team in its key")
}

pub fn Viewer.submission(self, state: State, name: Str) -> Submission {
  claim succeeds == (state.stored(@reader.owner, name) is not none)
  claim if succeeds { identical(some(result), state.stored(@reader.owner, name)) }

  @open(error.found(state.filters.get((@reader.owner, name))))
}

// Returns one of the team's submissions to its members and keys. Anyone else gets 404.
pub fn submission_for(
  state: State,
  accounts: Members,
  caller: SignedIn<Text>,
  team: Str,
  name: Str,
) -> Submission {
  viewer_for_filters(state, accounts, caller, team).submission(state, name)
}

// Returns the submission that a background scan is for, with the name that it has now, unless it
// has been replaced, deleted or already scanned.
pub fn awaiting_scan(state: State, team: Str, scan_id: Str) -> (Text, Submission)? {
  claim if result is some((name, waiting)) {
    identical(state.stored(team, name), some(waiting)) and waiting.awaits(scan_id)
  }

  claim every name: Text {
    if state.stored(team, name) is some(latest) and latest.awaits(scan_id) {
      result is some((found, _)) and found == name
    }
  }

  ((_, name), row) = try state.filters.find(it => it.scan, (team, scan_id))
  submission = try row.read(private_rows.read_as(team))
  if submission.report is none { (name, submission) } else { none }
}

// Returns the id of the scan that the team has waited for longest.
pub fn oldest_pending_scan(state: State, team: Str) -> Text? {
  claim if result is none { state.is_all_scanned(team) }

  reader = private_rows.read_as(team)
  pending = state.filters.all().under(team).keys().filter_map(key => {
    submission = try (try state.filters.get(key)).read(reader)
    if submission.report is none { (submission.submitted_at, submission.scan_id) } else { none }
  })

  pending.min()?.1
}
