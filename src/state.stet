// The stored data, and the rules that it follows.
import server/api_keys
import server/members { Members }
import server/private_rows { Private, Reader }
import server/saved_state { Tx }
import server/store
import ./capacity
import ./filter { Filter }
import ./scan { Report }

const max_teams_per_member = 20
const max_members_per_team = 500
const max_invitations_per_team = 500
const max_filters_per_team = 100
const max_entries_per_team = 1_000_000

pub type TeamName = Text where 1 <= it.char_count() <= 100
pub type FilterName = Text where 1 <= it.char_count() <= 100

pub data Team { name: TeamName }
pub data Membership { joined_at: Moment }

// Other modules can only make one with `new`, and main.stet says which of them may.
pub type Invitation { pub readonly expires_at: Moment }
pub Invitation is store.Row

pub fn Invitation.new(expires_at: Moment) -> Invitation { Invitation { expires_at } }

// A filter as it was last submitted. Each submission has a new `scan_id`, and no `report` until
// that scan is done.
pub data Submission {
  scan_id: Text,
  submitted_at: Moment,
  filter: Frozen<Filter>,
  report: Frozen<Report>? = none,
}

// True unless it has a report that differs from what a scan of its filter returns.
pub spec fn Submission.has_true_report(self) -> Bool {
  if @report is some(report) and scan.scan(@filter) returns found { report.value == found }
}

pub spec fn Submission.awaits(self, scan_id: Str) -> Bool {
  @scan_id == scan_id and @report is none
}

pub data ByMember { member: store.Index<Text> }

pub ByMember is store.Indexes<(Text, Text), Private<Membership>> {
  fn add_keys(edit self, key: (Text, Text), _row: Private<Membership>) { @member.add(key.1) }
}

pub type Memberships = store.Table<(Text, Text), Private<Membership>, store.InMemory, ByMember>

pub data FilterIndexes {
  // Every filter adds its entries under the key "", so the store keeps their total.
  entries: store.Index<Text>,

  // The key is the team's id and the scan's. It's unique, so no submission is stored twice.
  scan: store.Index<(Text, Text)>,
}

pub FilterIndexes is store.Indexes<(Text, Text), Private<Submission>> {
  fn add_keys(edit self, key: (Text, Text), row: Private<Submission>) {
    @entries.add_amount("", row.read_for_index(@entries).filter.entry_count())
    @scan.add_unique((key.0, row.read_for_index(@scan).scan_id))
  }
}

pub type Filters = store.Table<(Text, Text), Private<Submission>, store.InMemory, FilterIndexes>

// Each `Private` row is owned by its team, and can only be read through access.stet.
pub type State {
  pub teams: store.Table<Text, Private<Team>> = store.Table(),

  // The key is the team's id and the member's.
  pub memberships: Memberships = store.Table(),

  // The key is the team's id and the hash of the code. No route shows these rows.
  pub invitations: store.Table<(Text, [u8; 32]), Invitation> = store.Table(),

  // The key is the team's id and the filter's name.
  pub filters: Filters = store.Table(),
}

pub State is store.Tables

pub const database = saved_state.Database<State>.new()

// How claims name the submission that's stored under a team's id and a filter's name.
pub spec fn State.stored(self, team: Str, name: Str) -> Submission? {
  // A proof's texts can be of any length, and the program's can't.
  if team.size > Size.max_items() or name.size > Size.max_items() { return none }
  (try @filters.row((team, name))).read(private_rows.read_as(team))
}

pub spec fn State.is_all_scanned(self, team: Str) -> Bool {
  every name: Text {
    if @stored(team, name) is some(submission) { submission.report is not none }
  }
}

// Every report is the scan of the very filter that it's stored with.
pub spec fn State.has_true_reports(self) -> Bool {
  every team: Text, name: Text {
    if @stored(team, name) is some(submission) { submission.has_true_report() }
  }
}

pub proof fn new_state_has_true_reports() { claim State {}.has_true_reports() }

pub fn State.has_member(self, team: Str, member: Str) -> Bool { @memberships.has((team, member)) }

pub fn State.teams_of(self, member: Str) -> List<Text> {
  claim every team in result { @has_member(team, member) }

  @memberships.all_with_key(it => it.member, member).keys().map(key => key.0)
}

pub fn State.add_member(edit self, tx: Tx, team: Str, member: Str) {
  if @has_member(team, member) { return }
  @memberships.insert((team, member), Private(team, Membership { joined_at: tx.now }))
}

pub fn State.remove_expired_invitations(edit self, team: Str, now: Moment) {
  for (key, invitation) in @invitations.all().under(team).to_list() {
    if invitation.expires_at <= now { @invitations.remove(key) }
  }
}

fn State.entry_count(self, team: Reader) -> Int {
  @filters.all().under(team.owner).values().sum(row => {
    // Another rule refuses a row that isn't the team's.
    row.read(team)?.filter.entry_count() else 0
  })
}

// Returns how many entries all teams' filters have.
pub fn State.total_entries(self) -> Size { @filters.sum_by(it => it.entries, "") }

fn belongs_to<T>(row: Private<T>?, team: Str) -> Bool { row is none or row?.owner == team }

pub State is saved_state.Stored {
  keeps_members = true
  keeps_jobs = true

  fn rules(before: State, after: State, edit tx: Tx) {
    // A new table won't compile until it's listed here.
    State { teams, memberships, invitations, filters } = after

    true_owner = teams.all_changes(before.teams, (team, _, row) => belongs_to(row, team))
      and memberships.all_changes(before.memberships, ((team, _), _, row) => belongs_to(row, team))
      and filters.all_changes(before.filters, ((team, _), _, row) => belongs_to(row, team))
    kept_true_owner = tx.keeps_rule("a row belongs to the team in its key", true_owner)
    proved require kept_true_owner

    by_member = teams.all_changes(before.teams, (team, _, _) => may_manage(before, after, tx, team))
      and memberships.all_changes(before.memberships, ((team, member), _, row) => {
        may_manage(before, after, tx, team)
          or (row is not none and member == tx.user_id and uses_invitation(before, after, team))
      })
      and invitations.all_changes(before.invitations, ((team, _), _, row) => {
        may_manage(before, after, tx, team) or (row is none and after.has_member(team, tx.user_id))
      })

    kept_by_member =
      tx.keeps_rule("only its members can change a team, or invite others to", by_member)
    proved require kept_by_member

    by_themselves = memberships.all_changes(before.memberships, ((_, member), _, row) => {
      row is none or member == tx.user_id
    })

    kept_by_themselves = tx.keeps_rule("nobody puts anyone else in a team", by_themselves)
    proved require kept_by_themselves

    own_filters = filters.all_changes(before.filters, ((team, _), old_row, new_row) => {
      reader = private_rows.read_as(team)
      by_team = before.has_member(team, tx.user_id) or is_by_key(tx.members, tx.user_id, team)
      match (old_row?.read(reader), new_row?.read(reader)) {
        // Only a scan saves a report, and it changes nothing else. So a filter that's replaced
        // can't keep its old gaps.
        (some(was), some(now)) if now.report is not none => tx.user_id == ""
          and was == Submission { ..now, report: none }

        // A rename takes the report to a name that was free.
        (none, some(now)) if now.report is not none =>
          by_team and has_left_its_name(before, after, reader, now)
        (_, now) => by_team and now?.report is none
      }
    })

    kept_own_filters = tx.keeps_rule(
      "only a team can change its filters, and only a scan their reports",
      own_filters,
    )
    proved require kept_own_filters

    // This is only proved, and never runs, since a scan would hold up every other change.
    if not tx.skips_proof {
      proved require if before.has_true_reports() { after.has_true_reports() }
    }

    few_teams = memberships.all_changes(before.memberships, ((_, member), _, row) => {
      row is none or memberships.count_by(it => it.member, member) <= max_teams_per_member
    })

    tx.guard_rule("teams per member", few_teams, message: "A member can be in at most 20 teams.")

    few_members = memberships.all_changes(before.memberships, ((team, _), _, row) => {
      row is none or memberships.count_under(team) <= max_members_per_team
    })

    tx.guard_rule("members per team", few_members, message: "A team can have at most 500 members.")

    few_invitations = invitations.all_changes(before.invitations, ((team, _), _, row) => {
      row is none or invitations.count_under(team) <= max_invitations_per_team
    })

    tx.guard_rule(
      "invitations per team",
      few_invitations,
      message: "A team can have at most 500 open invitations.",
    )

    few_filters = filters.all_changes(before.filters, ((team, _), _, row) => {
      row is none or filters.count_under(team) <= max_filters_per_team
    })

    tx.guard_rule("filters per team", few_filters, message: "A team can have at most 100 filters.")

    few_entries = filters.all_changes(before.filters, ((team, _), _, row) => {
      row is none or after.entry_count(private_rows.read_as(team)) <= max_entries_per_team
    })

    tx.guard_rule(
      "entries per team",
      few_entries,
      message: "A team's filters can have at most 1,000,000 entries in all.",
    )

    within_capacity = after.total_entries() <= max(before.total_entries(), capacity.max_entries())
    tx.guard_rule("nothing raises the total above the server's capacity", within_capacity)

    within_limit = filters.size() <= max(before.filters.size(), capacity.max_filters())
    tx.guard_rule("nothing raises the number of filters above the server's limit", within_limit)
  }
}

// A new team has no members yet, so it's judged by those that it starts with.
fn may_manage(before: State, after: State, tx: Tx, team: Str) -> Bool {
  if before.teams.has(team) {
    before.has_member(team, tx.user_id)
  } else {
    after.has_member(team, tx.user_id)
  }
}

// True if the team had this very submission, under a name that's now free.
fn has_left_its_name(before: State, after: State, team: Reader, submission: Submission) -> Bool {
  claim every name: Text {
    if identical(before.stored(team.owner, name), some(submission))
        and after.filters.row((team.owner, name)) is none {
      result
    }
  }

  found = before.filters.find(it => it.scan, (team.owner, submission.scan_id))
  prove every name: Text {
    if identical(before.stored(team.owner, name), some(submission)) {
      before.filters
        .rows_with(it => it.scan, (team.owner, submission.scan_id))
        .has((team.owner, name))
    }
  }

  prove every name: Text {
    if identical(before.stored(team.owner, name), some(submission)) {
      found is some((key, _)) and key == (team.owner, name)
    }
  }

  (key, row) = found else return false
  row.read(team) == submission and not after.filters.has(key)
}

fn uses_invitation(before: State, after: State, team: Str) -> Bool {
  after.invitations.count_under(team) < before.invitations.count_under(team)
}

// True if `user_id` is one of the team's API keys.
pub fn is_by_key(accounts: Members, user_id: Str, team: Str) -> Bool {
  api_keys.list(accounts, :team(team)).any(key => user_id == "key:{key.id}")
}
