// The stored data. Its two parts have the rules that every change to it has to pass.
part rules, quotas

import server/api_keys
import server/members { Members }
import server/private_rows { Private, Reader }
import server/saved_state { Tx }
import server/store
import ./capacity
import ./filter { Filter }
import ./scan { Report }

pub type TeamName = Text where 1 <= it.char_count() <= 100
pub type FilterName = Text where 1 <= it.char_count() <= 100

pub data Team { name: TeamName }
pub data Membership { joined_at: Moment }

// Other modules can only make one with `new`, and main.stet says which of them may.
pub type Invitation { pub readonly expires_at: Moment }
pub Invitation is store.Row

pub fn Invitation.new(expires_at: Moment) -> Invitation { Invitation { expires_at } }

// A filter as it was last submitted. Each submission has a new `scan_id`, and no `report` until
// that scan is done.
pub data Submission {
  scan_id: Text,
  submitted_at: Moment,
  filter: Frozen<Filter>,
  report: Frozen<Report>? = none,
}

// True unless it has a report that differs from what a scan of its filter returns.
pub spec fn Submission.has_true_report(self) -> Bool {
  if @report is some(report) and scan.scan(@filter) returns found { report.value == found }
}

pub spec fn Submission.awaits(self, scan_id: Str) -> Bool {
  @scan_id == scan_id and @report is none
}

pub data ByMember { member: store.Index<Text> }

pub ByMember is store.Indexes<(Text, Text), Private<Membership>> {
  fn add_keys(edit self, key: (Text, Text), _row: Private<Membership>) { @member.add(key.1) }
}

pub type Memberships = store.Table<(Text, Text), Private<Membership>, store.InMemory, ByMember>

pub data FilterIndexes {
  // Every filter adds its entries under the key "", so the store keeps their total.
  entries: store.Index<Text>,

  // The key is the team's id and the scan's. It's unique, so no submission is stored twice.
  scan: store.Index<(Text, Text)>,
}

pub FilterIndexes is store.Indexes<(Text, Text), Private<Submission>> {
  fn add_keys(edit self, key: (Text, Text), row: Private<Submission>) {
    @entries.add_amount("", row.read_for_index(@entries).filter.entry_count())
    @scan.add_unique((key.0, row.read_for_index(@scan).scan_id))
  }
}

pub type Filters = store.Table<(Text, Text), Private<Submission>, store.InMemory, FilterIndexes>

// Each `Private` row is owned by its team, and can only be read through access.stet.
pub type State {
  pub teams: store.Table<Text, Private<Team>> = store.Table(),

  // The key is the team's id and the member's.
  pub memberships: Memberships = store.Table(),

  // The key is the team's id and the hash of the code. No route shows these rows.
  pub invitations: store.Table<(Text, [u8; 32]), Invitation> = store.Table(),

  // The key is the team's id and the filter's name.
  pub filters: Filters = store.Table(),
}

pub State is store.Tables

pub const database = saved_state.Database<State>.new()

// How claims name the submission that's stored under a team's id and a filter's name.
pub spec fn State.stored(self, team: Str, name: Str) -> Submission? {
  // A proof's texts can be of any length, and the program's can't.
  if team.size > Size.max_items() or name.size > Size.max_items() { return none }
  (try @filters.row((team, name))).read(private_rows.read_as(team))
}

pub spec fn State.is_all_scanned(self, team: Str) -> Bool {
  every name: Text {
    if @stored(team, name) is some(submission) { submission.report is not none }
  }
}

// Every report is the scan of the very filter that it's stored with.
pub spec fn State.has_true_reports(self) -> Bool {
  every team: Text, name: Text {
    if @stored(team, name) is some(submission) { submission.has_true_report() }
  }
}

pub proof fn new_state_has_true_reports() { claim State {}.has_true_reports() }

pub fn State.has_member(self, team: Str, member: Str) -> Bool { @memberships.has((team, member)) }

pub fn State.teams_of(self, member: Str) -> List<Text> {
  claim every team in result { @has_member(team, member) }

  @memberships.all_with_key(it => it.member, member).keys().map(key => key.0)
}

pub fn State.add_member(edit self, tx: Tx, team: Str, member: Str) {
  if @has_member(team, member) { return }
  @memberships.insert((team, member), Private(team, Membership { joined_at: tx.now }))
}

pub fn State.remove_expired_invitations(edit self, team: Str, now: Moment) {
  for (key, invitation) in @invitations.all().under(team).to_list() {
    if invitation.expires_at <= now { @invitations.remove(key) }
  }
}

// Returns how many entries all teams' filters have.
pub fn State.total_entries(self) -> Size { @filters.sum_by(it => it.entries, "") }

// True if `user_id` is one of the team's API keys.
pub fn is_by_key(accounts: Members, user_id: Str, team: Str) -> Bool {
  api_keys.list(accounts, :team(team)).any(key => user_id == "key:{key.id}")
}
