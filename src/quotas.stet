// How much a member, a team and the whole server may store.
part of state

const teams_per_member = Quota("A member can be in at most 20 teams.")
const members_per_team = Quota("A team can have at most 500 members.")
const invitations_per_team = Quota("A team can have at most 500 open invitations.")
const filters_per_team = Quota("A team can have at most 100 filters.")
const entries_per_team = Quota("A team's filters can have at most 1,000,000 entries in all.")

// A change that goes over the limit gets 409, with the message.
data Quota { limit: Int, message: Literal }

// A rule's message has to be a literal, so the limit can't be put into it. Instead the limit is
// read from the message, when the program is built.
fn Quota.new(message: Literal) -> Quota {
  numbers = message.words().filter_map(word => word.replace(",", "").to_int())
  [limit] = numbers else panic("a quota's message has just one number")
  Quota { limit, message }
}

fn guard_quotas(before: State, after: State, edit tx: Tx) {
  State { memberships, invitations, filters, .. } = after

  few_teams = memberships.all_changes(before.memberships, ((_, member), _, row) => {
    row is none or memberships.count_by(it => it.member, member) <= teams_per_member.limit
  })

  few_members = memberships.all_changes(before.memberships, ((team, _), _, row) => {
    row is none or memberships.count_under(team) <= members_per_team.limit
  })

  few_invitations = invitations.all_changes(before.invitations, ((team, _), _, row) => {
    row is none or invitations.count_under(team) <= invitations_per_team.limit
  })

  few_filters = filters.all_changes(before.filters, ((team, _), _, row) => {
    row is none or filters.count_under(team) <= filters_per_team.limit
  })

  few_entries = filters.all_changes(before.filters, ((team, _), _, row) => {
    row is none or after.entry_count(private_rows.read_as(team)) <= entries_per_team.limit
  })

  tx.guard_rule("teams per member", few_teams, teams_per_member.message)
  tx.guard_rule("members per team", few_members, members_per_team.message)
  tx.guard_rule("invitations per team", few_invitations, invitations_per_team.message)
  tx.guard_rule("filters per team", few_filters, filters_per_team.message)
  tx.guard_rule("entries per team", few_entries, entries_per_team.message)
}

fn State.entry_count(self, team: Reader) -> Int {
  @filters.all().under(team.owner).values().sum(row => {
    // Another rule refuses a row that isn't the team's.
    row.read(team)?.filter.entry_count() else 0
  })
}

// These have no message, since a `PUT` makes its own test first, and answers with 507.
fn guard_server_limits(before: State, after: State, edit tx: Tx) {
  within_capacity = after.total_entries() <= max(before.total_entries(), capacity.max_entries())
  tx.guard_rule("nothing raises the total above the server's capacity", within_capacity)

  within_limit = after.filters.size() <= max(before.filters.size(), capacity.max_filters())
  tx.guard_rule("nothing raises the number of filters above the server's limit", within_limit)
}
