// Who may change the stored data, and how.
part of state

pub State is saved_state.Stored {
  keeps_members = true
  keeps_jobs = true

  fn rules(before: State, after: State, edit tx: Tx) {
    // A new table won't compile until it's listed here.
    State { teams: _, memberships: _, invitations: _, filters: _ } = after

    kept_owners =
      tx.keeps_rule("a row belongs to the team in its key", rows_have_true_owners(before, after))
    proved require kept_owners

    kept_teams = tx.keeps_rule(
      "only its members can change a team, or invite others to",
      only_members_change_teams(before, after, tx),
    )
    proved require kept_teams

    kept_joining =
      tx.keeps_rule("nobody puts anyone else in a team", members_add_themselves(before, after, tx))
    proved require kept_joining

    kept_filters = tx.keeps_rule(
      "only a team can change its filters, and only a scan their reports",
      only_teams_and_scans_change_filters(before, after, tx),
    )
    proved require kept_filters

    // This is only proved, and never runs, since a scan would hold up every other change.
    if not tx.skips_proof {
      proved require if before.has_true_reports() { after.has_true_reports() }
    }

    guard_quotas(before, after, edit tx)
    guard_server_limits(before, after, edit tx)
  }
}

// Each rule's function is inline, so that the prover can follow it through every change.
inline fn rows_have_true_owners(before: State, after: State) -> Bool {
  State { teams, memberships, filters, .. } = after
  teams.all_changes(before.teams, (team, _, row) => belongs_to(row, team))
    and memberships.all_changes(before.memberships, ((team, _), _, row) => belongs_to(row, team))
    and filters.all_changes(before.filters, ((team, _), _, row) => belongs_to(row, team))
}

fn belongs_to<T>(row: Private<T>?, team: Str) -> Bool { row is none or row?.owner == team }

// An outsider can only add a member, by using up an invitation. `members_add_themselves` says who
// that can be.
inline fn only_members_change_teams(before: State, after: State, tx: Tx) -> Bool {
  State { teams, memberships, invitations, .. } = after
  teams.all_changes(before.teams, (team, _, _) => may_manage(before, after, tx, team))
    and memberships.all_changes(before.memberships, ((team, _), _, row) => {
      may_manage(before, after, tx, team)
        or (row is not none and uses_invitation(before, after, team))
    })
    and invitations.all_changes(before.invitations, ((team, _), _, row) => {
      may_manage(before, after, tx, team) or (row is none and after.has_member(team, tx.user_id))
    })
}

// A new team has no members yet, so it's judged by those that it starts with.
fn may_manage(before: State, after: State, tx: Tx, team: Str) -> Bool {
  if before.teams.has(team) {
    before.has_member(team, tx.user_id)
  } else {
    after.has_member(team, tx.user_id)
  }
}

fn uses_invitation(before: State, after: State, team: Str) -> Bool {
  after.invitations.count_under(team) < before.invitations.count_under(team)
}

inline fn members_add_themselves(before: State, after: State, tx: Tx) -> Bool {
  after.memberships.all_changes(before.memberships, ((_, member), _, row) => {
    row is none or member == tx.user_id
  })
}

inline fn only_teams_and_scans_change_filters(before: State, after: State, tx: Tx) -> Bool {
  after.filters.all_changes(before.filters, ((team, _), old_row, new_row) => {
    reader = private_rows.read_as(team)
    by_team = before.has_member(team, tx.user_id) or is_by_key(tx.members, tx.user_id, team)
    match (old_row?.read(reader), new_row?.read(reader)) {
      // Only a scan saves a report, and it changes nothing else. So a filter that's replaced can't
      // keep its old gaps.
      (some(was), some(now)) if now.report is not none => tx.user_id == ""
        and was == Submission { ..now, report: none }

      // A rename takes the report to a name that was free.
      (none, some(now)) if now.report is not none =>
        by_team and has_left_its_name(before, after, reader, now)
      (_, now) => by_team and now?.report is none
    }
  })
}

// True if the team had this very submission, under a name that's now free.
fn has_left_its_name(before: State, after: State, team: Reader, submission: Submission) -> Bool {
  claim every name: Text {
    if identical(before.stored(team.owner, name), some(submission))
        and after.filters.row((team.owner, name)) is none {
      result
    }
  }

  found = before.filters.find(it => it.scan, (team.owner, submission.scan_id))
  prove every name: Text {
    if identical(before.stored(team.owner, name), some(submission)) {
      before.filters
        .rows_with(it => it.scan, (team.owner, submission.scan_id))
        .has((team.owner, name))
    }
  }

  prove every name: Text {
    if identical(before.stored(team.owner, name), some(submission)) {
      found is some((key, _)) and key == (team.owner, name)
    }
  }

  (key, row) = found else return false
  row.read(team) == submission and not after.filters.has(key)
}
