// These tests break each rule in `State.rules` on purpose, which the routes never do.
import bytes
import settings
import sha256
import ./capacity { Capacity }
import ./filter { Rule }
import ./policy { Policy, Waiver }
import ./samples { Shape, sample_filter, submission, with_report }

with settings.Given = settings.give(Capacity { max_filters: 1000, max_entries: 2_000_000 })

fn add_team(edit state: State, team: Str, founder: Str) {
  state.teams.insert(team, Private(team, Team { name: "Builds" }))
  join(edit state, team, founder)
}

fn join(edit state: State, team: Str, member: Str) {
  state.add_member(saved_state.fake_tx(member, Moment.epoch()), team, member)
}

// Returns whether the rules let `user_id` make this edit, when Ann is alone in the team "red".
fn is_allowed(user_id: Str, make_edit: fn(edit State)) -> Bool {
  is_allowed_after(_ => {}, user_id, make_edit)
}

fn is_allowed_after(set_up: fn(edit State), user_id: Str, make_edit: fn(edit State)) -> Bool {
  var before = State {}
  add_team(edit before, "red", "ann")
  set_up(edit before)
  var after = copy before, tx = saved_state.fake_tx(user_id, Moment.epoch())
  make_edit(edit after)
  saved_state.run_rules(before, after, edit tx)
  tx.broken_rule is none
}

test "a row belongs to the team in its key" {
  expect not is_allowed("ann", state => state.teams.put("red", Private("blue", Team { name: "a" })))
  expect not is_allowed(
    "ann",
    state => state.filters.put(("red", "a"), Private("blue", submission("1"))),
  )
}

test "only its members can change a team, and they can't put anyone else in it" {
  expect is_allowed("ann", state => state.teams.put("red", Private("red", Team { name: "Ours" })))
  expect not is_allowed("ann", state => join(edit state, "red", "bo"))
  expect is_allowed("bo", state => add_team(edit state, "blue", "bo"))
  expect not is_allowed("bo", state => add_team(edit state, "blue", "ann"))
  expect not is_allowed(each("bo", ""), state => join(edit state, "red", "bo"))
  expect not is_allowed(each("bo", ""), state => state.memberships.remove(("red", "ann")))
}

test "a member is in at most 20 teams, and a team has at most 500 members" {
  expect is_allowed("ann", state => for i in 1..20 { add_team(edit state, "{i}", "ann") })
  expect not is_allowed("ann", state => for i in 1..21 { add_team(edit state, "{i}", "ann") })
  expect may_join_team_of(499) and not may_join_team_of(500)
}

fn may_join_team_of(size: Int) -> Bool {
  is_allowed_after(
    state => {
      for i in 1..size { join(edit state, "red", "{i}") }
      add_invitations(edit state, 1)
    },
    "bo",
    state => {
      state.invitations.remove(("red", sha256.sha256("0")))
      join(edit state, "red", "bo")
    },
  )
}

test "only a member can invite, and a team has at most 500 open invitations" {
  expect is_allowed("ann", state => add_invitations(edit state, 500))
  expect not is_allowed("ann", state => add_invitations(edit state, 501))
  expect not is_allowed("bo", state => add_invitations(edit state, 1))
}

// Returns whether Bo may use up one of red's invitations while making this edit.
fn may_with_invitation(make_edit: fn(edit State)) -> Bool {
  is_allowed_after(state => add_invitations(edit state, 1), "bo", state => {
    state.invitations.remove(("red", sha256.sha256("0")))
    make_edit(edit state)
  })
}

test "an invitation lets its user add themselves, and do nothing else" {
  expect may_with_invitation(state => join(edit state, "red", "bo"))
  expect not may_with_invitation(_ => {})
  expect not may_with_invitation(state => {
    join(edit state, "red", "bo")
    match each(0..4) {
      0 => join(edit state, "red", "cy")
      1 => state.memberships.remove(("red", "ann"))
      2 => state.teams.put("red", Private("red", Team { name: "Mine" }))
      else => add_filters(edit state, 1)
    }
  })
}

fn add_invitations(edit state: State, count: Int) {
  for i in 0..count {
    invitation = Invitation { expires_at: Moment.epoch() }
    state.invitations.insert(("red", sha256.sha256("{i}")), invitation)
  }
}

fn add_filters(edit state: State, count: Int) {
  for i in 0..count {
    state.filters.put(("red", "{i}"), Private("red", submission("{i}")))
  }
}

test "only a team can change its filters, and it has at most 100" {
  expect is_allowed("ann", state => add_filters(edit state, 100))
  expect not is_allowed("ann", state => add_filters(edit state, 101))
  expect not is_allowed(each("bo", "", "key:1"), state => add_filters(edit state, 1))
}

test "only a team can delete its filters" {
  user_id = each("ann", "bo", "", "key:1")
  is_deleted = is_allowed_after(
    state => add_filters(edit state, 1),
    user_id,
    state => state.filters.remove(("red", "0")),
  )
  expect is_deleted == (user_id == "ann")
}

fn may_replace(user_id: Str, was: Submission, now: Submission) -> Bool {
  is_allowed_after(
    state => state.filters.put(("red", "ci"), Private("red", was)),
    user_id,
    state => state.filters.put(("red", "ci"), Private("red", now)),
  )
}

test "only a scan saves a report, and a filter that's replaced loses it" {
  pending = submission("1")
  done = with_report(pending)
  changed = Submission { ..done, filter: Frozen.of(sample_filter("deny", [])) }
  expect may_replace("", pending, done) and may_replace("ann", done, pending)
  expect not may_replace("ann", pending, done) and not may_replace("", done, pending)
  expect not may_replace(each("", "ann"), each(pending, done), changed)
  expect not is_allowed(
    each("", "ann"),
    state => state.filters.put(("red", "ci"), Private("red", done)),
  )
}

// Ann is in the team "blue" too. Red's filter "a" is scanned, and its "b" is pending.
fn may_move(user_id: Str, to: (Text, Text), now: Submission, keeps_old: Bool = false) -> Bool {
  is_allowed_after(
    state => {
      add_team(edit state, "blue", "ann")
      state.filters.put(("red", "a"), Private("red", with_report(submission("1"))))
      state.filters.put(("red", "b"), Private("red", submission("2")))
    },
    user_id,
    state => {
      if not keeps_old { state.filters.remove(("red", "a")) }
      state.filters.put(to, Private(to.0, now))
    },
  )
}

test "only a team can move a scanned filter, unchanged, to a free name of its own" {
  done = with_report(submission("1"))
  expect may_move("ann", ("red", "z"), done)
  expect not may_move(each("bo", "", "key:1"), ("red", "z"), done)
  expect not may_move("ann", ("red", "b"), done) and not may_move("ann", ("blue", "z"), done)
  expect not may_move("ann", ("red", "z"), done, keeps_old: true)

  other = with_report(Submission { ..done, filter: Frozen.of(sample_filter("deny", [])) })
  for changed in [
    Submission { ..done, scan_id: "3" },
    Submission { ..done, submitted_at: done.submitted_at + 1s },
    Submission { ..done, filter: other.filter },
    Submission { ..done, report: other.report },
  ] {
    expect not may_move("ann", ("red", "z"), changed)
  }
}

// Returns whether a team that has 999,998 entries may add `last`.
fn is_within_quota(last: Filter) -> Bool {
  (large, smaller) = (Frozen.of(filter_of_reads(10, 2000)), Frozen.of(filter_of_reads(11, 1818)))
  is_allowed(
    "ann",
    state => for i, filter in List.filled(49, large) + [smaller, Frozen.of(last)] {
      state.filters.put(("red", "{i}"), Private("red", Submission { ..submission("{i}"), filter }))
    },
  )
}

fn filter_of_reads(tokens: Size, routines_per_token: Size) -> Filter {
  routines = List.filled_by(routines_per_token, i => "[{i}, \"read\"]").join(",")
  architectures =
    List.filled_by(tokens, i => "\"{i}\": \{\"alternate_abi\": false, \"routines\": [{routines}]}")
  sample_filter("allow", [], "\{{architectures.join(",")}}")
}

test "a team's filters have at most 1,000,000 entries" {
  (rule_count, routine_count, waiver_count) = (each(0, 1), each(1, 2), each(0, 1))
  policy = Policy {
    block: Set.of(["read"]),
    waive: List.filled(waiver_count, Waiver { token: "0", number: 0, reason: "needed" }),
  }

  has_policy = each(false, true)
  last = Filter {
    ..filter_of_reads(1, routine_count),
    rules: List.filled(rule_count, Rule { token: "0", from: 0, to: 0, action: :deny }),
    policy: if has_policy { policy } else { none },
  }

  entries = rule_count + routine_count + if has_policy { 1 + waiver_count } else { 0 }
  expect is_within_quota(last) == (entries <= 2)
}

// Each of these filters has six entries.
test "nothing raises the total above the capacity, or while it's above"
    with settings.Given = settings.give(Capacity { max_filters: 1000, max_entries: 12 }) {
  expect_room_for_two_filters()
}

test "nothing raises the number of filters above the limit, or while it's above"
    with settings.Given = settings.give(Capacity { max_filters: 2, max_entries: 1000 }) {
  expect_room_for_two_filters()
}

fn expect_room_for_two_filters() {
  (had, has) = (each(0..5), each(0..5))
  is_kept = is_allowed_after(state => add_filters(edit state, had), "ann", state => {
    state.filters.clear()
    add_filters(edit state, has)
  })

  expect is_kept == (has <= 2 or has <= had)
}

fn memory_size<T: Owned>(value: T) -> Int { bytes.memory_size(value) else panic("it's only data") }

// The quota is checked before the scan, so it has to cover whatever the scan adds. That may be
// another copy of the filter's names, and 128 bytes for each entry.
test "a scanned filter takes no more memory than its quota allows for" (shape: Shape) {
  filter = Frozen.of(Shape { ..shape, undeclared_tokens: 0 }.filter())
  pending = Submission { ..submission("1"), filter }
  expect memory_size(with_report(pending)) <= 2 * memory_size(pending) + 128 * filter.entry_count()
}
