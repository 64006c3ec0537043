// Tries every call against a filter, to find the routines that it denies one way and allows
// another.
import json { Json }
import server/store
import ./call_table { Call, CallNumber, RawNumber, Routine, Token, alternate_abi_bit, routine_of }
import ./filter { Filter, Reason, Decision }
import ./gap_list { GapList }
import ./policy_result { PolicyResult }

// A call that the filter allows, though it denies another call that reaches the same routine. If it
// denies several, `denied` is the first that the scan came to.
pub data Gap {
  routine: Routine,
  allowed: Call,
  allowed_by: Reason,
  denied: Call,
  denied_by: Reason,
}

// How many of the scanned calls got each action, whether or not they reach a routine.
pub data Counts is Json { allowed: Int = 0, denied: Int = 0, trapped: Int = 0 }

pub data Report {
  max_number: CallNumber,
  counts: Counts,
  gaps: GapList,
  policy: PolicyResult? = none,
}

pub Report is store.Row {
  version = 2
  fn upgrade(take old: ReportV1) -> Report {
    Report { max_number: old.max_number, counts: old.counts, gaps: GapList(old.gaps) }
  }
}

// A report as it was first stored. It had at most two gaps for each routine of each token.
data ReportV1 { max_number: CallNumber, counts: Counts, gaps: List<Gap> }
  where gaps.size <= 2 * 2048 * 32

pub ReportV1 is store.Row

// A call that reaches a routine, and what the filter does with it.
data Way { call: Call, routine: Routine, decision: Decision }

spec fn Counts.total(self) -> Int { @allowed + @denied + @trapped }

spec fn Gap.is_real(self, filter: Filter) -> Bool {
  routine_of(filter.table, @allowed) == some(@routine)
    and routine_of(filter.table, @denied) == some(@routine)
    and filter.evaluate(@allowed) == Decision { action: :allow, reason: @allowed_by }
    and filter.evaluate(@denied) == Decision { action: :deny, reason: @denied_by }
}

spec fn Way.is_real(self, filter: Filter) -> Bool {
  routine_of(filter.table, @call) == some(@routine) and filter.evaluate(@call) == @decision
}

spec fn has_call(ways: [Way], call: Call) -> Bool {
  any way in ways { way.call == call }
}

pub fn scan(filter: Filter) -> Report {
  // Every gap is real.
  claim every gap in result.gaps.items() { gap.is_real(filter) }

  // No gap is missed. This speaks of all possible calls, and not only those that the scan tries.
  claim every allowed: Call, denied: Call {
    if routine_of(filter.table, allowed) is not none
        and routine_of(filter.table, allowed) == routine_of(filter.table, denied)
        and filter.evaluate(allowed).action is :allow
        and filter.evaluate(denied).action is :deny {
      any gap in result.gaps.items() { gap.allowed == allowed }
    }
  }

  // No allowed call is listed twice, so the number of gaps is the number of ways around a denial.
  claim result.gaps.items().all_distinct(gap => gap.allowed)

  claim result.max_number == call_table.max_number(filter.table)
  claim result.counts.total() == filter.table.size * 2 * (result.max_number + 1)

  claim match filter.policy {
    none => result.policy is none
    some(policy) => result.policy is some(found)
      and found == policy_result.of(filter, policy)
      and (found.verdict is :passed) == policy_result.passes(filter, policy)
  }

  judged = filter.policy.map(policy => policy_result.of(filter, policy))
  highest = call_table.max_number(filter.table)
  var counts = Counts {}, ways = List<Way>()
  for token, _ in filter.table {
    invariant ways.all_distinct(way => way.call)
    invariant every way in ways { not _rest.has(way.call.token) }
    invariant every way in ways { way.is_real(filter) }
    invariant every call: Call {
      if routine_of(filter.table, call) is not none and not _rest.has(call.token) {
        has_call(ways, call)
      }
    }

    sweep(filter, token, 0, highest, edit counts, edit ways)
    sweep(filter, token, alternate_abi_bit, alternate_abi_bit + highest, edit counts, edit ways)
  }

  Report { max_number: highest, counts, gaps: GapList(gaps_among(ways)), policy: judged }
}

// Counts each of a token's calls from `first` to `last`, and adds those that reach a routine.
fn sweep(
  filter: Filter,
  token: Token,
  first: RawNumber,
  last: RawNumber,
  edit counts: Counts,
  edit ways: List<Way>,
) {
  require first <= last
  proved require every way in ways { way.is_real(filter) }
  claim every way in ways { way.is_real(filter) }
  claim every call: Call {
    if has_call(old ways, call) { has_call(ways, call) }
  }

  claim every call: Call {
    if call.token == token
        and first <= call.number <= last
        and routine_of(filter.table, call) is not none {
      has_call(ways, call)
    }
  }

  // A token's numbers are swept upward, so no call is added twice.
  proved require every way in ways { way.call.token != token or way.call.number < first }
  proved require ways.all_distinct(way => way.call)
  claim ways.all_distinct(way => way.call)
  claim every way in ways {
    has_call(old ways, way.call) or (way.call.token == token and way.call.number <= last)
  }

  claim counts.total() == (old counts).total() + last + 1 - first

  architecture = filter.table.get(token) else panic("only declared tokens are scanned")
  var decision = filter.evaluate(Call { token, number: first })
  var end_of_run = filter.end_of_run(Call { token, number: first })
  for number in first..last + 1 {
    invariant every later: RawNumber {
      if number <= later <= end_of_run {
        filter.evaluate(Call { token, number: later }) == decision
      }
    }

    invariant every call: Call {
      if call.token == token
          and first <= call.number < number
          and routine_of(filter.table, call) is not none {
        has_call(ways, call)
      }
    }

    invariant every way in ways {
      has_call(old ways, way.call) or (way.call.token == token and way.call.number < number)
    }

    invariant counts.total() == (old counts).total() + number - first

    if number > end_of_run {
      decision = filter.evaluate(Call { token, number })
      end_of_run = filter.end_of_run(Call { token, number })
    }

    match decision.action {
      :allow => counts.allowed += 1
      :deny => counts.denied += 1
      :trap => counts.trapped += 1
    }

    if architecture.routine_at(number) is some(routine) {
      ways.push(Way { call: Call { token, number }, routine, decision })
    }
  }
}

spec fn Gap.is_among(self, ways: [Way]) -> Bool {
  ways.has(Way {
    call: @allowed,
    routine: @routine,
    decision: Decision { action: :allow, reason: @allowed_by },
  })
    and ways.has(Way {
      call: @denied,
      routine: @routine,
      decision: Decision { action: :deny, reason: @denied_by },
    })
}

fn gaps_among(ways: [Way]) -> List<Gap> {
  proved require ways.all_distinct(way => way.call)
  claim result.all_distinct(gap => gap.allowed)
  claim every gap in result { gap.is_among(ways) }
  claim every allowed in ways, denied in ways {
    if allowed.routine == denied.routine
        and allowed.decision.action is :allow
        and denied.decision.action is :deny {
      any gap in result { gap.allowed == allowed.call }
    }
  }

  var first_denied = Map<Routine, Way>()
  for index, way in ways {
    invariant every routine, denied in first_denied {
      ways.has(denied) and denied.routine == routine and denied.decision.action is :deny
    }

    invariant every done in ways[..index] {
      if done.decision.action is :deny { first_denied.has(done.routine) }
    }

    if way.decision.action is :deny and not first_denied.has(way.routine) {
      first_denied[way.routine] = way
    }
  }

  var gaps = List<Gap>()
  for index, way in ways {
    invariant every gap in gaps { has_call(ways[..index], gap.allowed) }

    if way.decision.action is not :allow { continue }
    denied = first_denied.get(way.routine) else continue
    gaps.push(Gap {
      routine: way.routine,
      allowed: way.call,
      allowed_by: way.decision.reason,
      denied: denied.call,
      denied_by: denied.decision.reason,
    })
  }

  gaps
}
