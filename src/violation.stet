// Finds the allowed calls that reach a routine which a policy blocks. They take little time to find
// and would take much memory to keep, so a report only counts them.
import ./call_table { Architecture, Call, RawNumber, Routine, Token, routine_of }
import ./filter { Filter, Reason, Decision }
import ./policy { Policy, Waiver, WaiverReason }

// It borrows its texts, since a filter can have two violations for each routine that it lists.
pub data Violation {
  routine: read Routine,
  token: read Token,
  number: RawNumber,
  allowed_by: Reason,
  waiver: read WaiverReason?,
}

pub fn Violation.call(self) -> Call { Call { token: @token, number: @number } }

// Claims use these three, which share no code with the search.
pub spec fn violates(filter: Filter, policy: Policy, call: Call) -> Bool {
  filter.evaluate(call).action is :allow
    and routine_of(filter.table, call) is some(routine)
    and policy.block.has(routine)
}

pub spec fn is_waived(policy: Policy, call: Call) -> Bool {
  any waiver in policy.waive { waiver.token == call.token and waiver.number == call.number }
}

spec fn Violation.is_real(self, filter: Filter, policy: Policy) -> Bool {
  routine_of(filter.table, @call()) == some(@routine)
    and policy.block.has(@routine)
    and filter.evaluate(@call()) == Decision { action: :allow, reason: @allowed_by }
    and match @waiver {
      none => not is_waived(policy, @call())
      some(reason) => policy.waive.has(Waiver { token: @token, number: @number, reason })
    }
}

spec fn has_call(violations: [Violation], call: Call) -> Bool {
  any violation in violations { violation.call() == call }
}

// Returns the violations in the table's order of tokens, and then by number.
pub fn find(filter: Filter, policy: Policy) -> List<Violation> {
  claim every violation in result { violation.is_real(filter, policy) }
  claim every call: Call {
    if violates(filter, policy, call) { has_call(result, call) }
  }

  claim result.all_distinct(violation => violation.call())

  waived = index_by_call(policy.waive)
  var found = List<Violation>()
  for token, architecture in filter.table {
    invariant every violation in found { violation.is_real(filter, policy) }
    invariant every violation in found { not _rest.has(violation.token) }
    invariant found.all_distinct(violation => violation.call())
    invariant every call: Call {
      if violates(filter, policy, call) and not _rest.has(call.token) { has_call(found, call) }
    }

    found.append(find_for_token(filter, policy, waived, token, architecture))
  }

  found
}

spec fn is_index_of(positions: Map<Call, Size>, waivers: [Waiver]) -> Bool {
  (every waiver in waivers { positions.has(waiver.call()) }) and every call, position in positions {
    position < waivers.size and waivers[position].call() == call
  }
}

fn index_by_call(waivers: [Waiver]) -> Map<Call, Size> {
  claim is_index_of(result, waivers)

  var positions = Map<Call, Size>()
  for position, waiver in waivers { positions[waiver.call()] = position }
  positions
}

fn find_for_token(
  filter: Filter,
  policy: Policy,
  waived: Map<Call, Size>,
  token: Token,
  architecture: Architecture,
) -> List<Violation> {
  from policy, token, architecture

  proved require is_index_of(waived, policy.waive)
  proved require identical(filter.table.get(token), some(architecture))
  claim every violation in result {
    violation.token == token and violation.is_real(filter, policy)
  }

  claim every call: Call {
    if call.token == token and violates(filter, policy, call) { has_call(result, call) }
  }

  claim result.all_distinct(violation => violation.call())

  numbers = architecture.numbers()
  var found = List<Violation>()
  var decision = filter.evaluate(Call { token, number: 0 })
  var end_of_run = filter.end_of_run(Call { token, number: 0 })
  for index, number in numbers {
    invariant every later in numbers[index..] {
      if later <= end_of_run { filter.evaluate(Call { token, number: later }) == decision }
    }

    invariant every violation in found { numbers[..index].has(violation.number) }
    invariant every done in numbers[..index] {
      if violates(filter, policy, Call { token, number: done }) {
        has_call(found, Call { token, number: done })
      }
    }

    routine = architecture.routine_at(number) else panic("each of its numbers reaches a routine")
    if not policy.block.has(routine) { continue }

    call = Call { token, number }
    if number > end_of_run {
      decision = filter.evaluate(call)
      end_of_run = filter.end_of_run(call)
    }

    if decision.action is not :allow { continue }
    waiver: read WaiverReason? = if waived.get(call) is some(position) {
      policy.waive[position].reason
    } else {
      none
    }

    found.push(Violation { routine, token, number, allowed_by: decision.reason, waiver })
  }

  found
}
