// Whether a filter passes its policy.
import json { Json }
import ./call_table { Call }
import ./filter { Filter }
import ./policy { Policy }
import ./violation { is_waived, violates }

pub type PolicyVerdict = passed | failed

pub PolicyVerdict is Json {
  passed as "pass"
  failed as "fail"
}

// `unwaived` and `waived` count violations, and `unused_waivers` has positions in `Policy.waive`.
pub data PolicyResult is Json {
  verdict: PolicyVerdict,
  unwaived: Int,
  waived: Int,
  unused_waivers: List<Int>,
}

// Every allowed call that reaches a blocked routine is waived.
pub spec fn passes(filter: Filter, policy: Policy) -> Bool {
  every call: Call {
    if violates(filter, policy, call) { is_waived(policy, call) }
  }
}

pub fn of(filter: Filter, policy: Policy) -> PolicyResult {
  claim (result.verdict is :passed) == passes(filter, policy)
  claim result.unwaived == violation.find(filter, policy).count(it => it.waiver is none)
  claim result.waived == violation.find(filter, policy).count(it => it.waiver is not none)
  claim result.unused_waivers == first_unused_waivers(filter, policy)

  violations = violation.find(filter, policy)
  unwaived = violations.count(it => it.waiver is none)
  PolicyResult {
    verdict: if unwaived == 0 { :passed } else { :failed },
    unwaived,
    waived: violations.count(it => it.waiver is not none),
    unused_waivers: first_unused_waivers(filter, policy),
  }
}

// Returns the positions of the first 32 waivers whose call isn't allowed.
fn first_unused_waivers(filter: Filter, policy: Policy) -> List<Int> {
  claim result.size <= 32
  claim every later in 0..result.size {
    every earlier in 0..later { result[earlier] < result[later] }
  }

  claim every position in result {
    0 <= position < policy.waive.size
      and filter.evaluate(policy.waive[position].call()).action is not :allow
  }

  claim every position in 0..policy.waive.size {
    if filter.evaluate(policy.waive[position].call()).action is not :allow {
      result.has(position) or (result.size == 32 and result[31] < position)
    }
  }

  var positions = List<Int>()
  for position, waiver in policy.waive {
    if positions.size == 32 { break }
    if filter.evaluate(waiver.call()).action is not :allow { positions.push(position) }
  }

  positions
}
