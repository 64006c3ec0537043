// Closes a filter's unwaived violations, with new rules in front of its old ones.
import ./call_table { Call }
import ./filter { Action, Filter, Rule, Rules, matches }
import ./policy { Policy }
import ./policy_result { passes }
import ./violation { Violation, is_waived, violates }

// The actions that stop a call.
pub table Stop | action: Action {
  deny         | :deny
  trap         | :trap
}

// Returns none if the result would have more rules than a filter may.
pub fn repaired(filter: Filter, policy: Policy, stop: Stop) -> Filter? {
  claim if result is some(fixed) { passes(fixed, policy) }

  // Every call but the unwaived violations keeps its action.
  claim if result is some(fixed) {
    every call: Call {
      fixed.evaluate(call).action
        == if violates(filter, policy, call) and not is_waived(policy, call) {
          stop.action
        } else {
          filter.evaluate(call).action
        }
    }
  }

  // Only the rules change, and the old ones come last.
  claim if result is some(fixed) {
    identical(fixed, Filter { ..filter, rules: fixed.rules })
      and fixed.rules.size >= filter.rules.size
      and fixed.rules[fixed.rules.size - filter.rules.size..] == filter.rules
  }

  claim if passes(filter, policy) { identical(result, some(filter)) }
  claim (result is none)
    == (rules_for(violation.find(filter, policy), stop.action).size + filter.rules.size > 4096)

  added = rules_for(violation.find(filter, policy), stop.action)
  Filter { ..filter, rules: try Rules.of(added + filter.rules) }
}

// Returns a rule for each run of consecutive numbers among a token's unwaived violations.
fn rules_for(violations: [Violation], action: Action) -> List<Rule> {
  claim every rule in result { rule.action == action }
  claim every call: Call {
    (any rule in result { matches(rule, call) })
      == any violation in violations { violation.waiver is none and violation.call() == call }
  }

  var rules = List<Rule>()
  for index, violation in violations {
    invariant every call: Call {
      (any rule in rules { matches(rule, call) })
        == any done in violations[..index] { done.waiver is none and done.call() == call }
    }

    if violation.waiver is not none { continue }
    Violation { token, number, .. } = violation
    if rules.last() is some(last) and last.token == token and last.to + 1 == number {
      rules[rules.size - 1].to = number
    } else {
      rules.push(Rule { token, from: number, to: number, action })
    }
  }

  rules
}
