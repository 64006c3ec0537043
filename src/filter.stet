// A call filter, and what it does with one call.
import json { Json }
import ./call_table { Call, CallTable, RawNumber, Token }
import ./policy { Policy }

pub type Action = allow | deny | trap

// The range includes both ends. It tests the raw number, so a rule for 59 doesn't match 59 with the
// alternate-ABI bit set.
pub data Rule { token: Token, from: RawNumber, to: RawNumber, action: Action }
  where from <= to, "from can't be above to"

pub type Rules = List<Rule> where it.size <= 4096

// The most bytes that a filter's JSON may have.
pub const max_filter_bytes = 2_000_000

// A filter's rules, together with the table and any policy that they were submitted with.
pub data Filter { default: Action, rules: Rules, table: CallTable, policy: Policy? = none }
pub Filter is Json { null_is_none = false }

// Why a call got its action. A rule is given by its index in `Filter.rules`.
pub type Reason = rule(Size) | default | undeclared_token

pub fn Reason.label(self) -> Text {
  match self {
    :rule(index) => "rules[{index}]"
    :default => "default"
    :undeclared_token => "undeclared_token"
  }
}

// What a filter does with one call, and why.
pub data Decision { action: Action, reason: Reason }

pub spec fn matches(rule: Rule, call: Call) -> Bool {
  rule.token == call.token and rule.from <= call.number <= rule.to
}

pub fn Filter.evaluate(self, call: Call) -> Decision {
  claim if not @table.has(call.token) { result.action is :deny }

  claim match result.reason {
    :undeclared_token => not @table.has(call.token)
    :rule(index) => @table.has(call.token)
      and index < @rules.size
      and matches(@rules[index], call)
      and result.action == @rules[index].action
      and every earlier in 0..index { not matches(@rules[earlier], call) }
    :default => @table.has(call.token)
      and result.action == @default
      and every rule in @rules { not matches(rule, call) }
  }

  if not @table.has(call.token) { return Decision { action: :deny, reason: :undeclared_token } }

  for index, rule in @rules {
    if rule.from <= call.number <= rule.to and rule.token == call.token {
      return Decision { action: rule.action, reason: :rule(index) }
    }
  }

  Decision { action: @default, reason: :default }
}

// Returns a number up to which every call from `call` on matches the same rules, and so gets the
// same decision. It lets a scan go through the rules once for a run of numbers, not once for each.
pub fn Filter.end_of_run(self, call: Call) -> RawNumber {
  claim result >= call.number
  claim every number: RawNumber {
    if call.number <= number <= result {
      @evaluate(Call { token: call.token, number }) == @evaluate(call)
    }
  }

  var end: RawNumber = 0xffff_ffff
  for index, rule in @rules {
    // None of the rules so far begins or ends inside the run.
    invariant every done in @rules[..index] {
      if done.token == call.token {
        (done.from <= call.number or end < done.from) and (done.to < call.number or end <= done.to)
      }
    }

    if rule.token != call.token { continue }
    if call.number < rule.from {
      end = min(end, rule.from - 1)
    } else if call.number <= rule.to {
      end = min(end, rule.to)
    }
  }

  end
}

// Returns the first 32 tokens that rules name and the table doesn't, which is as many as a table
// can declare. Those rules have no effect, which is worth telling the team, since a misspelled rule
// denies nothing and so leaves no gap to find.
pub fn Filter.first_undeclared_tokens(self) -> List<Text> {
  claim result.size <= 32
  claim every token in result {
    not @table.has(token) and any rule in @rules { rule.token == token }
  }

  claim if result.size < 32 {
    every rule in @rules { @table.has(rule.token) or result.has(rule.token) }
  }

  var tokens = List<Text>()
  for rule in @rules {
    if tokens.size == 32 { break }
    if not @table.has(rule.token) { tokens.push_unique(rule.token) }
  }

  tokens
}

// Returns how many rules, routines, blocked names and waivers it lists, which is roughly what it
// and its report cost to keep.
pub fn Filter.entry_count(self) -> Int {
  var count = @rules.size
  for _, architecture in @table { count += architecture.routines.size }
  if @policy is some(policy) { count += policy.block.size + policy.waive.size }
  count
}
