import ./call_table
import ./samples { rule_json, sample_filter }

fn Filter.decision(self, token: Token, number: RawNumber) -> (Action, Reason) {
  decision = @evaluate(Call { token, number })
  (decision.action, decision.reason)
}

test "the first matching rule decides, and its range includes both ends" {
  rules = [rule_json("x86_64", 10, 20, "trap"), rule_json("x86_64", 0, 30, "deny")]
  filter = sample_filter("allow", rules)
  expect filter.decision("x86_64", each(10, 20)) == (:trap, :rule(0))
  expect filter.decision("x86_64", each(0, 9, 21, 30)) == (:deny, :rule(1))
  expect filter.decision("x86_64", 31) == (:allow, :default)
  expect filter.decision("i386", 10) == (:allow, :default)
}

test "a rule tests the number with its alternate-ABI bit" {
  filter = sample_filter("allow", [rule_json("x86_64", 59, 59, "deny")])
  expect filter.decision("x86_64", 0x4000_003b) == (:allow, :default)
}

test "an undeclared token is denied, even if a rule and the default allow it" {
  filter = sample_filter("allow", [rule_json("arm", 0, 100, "allow")])
  expect filter.decision(each("arm", "X86_64"), 5) == (:deny, :undeclared_token)
}

test "the bit reaches the same routine only on the architecture that has it" {
  table = sample_filter("allow", []).table
  expect call_table.routine_of(table, Call { token: "x86_64", number: 59 }) == "execve"
  expect call_table.routine_of(table, Call { token: "x86_64", number: 0x4000_003b }) == "execve"
  expect call_table.routine_of(table, Call { token: "x86_64", number: 0xc000_003b }) is none
  expect call_table.routine_of(table, Call { token: "i386", number: 0x4000_000b }) is none
  expect call_table.routine_of(table, Call { token: "arm", number: 59 }) is none
  expect call_table.max_number(table) == 101
}

test "the first 32 undeclared tokens are found, however often the rules repeat them" {
  count = each(31, 32, 33)
  rules = List.filled_by(count * 2, i => rule_json("t{i / 2}", 0, 0, "deny"))
  expect sample_filter("allow", rules).first_undeclared_tokens()
    == List.filled_by(min(count, 32), i => "t{i}")
}
