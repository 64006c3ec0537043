// Filters and submissions that several files' tests use.
import json
import ./call_table { Architecture, CallNumber, Routine, Token }
import ./filter { Filter, Rule }
import ./policy { Policy, Waiver }
import ./scan
import ./state { Submission }

pub const sample_table = `
  {
    "x86_64": {"alternate_abi": true, "routines": [[0, "read"], [59, "execve"], [101, "ptrace"]]},
    "i386": {"alternate_abi": false, "routines": [[3, "read"], [11, "execve"], [26, "ptrace"]]}
  }
  `

// The table in README.md's first example.
pub const short_table = `
  {
    "x86_64": {"alternate_abi": true, "routines": [[0, "read"], [59, "execve"]]},
    "i386": {"alternate_abi": false, "routines": [[3, "read"], [11, "execve"]]}
  }
  `

pub fn rule_json(token: Str, from: Int, to: Int, action: Str) -> Text {
  json.object().put("token", token).put("from", from).put("to", to).put("action", action).finish()
}

pub fn filter_json(default: Str, rules: [Text], table: Str = sample_table) -> Text {
  "\{\"default\": \"{default}\", \"rules\": [{rules.join(", ")}], \"table\": {table}}"
}

// README.md's first example, with this action in its rule. It has 5 entries, and 2 gaps if the
// rule denies.
pub fn example_json(action: Str = "deny") -> Text {
  filter_json("allow", [rule_json("x86_64", 59, 59, action)], short_table)
}

// README.md's first example with its policy, which has 7 entries.
pub fn example_with_policy(reason: Str = "old loader") -> Text {
  with_policy(example_json(), ["execve"], [waiver_json("i386", 11, reason)])
}

// It blocks execve, and has a waiver that's used and one that isn't.
pub fn example_with_waivers() -> Text {
  waivers = [waiver_json("i386", 11, "=old loader"), waiver_json("x86_64", 59, "shell")]
  with_policy(example_json(), ["execve"], waivers)
}

pub fn waiver_json(token: Str, number: Int, reason: Str) -> Text {
  json.object().put("token", token).put("number", number).put("reason", reason).finish()
}

pub fn policy_json(block: [Text], waive: [Text] = []) -> Text {
  "\{\"block\": [{block.map(name => json.quote(name)).join(", ")}], \"waive\": [{waive.join(", ")}]}"
}

// Adds the field "policy" to a filter's JSON.
pub fn with_policy_json(filter: Str, policy: Str) -> Text {
  "{filter.trim_suffix("}")}, \"policy\": {policy}}"
}

pub fn with_policy(filter: Str, block: [Text], waive: [Text] = []) -> Text {
  with_policy_json(filter, policy_json(block, waive))
}

pub fn sample_filter(default: Str, rules: [Text], table: Str = sample_table) -> Filter {
  json.decode<Filter>(filter_json(default, rules, table))
}

// A submission that hasn't been scanned yet.
pub fn submission(scan_id: Str, default: Str = "allow") -> Submission {
  filter = Frozen.of(sample_filter(default, []))
  Submission { scan_id, submitted_at: Moment.epoch(), filter }
}

pub fn with_report(pending: Submission) -> Submission {
  Submission { ..pending, report: Frozen.of(scan.scan(pending.filter)) }
}

type NameSize = Int where 1 <= it <= 64
type TokenCount = Int where 1 <= it <= 32
type RoutineCount = Int where 1 <= it <= 100
type RuleCount = Int where 0 <= it <= 4095

// The sizes of a filter's parts, for tests of what it costs. A drawn `Filter` would be too small.
pub data Shape {
  tokens: TokenCount,
  token_size: NameSize,
  routines_per_token: RoutineCount,
  routine_size: NameSize,
  undeclared_tokens: RuleCount,
  needs_escapes: Bool,
  has_policy: Bool,
}

fn Shape.name(self, index: Int, size: NameSize) -> Text {
  "{index}".pad_start(size, if @needs_escapes { '\u{1}' } else { 'n' })
}

// It denies the first token's plain numbers, so every other call that reaches a routine is a gap.
pub fn Shape.filter(self) -> Filter {
  routines = Map<CallNumber, Routine>.of_pairs(
    List.filled_by(@routines_per_token, i => (CallNumber(i), Routine(@name(i, @routine_size))))
  )

  table = Map<Token, Architecture>.of_pairs(List.filled_by(@tokens, i => {
    (Token(@name(i, @token_size)), Architecture { alternate_abi: true, routines })
  }))

  rules = List.filled_by(1 + @undeclared_tokens, i => {
    token = @name(if i == 0 { 0 } else { @tokens + i }, @token_size)
    Rule { token, from: 0, to: @routines_per_token, action: :deny }
  })

  // Each waiver is for a call that's denied, so none is used.
  policy = Policy {
    block: Set.of(routines.values()),
    waive: routines.keys().map(number => {
      Waiver { token: @name(0, @token_size), number, reason: "r".repeat(100) }
    }),
  }

  Filter { default: :allow, rules, table, policy: if @has_policy { policy } else { none } }
}
