// Writes filters for the scripts, and has those that several of them send. These types aren't the
// server's own, so that a slip in its format can't change what the scripts send.
import json { Json }

pub data Rule { token: Text, from: Int, to: Int, action: Text }
pub data Architecture { alternate_abi: Bool = true, routines: List<(Int, Text)> }
pub type Table = Map<Text, Architecture>
pub data Waiver { token: Text, number: Int, reason: Text }
pub data Policy { block: List<Text>, waive: List<Waiver> }
data Filter is Json { default: Text, rules: List<Rule>, table: Table, policy: Policy? }

// Returns the JSON, without whitespace, of a filter whose default is to allow.
pub fn filter_json(rules: List<Rule>, table: Table, policy: Policy? = none) -> Text {
  json.encode(Filter { default: "allow", rules, table, policy })
}

pub fn deny(token: Str, from: Int, to: Int) -> Rule { Rule { token, from, to, action: "deny" } }

// Each token lists these routines, numbered from 0.
pub fn table_of(tokens: [Text], routines: [Text]) -> Table {
  Map.of(tokens, token => (token, numbered(routines)))
}

pub fn numbered(routines: [Text]) -> Architecture {
  Architecture { routines: List.filled_by(routines.size, i => (i, routines[i])) }
}

// Each is as long as a token can be.
pub fn long_tokens(count: Size) -> List<Text> {
  List.filled_by(count, i => "{i}".pad_start(64, 't'))
}

// These 32 are as long, and nearly all quotes, which JSON escapes and a sheet doubles.
pub fn tokens_of_quotes() -> List<Text> { List.filled_by(32, i => `"`.repeat(62) + i.zero_pad(2)) }

pub fn long_waiver(token: Str, number: Int) -> Waiver {
  Waiver { token, number, reason: "w".repeat(100) }
}

pub const smallest_filter =
  `{"default":"deny","rules":[],"table":{"a":{"alternate_abi":true,"routines":[]}}}`

// The example in README.md.
pub const small_filter = `
  {
    "default": "allow",
    "rules": [{"token": "x86_64", "from": 59, "to": 59, "action": "deny"}],
    "table": {
      "x86_64": {"alternate_abi": true, "routines": [[0, "read"], [59, "execve"]]},
      "i386": {"alternate_abi": false, "routines": [[3, "read"], [11, "execve"]]}
    }
  }
  `

// It's 1.9 MB long, with 65,537 entries and 129,024 gaps. Its gaps.csv is 42 MB.
pub fn wide_filter() -> Text {
  tokens = tokens_of_quotes()
  filter_json([deny(tokens[0], 0, 2047)], table_of(tokens, List.filled(2048, "r".repeat(20))))
}

// It's 0.7 MB long and has 131,071 gaps, each of which names two tokens of 64 bytes.
pub fn filter_of_gaps() -> Text {
  tokens = long_tokens(32)
  filter_json([deny(tokens[0], 0, 0)], table_of(tokens, List<Text>.filled(2048, "a")))
}

// It has the most violations, names and waivers that a filter can, and 69,632 entries. Each token
// lists the same 2,048 routines, and the first token's plain numbers are waived.
pub fn largest_policy() -> Text {
  (tokens, routines) = (long_tokens(32), List.filled_by(2048, i => "routine_{i}"))
  waive = List.filled_by(2048, i => long_waiver(tokens[0], i))
  filter_json([], table_of(tokens, routines), Policy { block: routines, waive })
}
