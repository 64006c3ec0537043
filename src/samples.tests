// Filters that several files' tests use.
import json
import ./filter { Filter }

pub const sample_table = `
  {
    "x86_64": {"alternate_abi": true, "routines": [[0, "read"], [59, "execve"], [101, "ptrace"]]},
    "i386": {"alternate_abi": false, "routines": [[3, "read"], [11, "execve"], [26, "ptrace"]]}
  }
  `

pub fn rule_json(token: Str, from: Int, to: Int, action: Str) -> Text {
  json.object().put("token", token).put("from", from).put("to", to).put("action", action).finish()
}

pub fn filter_json(default: Str, rules: [Text], table: Str = sample_table) -> Text {
  "\{\"default\": \"{default}\", \"rules\": [{rules.join(", ")}], \"table\": {table}}"
}

pub fn sample_filter(default: Str, rules: [Text], table: Str = sample_table) -> Filter {
  json.decode<Filter>(filter_json(default, rules, table))
}
