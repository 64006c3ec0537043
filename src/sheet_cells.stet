// What the sheets of gaps and of violations have in common.
import csv
import system
import ./call_table { Call, alternate_abi_bit }
import ./filter { Reason }

// True if a CSV reader accepts `text` and finds just the expected rows, once the marks that stop a
// cell from running as a formula are removed.
pub spec fn has_rows(text: [u8], expected: [List<Text>]) -> Bool {
  found = csv.table_of(text, ',')
  csv.is_table(text, ',', system.no_limit)
    and found.size == expected.size
    and every row in 0..expected.size {
      found[row].size == expected[row].size and every column in 0..expected[row].size {
        csv.reads_back_as(found[row][column], expected[row][column], true)
      }
    }
}

// A call's cells as README.md describes them. This shares nothing with the code that writes them.
pub spec fn expected_cells(call: Call, reason: Reason) -> List<Text> {
  [
    call.token,
    "{call.number}",
    if (call.number / 0x4000_0000) % 2 == 1 { "yes" } else { "no" },
    match reason {
      :rule(index) => "rules[{index}]"
      :default => "default"
      :undeclared_token => "undeclared_token"
    },
  ]
}

// The number keeps its alternate-ABI bit, so that it can be copied into a rule.
pub fn cells_of(call: Call, reason: Reason) -> List<Text> {
  claim result == expected_cells(call, reason)

  has_bit = (call.number & alternate_abi_bit) != 0
  [call.token, "{call.number}", if has_bit { "yes" } else { "no" }, reason.label()]
}
