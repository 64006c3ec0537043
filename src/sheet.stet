// What the sheets of gaps and of violations have in common.
import csv
import system
import ./call_table { Call, alternate_abi_bit }
import ./filter { Reason }

// True if a CSV reader accepts `text` and finds just the expected rows, once the marks that stop a
// cell from running as a formula are removed.
pub spec fn has_rows(text: [u8], expected: [List<Text>]) -> Bool {
  found = csv.table_of(text, ',')
  csv.is_table(text, ',', system.no_limit)
    and found.size == expected.size
    and every row in 0..expected.size {
      found[row].size == expected[row].size and every column in 0..expected[row].size {
        csv.reads_back_as(found[row][column], expected[row][column], true)
      }
    }
}

// Writes the header and then `count` rows. It asks for one at a time, so that a large sheet's rows
// are never all in memory. `expected` is the whole table as the caller's claim has it.
pub fn write(
  header: List<Text>,
  count: Size,
  row_at: pure fn(Size) -> List<Text>,
  expected: ProofOnly<[List<Text>]>,
) -> csv.Writer {
  proved require expected.size == 1 + count and expected[0] == header
  proved require every index in 0..count { expected[1 + index] == row_at(index) }
  proved require csv.has_valid_row_sizes(expected)
  claim has_rows(result.pending_text(), expected) and result.is_for_spreadsheet()

  var writer = csv.Writer.for_people(',')
  writer.write_row(header)
  proof csv.written_table_grows(writer.pending_text(), "", expected, 0, writer)
  for index in 0..count {
    invariant csv.is_written_table(writer.pending_text(), expected[..index + 1], ',', true)

    spec before = writer.pending_text()
    writer.write_row(row_at(index))
    proof csv.written_table_grows(writer.pending_text(), before, expected, index + 1, writer)
  }

  proof csv.written_table_reads_back(writer.pending_text(), expected, ',', true)
  writer
}

// A call's cells as README.md describes them. This shares nothing with the code that writes them.
pub spec fn expected_cells(call: Call, reason: Reason) -> List<Text> {
  [
    call.token,
    "{call.number}",
    if (call.number / 0x4000_0000) % 2 == 1 { "yes" } else { "no" },
    match reason {
      :rule(index) => "rules[{index}]"
      :default => "default"
      :undeclared_token => "undeclared_token"
    },
  ]
}

// The number keeps its alternate-ABI bit, so that it can be copied into a rule.
pub fn cells_of(call: Call, reason: Reason) -> List<Text> {
  claim result == expected_cells(call, reason)

  has_bit = (call.number & alternate_abi_bit) != 0
  [call.token, "{call.number}", if has_bit { "yes" } else { "no" }, reason.label()]
}
