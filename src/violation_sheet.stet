// A filter's violations as a CSV sheet.
import csv
import ./sheet_cells { cells_of, expected_cells, has_rows }
import ./violation { Violation }

// The sheet as README.md describes it. This shares nothing with the code that writes it.
spec fn expected_rows(violations: [Violation]) -> [List<Text>] {
  header: List<Text> = ["routine", "token", "number", "alternate_abi", "allowed_by", "waiver"]
  [header] + violations.map(violation => expected_row(violation))
}

spec fn expected_row(violation: Violation) -> List<Text> {
  [violation.routine]
    + expected_cells(violation.call(), violation.allowed_by)
    + [if violation.waiver is some(reason) { reason } else { "" }]
}

pub spec fn shows(text: [u8], violations: [Violation]) -> Bool {
  has_rows(text, expected_rows(violations))
}

pub fn of(violations: [Violation]) -> csv.Writer {
  claim shows(result.pending_text(), violations)

  // The library proves that no cell in such a sheet can run as a formula.
  claim result.is_for_spreadsheet()

  spec table = expected_rows(violations)
  var sheet = csv.Writer.for_people(',')
  sheet.write_row(header())
  proof csv.written_table_grows(sheet.pending_text(), "", table, 0, sheet)
  for index, violation in violations {
    invariant sheet.escapes_formulas() and sheet.separator_byte() == ','
    invariant csv.is_written_table(sheet.pending_text(), table[..index + 1], ',', true)

    spec before = sheet.pending_text()
    sheet.write_row(row_of(violation))
    proof csv.written_table_grows(sheet.pending_text(), before, table, index + 1, sheet)
  }

  proof csv.written_table_reads_back(sheet.pending_text(), table, ',', true)
  sheet
}

fn header() -> List<Text> {
  claim result == expected_rows([])[0]

  ["routine", "token", "number", "alternate_abi", "allowed_by", "waiver"]
}

fn row_of(violation: Violation) -> List<Text> {
  claim result == expected_row(violation)

  [violation.routine]
    + cells_of(violation.call(), violation.allowed_by)
    + [violation.waiver else ""]
}
