// A filter's violations as a CSV sheet.
import csv
import ./sheet { cells_of, expected_cells, has_rows }
import ./violation { Violation }

// The sheet as README.md describes it. This shares nothing with the code that writes it.
spec fn expected_rows(violations: [Violation]) -> [List<Text>] {
  header: List<Text> = ["routine", "token", "number", "alternate_abi", "allowed_by", "waiver"]
  [header] + violations.map(violation => expected_row(violation))
}

spec fn expected_row(violation: Violation) -> List<Text> {
  [violation.routine]
    + expected_cells(violation.call(), violation.allowed_by)
    + [if violation.waiver is some(reason) { reason } else { "" }]
}

pub spec fn shows(text: [u8], violations: [Violation]) -> Bool {
  has_rows(text, expected_rows(violations))
}

pub fn of(violations: [Violation]) -> csv.Writer {
  claim shows(result.pending_text(), violations)

  // The library proves that no cell in such a sheet can run as a formula.
  claim result.is_for_spreadsheet()

  spec expected = expected_rows(violations)
  sheet.write(header(), violations.size, index => row_of(violations[index]), proof_only(expected))
}

fn header() -> List<Text> {
  claim result == expected_rows([])[0]

  ["routine", "token", "number", "alternate_abi", "allowed_by", "waiver"]
}

fn row_of(violation: Violation) -> List<Text> {
  claim result == expected_row(violation)

  [violation.routine]
    + cells_of(violation.call(), violation.allowed_by)
    + [violation.waiver else ""]
}
