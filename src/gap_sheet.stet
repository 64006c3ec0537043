// A scan's gaps as a CSV sheet.
import csv
import ./gap_list { GapList }
import ./scan { Gap }
import ./sheet { cells_of, expected_cells, has_rows }

// The sheet as README.md describes it. This shares nothing with the code that writes it.
spec fn expected_rows(gaps: [Gap]) -> [List<Text>] {
  header: List<Text> = [
    "routine", "allowed_token", "allowed_number", "allowed_alternate_abi", "allowed_by",
    "denied_token", "denied_number", "denied_alternate_abi", "denied_by",
  ]
  [header] + gaps.map(gap => expected_row(gap))
}

spec fn expected_row(gap: Gap) -> List<Text> {
  [gap.routine]
    + expected_cells(gap.allowed, gap.allowed_by)
    + expected_cells(gap.denied, gap.denied_by)
}

pub spec fn shows(text: [u8], gaps: [Gap]) -> Bool { has_rows(text, expected_rows(gaps)) }

pub fn of(gaps: GapList) -> csv.Writer {
  claim shows(result.pending_text(), gaps.items())

  // The library proves that no cell in such a sheet can run as a formula.
  claim result.is_for_spreadsheet()

  spec expected = expected_rows(gaps.items())
  sheet.write(header(), gaps.size(), index => row_of(gaps.at(index)), proof_only(expected))
}

fn header() -> List<Text> {
  claim result == expected_rows([])[0]

  ["routine"] + columns_of("allowed") + columns_of("denied")
}

fn columns_of(side: Str) -> List<Text> {
  ["{side}_token", "{side}_number", "{side}_alternate_abi", "{side}_by"]
}

fn row_of(gap: Gap) -> List<Text> {
  claim result == expected_row(gap)

  [gap.routine] + cells_of(gap.allowed, gap.allowed_by) + cells_of(gap.denied, gap.denied_by)
}
