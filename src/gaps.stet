// The download of a filter's gaps.
import csv
import error
import server/http { Request, Response, SignedIn }
import server/sheets
import server/verbs { Verbs }
import ./access
import ./call_table { Call, alternate_abi_bit }
import ./filter { Reason }
import ./scan { Gap }
import ./state { database, FilterName }

pub fn add_routes(edit router: http.Router<Text>) {
  router.read("GET /teams/:team/filters/:name/gaps.csv", download)
}

// A script names its own scan, so that it can't mistake another submission's gaps for its own. An
// empty `scan` is refused too, as it's probably a variable that wasn't set.
data Wanted { scan: Text? }
Wanted is http.Query { null_is_none = false }

fn download(
  caller: SignedIn<Text>,
  request: Request,
  team: Str,
  name: FilterName,
  wanted: Wanted,
) -> Response {
  accounts = database.members()
  database.read(request, state => {
    submission = access.viewer_for_filters(state, accounts, caller, team).submission(state, name)
    if wanted.scan is some(id) and id != submission.scan_id {
      fail error.conflict("that isn't the filter's latest scan", code: "scan_replaced")
    }

    // An empty sheet would pass for a filter that has no gaps.
    report = submission.report else fail error.conflict("the scan isn't done", code: "scan_pending")
    sheets.download("{name}-gaps.csv", to_sheet(report.gaps))
  })
}

fn to_sheet(gaps: [Gap]) -> csv.Writer {
  var sheet = csv.Writer.for_people(',')
  sheet.write_cell("routine")
  for side in ["allowed", "denied"] {
    for column in ["token", "number", "alternate_abi", "by"] { sheet.write_cell("{side}_{column}") }
  }

  sheet.end_row()
  for gap in gaps {
    sheet.write_cell(gap.routine)
    write_call(edit sheet, gap.allowed, gap.allowed_by)
    write_call(edit sheet, gap.denied, gap.denied_by)
    sheet.end_row()
  }

  sheet
}

// The number keeps its alternate-ABI bit, so that it can be copied into a rule.
fn write_call(edit sheet: csv.Writer, call: Call, reason: Reason) {
  sheet.write_cell(call.token)
  sheet.write_cell("{call.number}")
  sheet.write_cell(if (call.number & alternate_abi_bit) != 0 { "yes" } else { "no" })
  sheet.write_cell(reason.label())
}
