// The download of a filter's gaps.
import error
import server/http { Request, Response, SignedIn }
import server/sheets
import server/verbs { Verbs }
import ./access
import ./gap_sheet
import ./state { database, FilterName }

pub fn add_routes(edit router: http.Router<Text>) {
  router.read("GET /teams/:team/filters/:name/gaps.csv", download)
}

// A script names its own scan, so that it can't mistake another submission's gaps for its own. An
// empty `scan` is refused too, as it's probably a variable that wasn't set.
data Wanted { scan: Text? }
Wanted is http.Query { null_is_none = false }

fn download(
  caller: SignedIn<Text>,
  request: Request,
  team: Str,
  name: FilterName,
  wanted: Wanted,
) -> Response {
  accounts = database.members()
  database.read(request, state => {
    submission = access.viewer_for_filters(state, accounts, caller, team).submission(state, name)
    if wanted.scan is some(id) and id != submission.scan_id {
      fail error.conflict("that isn't the filter's latest scan", code: "scan_replaced")
    }

    // An empty sheet would pass for a filter that has no gaps.
    report = submission.report else fail error.conflict("the scan isn't done", code: "scan_pending")
    sheets.download("{name}-gaps.csv", gap_sheet.of(report.gaps))
  })
}
