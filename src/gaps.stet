// The download of a filter's gaps.
import csv
import error
import server/http { Request, Response, SignedIn }
import server/members { Members }
import server/sheets
import server/verbs { Verbs }
import ./access
import ./gap_sheet
import ./scan
import ./state { database, FilterName, State }

pub fn add_routes(edit router: http.Router<Text>) {
  router.read("GET /teams/:team/filters/:name/gaps.csv", download)
}

// A script names its own scan, so that it can't mistake another submission's gaps for its own. An
// empty `scan` is refused too, as it's probably a variable that wasn't set.
data Wanted { scan: Text? }
Wanted is http.Query { null_is_none = false }

fn download(
  caller: SignedIn<Text>,
  request: Request,
  team: Str,
  name: FilterName,
  wanted: Wanted,
) -> Response {
  accounts = database.members()
  database.read(request, state => {
    sheets.download("{name}-gaps.csv", sheet_for(state, accounts, caller, team, name, wanted.scan))
  })
}

pub fn sheet_for(
  state: State,
  accounts: Members,
  caller: SignedIn<Text>,
  team: Str,
  name: Str,
  scan_id: Text?,
) -> csv.Writer {
  // The team gets a sheet as soon as the scan is done, unless it asks for another scan's.
  claim succeeds
    == (access.is_insider(state, accounts, caller, team)
      and state.stored(team, name) is some(latest)
      and latest.report is not none
      and (scan_id is none or scan_id == latest.scan_id))

  // The sheet shows just what a scan of the stored filter finds.
  claim if succeeds
      and state.has_true_reports()
      and state.stored(team, name) is some(latest)
      and scan.scan(latest.filter) returns found {
    gap_sheet.shows(result.pending_text(), found.gaps.items())
  }

  submission = access.viewer_for_filters(state, accounts, caller, team).submission(state, name)
  if scan_id is some(id) and id != submission.scan_id {
    fail error.conflict("that isn't the filter's latest scan", code: "scan_replaced")
  }

  // An empty sheet would pass for a filter that has no gaps.
  report = submission.report else fail error.conflict("the scan isn't done", code: "scan_pending")
  gap_sheet.of(report.gaps)
}
