// The download of a filter's gaps.
import csv
import server/http { Request, Response, SignedIn }
import server/members { Members }
import server/sheets
import server/verbs { Verbs }
import ./access
import ./downloads { Wanted }
import ./gap_sheet
import ./scan
import ./state { FilterName, State }

pub fn add_routes(edit router: http.Router<Text>) {
  router.with(downloads.options, group => {
    group.read("GET /teams/:team/filters/:name/gaps.csv", download)
  })
}

fn download(
  caller: SignedIn<Text>,
  request: Request,
  team: Str,
  name: FilterName,
  wanted: Wanted,
) -> Response {
  downloads.in_turn(request, (state, accounts) => {
    sheets.download("{name}-gaps.csv", sheet_for(state, accounts, caller, team, name, wanted.scan))
  })
}

pub fn sheet_for(
  state: State,
  accounts: Members,
  caller: SignedIn<Text>,
  team: Str,
  name: Str,
  scan_id: Text?,
) -> csv.Writer {
  claim succeeds == downloads.is_ready(state, accounts, caller, team, name, scan_id)

  // The sheet shows just what a scan of the stored filter finds.
  claim if succeeds
      and state.has_true_reports()
      and state.stored(team, name) is some(latest)
      and scan.scan(latest.filter) returns found {
    gap_sheet.shows(result.pending_text(), found.gaps.items())
  }

  submission = access.viewer_for_filters(state, accounts, caller, team).submission(state, name)
  gap_sheet.of(downloads.finished_report(submission, scan_id).gaps)
}
