// The download of a filter's gaps.
import csv
import server/http { Request, Response, SignedIn }
import server/members { Members }
import server/sheets
import server/verbs { Verbs }
import ./downloads { Download, Wanted }
import ./gap_sheet
import ./scan
import ./state { FilterName, State }

pub fn add_routes(edit router: http.Router<Text>) {
  router.with(downloads.options, group => {
    group.read("GET /teams/:team/filters/:name/gaps.csv", download_gaps)
  })
}

fn download_gaps(
  caller: SignedIn<Text>,
  request: Request,
  team: Str,
  name: FilterName,
  wanted: Wanted,
) -> Response {
  download = Download { caller, team, name, scan_id: wanted.scan }
  downloads.in_turn(request, (state, accounts) => {
    sheets.download("{name}-gaps.csv", sheet_for(state, accounts, download))
  })
}

pub fn sheet_for(state: State, accounts: Members, download: Download) -> csv.Writer {
  claim succeeds == download.is_ready(state, accounts)

  // The sheet shows just what a scan of the stored filter finds.
  claim if succeeds
      and state.has_true_reports()
      and download.stored_in(state) is some(latest)
      and scan.scan(latest.filter) returns found {
    gap_sheet.shows(result.pending_text(), found.gaps.items())
  }

  gap_sheet.of(download.finished_scan(state, accounts).report.gaps)
}
