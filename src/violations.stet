// The download of a filter's violations.
import csv
import error
import server/http { Request, Response, SignedIn }
import server/members { Members }
import server/sheets
import server/verbs { Verbs }
import ./access
import ./downloads { Wanted }
import ./filter { Filter }
import ./policy { Policy }
import ./state { database, FilterName, State }
import ./violation
import ./violation_sheet

pub fn add_routes(edit router: http.Router<Text>) {
  router.read("GET /teams/:team/filters/:name/violations.csv", download)
}

fn download(
  caller: SignedIn<Text>,
  request: Request,
  team: Str,
  name: FilterName,
  wanted: Wanted,
) -> Response {
  accounts = database.members()
  database.read(request, state => {
    sheet = sheet_for(state, accounts, caller, team, name, wanted.scan)
    sheets.download("{name}-violations.csv", sheet)
  })
}

pub fn sheet_for(
  state: State,
  accounts: Members,
  caller: SignedIn<Text>,
  team: Str,
  name: Str,
  scan_id: Text?,
) -> csv.Writer {
  claim succeeds
    == (downloads.is_ready(state, accounts, caller, team, name, scan_id)
      and state.stored(team, name) is some(latest)
      and latest.filter.policy is not none)

  claim if succeeds
      and state.stored(team, name) is some(latest)
      and latest.filter.policy is some(policy) {
    violation_sheet.shows(result.pending_text(), violation.find(latest.filter, policy))
  }

  filter = scanned_filter(state, accounts, caller, team, name, scan_id)
  violation_sheet.of(violation.find(filter, policy_of(filter)))
}

fn scanned_filter(
  state: State,
  accounts: Members,
  caller: SignedIn<Text>,
  team: Str,
  name: Str,
  scan_id: Text?,
) -> Frozen<Filter> {
  submission = access.viewer_for_filters(state, accounts, caller, team).submission(state, name)
  _ = downloads.finished_report(submission, scan_id)
  submission.filter
}

fn policy_of(filter: Filter) -> read Policy {
  filter.policy else fail error.conflict("the filter has no policy", code: "no_policy")
}
