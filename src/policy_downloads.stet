// The downloads for a filter that has a policy: its violations, and its repair.
import csv
import error
import json
import server/http { Request, Response, SignedIn }
import server/members { Members }
import server/sheets
import server/verbs { Verbs }
import ./downloads { Download, Wanted }
import ./filter { Filter, max_filter_bytes }
import ./policy { Policy }
import ./repair { Stop }
import ./state { FilterName, State }
import ./violation
import ./violation_sheet

pub fn add_routes(edit router: http.Router<Text>) {
  router.with(downloads.options, group => {
    group.read("GET /teams/:team/filters/:name/violations.csv", download_violations)
    group.read("GET /teams/:team/filters/:name/repaired", download_repaired)
  })
}

fn download_violations(
  caller: SignedIn<Text>,
  request: Request,
  team: Str,
  name: FilterName,
  wanted: Wanted,
) -> Response {
  download = Download { caller, team, name, scan_id: wanted.scan }
  downloads.in_turn(request, (state, accounts) => {
    sheets.download("{name}-violations.csv", violations_sheet(state, accounts, download))
  })
}

pub fn violations_sheet(state: State, accounts: Members, download: Download) -> csv.Writer {
  claim succeeds
    == (download.is_ready(state, accounts)
      and download.stored_in(state) is some(latest)
      and latest.filter.policy is not none)

  claim if succeeds
      and download.stored_in(state) is some(latest)
      and latest.filter.policy is some(policy) {
    violation_sheet.shows(result.pending_text(), violation.find(latest.filter, policy))
  }

  filter = download.finished_scan(state, accounts).filter
  violation_sheet.of(violation.find(filter, policy_of(filter)))
}

// An empty `action` is refused, and isn't taken for the default.
data RepairQuery { action: Stop = :deny }
RepairQuery is http.Query { null_is_none = false }

fn download_repaired(
  caller: SignedIn<Text>,
  request: Request,
  team: Str,
  name: FilterName,
  wanted: Wanted,
  asked: RepairQuery,
) -> Response {
  download = Download { caller, team, name, scan_id: wanted.scan }
  downloads.in_turn(request, (state, accounts) => {
    http.json(200, repaired_source(state, accounts, download, asked.action))
  })
}

pub fn repaired_source(state: State, accounts: Members, download: Download, stop: Stop) -> Text {
  // The team gets the repair of the stored filter, unless that would be too large to put.
  claim if download.is_ready(state, accounts)
      and download.stored_in(state) is some(latest)
      and latest.filter.policy is some(policy)
      and repair.repaired(latest.filter, policy, stop) is some(fixed)
      and json.encode(fixed).size <= 2_000_000 {
    succeeds and result == json.encode(fixed)
  } else {
    fails
  }

  filter = download.finished_scan(state, accounts).filter
  if repair.repaired(filter, policy_of(filter), stop) is some(fixed) {
    source = json.encode(fixed)
    if source.size <= max_filter_bytes { return source }
  }

  fail error.conflict("the repaired filter would be too large", code: "repair_too_large")
}

fn policy_of(filter: Filter) -> read Policy {
  filter.policy else fail error.conflict("the filter has no policy", code: "no_policy")
}
