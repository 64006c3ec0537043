// What every download of a scan's results checks first.
import error
import server/http { SignedIn }
import server/members { Members }
import ./access
import ./scan { Report }
import ./state { State, Submission }

// A script names its own scan, so that it can't mistake another submission's results for its own.
// An empty `scan` is refused too, as it's probably a variable that wasn't set.
pub data Wanted { scan: Text? }
pub Wanted is http.Query { null_is_none = false }

// The team gets a download as soon as the scan is done, unless it asks for another scan's.
pub spec fn is_ready(
  state: State,
  accounts: Members,
  caller: SignedIn<Text>,
  team: Str,
  name: Str,
  scan_id: Text?,
) -> Bool {
  access.is_insider(state, accounts, caller, team)
    and state.stored(team, name) is some(latest)
    and latest.report is not none
    and (scan_id is none or scan_id == latest.scan_id)
}

pub fn finished_report(submission: Submission, scan_id: Text?) -> Frozen<Report> {
  if scan_id is some(id) and id != submission.scan_id {
    fail error.conflict("that isn't the filter's latest scan", code: "scan_replaced")
  }

  // An empty sheet would pass for a filter that has nothing wrong with it.
  submission.report else fail error.conflict("the scan isn't done", code: "scan_pending")
}
