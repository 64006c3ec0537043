// What the downloads of a scan's results have in common.
import error
import server/http { Request, Response, SignedIn }
import server/members { Members }
import server/slots
import ./access
import ./capacity
import ./scan { Report }
import ./state { database, State, Submission }

// A large download takes more CPU time than a request is usually allowed. Only a few requests can
// go past that at once, and the rest get 500, unless their route has a time limit of its own.
pub const options = http.Options { time_limit: 60s }

// Downloads take turns at being built. One gives up well before its time limit, which would get it
// 504.
pub fn in_turn(
  request: Request,
  build: pure fn(State, Members) -> Response fails error.Error,
) -> Response {
  response = slots.run_when_free(
    "downloads",
    () => capacity.max_downloads_being_built(),
    20s,
    () => {
      accounts = database.members()
      database.read(request, state => build(state, accounts))
    },
  )

  response else fail error.unavailable("too many results are being downloaded")
}

// A script names its own scan, so that it can't mistake another submission's results for its own.
// An empty `scan` is refused too, as it's probably a variable that wasn't set.
pub data Wanted { scan: Text? }
pub Wanted is http.Query { null_is_none = false }

// The team gets a download as soon as the scan is done, unless it asks for another scan's.
pub spec fn is_ready(
  state: State,
  accounts: Members,
  caller: SignedIn<Text>,
  team: Str,
  name: Str,
  scan_id: Text?,
) -> Bool {
  access.is_insider(state, accounts, caller, team)
    and state.stored(team, name) is some(latest)
    and latest.report is not none
    and (scan_id is none or scan_id == latest.scan_id)
}

pub fn finished_report(submission: Submission, scan_id: Text?) -> Frozen<Report> {
  if scan_id is some(id) and id != submission.scan_id {
    fail error.conflict("that isn't the filter's latest scan", code: "scan_replaced")
  }

  // An empty sheet would pass for a filter that has nothing wrong with it.
  submission.report else fail error.conflict("the scan isn't done", code: "scan_pending")
}
