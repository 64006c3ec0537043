// What the downloads of a scan's results have in common.
import error
import server/http { Request, Response, SignedIn }
import server/members { Members }
import server/slots
import ./access
import ./capacity
import ./filter { Filter }
import ./scan { Report }
import ./state { database, State, Submission }

// A large download takes more CPU time than a request is usually allowed. Only a few requests can
// go past that at once, and the rest get 500, unless their route has a time limit of its own.
pub const options = http.Options { time_limit: 60s }

// Downloads take turns at being built. One gives up well before its time limit, which would get it
// 504.
pub fn in_turn(
  request: Request,
  build: pure fn(State, Members) -> Response fails error.Error,
) -> Response {
  response = slots.run_when_free(
    "downloads",
    () => capacity.max_downloads_being_built(),
    20s,
    () => {
      accounts = database.members()
      database.read(request, state => build(state, accounts))
    },
  )

  response else fail error.unavailable("too many results are being downloaded")
}

// A script names its own scan, so that it can't mistake another submission's results for its own.
// An empty `scan` is refused too, as it's probably a variable that wasn't set.
pub data Wanted { scan: Text? }
pub Wanted is http.Query { null_is_none = false }

// Who is asking for which filter's results, and for which scan's, if they named one.
pub data Download { caller: read SignedIn<Text>, team: Str, name: Str, scan_id: Text? }

// How claims name the submission that a download is of.
pub spec fn Download.stored_in(self, state: State) -> Submission? { state.stored(@team, @name) }

// The team gets a download as soon as the scan is done, unless it asks for another scan's.
pub spec fn Download.is_ready(self, state: State, accounts: Members) -> Bool {
  access.is_insider(state, accounts, @caller, @team)
    and @stored_in(state) is some(latest)
    and latest.report is not none
    and (@scan_id is none or @scan_id == latest.scan_id)
}

pub data FinishedScan { filter: Frozen<Filter>, report: Frozen<Report> }

pub fn Download.finished_scan(self, state: State, accounts: Members) -> FinishedScan {
  submission = access.submission_for(state, accounts, @caller, @team, @name)
  if @scan_id is some(id) and id != submission.scan_id {
    fail error.conflict("that isn't the filter's latest scan", code: "scan_replaced")
  }

  // An empty sheet would pass for a filter that has nothing wrong with it.
  report = submission.report else fail error.conflict("the scan isn't done", code: "scan_pending")
  FinishedScan { filter: submission.filter, report }
}
