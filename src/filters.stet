// The routes for a team's filters.
import error
import json { Json }
import server/http { Accepted, Reply, Request, Response, SignedIn }
import server/members { Members }
import server/private_rows { Private }
import server/saved_state { Tx }
import server/slots
import server/verbs { Verbs }
import ./access
import ./call_table { Call, RawNumber, Token }
import ./capacity
import ./filter { Action, Filter, max_filter_bytes }
import ./policy_result { PolicyResult }
import ./scan { Counts }
import ./scanner { Scheduler }
import ./state { database, FilterName, State, Submission }

pub fn add_routes(edit router: http.Router<Text>) {
  router.read("GET /teams/:team/filters", list)
  router.read("GET /teams/:team/filters/:name", show)
  router.read("GET /teams/:team/filters/:name/source", show_source)
  router.read("GET /teams/:team/filters/:name/evaluate", evaluate)
  router.write("DELETE /teams/:team/filters/:name", delete)

  router.with(http.Options { max_body: max_filter_bytes, cpu: 1s }, group => {
    group.write("PUT /teams/:team/filters/:name", submit)
  })
}

pub type Status = pending | done
pub data ScanResult { gaps: Int, max_number: Int, calls: Counts, policy: PolicyResult? }

pub data Summary is Json {
  name: Text,
  scan: Text,
  submitted_at: Moment,
  undeclared_tokens: List<Text>,
  status: Status,
  result: ScanResult?,
}

fn summarize(name: Str, submission: Submission) -> Summary {
  claim result.name == name and result.scan == submission.scan_id
  claim result.undeclared_tokens == submission.filter.first_undeclared_tokens()
  claim match submission.report {
    none => result.status is :pending and result.result is none
    some(report) => result.status is :done
      and result.result is some(shown)
      and shown.gaps == report.gaps.items().size
      and shown.calls == report.counts
      and shown.max_number == report.max_number
      and shown.policy == report.policy
  }

  Summary {
    name,
    scan: submission.scan_id,
    submitted_at: submission.submitted_at,
    undeclared_tokens: submission.filter.first_undeclared_tokens(),
    status: if submission.report is none { :pending } else { :done },
    result: submission.report.map(report => {
      ScanResult {
        gaps: report.gaps.size(),
        max_number: report.max_number,
        calls: report.counts,
        policy: report.policy,
      }
    }),
  }
}

// This replaces any filter of the same name, so a build script doesn't have to remember an id.
fn submit(
  caller: SignedIn<Text>,
  request: Request,
  team: Str,
  name: FilterName,
  body: http.Body,
  sent: http.Later<Filter>,
) -> Response {
  room = capacity.max_bytes_being_parsed()
  response = slots.run_when_free_by_size("uploads", body.bytes.size, room, 30s, () => {
    filter = sent.read()
    if filter.policy is some(policy) { policy.check_against(filter.table) }
    scheduler = Scheduler()
    database.write(request, caller, (state, tx) => {
      submission = replace_filter(edit state, edit tx, scheduler, team, name, filter)
      Accepted(summarize(name, submission)).respond()
    })
  })

  response else fail error.unavailable("too many filters are being uploaded")
}

fn replace_filter(
  edit state: State,
  edit tx: Tx,
  scheduler: Scheduler,
  team: Str,
  name: Str,
  filter: Filter,
) -> Submission {
  // The filter is stored as it was sent, with no report, and its scan is scheduled.
  claim if succeeds {
    identical(state.stored(team, name), some(result))
      and identical(result.filter.value, filter)
      and result.report is none
  }

  claim if succeeds {
    Scheduler.schedule(scheduler, _, team, result.scan_id) returned _
  }

  claim state.filters.differs_only_at(old state.filters, (team, name))

  access.permit_filter_change(state, tx, team)
  submission = Submission { scan_id: tx.new_id(), submitted_at: tx.now, filter: Frozen.of(filter) }
  (filters_before, entries_before) = (state.filters.size(), state.total_entries())
  state.filters.put((team, name), Private(team, submission))

  // A server may be above a limit, if that was lowered. Failing undoes the `put`.
  if state.filters.size() > max(filters_before, capacity.max_filters())
      or state.total_entries() > max(entries_before, capacity.max_entries()) {
    fail error.with_client_message(
      error.new(507, code: "server_full"),
      "the server has no room for it",
    )
  }

  scheduler.schedule(edit tx, team, submission.scan_id)
  submission
}

// Each GET only passes its inputs to a function that privacy.stet covers, so put new logic there.
fn list(caller: SignedIn<Text>, request: Request, team: Str) -> FiltersResponse {
  accounts = database.members()
  database.read(request, state => summaries(state, accounts, caller, team))
}

fn show(caller: SignedIn<Text>, request: Request, team: Str, name: FilterName) -> Summary {
  accounts = database.members()
  database.read(request, state => summary(state, accounts, caller, team, name))
}

fn show_source(caller: SignedIn<Text>, request: Request, team: Str, name: FilterName) -> Response {
  accounts = database.members()
  database.read(request, state => http.json(200, source(state, accounts, caller, team, name)))
}

data CallQuery is http.Query { token: Token, number: RawNumber }

fn evaluate(
  caller: SignedIn<Text>,
  request: Request,
  team: Str,
  name: FilterName,
  asked: CallQuery,
) -> Evaluation {
  accounts = database.members()
  call = Call { token: asked.token, number: asked.number }
  database.read(request, state => evaluation(state, accounts, caller, team, name, call))
}

pub data FiltersResponse is Json { filters: List<Summary> }

pub fn summaries(
  state: State,
  accounts: Members,
  caller: SignedIn<Text>,
  team: Str,
) -> FiltersResponse {
  claim succeeds == access.is_insider(state, accounts, caller, team)
  claim if succeeds { result.filters.size == state.filters.count_under(team) }
  claim if succeeds {
    every shown in result.filters {
      state.stored(team, shown.name) is some(latest) and shown.scan == latest.scan_id
    }
  }

  viewer = access.viewer_for_filters(state, accounts, caller, team)
  names = state.filters.all().under(team).keys().map(key => key.1)

  // So no lookup below can fail.
  prove every name in names { state.filters.row((team, name)) is not none }
  FiltersResponse { filters: names.map(name => summarize(name, viewer.submission(state, name))) }
}

pub fn summary(
  state: State,
  accounts: Members,
  caller: SignedIn<Text>,
  team: Str,
  name: Str,
) -> Summary {
  claim succeeds
    == (access.is_insider(state, accounts, caller, team) and state.stored(team, name) is not none)

  claim if succeeds {
    state.stored(team, name) is some(latest) and result == summarize(name, latest)
  }

  // A build passes just when the filter that's stored now passes the policy that came with it.
  claim if succeeds
      and state.has_true_reports()
      and state.stored(team, name) is some(latest)
      and scan.scan(latest.filter) returns _
      and result.result is some(shown) {
    match latest.filter.policy {
      none => shown.policy is none
      some(policy) => shown.policy is some(judged)
        and (judged.verdict is :passed) == policy_result.passes(latest.filter, policy)
    }
  }

  summarize(name, access.submission_for(state, accounts, caller, team, name))
}

pub fn source(
  state: State,
  accounts: Members,
  caller: SignedIn<Text>,
  team: Str,
  name: Str,
) -> Text {
  json.encode(access.submission_for(state, accounts, caller, team, name).filter)
}

pub data Evaluation { action: Action, by: Text, routine: Text? }
Evaluation is Json { writes_null = true }

pub fn evaluation(
  state: State,
  accounts: Members,
  caller: SignedIn<Text>,
  team: Str,
  name: Str,
  call: Call,
) -> Evaluation {
  claim succeeds
    == (access.is_insider(state, accounts, caller, team) and state.stored(team, name) is not none)

  claim if succeeds {
    state.stored(team, name) is some(latest)
      and result.action == latest.filter.evaluate(call).action
      and result.by == latest.filter.evaluate(call).reason.label()
      and result.routine == call_table.routine_of(latest.filter.table, call)
  }

  filter = access.submission_for(state, accounts, caller, team, name).filter
  decision = filter.evaluate(call)
  Evaluation {
    action: decision.action,
    by: decision.reason.label(),
    routine: call_table.routine_of(filter.table, call),
  }
}

fn delete(caller: SignedIn<Text>, request: Request, team: Str, name: FilterName) -> Response {
  database.write(request, caller, (state, tx) => {
    access.permit_filter_change(state, tx, team)
    if not state.filters.has((team, name)) { fail error.not_found() }
    state.filters.remove((team, name))
    http.empty(204)
  })
}
