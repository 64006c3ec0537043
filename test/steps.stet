// Requests that the scripts share.
import json { Json }
import settings
import tasks
import web
import ./filters { small_filter }

data Joined is Json { token: Text }
data Key is Json { key: Text }
data Refusal is Json { error: Text }
data Team is Json { id: Text }
pub data Counts { allowed: Int, denied: Int }
pub data PolicyResult { verdict: Text, unwaived: Int, waived: Int }
pub data ScanResult { gaps: Int, calls: Counts, policy: PolicyResult? = none }
pub data Summary is Json { result: ScanResult? }
data Summaries is Json { filters: List<Summary> }

pub fn sign_up(name: Str) -> web.Client { enter("/join", name) }

pub fn log_in(name: Str) -> web.Client { enter("/login", name) }

fn server_url() -> Url { settings.url("URL") else panic("URL isn't set") }

fn enter(path: Url, name: Str) -> web.Client {
  url = server_url()
  var api = web.Client { site: web.site(url) }
  body = json.object().put("name", name).put("password", "a long password").finish()
  api.auth = web.bearer_from_secret(api.post_json<Joined>(path, body).token, url)
  api
}

// Returns the new team's id.
pub fn create_team(api: web.Client) -> Text {
  api.post_json<Team>("/teams", `{"name": "Builds"}`).id
}

// Returns a client that uses a new key of the team's.
pub fn create_key(api: web.Client, team: Str) -> web.Client {
  made = api.post_json<Key>("/teams/{team}/keys", `{"label": "ci", "password": "a long password"}`)
  web.Client { ..api, auth: web.bearer_from_secret(made.key, server_url()) }
}

pub fn submit(api: web.Client, team: Str, name: Str, filter: Str) {
  _ = api.request("/teams/{team}/filters/{name}", web.Request {
    method: "PUT",
    body: :bytes("application/json", filter.bytes),
  })
}

// Like `submit`, but it returns false if the server has no room for the filter.
pub fn submit_if_room(api: web.Client, team: Str, name: Str, filter: Str) -> Bool {
  request = web.Request {
    method: "PUT",
    body: :bytes("application/json", filter.bytes),
    timeout: 1m,
  }

  :response(reply) = api.send("/teams/{team}/filters/{name}", request) else panic("no reply came")
  if reply.status == 202 { return true }

  code = reply.parse_json<Refusal>().error
  if reply.status != 507 or code != "server_full" { panic("a filter got {reply.status} {code}") }
  false
}

pub fn rename(api: web.Client, team: Str, name: Str, new_name: Str) {
  body = json.object().put("name", new_name).finish()
  _ = api.post_json<Summary>("/teams/{team}/filters/{name}/rename", body)
}

pub fn delete(api: web.Client, team: Str, name: Str) {
  _ = api.request("/teams/{team}/filters/{name}", web.Request { method: "DELETE" })
}

pub fn summaries(api: web.Client, team: Str) -> List<Summary> {
  api.get_json<Summaries>("/teams/{team}/filters").filters
}

pub fn count_pending(api: web.Client, team: Str) -> Int {
  summaries(api, team).count(it => it.result is none)
}

pub fn wait_for_scans(api: web.Client, team: Str) {
  for _ in 0..6000 {
    if count_pending(api, team) == 0 { return }
    _ = tasks.sleep(20ms)
  }

  panic("the scans didn't finish")
}

// Waits for the teams' scans, and returns each filter's number of gaps.
pub fn gap_counts(api: web.Client, teams: [Text]) -> List<Int> {
  teams.flat_map(team => {
    wait_for_scans(api, team)
    summaries(api, team).filter_map(summary => summary.result?.gaps)
  })
}

// The team has to have no other filter.
pub fn run_a_build(api: web.Client, team: Text) {
  submit(api, team, "ci", small_filter)
  if gap_counts(api, [team]) != [2] { panic("the small filter's report is wrong") }
}
