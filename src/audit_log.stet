// Logs which team, member or key each write is about. The library's `logged_params` would show
// whatever the path has there, and someone may have sent a secret where an id belongs.
import server/api_keys
import server/http
import ./state { database }

// The library's usual order, which also logs that line before a signed-in write.
pub data LogKnownIds {}

pub LogKnownIds is http.Order<Text> {
  fn answer(self, edit arrived: http.Arrived<Text>, steps: http.OrderSteps<Text>) -> http.Response {
    arrived.require_path()
    route = arrived.require_route()
    if route.writes and arrived.pattern(route).starts_with("/teams/:team/") {
      arrived.require_caller()
      caller = arrived.caller() else panic("a team's routes all need a caller")
      (id, pattern) = (arrived.request().audit_id(), arrived.pattern(route))
      ids = known_ids(arrived.values(route))
      Log.line("audit: about {id} {route.method} {pattern} caller {caller} on{ids}")
    }

    arrived.run(steps, route)
  }
}

// Shows "-" for each parameter that isn't a real id. A key without its prefix looks like one, so it
// isn't enough to test the form.
fn known_ids(params: [(Str, Str)]) -> LogLine {
  (_, team) = params[0]
  var shown: LogLine = ""
  for (name, value) in params {
    is_known = match name {
      "team" => database.state().teams.has(value)
      "member" => database.state().has_member(team, value)
      "key" => api_keys.list(database.members(), :team(team)).any(key => key.id == value)
      else => false
    }

    shown.add(if is_known { " {value}" } else { " -" })
  }

  shown
}
