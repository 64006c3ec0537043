// The routes by which members manage their team's API keys.
import json { Json }
import server/account
import server/api_keys
import server/http { Created, Reply, Request, Response, SignedIn }
import server/members
import server/verbs { Verbs }
import ./access
import ./state { database }

pub fn add_routes(edit router: http.Router<Text>) {
  router.with(members.slow, group => group.write("POST /teams/:team/keys", create))
  router.read("GET /teams/:team/keys", list)
  router.write("DELETE /teams/:team/keys/:key", revoke)
}

// This takes the member's password, so that a stolen session can't be turned into a lasting key.
data NewKey is Json { label: Text, password: account.Password }

fn create(caller: SignedIn<Text>, request: Request, team: Str, new: NewKey) -> Response {
  claim before api_keys.create(password_grace: grace) { grace == 0s }

  // Checking first keeps an outsider from learning that the team is out of room for keys.
  _ = access.viewer_for(database.state(), caller, team)
  api_keys.create(
    request,
    caller,
    new.password,
    new.label,
    database,
    password_grace: 0s,
    (state, tx, key) => {
      access.permit_team_change(state, tx, team)
      Created(key).respond()
    },
    rights: :team(team),
  )
}

data KeysResponse is Json { keys: List<api_keys.Key> }

fn list(caller: SignedIn<Text>, team: Str) -> KeysResponse {
  claim before api_keys.list(_, owner) {
    owner is :team(id) and access.viewer_for(team: id) returned _
  }

  _ = access.viewer_for(database.state(), caller, team)
  KeysResponse { keys: api_keys.list(database.members(), :team(team)) }
}

fn revoke(caller: SignedIn<Text>, request: Request, team: Str, key: Str) -> Response {
  claim before api_keys.revoke(_, owner, _, _) {
    owner is :team(id) and access.permit_team_change(team: id) returned _
  }

  database.write(request, caller, (state, tx) => {
    access.permit_team_change(state, tx, team)
    api_keys.revoke(edit tx, :team(team), key)
    http.empty(204)
  })
}
