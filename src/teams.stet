// The routes for teams and their members. All of a team's members have the same rights.
import error
import json { Json }
import server/http { Created, Reply, Request, Response, SignedIn }
import server/private_rows { Private }
import server/verbs { Verbs }
import ./access
import ./leaving
import ./state { database, Team, TeamName }

pub fn add_routes(edit router: http.Router<Text>) {
  router.write("POST /teams", create)
  router.read("GET /teams", list)
  router.read("GET /teams/:team/members", list_members)
  router.write("DELETE /teams/:team/members/:member", remove_member)
}

data NewTeam is Json { name: TeamName }
data TeamResponse is Json { id: Text, name: Text }
data TeamsResponse is Json { teams: List<TeamResponse> }

fn create(caller: SignedIn<Text>, request: Request, new: NewTeam) -> Response {
  database.write(request, caller, (state, tx) => {
    id = tx.new_id()
    state.teams.insert(id, Private(id, Team { name: new.name }))
    state.add_member(tx, id, tx.user_id)
    Created(TeamResponse { id, name: new.name }).respond()
  })
}

fn list(caller: SignedIn<Text>, request: Request) -> TeamsResponse {
  database.read(request, state => {
    teams = state.teams_of(caller.id).map(id => {
      viewer = access.viewer_for(state, caller, id)
      row = state.teams.get(id) else panic("a team that has members exists")
      TeamResponse { id, name: viewer.open(row).name }
    })

    TeamsResponse { teams }
  })
}

data MemberResponse is Json { id: Text, name: Text, joined_at: Moment }
data MembersResponse is Json { members: List<MemberResponse> }

fn list_members(caller: SignedIn<Text>, request: Request, team: Str) -> MembersResponse {
  accounts = database.members()
  database.read(request, state => {
    viewer = access.viewer_for(state, caller, team)
    members = state.memberships.all().under(team).to_list().filter_map((((_, id), row)) => {
      account = try accounts.get(id)  // A deleted account's memberships end a moment after it.
      MemberResponse { id, name: account.name, joined_at: viewer.open(row).joined_at }
    })

    MembersResponse { members }
  })
}

fn remove_member(caller: SignedIn<Text>, request: Request, team: Str, member: Str) -> Response {
  database.write(request, caller, (state, tx) => {
    access.permit_team_change(state, tx, team)
    if not state.has_member(team, member) { fail error.not_found() }
    leaving.remove_member(edit state, edit tx, team, member)
    http.empty(204)
  })
}
