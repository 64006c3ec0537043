// Joining a team takes a member's invitation and the newcomer's own request, so nobody can be put
// in a team against their will.
import error
import json { Json }
import sha256
import uuid
import server/account
import server/http { Created, Reply, Request, Response, SignedIn }
import server/members
import server/verbs { Verbs }
import ./access
import ./state { database, Invitation }

const lifetime = 168h

pub fn add_routes(edit router: http.Router<Text>) {
  router.with(members.slow, group => group.write("POST /teams/:team/invitations", invite))
  router.write("POST /teams/:team/members", accept)
}

// This takes the member's password, so that a stolen session can't invite the thief's account.
data NewInvitation is Json { password: account.Password }
data InvitationResponse is Json { code: Text, expires_at: Moment }

fn invite(caller: SignedIn<Text>, request: Request, team: Str, new: NewInvitation) -> Response {
  claim before Invitation.new(_) { members.confirm_password(by: caller) returned _ }

  // An outsider gets 404, whatever password they send.
  _ = access.viewer_for(database.state(), caller, team)
  members.confirm_password(request, caller, new.password, database)
  database.write(request, caller, (state, tx) => {
    access.permit_team_change(state, tx, team)
    state.remove_expired_invitations(team, tx.now)

    code = "{uuid.v4(Random.bytes(16))}"
    expires_at = tx.now + lifetime
    state.invitations.insert((team, sha256.sha256(code)), Invitation(expires_at))
    tx.mark_response_secret()
    Created(InvitationResponse { code, expires_at }).respond()
  })
}

data Acceptance is Json { code: Text }

fn accept(caller: SignedIn<Text>, request: Request, team: Str, sent: Acceptance) -> Response {
  database.write(request, caller, (state, tx) => {
    hash = sha256.sha256(sent.code)
    invitation = error.found(state.invitations.get((team, hash)))
    if invitation.expires_at <= tx.now { fail error.not_found() }
    state.invitations.remove((team, hash))
    state.add_member(tx, team, tx.user_id)
    http.empty(204)
  })
}
