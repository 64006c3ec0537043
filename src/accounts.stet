// Signing up, logging in and leaving.
import settings
import tasks
import server/account
import server/http { Anyone, NoLimit, Request, Response, SignedIn }
import server/members
import server/verbs { Verbs }
import ./join_code { JoinCode }
import ./leaving
import ./state { database }

pub fn add_routes(edit router: http.Router<Text>) {
  router.write("POST /logout", log_out)

  // These hash a password, so they get a longer time limit.
  router.with(members.slow, group => {
    group.write("POST /join", join)
    group.write("POST /login", log_in)
    group.write("DELETE /me", leave)
  })

  members.on_removed(edit router, database, leaving.leave_all_teams)
}

// server/members limits the rate of these two itself.
fn join(_: Anyone<NoLimit>, request: Request) -> Response {
  // The code is checked first, or a 409 would show that the name is taken.
  claim before members.sign_up_by_name(_, _) { JoinCode.permit_sign_up returned _ }

  settings.Given<JoinCode>.get().permit_sign_up(request)
  members.sign_up_by_name(request, database)
}

fn log_in(_: Anyone<NoLimit>, request: Request) -> Response {
  members.log_in_by_name(request, database)
}

fn log_out(caller: SignedIn<Text>, request: Request) -> Response {
  members.log_out(request, caller, database)
}

// Ten minutes after logging in, a member has to send their password to do this.
fn leave(caller: SignedIn<Text>, request: Request) -> Response {
  password = account.password_if_sent(request)
  response = members.delete_account(request, caller, password, database, password_grace: 600s)

  // The entries of the teams that end should be free by the time of the reply. The account is gone
  // even if that's late.
  tasks.limit_waits(10s, () => wait_until_teams_are_left(caller.id))
  response
}

// `leave_all_teams` runs in a job, a moment after the account is deleted.
fn wait_until_teams_are_left(member: Str) {
  while not database.state().teams_of(member).is_empty() {
    news = database.watch(state => state.teams_of(member).is_empty())
    if not news.key.wait_until(forever, () => news.is_due()) { return }
  }
}
