// The routes that sign up, log in and leave.
import error
import server/account
import server/http { Anyone, NoLimit, Request, SignedIn }
import server/members
import server/verbs { Verbs }
import ../state { database, State }

pub fn add_routes(edit router: http.Router<Text>) {
  router.write("POST /logout", log_out)

  // These hash a password, so they get a longer time limit.
  router.with(members.slow, group => {
    group.write("POST /join", join)
    group.write("POST /login", log_in)
    group.write("DELETE /me", leave)
  })

  database.background(edit router, operator => {
    members.clean_up_removed(operator, database, State.remove_member)
  })
}

// server/members limits these two itself. Give any other route that lets anyone write a rate limit
// (`stet doc http.Limit`).
fn join(_: Anyone<NoLimit>, request: Request) -> http.Response {
  members.sign_up_and_log_in(request, members.login_in(request, "name"), database, (_, member) => {
    // This server can't confirm an address, and until one is, nobody can name it as a reviewer.
    if member.unconfirmed {
      fail error.bad_request("choose a name that isn't like an email address", code: "bad_name")
    }

    member.to_member().to_response()
  })
}

fn log_in(_: Anyone<NoLimit>, request: Request) -> http.Response {
  members.log_in_by_name(request, database)
}

fn log_out(caller: SignedIn<Text>, request: Request) -> http.Response {
  members.log_out(request, caller, database)
}

// This always needs the password, since it also deletes the reviews that others rely on.
fn leave(caller: SignedIn<Text>, request: Request) -> http.Response {
  password = account.password_if_sent(request)
  members.delete_account(request, caller, password, database, password_grace: 0s)
}
