// Signing up, logging in and out, and deleting an account.
import error
import server/account
import server/http { Anyone, NoLimit, Request, Response, SignedIn }
import server/members
import server/verbs { Verbs }
import ./access
import ./state { database, State }

pub fn add_routes(edit router: http.Router<Text>) {
  router.write("POST /logout", log_out)

  // These hash a password, so they get a longer time limit.
  router.with(members.slow, group => {
    group.write("POST /join", join)
    group.write("POST /login", log_in)
    group.write("DELETE /me", delete_account)
  })

  // `delete_account` gives up a member's seats itself. This deletes the replies that were kept for
  // their idempotency keys, and the seats of anyone who is removed in another way.
  members.on_removed(edit router, database, State.remove_member)
}

// server/members limits these two itself, though it never sees a wrong join code. Any other route
// that lets anyone write needs a limit.
fn join(_: Anyone<NoLimit>, request: Request) -> Response {
  access.check_join_code(request)
  members.sign_up_by_name(request, database)
}

fn log_in(_: Anyone<NoLimit>, request: Request) -> Response {
  members.log_in_by_name(request, database)
}

fn log_out(caller: SignedIn<Text>, request: Request) -> Response {
  members.log_out(request, caller, database)
}

fn delete_account(caller: SignedIn<Text>, request: Request) -> Response {
  password = account.password_if_sent(request)
    else fail error.forbidden("the password is wrong", code: "bad_password")
  members.confirm_password(request, caller, password, database)

  // This is one change, so that no day is played and no campaign begins with someone who is gone.
  database.change(caller, (state, tx) => {
    state.remove_member(edit tx, caller.id)
    members.remove_account(edit tx, caller.id, members.as_self(), database)
  })

  http.empty(204)
}
