// Roads and Provinces, a conquest game in which everyone marches at once. NOTES.md lists what must
// always hold.

import cores
import settings
import system
import server/auth
import server/config
import server/http
import server/members
import server/private_rows
import server/saved_state
import ./access
import ./accounts
import ./lobby
import ./play
import ./referee
import ./secrecy
import ./state { database }
import ./submission

// A private row can be read only by its owner, or by the referee at a deadline.
claim never uses private_rows.read_as except [
  access.viewer_for,
  access.writer_for,
  referee.play_day,
]

// Nobody gets an account unless their own request has passed the check of the join code.
// package.stet rules out the library's other ways to make one.
claim before members.sign_up_by_name(request, _) inside accounts.join {
  access.check_join_code(request) returned _
}

// An account is deleted only by a request in which its password has been found to be right.
// package.stet rules out the library's other ways to delete one.
claim before members.remove_account(_, member_id, _, _) inside accounts.delete_account {
  any members.confirm_password(_, caller, _, _) returned _ { caller.id == member_id }
}

fn add_routes(edit router: http.Router<Text>) {
  accounts.add_routes(edit router)
  lobby.add_routes(edit router)
  play.add_routes(edit router)
  referee.add_job(edit router)
  router.health("/healthz", () => true)
}

fn sign_in(request: http.SignInRequest) -> auth.SignIn<Text> {
  members.identify_caller(request, database.members())
}

// HOSTS lists the names that the server answers to, DATA is the folder for its data, and JOIN_CODE
// is what people need in order to sign up.
fn main() {
  system.private_file_modes()  // so that this machine's other users can't read what it saves
  host = settings.host("HOST") else "127.0.0.1"
  port = settings.port("PORT") else 8080

  http_config = http.Config {
    max_body: 65_536,
    logged_params: ["id"],  // The log shows each write's :id, so it mustn't be a secret.
  }

  // Check the settings first, since opening the data may upgrade it, and that can't be undone.
  http_config.validate(host)
  join_policy = access.JoinPolicy.from_settings()
  with saved_state.Store = database.open(), settings.Given = settings.give(join_policy) {
    // Up to four cores serve requests. They share what's provided above, and each has its own
    // copy of anything that's created inside this call.
    cores.each(config.core_count(port), _ => {
      http.serve(
        host,
        port,
        http_config,
        sign_in,
        http.coded_errors,
        add_routes,
        store: database.upkeep(),
      )
    })
  }
}
