// Logging in, how long a login lasts, and how many a member may have.
import server/scenarios { TestClient, anonymous, as_user, day, move_clock, start, wait }
import ../main { with_server }
import ./steps { log_in, sign_up }

fn is_logged_in(member: TestClient) -> Bool {
  status = member.get("/campaigns").status()
  expect status is 200 | 401
  status == 200
}

test "a member can sign up and log in with a form, as well as with JSON" with scenarios {
  with_server(() => {
    for route in ["/join", "/login"] {
      reply = anonymous().post(route, "name=ann&password=ann+password", :form)
      expect is_logged_in(as_user("ann").with_login(reply))
    }
  })
}

test "logging out ends only that login" with scenarios {
  with_server(() => {
    (first, second) = (sign_up("bo"), log_in("bo"))
    expect second.post("/logout", "").status() == 204
    expect not is_logged_in(second) and is_logged_in(first)
  })
}

test "a player has to log in again after 30 days, however often they play" with scenarios {
  with_server(() => {
    ann = sign_up("ann")
    for _ in 0..30 {
      move_clock(day - 1m)
      expect ann.get("/campaigns").status() == 200
    }

    move_clock(1h)
    expect ann.get("/campaigns").status() == 401
    expect log_in("ann").get("/campaigns").status() == 200
  })
}

test "a 21st login ends the one that was least recently used" with scenarios {
  with_server(() => {
    var logins = [sign_up("ann")] + List.filled_by(19, _ => log_in("ann"))
    expect is_logged_in(logins[0])
    logins.push(log_in("ann"))
    for i, login in logins { expect is_logged_in(login) == (i != 1) }
  })
}

type LoginStep = log_in_again | use_login(u8) | minutes_pass(u8) | restart

test "however logins are made and used, the 20 most recently used are the ones that work" (
  steps: List<LoginStep>,
) with scenarios {
  set_time_limit(2m)
  with_server(() => {
    bo = sign_up("bo")
    var live = [sign_up("ann")] + List.filled_by(19, _ => log_in("ann"))  // least recent first
    for step in steps.first_items(20) + [:log_in_again] {
      match step {
        :log_in_again => {
          live.push(log_in("ann"))
          expect not is_logged_in(live.remove(0))
        }
        :use_login(which) => {
          used = live.remove(which % 20)
          expect is_logged_in(used)
          live.push(used)
        }
        :minutes_pass(minutes) => wait(Int(minutes) * 1m)
        :restart => {
          scenarios.send_sigterm()
          start([])
        }
      }
    }

    expect live.all(login => is_logged_in(login)) and is_logged_in(bo)
  })
}
