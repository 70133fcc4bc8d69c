// A scene runs the real server on a simulated network, disk and clock. This file has the two that
// try every route. The rest are in scenes/, with a file for each subject.
import json
import server/access_test { Customer }
import server/request_search
import server/scenarios
import ./scenes/steps {
  delete_account, log_in, red_to_jarby, send_for, set_for, sign_up, take_seat, two_standing_orders,
}

pub fn with_server(scenario: fn()) { scenarios.run(main, scenario) }

// For a scene that starts the server itself.
pub fn with_server_stopped(scenario: fn()) { scenarios.run(main, autostart: false, scenario) }

// The next two tests find each route by themselves, and start from what this sets up.
fn set_up_customer(name: Str) -> Customer {
  (owner, spare, guest) = (sign_up(name), log_in(name), sign_up("{name}2"))
  settings = json.object().put("title", "War of {name}").put("seed", 7).put("players", 2).finish()
  path = "/campaigns/{take_seat(guest, owner.post("/campaigns", settings)).text_at("id")}"
  send_for(owner, path, 1, [red_to_jarby], halt: ["Jarby", "Bargate"])
  set_for(owner, path, 1, two_standing_orders)
  quitter = sign_up("{name}3")
  _ = take_seat(quitter, owner.post("/campaigns", settings))
  _ = delete_account(quitter, "{name}3")
  _ = owner.post("/campaigns", settings)
  Customer { people: [owner, guest], leavers: [(spare, spare.new_request("POST", "/logout", ""))] }
}

// This fails if one customer can see or change another's data.
test "each route keeps customers apart" with scenarios {
  set_time_limit(5m)
  access_test.run(with_server, set_up_customer, [:shared_input("POST /seats", "invitation")])
}

// This sends thousands of generated requests, and fails if one breaks a rule in state.stet, causes
// a panic or gets a 500.
test "no sequence of requests breaks a rule" (seed: request_search.Seed) with scenarios {
  request_search.run(with_server, seed, set_up_customer)
}
