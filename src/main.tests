// These tests run the real server on a simulated network, disk and clock.
import server/access_test { Customer }
import server/request_search
import server/scenarios { Reply, TestClient, anonymous, as_user, day, kill, start, wait }

fn with_server(scenario: fn()) { scenarios.run(main, scenario) }

fn sign_up(name: Str) -> TestClient {
  as_user(name).with_login(anonymous().post("/join", "name={name}&password={name}+password", :form))
}

fn log_in(name: Str) -> TestClient {
  as_user(name)
    .with_login(anonymous().post("/login", "name={name}&password={name}+password", :form))
}

test "a campaign is opened once for each idempotency key, even across a crash" with scenarios {
  with_server(() => {
    ann = sign_up("ann").with_header("idempotency-key", "k")
    first = ann.post("/campaigns", `{"title":"War","seed":7}`)
    expect first.status() == 201
    kill()
    start([])
    expect ann.post("/campaigns", `{"title":"War","seed":7}`).text_at("id") == first.text_at("id")
  })
}

test "a campaign's settings are checked" with scenarios {
  with_server(() => {
    ann = sign_up("ann")
    for body in [
      `{"title":"","seed":7}`,
      `{"title":"War","seed":-1}`,
      `{"title":"War","seed":7,"players":1}`,
      `{"title":"War","seed":7,"players":7}`,
    ] {
      expect ann.post("/campaigns", body).status() == 400
    }

    expect anonymous().post("/campaigns", `{"title":"War","seed":7}`).status() == 401
  })
}

test "a campaign and its map are shown only to its players" with scenarios {
  with_server(() => {
    (ann, bo) = (sign_up("ann"), sign_up("bo"))
    id = ann.post("/campaigns", `{"title":"War","seed":7,"players":2}`).text_at("id")
    expect ann.get("/campaigns/{id}").json_at("players")
      == `[{"side":"red","name":"ann"},{"side":"blue"}]`
    expect ann.get("/campaigns").text_at("campaigns.0.id") == id
    map = ann.get("/campaigns/{id}/map")
    expect map.int_at("towns.size") == 11 and map.text_at("towns.5.capital_of") == "blue"

    expect bo.get("/campaigns").int_at("campaigns.size") == 0
    expect bo.get("/campaigns/{id}").status() == 404
    expect bo.get("/campaigns/{id}/map").status() == 404

    // The seed alone decides the map.
    other = bo.post("/campaigns", `{"title":"Feud","seed":7,"players":2}`).text_at("id")
    expect bo.get("/campaigns/{other}/map").body == map.body
  })
}

// The next two tests find each route by themselves, and start from what this sets up.
fn set_up_customer(name: Str) -> Customer {
  (owner, spare) = (sign_up(name), log_in(name))
  Customer { people: [owner], leavers: [(spare, spare.new_request("POST", "/logout", ""))] }
}

// This fails if one customer can see or change another's data.
test "each route keeps customers apart" with scenarios {
  set_time_limit(5m)
  access_test.run(with_server, set_up_customer)
}

// This sends thousands of generated requests, and fails if one breaks a rule in state.stet, causes
// a panic or gets a 500.
test "no sequence of requests breaks a rule" (seed: request_search.Seed) with scenarios {
  request_search.run(with_server, seed, set_up_customer)
}

test "an old session needs the password to delete the account" with scenarios {
  with_server(() => {
    ann = sign_up("ann")
    wait(day)
    expect ann.delete("/me").status() == 403
    expect ann.call("DELETE", "/me", `{"password":"ann password"}`).status() == 204
  })
}
