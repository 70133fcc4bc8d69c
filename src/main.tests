// These tests run the real server on a simulated network, disk and clock.
import json
import tasks
import server/access_test { Customer }
import server/request_search
import server/scenarios { Reply, TestClient, anonymous, as_user, day, kill, start, wait }

fn with_server(scenario: fn()) { scenarios.run(main, scenario) }

fn sign_up(name: Str) -> TestClient {
  as_user(name).with_login(anonymous().post("/join", "name={name}&password={name}+password", :form))
}

fn log_in(name: Str) -> TestClient {
  as_user(name)
    .with_login(anonymous().post("/login", "name={name}&password={name}+password", :form))
}

test "a campaign is opened once for each idempotency key, even across a crash" with scenarios {
  with_server(() => {
    ann = sign_up("ann").with_header("idempotency-key", "k")
    first = ann.post("/campaigns", `{"title":"War","seed":7}`)
    expect first.status() == 201
    kill()
    start([])
    expect ann.post("/campaigns", `{"title":"War","seed":7}`).text_at("id") == first.text_at("id")
  })
}

test "a campaign's settings are checked" with scenarios {
  with_server(() => {
    ann = sign_up("ann")
    for body in [
      `{"title":"","seed":7}`,
      `{"title":"War","seed":-1}`,
      `{"title":"War","seed":7,"players":1}`,
      `{"title":"War","seed":7,"players":7}`,
      `{"title":"War","seed":7,"days":0}`,
      `{"title":"War","seed":7,"day_seconds":0}`,
      `{"title":"War","seed":7,"deadlines_at":"tonight"}`,
    ] {
      expect ann.post("/campaigns", body).status() == 400
    }

    expect anonymous().post("/campaigns", `{"title":"War","seed":7}`).status() == 401
  })
}

test "a campaign and its map are shown only to its players" with scenarios {
  with_server(() => {
    (ann, bo) = (sign_up("ann"), sign_up("bo"))
    id = ann.post("/campaigns", `{"title":"War","seed":7,"players":2}`).text_at("id")
    expect ann.get("/campaigns/{id}").json_at("players")
      == `[{"side":"red","name":"ann"},{"side":"blue"}]`
    expect ann.get("/campaigns").text_at("campaigns.0.id") == id
    map = ann.get("/campaigns/{id}/map")
    expect map.int_at("towns.size") == 11 and map.text_at("towns.5.capital_of") == "blue"

    expect bo.get("/campaigns").int_at("campaigns.size") == 0
    expect bo.get("/campaigns/{id}").status() == 404
    expect bo.get("/campaigns/{id}/map").status() == 404

    // The seed alone decides the map.
    other = bo.post("/campaigns", `{"title":"Feud","seed":7,"players":2}`).text_at("id")
    expect bo.get("/campaigns/{other}/map").body == map.body
  })
}

fn open(host: TestClient, players: Int, days: Int = 20) -> Reply {
  host.post(
    "/campaigns",
    json.object()
      .put("title", "War")
      .put("seed", 7)
      .put("players", players)
      .put("days", days)
      .put("deadlines_at", "2027-03-01T22:00:00Z")
      .finish(),
  )
}

fn take_seat(guest: TestClient, opened: Reply) -> Reply {
  guest.post("/seats", json.object().put("invitation", opened.text_at("invitation")).finish())
}

test "a campaign begins when its last seat is taken" with scenarios {
  with_server(() => {
    (ann, bo, cy, di) = (sign_up("ann"), sign_up("bo"), sign_up("cy"), sign_up("di"))
    opened = open(ann, 3)
    expect take_seat(ann, opened).status() == 409
    expect bo.post("/seats", `{"invitation":"guess"}`).status() == 404
    expect take_seat(bo, opened).text_at("status") == "gathering"

    last = take_seat(cy, opened)
    expect last.text_at("you") == "green" and last.text_at("status") == "marching"
    expect last.int_at("day") == 1 and last.text_at("deadline").starts_with("2027-03-01T22:00:00")

    // A seat that's given up after that stays empty.
    expect bo.delete("/campaigns/{opened.text_at("id")}/seat").status() == 204
    expect take_seat(di, opened).status() == 404
  })
}

test "when two players reach for the last seat, one gets it" with scenarios {
  with_server(() => {
    opened = open(sign_up("ann"), 2)
    guests = [sign_up("bo"), sign_up("cy")]
    statuses =
      simulate(only: [], () => tasks.map_index(2, i => take_seat(guests[i], opened).status()))
    expect statuses.sorted() == [201, 404]
  })
}

test "before it begins, a guest can give up a seat, and the host can call it off" with scenarios {
  with_server(() => {
    (ann, bo, cy) = (sign_up("ann"), sign_up("bo"), sign_up("cy"))
    opened = open(ann, 3)
    path = "/campaigns/{take_seat(bo, opened).text_at("id")}"
    expect bo.delete("{path}/seat").status() == 204 and bo.get(path).status() == 404
    expect take_seat(cy, opened).text_at("you") == "blue"

    expect ann.delete("{path}/seat").status() == 204
    expect cy.get(path).status() == 404 and take_seat(bo, opened).status() == 404
  })
}

// Ann plays red and Bo plays blue. Scenes start at 09:00, so the first deadline is 13 hours away.
data Duel { ann: TestClient, bo: TestClient, path: Text }

fn duel(days: Int = 20) -> Duel {
  (ann, bo) = (sign_up("ann"), sign_up("bo"))
  Duel { ann, bo, path: "/campaigns/{take_seat(bo, open(ann, 2, days)).text_at("id")}" }
}

test "each deadline brings a report" with scenarios {
  with_server(() => {
    Duel { ann, bo, path } = duel()
    wait(12h)
    expect ann.get("{path}/report").int_at("day") == 0
    expect ann.get("{path}/days/1/report").status() == 404

    wait(1h)
    expect ann.get(path).int_at("day") == 2
    expect ann.get("{path}/report").body == ann.get("{path}/days/1/report").body
    expect ann.get("{path}/days/0/report").int_at("roll.present") == 40
    expect bo.get("{path}/report").text_at("side") == "blue"
    expect sign_up("cy").get("{path}/report").status() == 404
  })
}

test "an outage costs the players one day, however long it is" with scenarios {
  with_server(() => {
    Duel { ann, path, .. } = duel()
    kill()
    wait(4 * day + 12h)
    start([])
    wait(2h)
    campaign = ann.get(path)
    expect campaign.int_at("day") == 2
    expect campaign.text_at("deadline").starts_with("2027-03-06T22:00:00")
  })
}

// The next two tests find each route by themselves, and start from what this sets up.
fn set_up_customer(name: Str) -> Customer {
  (owner, spare, guest) = (sign_up(name), log_in(name), sign_up("{name}2"))
  settings = json.object().put("title", "War of {name}").put("seed", 7).put("players", 2).finish()
  _ = take_seat(guest, owner.post("/campaigns", settings))
  _ = owner.post("/campaigns", settings)
  Customer { people: [owner, guest], leavers: [(spare, spare.new_request("POST", "/logout", ""))] }
}

// This fails if one customer can see or change another's data.
test "each route keeps customers apart" with scenarios {
  set_time_limit(5m)
  access_test.run(with_server, set_up_customer, [:shared_input("POST /seats", "invitation")])
}

// This sends thousands of generated requests, and fails if one breaks a rule in state.stet, causes
// a panic or gets a 500.
test "no sequence of requests breaks a rule" (seed: request_search.Seed) with scenarios {
  request_search.run(with_server, seed, set_up_customer)
}

test "an old session needs the password to delete the account" with scenarios {
  with_server(() => {
    ann = sign_up("ann")
    wait(day)
    expect ann.delete("/me").status() == 403
    expect ann.call("DELETE", "/me", `{"password":"ann password"}`).status() == 204
  })
}
