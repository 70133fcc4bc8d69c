// Opening a campaign, and taking its seats.
import tasks
import server/scenarios { anonymous, kill, start }
import ../main { with_server }
import ./steps { is_refused, open, sign_up, take_seat }

test "a campaign's settings are checked" with scenarios {
  with_server(() => {
    ann = sign_up("ann")
    for body in [
      `{"title":"","seed":7}`,
      `{"title":"War","seed":-1}`,
      `{"title":"War","seed":7,"players":1}`,
      `{"title":"War","seed":7,"players":7}`,
      `{"title":"War","seed":7,"days":0}`,
      `{"title":"War","seed":7,"day_seconds":0}`,
      `{"title":"War","seed":7,"deadlines_at":"tonight"}`,
    ] {
      expect ann.post("/campaigns", body).status() == 400
    }

    expect anonymous().post("/campaigns", `{"title":"War","seed":7}`).status() == 401
  })
}

test "a campaign is opened once for each idempotency key, even across a crash" with scenarios {
  with_server(() => {
    ann = sign_up("ann").with_header("idempotency-key", "k")
    first = ann.post("/campaigns", `{"title":"War","seed":7}`)
    expect first.status() == 201
    kill()
    start([])
    expect ann.post("/campaigns", `{"title":"War","seed":7}`).text_at("id") == first.text_at("id")
  })
}

test "a campaign and its map are shown only to its players" with scenarios {
  with_server(() => {
    (ann, bo) = (sign_up("ann"), sign_up("bo"))
    id = ann.post("/campaigns", `{"title":"War","seed":7,"players":2}`).text_at("id")
    expect ann.get("/campaigns/{id}").json_at("players")
      == `[{"side":"red","name":"ann"},{"side":"blue"}]`
    expect ann.get("/campaigns").text_at("campaigns.0.id") == id
    map = ann.get("/campaigns/{id}/map")
    expect map.int_at("towns.size") == 11 and map.text_at("towns.5.capital_of") == "blue"

    expect bo.get("/campaigns").int_at("campaigns.size") == 0
    expect bo.get("/campaigns/{id}").status() == 404
    expect bo.get("/campaigns/{id}/map").status() == 404

    // The seed alone decides the map.
    other = bo.post("/campaigns", `{"title":"Feud","seed":7,"players":2}`).text_at("id")
    expect bo.get("/campaigns/{other}/map").body == map.body
  })
}

test "a campaign begins when its last seat is taken" with scenarios {
  with_server(() => {
    (ann, bo, cy, di) = (sign_up("ann"), sign_up("bo"), sign_up("cy"), sign_up("di"))
    opened = open(ann, 3)
    expect take_seat(ann, opened).status() == 409
    expect bo.post("/seats", `{"invitation":"guess"}`).status() == 404
    expect take_seat(bo, opened).text_at("status") == "gathering"

    last = take_seat(cy, opened)
    expect last.text_at("you") == "green" and last.text_at("status") == "marching"
    expect last.int_at("day") == 1 and last.text_at("deadline").starts_with("2027-03-01T22:00:00")

    // A seat that's given up after that stays empty.
    expect bo.delete("/campaigns/{opened.text_at("id")}/seat").status() == 204
    expect take_seat(di, opened).status() == 404
  })
}

test "when two players reach for the last seat, one gets it" with scenarios {
  with_server(() => {
    opened = open(sign_up("ann"), 2)
    guests = [sign_up("bo"), sign_up("cy")]
    statuses =
      simulate(only: [], () => tasks.map_index(2, i => take_seat(guests[i], opened).status()))
    expect statuses.sorted() == [201, 404]
  })
}

test "before it begins, a guest can give up a seat, and the host can call it off" with scenarios {
  with_server(() => {
    (ann, bo, cy) = (sign_up("ann"), sign_up("bo"), sign_up("cy"))
    opened = open(ann, 3)
    path = "/campaigns/{take_seat(bo, opened).text_at("id")}"
    expect bo.delete("{path}/seat").status() == 204 and bo.get(path).status() == 404
    expect take_seat(cy, opened).text_at("you") == "blue"

    expect ann.delete("{path}/seat").status() == 204
    expect cy.get(path).status() == 404 and take_seat(bo, opened).status() == 404
  })
}

test "a member who is in 50 campaigns can't open or join another until they leave one"
    with scenarios {
  with_server(() => {
    (ann, cy) = (sign_up("ann"), sign_up("cy"))
    terms = `{"title":"War","seed":7}`
    cys = List.filled_by(50, _ => cy.post("/campaigns", terms))
    for each in cys {
      expect each.int_at("players.size") == 6
      expect each.int_at("days") == 20 and each.int_at("day_seconds") == 86_400
    }

    anns = open(ann, 2)
    for reply in [cy.post("/campaigns", terms), take_seat(cy, anns)] {
      expect is_refused(reply, 409, "conflict")
      expect reply.text_at("message") == "You're in too many campaigns. Leave one first."
    }

    path = "/campaigns/{anns.text_at("id")}"
    expect ann.get(path).text_at("status") == "gathering"
    expect ann.get("{path}/report").status() == 404
    expect ann.get("{path}/map.svg").contains("Waiting for players")

    expect cy.delete("/campaigns/{cys[0].text_at("id")}/seat").status() == 204
    expect take_seat(cy, anns).status() == 201 and ann.get(path).int_at("day") == 1
  })
}
