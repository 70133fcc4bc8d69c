// These tests run the real server on a simulated network, disk and clock.
import json
import random
import tasks
import time
import server/access_test { Customer }
import server/request_search
import server/scenarios {
  Reply, TestClient, anonymous, becomes_true, checkpoint, day, kill, main_host, set_disk_fault,
  start, wait,
}
import server/two_worlds
import ./atlas { Atlas, TownId }
import ./board { Board }
import ./day as rules { resolve }
import ./fixtures { random_day_orders, random_orders, random_standing }
import ./orders as marching { Order, StandingOrder }
import ./report as reports
import ./side { Side }
import ./survey
import ./scenes/steps {
  Duel, begin_week, blue_to_jarby, delete_account, duel, duel_after, halt_jarby, is_refused, just,
  log_in, march, men_seen, no_orders, open, planned, recruits_to_langton, red_to_jarby, send_for,
  set_for, sign_up, take_seat, to_ludworth, two_standing_orders,
}

pub fn with_server(scenario: fn()) { scenarios.run(main, scenario) }

// For a scene that starts the server itself.
pub fn with_server_stopped(scenario: fn()) { scenarios.run(main, autostart: false, scenario) }

test "a campaign is opened once for each idempotency key, even across a crash" with scenarios {
  with_server(() => {
    ann = sign_up("ann").with_header("idempotency-key", "k")
    first = ann.post("/campaigns", `{"title":"War","seed":7}`)
    expect first.status() == 201
    kill()
    start([])
    expect ann.post("/campaigns", `{"title":"War","seed":7}`).text_at("id") == first.text_at("id")
  })
}

test "a campaign's settings are checked" with scenarios {
  with_server(() => {
    ann = sign_up("ann")
    for body in [
      `{"title":"","seed":7}`,
      `{"title":"War","seed":-1}`,
      `{"title":"War","seed":7,"players":1}`,
      `{"title":"War","seed":7,"players":7}`,
      `{"title":"War","seed":7,"days":0}`,
      `{"title":"War","seed":7,"day_seconds":0}`,
      `{"title":"War","seed":7,"deadlines_at":"tonight"}`,
    ] {
      expect ann.post("/campaigns", body).status() == 400
    }

    expect anonymous().post("/campaigns", `{"title":"War","seed":7}`).status() == 401
  })
}

test "a campaign and its map are shown only to its players" with scenarios {
  with_server(() => {
    (ann, bo) = (sign_up("ann"), sign_up("bo"))
    id = ann.post("/campaigns", `{"title":"War","seed":7,"players":2}`).text_at("id")
    expect ann.get("/campaigns/{id}").json_at("players")
      == `[{"side":"red","name":"ann"},{"side":"blue"}]`
    expect ann.get("/campaigns").text_at("campaigns.0.id") == id
    map = ann.get("/campaigns/{id}/map")
    expect map.int_at("towns.size") == 11 and map.text_at("towns.5.capital_of") == "blue"

    expect bo.get("/campaigns").int_at("campaigns.size") == 0
    expect bo.get("/campaigns/{id}").status() == 404
    expect bo.get("/campaigns/{id}/map").status() == 404

    // The seed alone decides the map.
    other = bo.post("/campaigns", `{"title":"Feud","seed":7,"players":2}`).text_at("id")
    expect bo.get("/campaigns/{other}/map").body == map.body
  })
}

test "a campaign begins when its last seat is taken" with scenarios {
  with_server(() => {
    (ann, bo, cy, di) = (sign_up("ann"), sign_up("bo"), sign_up("cy"), sign_up("di"))
    opened = open(ann, 3)
    expect take_seat(ann, opened).status() == 409
    expect bo.post("/seats", `{"invitation":"guess"}`).status() == 404
    expect take_seat(bo, opened).text_at("status") == "gathering"

    last = take_seat(cy, opened)
    expect last.text_at("you") == "green" and last.text_at("status") == "marching"
    expect last.int_at("day") == 1 and last.text_at("deadline").starts_with("2027-03-01T22:00:00")

    // A seat that's given up after that stays empty.
    expect bo.delete("/campaigns/{opened.text_at("id")}/seat").status() == 204
    expect take_seat(di, opened).status() == 404
  })
}

test "when two players reach for the last seat, one gets it" with scenarios {
  with_server(() => {
    opened = open(sign_up("ann"), 2)
    guests = [sign_up("bo"), sign_up("cy")]
    statuses =
      simulate(only: [], () => tasks.map_index(2, i => take_seat(guests[i], opened).status()))
    expect statuses.sorted() == [201, 404]
  })
}

test "before it begins, a guest can give up a seat, and the host can call it off" with scenarios {
  with_server(() => {
    (ann, bo, cy) = (sign_up("ann"), sign_up("bo"), sign_up("cy"))
    opened = open(ann, 3)
    path = "/campaigns/{take_seat(bo, opened).text_at("id")}"
    expect bo.delete("{path}/seat").status() == 204 and bo.get(path).status() == 404
    expect take_seat(cy, opened).text_at("you") == "blue"

    expect ann.delete("{path}/seat").status() == 204
    expect cy.get(path).status() == 404 and take_seat(bo, opened).status() == 404
  })
}

test "each deadline brings a report" with scenarios {
  with_server(() => {
    Duel { ann, bo, path } = duel()
    wait(12h)
    expect ann.get("{path}/report").int_at("day") == 0
    expect ann.get("{path}/days/1/report").status() == 404

    wait(1h)
    expect ann.get(path).int_at("day") == 2
    expect ann.get("{path}/report").body == ann.get("{path}/days/1/report").body
    expect ann.get("{path}/days/0/report").int_at("roll.present") == 40
    expect bo.get("{path}/report").text_at("side") == "blue"
    expect sign_up("cy").get("{path}/report").status() == 404
  })
}

test "an outage costs the players one day, however long it is" with scenarios {
  with_server(() => {
    Duel { ann, path, .. } = duel()
    kill()
    wait(4 * day + 12h)
    start([])
    wait(2h)
    campaign = ann.get(path)
    expect campaign.int_at("day") == 2
    expect campaign.text_at("deadline").starts_with("2027-03-06T22:00:00")
  })
}

test "columns meet on a road, and it doesn't matter who sent orders first" with scenarios {
  with_server(() => {
    Duel { ann, bo, path } = duel()
    (cy, di) = (sign_up("cy"), sign_up("di"))
    mirror = "/campaigns/{take_seat(di, open(cy, 2)).text_at("id")}"
    days = [
      (red_to_jarby, march("Hartcombe", 20, ["Langton"])),
      (march("Jarby", 30, ["Langton"]), march("Langton", 20, ["Jarby"], wait_hours: 1)),
    ]

    for index, (red, blue) in days {
      orders = "days/{index + 1}/orders"
      expect ann.put("{path}/{orders}", red).status() == 200
      expect bo.put("{path}/{orders}", blue).status() == 200
      expect di.put("{mirror}/{orders}", blue).status() == 200
      expect cy.put("{mirror}/{orders}", red).status() == 200
      wait(day)
      expect ann.get("{path}/report").body == cy.get("{mirror}/report").body
      expect bo.get("{path}/report").body == di.get("{mirror}/report").body
    }

    report = bo.get("{path}/report")
    expect report.int_at("battles.0.minutes_after_dawn") == 120
    expect report.json_at("battles.0.place")
      == `{"road":{"from":"Jarby","to":"Langton","miles_along":4}}`
    expect report.int_at("roll.fallen") == 10 and report.text_at("columns.1.camp") == "Hartcombe"
    picture = bo.get("{path}/map.svg")
    expect picture.header("content-type") == "image/svg+xml"
    expect picture.contains("What blue knows after day 2")
  })
}

test "later orders replace earlier ones, unless they're refused" with scenarios {
  with_server(() => {
    Duel { ann, bo, path } = duel()
    orders = "{path}/days/1/orders"
    expect ann.put(orders, red_to_jarby).status() == 200
    expect ann.put(orders, march("gorbury", 5, ["THORNMERE"])).status() == 200
    for (body, code) in [
      (march("Gorbury", 41, ["Bargate"]), "too_few_men"),
      (blue_to_jarby, "too_few_men"),
      (march("Gorbury", 5, ["Jarby"]), "no_road"),
      (march("Gorbury", 5, ["Atlantis"]), "no_town"),
      (march("Gorbury", 5, ["Halmere"], wait_hours: 2), "too_far"),
      (march("Gorbury", 0, ["Bargate"]), "no_march"),
    ] {
      refused = ann.put(orders, body)
      expect refused.status() == 400 and refused.text_at("error") == code
    }

    expect ann.get(orders).body == march("Gorbury", 5, ["Thornmere"])
    expect bo.get(orders).status() == 404
    wait(day)
    expect ann.get("{path}/report").json_at("columns.0.captured") == `["Thornmere"]`
  })
}

test "orders are taken only for the open day, until its deadline" with scenarios {
  with_server(() => {
    Duel { ann, path, .. } = duel()
    waiting = "/campaigns/{open(ann, 2).text_at("id")}"
    expect ann.put("{waiting}/days/1/orders", red_to_jarby).text_at("error") == "too_early"
    expect ann.put("{path}/days/2/orders", red_to_jarby).text_at("error") == "too_early"

    // The referee can't save the day while the disk is failing, but the deadline still holds.
    wait(12h)
    set_disk_fault(:full)
    wait(1h)
    set_disk_fault(:ok)
    expect ann.put("{path}/days/1/orders", red_to_jarby).text_at("error") == "too_late"
    expect is_refused(ann.put("{path}/days/1/standing-orders", no_orders), 409, "too_late")
    expect becomes_true(15m, () => ann.get(path).int_at("day") == 2)
    expect ann.put("{path}/days/1/orders", red_to_jarby).text_at("error") == "too_late"
  })
}

test "after the last day, everyone sees who won" with scenarios {
  with_server(() => {
    Duel { ann, bo, path } = duel(days: 1)
    expect ann.put("{path}/days/1/orders", red_to_jarby).status() == 200
    wait(3 * day)
    expect bo.get(path).text_at("status") == "over" and bo.get("{path}/report").int_at("day") == 1
    expect bo.get(path).json_at("standings")
      == `[{"side":"red","towns":3,"won":true},{"side":"blue","towns":1,"won":false}]`
    expect bo.put("{path}/days/2/orders", blue_to_jarby).text_at("error") == "too_late"
  })
}

// The generic access test can't tell whose a map or a report is, since neither has a player's name.
test "a stranger, or a player who has left, can't reach any part of a campaign" with scenarios {
  has_left = each(false, true)
  with_server(() => {
    Duel { ann, bo, path } = duel()
    for player in [ann, bo] {
      expect player.put("{path}/days/1/orders", `{"orders":[]}`).status() == 200
    }

    if has_left { expect bo.delete("{path}/seat").status() == 204 }
    outsider = if has_left { bo } else { sign_up("cy") }
    for part in ["", "/map", "/map.svg", "/report", "/days/0/report", "/days/1/orders", "/plan"] {
      expect ann.get("{path}{part}").status() == 200
      expect outsider.get("{path}{part}").status() == 404
      expect anonymous().get("{path}{part}").status() == 401
    }

    expect outsider.put("{path}/days/1/orders", blue_to_jarby).status() == 404
    expect outsider.put("{path}/days/1/standing-orders", no_orders).status() == 404
    expect outsider.delete("{path}/seat").status() == 404
  })
}

// This runs many times, with crashes, power losses, a full disk and failed syncs.
test "whatever fails, accepted orders are carried out, and a day is played once" with scenarios {
  with_server(() => {
    Duel { ann, bo, path } = duel()
    players = [(ann, red_to_jarby), (bo, blue_to_jarby)]
    wait(12h + 58m)
    replies = simulate(() => {
      sent = tasks.map_index(2, i => players[i].0.put("{path}/days/1/orders", players[i].1))
      wait(3m)
      sent
    })

    expect becomes_true(15m, () => ann.get(path).int_at("day") == 2)
    for i, (player, _) in players {
      report = player.get("{path}/report")
      expect report.int_at("day") == 1 and report.int_at("roll.at_dawn") == 40
      if replies[i].end is :status(200) { expect report.text_at("columns.0.route.1") == "Jarby" }
    }
  })
}

fn dispatch_of(atlas: Atlas, given: [Order], halt: [TownId] = []) -> Text {
  json.encode(play.Dispatch {
    orders: given.map(order => play.WrittenOrder {
      from: atlas.name(order.from),
      men: order.men,
      route: order.route.map(town => atlas.name(town)),
      wait_hours: order.wait_hours,
      long_march: order.long_march,
    }),
    halt: halt.map(town => atlas.name(town)),
  })
}

test "six players send orders at once for a week, and each dawn has the last night's men" (
  seed: Int,
) with scenarios {
  set_time_limit(2m)
  with_server(() => {
    players = ["ann", "bo", "cy", "di", "ed", "flo"].map(name => sign_up(name))
    opened = open(players[0], 6, days: 7)
    for guest in players[1..] { _ = take_seat(guest, opened) }
    path = "/campaigns/{opened.text_at("id")}"
    atlas = survey.draw_map(7, 6)
    var rng = random.new(seed), board = Board.opening(atlas), present = List.filled(6, 40)
    for number in 1..=7 {
      given = Map.of(Side.all, side => (side, random_orders(edit rng, atlas, board, side)))
      statuses = tasks.map_index(6, i => {
        players[i].put("{path}/days/{number}/orders", dispatch_of(atlas, given[Side.all[i]]))
          .status()
      })

      expect statuses == List.filled(6, 200)
      if rng.chance(0.3) {
        kill()
        start([])
      }

      wait(day)
      today = resolve(atlas, board, given)
      for i, player in players {
        sent = player.get("{path}/report")
        expect sent.body == json.encode(reports.write(atlas, today, number, Side.all[i]))
        expect sent.int_at("roll.at_dawn") == present[i]
        present[i] = sent.int_at("roll.present")
      }

      board = today.night
    }

    expect players[0].get(path).text_at("status") == "over"
  })
}

// This runs in two worlds, and fails if Bo or a guest is sent anything different by any route.
test "nobody else can tell what Ann ordered, or see a march that's out of sight" with scenarios {
  set_time_limit(5m)
  is_played = each(false, true)
  two_worlds.run(with_server, worlds => {
    Duel { ann, bo, path } = duel()
    _ = worlds.secretly(
      owner: ann,
      outsiders: [bo, anonymous()],
      () => ann.put("{path}/days/1/orders", red_to_jarby),
    )
    _ = bo.put("{path}/days/1/standing-orders", two_standing_orders)
    if is_played { wait(day) }
    worlds.also_get(["{path}/plan", "{path}/days/1/orders", "{path}/days/1/report"])
  })
}

// Red and blue fight over the ford between their provinces, and so do green and gold. These are
// four days of orders for each of such a pair, as (men, from, to), with towns counted from the
// attacker's capital.
const attacks: List<(Int, Int, Int)> = [(35, 0, 2), (35, 2, 4), (25, 4, 6), (2, 0, 2)]

const defenses: List<(Int, Int, Int)> = [(9, 5, 6), (9, 6, 4), (2, 5, 6), (2, 5, 6)]

fn send_ford_orders(player: TestClient, path: Str, seat: Int, number: Int) -> Reply {
  atlas = survey.draw_map(7, 4)
  (men, from, to) = if seat % 2 == 0 { attacks[number - 1] } else { defenses[number - 1] }
  capital = seat / 2 * 10
  body = march(atlas.name(capital + from), men, [atlas.name(capital + to)])
  reply = player.put("{path}/days/{number}/orders", body)
  expect reply.status() == 200
  reply
}

test "a war of several days leaves no trace for the players who can't see it" with scenarios {
  set_time_limit(5m)
  two_worlds.run(with_server, worlds => {
    (ann, bo, cy, di) = (sign_up("ann"), sign_up("bo"), sign_up("cy"), sign_up("di"))
    opened = open(ann, 4)
    for guest in [bo, cy, di] { _ = take_seat(guest, opened) }
    path = "/campaigns/{opened.text_at("id")}"
    for number in 1..=4 {
      _ = worlds.secretly(owner: ann, outsiders: [cy, di, anonymous()], () => {
        if number >= 3 { expect bo.get("{path}/report").int_at("roll.fallen") > 0 }
        _ = send_ford_orders(bo, path, 1, number)
        send_ford_orders(ann, path, 0, number)
      })

      _ = send_ford_orders(cy, path, 2, number)
      _ = send_ford_orders(di, path, 3, number)
      worlds.also_get(["{path}/days/{number}/orders", "{path}/days/{number}/report"])
      if number < 4 { wait(day) }  // The last day's orders are still sealed.
    }

    expect di.get("{path}/report").int_at("roll.fallen") > 0
  })
}

test "Bo fights Ann's column, but can't tell where it was bound or where her others went"
    with scenarios {
  set_time_limit(5m)
  two_worlds.run(with_server, worlds => {
    Duel { ann, bo, path } = duel()
    _ = ann.put("{path}/days/1/orders", red_to_jarby)
    _ = bo.put("{path}/days/1/orders", march("Hartcombe", 20, ["Langton"]))
    wait(day)
    orders = "{path}/days/2/orders"
    _ = worlds.secretly_either(
      owner: ann,
      outsiders: [bo],
      () => ann.put(orders, march("Jarby", 6, ["Langton", "Hartcombe"])),
      () => ann.put(
        orders,
        `{"orders":[{"from":"Gorbury","men":9,"route":["Thornmere"]},`
          + `{"from":"Jarby","men":2,"route":["Langton"]},`
          + `{"from":"Jarby","men":4,"route":["Langton"]}]}`,
      ),
    )

    wait(day)
    expect bo.get("{path}/report").int_at("battles.0.forces.0.men") == 6
    wait(day)
    worlds.also_get([orders, "{path}/days/2/report"])
  })
}

// The next two tests find each route by themselves, and start from what this sets up.
fn set_up_customer(name: Str) -> Customer {
  (owner, spare, guest) = (sign_up(name), log_in(name), sign_up("{name}2"))
  settings = json.object().put("title", "War of {name}").put("seed", 7).put("players", 2).finish()
  id = take_seat(guest, owner.post("/campaigns", settings)).text_at("id")
  with_halts = red_to_jarby.replace(`"halt":[]`, `"halt":["Jarby","Bargate"]`)
  _ = owner.put("/campaigns/{id}/days/1/orders", with_halts)
  _ = owner.put("/campaigns/{id}/days/1/standing-orders", two_standing_orders)
  quitter = sign_up("{name}3")
  _ = take_seat(quitter, owner.post("/campaigns", settings))
  _ = delete_account(quitter, "{name}3")
  _ = owner.post("/campaigns", settings)
  Customer { people: [owner, guest], leavers: [(spare, spare.new_request("POST", "/logout", ""))] }
}

// This fails if one customer can see or change another's data.
test "each route keeps customers apart" with scenarios {
  set_time_limit(5m)
  access_test.run(with_server, set_up_customer, [:shared_input("POST /seats", "invitation")])
}

// This sends thousands of generated requests, and fails if one breaks a rule in state.stet, causes
// a panic or gets a 500.
test "no sequence of requests breaks a rule" (seed: request_search.Seed) with scenarios {
  request_search.run(with_server, seed, set_up_customer)
}

test "a retreat passes a lost town, and the later of two equal columns bears an odd loss"
    with scenarios {
  with_server(() => {
    Duel { ann, bo, path } = duel()
    five_men = `{"from":"Jarby","men":5,"route":["Langton"]}`
    for index, (red, blue) in [
      (march("Gorbury", 10, ["Bargate", "Jarby"]), march("Hartcombe", 30, ["Langton"])),
      ("\{\"orders\":[{five_men},{five_men}]}", march("Langton", 30, ["Jarby"])),
    ] {
      expect ann.put("{path}/days/{index + 1}/orders", red).status() == 200
      expect bo.put("{path}/days/{index + 1}/orders", blue).status() == 200
      wait(day)
    }

    blues = bo.get("{path}/report")
    expect blues.int_at("battles.size") == 1 and blues.int_at("battles.0.minutes_after_dawn") == 90
    expect blues.json_at("battles.0.place")
      == `{"road":{"from":"Jarby","to":"Langton","miles_along":3}}`
    expect blues.int_at("roll.fallen") == 3 and blues.int_at("roll.surrendered") == 0
    expect blues.contains(`"was_beaten":false,"captured":["Jarby"],"captured_at":[180]`)

    reds = json.decode<reports.Report>(ann.get("{path}/report").body)
    beaten = reds.columns.filter(column => column.was_beaten)
    expect beaten.map(column => column.fallen) == [2, 3]
    expect beaten.all(column => column.camp == "Bargate") and reds.roll.surrendered == 0
  })
}

test "a plan has the player's own columns for the open day, while play lasts" with scenarios {
  with_server(() => {
    Duel { ann, bo, path } = duel(days: 2)
    expect is_refused(ann.get("/campaigns/{open(ann, 2).text_at("id")}/plan"), 409, "too_early")
    expect ann.put("{path}/days/1/orders", red_to_jarby).status() == 200
    expect planned(ann, path) == ["order: 30 Gorbury > Bargate Jarby"]
    expect planned(bo, path).is_empty()
    wait(day)
    expect ann.get("{path}/plan").int_at("day") == 2 and planned(ann, path).is_empty()
    wait(day)
    expect is_refused(ann.get("{path}/plan"), 409, "too_late")
  })
}

test "a long march makes each day's part once, even through an outage" with scenarios {
  with_server(() => {
    Duel { ann, bo, path } = duel_after(to_ludworth)
    expect ann.get("{path}/plan").body
      == `{"day":1,"standing_orders":[],"lapsed":[],"columns":[{"from":"Gorbury","men":30,`
        + `"route":["Bargate","Jarby"],"wait_hours":0,"onward":["Langton","Ludworth"],`
        + `"source":"order"}]}`
    expect planned(bo, path).is_empty() and sign_up("cy").get("{path}/plan").status() == 404
    wait(day)
    expect planned(ann, path) == ["march: 30 Jarby > Langton, then Ludworth"]

    kill()
    wait(3 * day)
    start([])
    expect becomes_true(15m, () => ann.get("{path}/plan").int_at("day") == 3)
    expect ann.get("{path}/report").contains(`"from":"Jarby","route":["Langton"],"men":30`)
    expect planned(ann, path) == ["march: 30 Langton > Ludworth"]
    wait(day)
    expect ann.get("{path}/plan").int_at("day") == 4 and planned(ann, path).is_empty()
    expect men_seen(ann, path, "Ludworth") == 30 and men_seen(ann, path, "Gorbury") == 39
  })
}

test "a long march waits on its first day only" with scenarios {
  with_server(() => {
    Duel { ann, path, .. } = duel_after(play.WrittenOrder { ..to_ludworth, wait_hours: 3 })
    for column in [
      "order: 30 Gorbury > Bargate after 3h, then Jarby Langton Ludworth",
      "march: 30 Bargate > Jarby Langton, then Ludworth",
      "march: 30 Langton > Ludworth",
    ] {
      expect planned(ann, path) == [column]
      wait(day)
    }

    expect men_seen(ann, path, "Ludworth") == 30
  })
}

test "a long march goes on without its fallen, unless it's beaten" with scenarios {
  blues = each(6, 30)
  with_server(() => {
    Duel { ann, bo, path } = duel_after(to_ludworth)
    expect bo.put("{path}/days/1/orders", march("Hartcombe", blues, ["Langton"])).status() == 200
    wait(2 * day)
    report = ann.get("{path}/report")
    if blues == 6 {
      expect report.int_at("battles.0.minutes_after_dawn") == 180
      expect report.int_at("battles.0.forces.1.men") == 7 and report.int_at("roll.fallen") == 2
      expect planned(ann, path) == ["march: 28 Langton > Ludworth"]
    } else {
      expect report.int_at("roll.fallen") == 15 and men_seen(ann, path, "Jarby") == 15
      expect planned(ann, path).is_empty()
    }
  })
}

test "a long march that's cut off goes on without those who starved" with scenarios {
  with_server(() => {
    route = to_ludworth.route + ["Elmstead"]
    Duel { ann, bo, path } = duel_after(play.WrittenOrder { ..to_ludworth, route })
    wait(2 * day)
    expect bo.put("{path}/days/3/orders", march("Hartcombe", 20, ["Langton"])).status() == 200
    wait(day)
    expect ann.get("{path}/report").int_at("roll.starved") == 10
    expect planned(ann, path) == ["march: 20 Ludworth > Elmstead"]
  })
}

test "a halt ends a march for good" with scenarios {
  with_server(() => {
    Duel { ann, path, .. } = duel_after(to_ludworth)
    wait(day)
    expect ann.put("{path}/days/2/orders", halt_jarby).json_at("halt") == `["Jarby"]`
    expect ann.get("{path}/days/2/orders").body == `{"orders":[],"halt":["Jarby"]}`
    for _ in 2..=3 {
      expect planned(ann, path).is_empty()
      wait(day)
      expect men_seen(ann, path, "Jarby") == 30
    }
  })
}

test "a halt can be taken back, and a march that gives up men never grows back" with scenarios {
  with_server(() => {
    Duel { ann, path, .. } = duel_after(to_ludworth)
    wait(day)
    expect ann.put("{path}/days/2/orders", halt_jarby).status() == 200
    expect ann.put("{path}/days/2/orders", march("Jarby", 12, ["Bargate"])).status() == 200
    expect planned(ann, path)
      == ["order: 12 Jarby > Bargate", "march: 18 Jarby > Langton, then Ludworth"]
    wait(day)
    expect planned(ann, path) == ["march: 18 Langton > Ludworth"]
  })
}

test "a standing order sends men each day, and its marches outlast it" with scenarios {
  with_server(() => {
    Duel { ann, path, .. } = duel()
    understood = ann.put("{path}/days/1/standing-orders", recruits_to_langton).json_at("orders")
    expect understood
      == `[{"from":"Gorbury","keep":30,"route":["Bargate","Jarby","Langton"],`
        + `"wait_hours":0,"long_march":true}]`
    expect planned(ann, path) == ["standing: 10 Gorbury > Bargate Jarby, then Langton"]
    wait(day)
    expect ann.get("{path}/plan").json_at("standing_orders") == understood
    expect planned(ann, path)
      == ["march: 10 Jarby > Langton", "standing: 8 Gorbury > Bargate Jarby, then Langton"]
    wait(day)
    expect ann.put("{path}/days/3/standing-orders", no_orders).body == no_orders
    expect planned(ann, path) == ["march: 8 Jarby > Langton"]
    wait(day)
    for (town, men) in [("Gorbury", 44), ("Bargate", 6), ("Langton", 18)] {
      expect men_seen(ann, path, town) == men
    }
  })
}

test "a standing order takes only the men who are left, and a halt rests it for a day"
    with scenarios {
  with_server(() => {
    Duel { ann, path, .. } = duel_after(to_ludworth)
    three = `{"orders":[{"from":"Gorbury","keep":4,"route":["Thornmere"]},`
      + `{"from":"Jarby","route":["Bargate"]},{"from":"Hartcombe","route":["Ashdale"]}]}`
    expect ann.put("{path}/days/1/standing-orders", three).status() == 200
    expect planned(ann, path) == [
      "order: 30 Gorbury > Bargate Jarby, then Langton Ludworth",
      "standing: 6 Gorbury > Thornmere",
    ]
    wait(day)
    expect planned(ann, path)
      == ["march: 30 Jarby > Langton, then Ludworth", "standing: 12 Gorbury > Thornmere"]
    expect ann.put("{path}/days/2/orders", halt_jarby).status() == 200
    expect planned(ann, path) == ["standing: 12 Gorbury > Thornmere"]
    wait(day)
    expect planned(ann, path)
      == ["standing: 10 Gorbury > Thornmere", "standing: 30 Jarby > Bargate"]
  })
}

fn to_and_fro(stops: Int) -> Text {
  route = List.filled_by(stops, stop => Text(if stop % 2 == 0 { "Bargate" } else { "Gorbury" }))
  just(play.WrittenOrder { ..to_ludworth, route })
}

test "a refused march, halt or standing order leaves the plan as it was" with scenarios {
  with_server(() => {
    Duel { ann, path, .. } = duel_after(to_ludworth)
    (orders, standing) = ("{path}/days/1/orders", "{path}/days/1/standing-orders")
    expect ann.put(standing, recruits_to_langton).status() == 200
    var before = ann.get("{path}/plan").body
    for (body, code) in [
      (just(play.WrittenOrder { ..to_ludworth, long_march: false }), "too_far"),
      (just(play.WrittenOrder { ..to_ludworth, wait_hours: 5 }), "too_far"),
      (to_and_fro(21), "too_far"),
      (just(to_ludworth).replace("Langton", "Hartcombe"), "no_road"),
      (`{"orders":[],"halt":["Nowhere"]}`, "no_town"),
      (`{"orders":[],"halt":["Jarby","JARBY"]}`, "repeated_town"),
    ] {
      expect is_refused(ann.put(orders, body), 400, code) and ann.get("{path}/plan").body == before
    }

    for (list, code) in [
      (
        `{"from":"Gorbury","route":["Bargate"]},{"from":"GORBURY","route":["Thornmere"]}`,
        "repeated_town",
      ),
      (`{"from":"Gorbury","keep":-1,"route":["Bargate"]}`, "bad_request"),
      (`{"from":"Nowhere","route":["Bargate"]}`, "no_town"),
      (`{"from":"Gorbury","route":["Nowhere"]}`, "no_town"),
      (`{"from":"Gorbury","route":[]}`, "no_march"),
      (`{"from":"Hartcombe","route":["Jarby"]}`, "no_road"),
      (`{"from":"Gorbury","route":["Bargate","Jarby","Langton"]}`, "too_far"),
    ] {
      expect is_refused(ann.put(standing, "\{\"orders\":[{list}]}"), 400, code)
      expect ann.get("{path}/plan").body == before
    }

    expect is_refused(ann.put("{path}/days/2/standing-orders", no_orders), 409, "too_early")
    expect ann.get("{path}/plan").body == before
    expect ann.put(orders, to_and_fro(20)).status() == 200
    wait(day)
    before = ann.get("{path}/plan").body
    expect is_refused(ann.put(standing, no_orders), 409, "too_late")
    expect ann.get("{path}/plan").body == before
  })
}

fn standing_dispatch_of(atlas: Atlas, given: [StandingOrder]) -> Text {
  json.encode(play.StandingDispatch {
    orders: given.map(order => play.WrittenStandingOrder {
      from: atlas.name(order.from),
      keep: order.keep,
      route: order.route.map(town => atlas.name(town)),
      wait_hours: order.wait_hours,
      long_march: order.long_march,
    }),
  })
}

fn plan_as_orders(atlas: Atlas, player: TestClient, path: Str) -> List<Order> {
  json.decode<play.PlanView>(player.get("{path}/plan").body).columns.map(column => Order {
    from: atlas.id_of(column.from),
    men: column.men,
    route: column.route.map(name => atlas.id_of(name)),
    wait_hours: column.wait_hours,
  })
}

test "six players' plans go exactly as they would as ordinary orders in a twin campaign" (seed: Int)
    with scenarios {
  set_time_limit(2m)
  with_server(() => {
    players = ["ann", "bo", "cy", "di", "ed", "flo"].map(name => sign_up(name))
    (path, twin) = (begin_week(players), begin_week(players))
    atlas = survey.draw_map(7, 6)
    var rng = random.new(seed), board = Board.opening(atlas)
    for number in 1..=7 {
      var puts = List<(Int, Text, Text)>()
      for seat, side in Side.all {
        sent = random_day_orders(edit rng, atlas, board, side)
        if rng.chance(0.8) {
          puts.push((seat, "orders", dispatch_of(atlas, sent.orders, sent.halt)))
        }

        if rng.chance(0.3) {
          puts.push(
            (seat, "standing-orders", standing_dispatch_of(atlas, random_standing(edit rng, atlas)))
          )
        }
      }

      statuses = tasks.map_index(puts.size, i => {
        players[puts[i].0].put("{path}/days/{number}/{puts[i].1}", puts[i].2).status()
      })

      expect statuses.all(status => status == 200)
      given = Map.of(Side.all, side => (side, plan_as_orders(atlas, players[Int(side)], path)))
      for side, own in given {
        expect players[Int(side)].put("{twin}/days/{number}/orders", dispatch_of(atlas, own))
            .status()
          == 200
      }

      if rng.chance(0.3) {
        kill()
        start([])
      }

      wait(day)
      for player in players {
        news = player.get("{path}/report")
        expect news.int_at("day") == number and news.body == player.get("{twin}/report").body
      }

      board = resolve(atlas, board, given).night
    }
  })
}

test "whatever fails at a deadline, each march moves on by one day" with scenarios {
  with_server(() => {
    Duel { ann, path, .. } = duel_after(to_ludworth)
    wait(day + 12h + 58m)
    reply = simulate(() => {
      sent = ann.put("{path}/days/2/standing-orders", two_standing_orders)
      wait(3m)
      sent
    })

    expect becomes_true(15m, () => ann.get(path).int_at("day") == 3)
    expect men_seen(ann, path, "Langton") == 30
    is_set = ann.get("{path}/plan").int_at("standing_orders.size") > 0
    if reply.end is :status(200) { expect is_set }
    expect ann.get("{path}/report").contains(`"captured":["Thornmere"]`) == is_set
    columns = planned(ann, path)
    expect columns[0] == "march: 30 Langton > Ludworth"
      and columns.size == if is_set { 2 } else { 1 }
  })
}

// Bo names the towns where Ann's men are, to see whether his answers or his plan give them away.
test "nobody else can tell that Ann has a march or standing orders" with scenarios {
  set_time_limit(5m)
  two_worlds.run(with_server, worlds => {
    Duel { ann, bo, path } = duel()
    _ = worlds.secretly(owner: ann, outsiders: [bo, anonymous()], () => {
      expect ann.put("{path}/days/1/orders", just(to_ludworth)).status() == 200
      ann.put("{path}/days/1/standing-orders", recruits_to_langton)
    })

    wait(day)
    expect bo.put("{path}/days/2/standing-orders", two_standing_orders).status() == 200
    expect bo.put("{path}/days/2/orders", halt_jarby).status() == 200
    expect planned(bo, path).is_empty()
    worlds.also_get(["{path}/plan", "{path}/days/2/orders", "{path}/days/1/report"])
  })
}

const jarby_stands = play.WrittenStandingOrder { from: "Jarby", keep: 4, route: ["Bargate"] }

const gorbury_stands = play.WrittenStandingOrder { from: "Gorbury", keep: 40, route: ["Thornmere"] }

const the_attack = march("Langton", 10, ["Jarby"])

// The towns that have standing orders in the player's plan, and those that have lapsed.
fn standing_and_lapsed(player: TestClient, path: Str) -> (List<Text>, List<Text>) {
  shown = json.decode<play.PlanView>(player.get("{path}/plan").body)
  (shown.standing_orders.map(order => order.from), shown.lapsed)
}

// A duel on day 2, with blue in Langton, and red in Jarby with these standing orders.
fn front_at_jarby(
  standing: List<play.WrittenStandingOrder> = [jarby_stands, gorbury_stands],
  men: Int = 4,
) -> Duel {
  Duel { ann, bo, path } = duel()
  send_for(bo, path, 1, march("Hartcombe", 30, ["Langton"]))
  send_for(ann, path, 1, march("Gorbury", men, ["Bargate", "Jarby"]))
  set_for(ann, path, 1, standing)
  towns = standing.map(order => order.from)
  expect standing_and_lapsed(ann, path) == (towns, [])
  wait(day)
  expect standing_and_lapsed(ann, path) == (towns, [])
  Duel { ann, bo, path }
}

test "a lost town's standing order is dropped, and sends nobody when it's won back" with scenarios {
  with_server(() => {
    Duel { ann, bo, path } = front_at_jarby()
    send_for(bo, path, 2, the_attack)
    wait(day)
    expect standing_and_lapsed(ann, path) == (["Gorbury"], ["Jarby"])
    expect standing_and_lapsed(bo, path) == ([], [])
    kill()
    start([])
    expect standing_and_lapsed(ann, path) == (["Gorbury"], ["Jarby"])
    send_for(ann, path, 3, red_to_jarby)
    expect standing_and_lapsed(ann, path) == (["Gorbury"], ["Jarby"])
    wait(day)
    expect standing_and_lapsed(ann, path) == (["Gorbury"], []) and planned(ann, path).is_empty()
    wait(day)
    expect men_seen(ann, path, "Jarby") == 27
  })
}

test "a dropped order can be set again, and then waits for its town" with scenarios {
  with_server(() => {
    Duel { ann, bo, path } = front_at_jarby()
    send_for(bo, path, 2, the_attack)
    wait(day)
    send_for(ann, path, 3, red_to_jarby)
    set_for(ann, path, 3, [jarby_stands, gorbury_stands])
    expect standing_and_lapsed(ann, path) == (["Jarby", "Gorbury"], ["Jarby"])
    wait(day)
    expect standing_and_lapsed(ann, path) == (["Jarby", "Gorbury"], [])
    expect planned(ann, path) == ["standing: 23 Jarby > Bargate"]
  })
}

test "a town that's won back on the same day still loses its standing order" with scenarios {
  with_server(() => {
    Duel { ann, bo, path } = front_at_jarby()
    send_for(bo, path, 2, the_attack)
    send_for(ann, path, 2, red_to_jarby)
    wait(day)
    expect bo.get("{path}/report").contains(`"captured":["Jarby"],"captured_at":[180]`)
    expect ann.get("{path}/report").contains(`"captured":["Jarby"],"captured_at":[240]`)
    expect standing_and_lapsed(ann, path) == (["Gorbury"], ["Jarby"])
    expect planned(ann, path).is_empty() and men_seen(ann, path, "Jarby") == 29
  })
}

test "an attack that doesn't take the town drops nothing" with scenarios {
  with_server(() => {
    Duel { ann, bo, path } = front_at_jarby()
    send_for(bo, path, 2, march("Langton", 6, ["Jarby"]))
    wait(day)
    news = ann.get("{path}/report")
    expect news.int_at("battles.size") == 1 and not news.contains(`"won":true`)
    expect standing_and_lapsed(ann, path) == (["Jarby", "Gorbury"], [])
  })
}

const bargate_stands = play.WrittenStandingOrder { from: "Bargate", keep: 10, route: ["Gorbury"] }

test "towns lapse in the order of the list" with scenarios {
  (first, last) = each((bargate_stands, jarby_stands), (jarby_stands, bargate_stands))
  with_server(() => {
    Duel { ann, bo, path } = front_at_jarby([first, gorbury_stands, last])
    send_for(bo, path, 2, march("Langton", 30, ["Jarby", "Bargate"]))
    wait(day)
    expect standing_and_lapsed(ann, path) == (["Gorbury"], [first.from, last.from])
  })
}

test "losing a town on an order's route drops nothing, and the orders that stay keep their order"
    with scenarios {
  with_server(() => {
    to_jarby = play.WrittenStandingOrder { ..bargate_stands, route: ["Jarby"] }
    Duel { ann, bo, path } = front_at_jarby([to_jarby, jarby_stands, gorbury_stands])
    send_for(bo, path, 2, the_attack)
    wait(day)
    expect standing_and_lapsed(ann, path) == (["Bargate", "Gorbury"], ["Jarby"])
  })
}

test "an order for a town that's yet to be taken waits, whoever else takes it" with scenarios {
  with_server(() => {
    langton_stands = play.WrittenStandingOrder { from: "Langton", keep: 1, route: ["Jarby"] }
    Duel { ann, bo, path } = front_at_jarby([jarby_stands, gorbury_stands, langton_stands])
    send_for(bo, path, 2, march("Langton", 30, ["Hartcombe"]))
    send_for(ann, path, 2, march("Jarby", 4, ["Langton"]))
    wait(day)
    expect standing_and_lapsed(ann, path) == (["Jarby", "Gorbury", "Langton"], [])
    expect planned(ann, path) == ["standing: 6 Gorbury > Thornmere", "standing: 5 Langton > Jarby"]
  })
}

test "a march goes on when the standing order that started it is dropped" with scenarios {
  with_server(() => {
    far = play.WrittenStandingOrder {
      ..jarby_stands,
      route: ["Bargate", "Gorbury", "Halmere"],
      long_march: true,
    }

    Duel { ann, bo, path } = front_at_jarby([far, gorbury_stands], men: 9)
    send_for(bo, path, 2, the_attack)
    wait(day)
    expect standing_and_lapsed(ann, path) == (["Gorbury"], ["Jarby"])
    expect planned(ann, path) == ["march: 5 Gorbury > Halmere", "standing: 4 Gorbury > Thornmere"]
  })
}

// Red changes another of its orders just before the deadline, and keeps Jarby's in the list.
test "whatever fails at a deadline, a lost town's order is dropped, and no other" with scenarios {
  with_server(() => {
    Duel { ann, bo, path } = front_at_jarby()
    send_for(bo, path, 2, the_attack)
    send_for(ann, path, 2, red_to_jarby)
    three =
      json.encode(play.StandingDispatch { orders: [jarby_stands, gorbury_stands, bargate_stands] })
    wait(12h + 58m)
    reply = simulate(() => {
      sent = ann.put("{path}/days/2/standing-orders", three)
      wait(3m)
      sent
    })

    expect becomes_true(15m, () => ann.get(path).int_at("day") == 3)
    (standing, lapsed) = standing_and_lapsed(ann, path)
    expect standing == ["Gorbury", "Bargate"]
      or (standing == ["Gorbury"] and reply.end is not :status(200))
    expect lapsed == ["Jarby"] and planned(ann, path).is_empty()
    wait(day)
    expect men_seen(ann, path, "Jarby") == 29
  })
}

// A duel on day 3. Red holds Jarby, which is empty, and has been out of red's sight since blue took
// Bargate.
fn jarby_out_of_sight() -> Duel {
  Duel { ann, bo, path } = duel()
  send_for(bo, path, 1, march("Hartcombe", 30, ["Langton"]))
  send_for(ann, path, 1, march("Gorbury", 4, ["Bargate", "Jarby", "Bargate"]))
  set_for(ann, path, 1, [jarby_stands])
  wait(day)
  send_for(bo, path, 2, march("Langton", 20, ["Bargate"]))
  wait(day)
  expect men_seen(ann, path, "Jarby") is none
  Duel { ann, bo, path }
}

const raid_on_jarby = march("Langton", 5, ["Jarby", "Langton"])

test "a standing order doesn't tell Ann that a town has fallen out of her sight" with scenarios {
  set_time_limit(5m)
  two_worlds.run(with_server, worlds => {
    Duel { ann, bo, path } = jarby_out_of_sight()
    _ = worlds.secretly(owner: bo, outsiders: [ann], () => {
      bo.put("{path}/days/3/orders", raid_on_jarby)
    })

    wait(day)
    expect standing_and_lapsed(ann, path) == (["Jarby"], [])
    worlds.also_get(["{path}/plan", "{path}/days/3/report"])
  })
}

test "an unseen loss drops the order when the town is won back, before it sends a man"
    with scenarios {
  (is_raided, is_set_again) = (each(false, true), each(false, true))
  with_server(() => {
    Duel { ann, bo, path } = jarby_out_of_sight()
    if is_raided { send_for(bo, path, 3, raid_on_jarby) }
    wait(day)
    expect bo.get("{path}/report").contains(`"captured":["Jarby"]`) == is_raided
    kill()
    start([])
    if is_set_again { set_for(ann, path, 4, [jarby_stands]) }
    send_for(bo, path, 4, march("Bargate", men_seen(bo, path, "Bargate") else 0, ["Langton"]))
    send_for(ann, path, 4, red_to_jarby)
    wait(day)
    if is_raided {
      expect standing_and_lapsed(ann, path) == ([], ["Jarby"]) and planned(ann, path).is_empty()
    } else {
      expect standing_and_lapsed(ann, path) == (["Jarby"], [])
      expect planned(ann, path) == ["standing: 26 Jarby > Bargate"]
    }
  })
}

// Another program takes all the space that's left. Unlike with `set_disk_fault`, the server can use
// any that it frees itself.
fn fill_disk() { main_host().edit_disk(disk => disk.free_bytes = 0) }

// Frees as much as README.md says to.
fn free_disk() {
  main_host().edit_disk(disk => {
    disk.free_bytes += 2 * disk.files.map((_, contents) => contents.size).sum()
  })
}

test "a full disk is cured by freeing other space, and not by leaving campaigns" with scenarios {
  crashes = each(false, true)
  with_server(() => {
    Duel { ann, bo, path } = duel()
    finished = List.filled_by(45, _ => take_seat(bo, open(ann, 2, days: 1)).text_at("id"))
    wait(day)
    since = checkpoint()
    fill_disk()
    expect is_refused(ann.put("{path}/days/2/orders", red_to_jarby), 507, "full")
    for id in finished {
      for player in [ann, bo] { expect player.delete("/campaigns/{id}/seat").status() == 204 }
    }

    wait(day)
    expect ann.get(path).int_at("day") == 2 and not since.was_logged("memory is full")

    if crashes {
      kill()
      start([])
    }

    free_disk()
    expect becomes_true(2m, () => ann.get(path).int_at("day") == 3)
    send_for(ann, path, 3, red_to_jarby)
  })
}

const already_played = "That day's deadline has passed."

const not_played_yet = "That day's deadline has passed, but the server hasn't played it yet. "
  + "If this lasts, the server may be full."

fn is_too_late(reply: Reply, message: Str) -> Bool {
  is_refused(reply, 409, "too_late") and reply.text_at("message") == message
}

test "a day that can't be saved waits, and says so, until there's room" with scenarios {
  kind = each("orders", "standing-orders")
  with_server(() => {
    Duel { ann, path, .. } = duel()
    send_for(ann, path, 1, march("Gorbury", 25, ["Bargate", "Jarby"]))
    set_disk_fault(:full)
    wait(3 * day)
    expect ann.get(path).int_at("day") == 1 and anonymous().get("/healthz").status() == 200
    expect is_too_late(ann.put("{path}/days/1/{kind}", no_orders), not_played_yet)

    set_disk_fault(:ok)
    expect becomes_true(2m, () => ann.get(path).int_at("day") == 2)
    expect marched(ann, path, 1) == [25] and men_seen(ann, path, "Jarby") == 25
    expect is_too_late(ann.put("{path}/days/1/{kind}", no_orders), already_played)

    wait(12h)
    expect ann.put("{path}/days/2/{kind}", no_orders).status() == 200
  })
}

// The men in each of the player's columns that set out on that day.
fn marched(player: TestClient, path: Str, number: Int) -> List<Int> {
  news = json.decode<reports.Report>(player.get("{path}/days/{number}/report").body)
  news.columns.filter(column => not column.route.is_empty()).map(column => Int(column.men))
}

type Mishap = disk_fills | disk_is_freed | crash | hours_pass(u8)

// After each mishap Ann tries the open day and those around it. Whether a day has been played is
// judged by whether she has its report.
test "as the disk fills and empties, refusals are true, and no accepted order is lost" (
  mishaps: List<Mishap>,
) with scenarios {
  set_time_limit(2m)
  with_server(() => {
    Duel { ann, path, .. } = duel(days: 100)
    var is_full = false, accepted = Map<Int, List<Int>>()
    for i, mishap in mishaps.first_items(8) + [:hours_pass(24), :disk_is_freed] {
      match mishap {
        :disk_fills => {
          fill_disk()
          is_full = true
        }
        :disk_is_freed => {
          free_disk()
          is_full = false
        }
        :crash => {
          kill()
          start([])
        }
        :hours_pass(hours) => wait(Int(hours % 48) * 1h)
      }

      wait(2m)
      campaign = ann.get(path)
      open_day = campaign.int_at("day")
      deadline = time.parse(campaign.text_at("deadline")) else panic("a deadline is a time")
      is_overdue = Clock.now() >= deadline
      expect is_full or not is_overdue
      men = i % 2 + 1
      for number in open_day - 1..=open_day + 1 {
        is_played = ann.get("{path}/days/{number}/report").status() == 200
        expect is_played == (number < open_day)
        sent = ann.put("{path}/days/{number}/orders", march("Gorbury", men, ["Bargate"]))
        if sent.status() == 200 { accepted[number] = [men] }
        for reply in [sent, ann.put("{path}/days/{number}/standing-orders", no_orders)] {
          if is_played {
            expect is_too_late(reply, already_played)
          } else if number > open_day {
            expect is_refused(reply, 409, "too_early")
          } else if is_overdue {
            expect is_too_late(reply, not_played_yet)
          } else {
            expect reply.status() == 200 or (is_full and is_refused(reply, 507, "full"))
          }
        }
      }
    }

    wait(2 * day)
    for number, men in accepted { expect marched(ann, path, number) == men }
  })
}

// What Ann is told when this is too far as an order for day 1, and then as a standing order.
fn why_too_far(ann: TestClient, path: Str, order: play.WrittenOrder) -> List<Text> {
  standing = play.WrittenStandingOrder {
    from: order.from,
    route: order.route,
    wait_hours: order.wait_hours,
    long_march: order.long_march,
  }

  [
    ann.put("{path}/days/1/orders", just(order)),
    ann.put("{path}/days/1/standing-orders", json.encode(play.StandingDispatch {
      orders: [standing],
    })),
  ].map(reply => {
    expect is_refused(reply, 400, "too_far")
    reply.text_at("message")
  })
}

test "a long march that waits too long is told that its first road is the trouble" with scenarios {
  with_server(() => {
    Duel { ann, path, .. } = duel()
    late = play.WrittenOrder { ..to_ludworth, men: 10, route: ["Bargate", "Jarby"], wait_hours: 5 }
    for message in why_too_far(ann, path, late) {
      expect message.contains("first road") and message.contains("can't be finished by dusk")
      expect not message.contains("long_march")
    }

    send_for(ann, path, 1, just(play.WrittenOrder { ..late, wait_hours: 4 }))
    expect planned(ann, path) == ["order: 10 Gorbury > Bargate after 4h, then Jarby"]
  })
}

// After waiting 5 hours, it can't even finish its first road.
test "any other order that can't end by dusk is told about long_march" with scenarios {
  wait_hours = each(0, 5)
  with_server(() => {
    Duel { ann, path, .. } = duel()
    order = play.WrittenOrder { ..to_ludworth, men: 10, wait_hours, long_march: false }
    for message in why_too_far(ann, path, order) {
      expect message.contains("can't be marched by dusk") and message.contains("long_march")
    }
  })
}
