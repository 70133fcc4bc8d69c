// These tests run the real server on a simulated network, disk and clock.
import json
import random
import tasks
import time
import server/access_test { Customer }
import server/request_search
import server/scenarios {
  Reply, TestClient, anonymous, becomes_true, checkpoint, day, kill, main_host, set_disk_fault,
  start, wait,
}
import server/two_worlds
import ./atlas { Atlas, TownId }
import ./board { Board }
import ./day as rules { resolve }
import ./fixtures { random_day_orders, random_orders, random_standing }
import ./orders as marching { Order, StandingOrder }
import ./report as reports
import ./side { Side }
import ./survey
import ./scenes/steps {
  Duel, begin_week, blue_to_jarby, delete_account, duel, halt_jarby, is_refused, just, log_in,
  march, men_seen, no_orders, open, planned, recruits_to_langton, red_to_jarby, send_for, sign_up,
  take_seat, to_ludworth, two_standing_orders,
}

pub fn with_server(scenario: fn()) { scenarios.run(main, scenario) }

// For a scene that starts the server itself.
pub fn with_server_stopped(scenario: fn()) { scenarios.run(main, autostart: false, scenario) }

// The generic access test can't tell whose a map or a report is, since neither has a player's name.
test "a stranger, or a player who has left, can't reach any part of a campaign" with scenarios {
  has_left = each(false, true)
  with_server(() => {
    Duel { ann, bo, path } = duel()
    for player in [ann, bo] {
      expect player.put("{path}/days/1/orders", `{"orders":[]}`).status() == 200
    }

    if has_left { expect bo.delete("{path}/seat").status() == 204 }
    outsider = if has_left { bo } else { sign_up("cy") }
    for part in ["", "/map", "/map.svg", "/report", "/days/0/report", "/days/1/orders", "/plan"] {
      expect ann.get("{path}{part}").status() == 200
      expect outsider.get("{path}{part}").status() == 404
      expect anonymous().get("{path}{part}").status() == 401
    }

    expect outsider.put("{path}/days/1/orders", blue_to_jarby).status() == 404
    expect outsider.put("{path}/days/1/standing-orders", no_orders).status() == 404
    expect outsider.delete("{path}/seat").status() == 404
  })
}

fn dispatch_of(atlas: Atlas, given: [Order], halt: [TownId] = []) -> Text {
  json.encode(play.Dispatch {
    orders: given.map(order => play.WrittenOrder {
      from: atlas.name(order.from),
      men: order.men,
      route: order.route.map(town => atlas.name(town)),
      wait_hours: order.wait_hours,
      long_march: order.long_march,
    }),
    halt: halt.map(town => atlas.name(town)),
  })
}

test "six players send orders at once for a week, and each dawn has the last night's men" (
  seed: Int,
) with scenarios {
  set_time_limit(2m)
  with_server(() => {
    players = ["ann", "bo", "cy", "di", "ed", "flo"].map(name => sign_up(name))
    opened = open(players[0], 6, days: 7)
    for guest in players[1..] { _ = take_seat(guest, opened) }
    path = "/campaigns/{opened.text_at("id")}"
    atlas = survey.draw_map(7, 6)
    var rng = random.new(seed), board = Board.opening(atlas), present = List.filled(6, 40)
    for number in 1..=7 {
      given = Map.of(Side.all, side => (side, random_orders(edit rng, atlas, board, side)))
      statuses = tasks.map_index(6, i => {
        players[i].put("{path}/days/{number}/orders", dispatch_of(atlas, given[Side.all[i]]))
          .status()
      })

      expect statuses == List.filled(6, 200)
      if rng.chance(0.3) {
        kill()
        start([])
      }

      wait(day)
      today = resolve(atlas, board, given)
      for i, player in players {
        sent = player.get("{path}/report")
        expect sent.body == json.encode(reports.write(atlas, today, number, Side.all[i]))
        expect sent.int_at("roll.at_dawn") == present[i]
        present[i] = sent.int_at("roll.present")
      }

      board = today.night
    }

    expect players[0].get(path).text_at("status") == "over"
  })
}

// This runs in two worlds, and fails if Bo or a guest is sent anything different by any route.
test "nobody else can tell what Ann ordered, or see a march that's out of sight" with scenarios {
  set_time_limit(5m)
  is_played = each(false, true)
  two_worlds.run(with_server, worlds => {
    Duel { ann, bo, path } = duel()
    _ = worlds.secretly(
      owner: ann,
      outsiders: [bo, anonymous()],
      () => ann.put("{path}/days/1/orders", red_to_jarby),
    )
    _ = bo.put("{path}/days/1/standing-orders", two_standing_orders)
    if is_played { wait(day) }
    worlds.also_get(["{path}/plan", "{path}/days/1/orders", "{path}/days/1/report"])
  })
}

// Red and blue fight over the ford between their provinces, and so do green and gold. These are
// four days of orders for each of such a pair, as (men, from, to), with towns counted from the
// attacker's capital.
const attacks: List<(Int, Int, Int)> = [(35, 0, 2), (35, 2, 4), (25, 4, 6), (2, 0, 2)]

const defenses: List<(Int, Int, Int)> = [(9, 5, 6), (9, 6, 4), (2, 5, 6), (2, 5, 6)]

fn send_ford_orders(player: TestClient, path: Str, seat: Int, number: Int) -> Reply {
  atlas = survey.draw_map(7, 4)
  (men, from, to) = if seat % 2 == 0 { attacks[number - 1] } else { defenses[number - 1] }
  capital = seat / 2 * 10
  body = march(atlas.name(capital + from), men, [atlas.name(capital + to)])
  reply = player.put("{path}/days/{number}/orders", body)
  expect reply.status() == 200
  reply
}

test "a war of several days leaves no trace for the players who can't see it" with scenarios {
  set_time_limit(5m)
  two_worlds.run(with_server, worlds => {
    (ann, bo, cy, di) = (sign_up("ann"), sign_up("bo"), sign_up("cy"), sign_up("di"))
    opened = open(ann, 4)
    for guest in [bo, cy, di] { _ = take_seat(guest, opened) }
    path = "/campaigns/{opened.text_at("id")}"
    for number in 1..=4 {
      _ = worlds.secretly(owner: ann, outsiders: [cy, di, anonymous()], () => {
        if number >= 3 { expect bo.get("{path}/report").int_at("roll.fallen") > 0 }
        _ = send_ford_orders(bo, path, 1, number)
        send_ford_orders(ann, path, 0, number)
      })

      _ = send_ford_orders(cy, path, 2, number)
      _ = send_ford_orders(di, path, 3, number)
      worlds.also_get(["{path}/days/{number}/orders", "{path}/days/{number}/report"])
      if number < 4 { wait(day) }  // The last day's orders are still sealed.
    }

    expect di.get("{path}/report").int_at("roll.fallen") > 0
  })
}

test "Bo fights Ann's column, but can't tell where it was bound or where her others went"
    with scenarios {
  set_time_limit(5m)
  two_worlds.run(with_server, worlds => {
    Duel { ann, bo, path } = duel()
    _ = ann.put("{path}/days/1/orders", red_to_jarby)
    _ = bo.put("{path}/days/1/orders", march("Hartcombe", 20, ["Langton"]))
    wait(day)
    orders = "{path}/days/2/orders"
    _ = worlds.secretly_either(
      owner: ann,
      outsiders: [bo],
      () => ann.put(orders, march("Jarby", 6, ["Langton", "Hartcombe"])),
      () => ann.put(
        orders,
        `{"orders":[{"from":"Gorbury","men":9,"route":["Thornmere"]},`
          + `{"from":"Jarby","men":2,"route":["Langton"]},`
          + `{"from":"Jarby","men":4,"route":["Langton"]}]}`,
      ),
    )

    wait(day)
    expect bo.get("{path}/report").int_at("battles.0.forces.0.men") == 6
    wait(day)
    worlds.also_get([orders, "{path}/days/2/report"])
  })
}

// The next two tests find each route by themselves, and start from what this sets up.
fn set_up_customer(name: Str) -> Customer {
  (owner, spare, guest) = (sign_up(name), log_in(name), sign_up("{name}2"))
  settings = json.object().put("title", "War of {name}").put("seed", 7).put("players", 2).finish()
  id = take_seat(guest, owner.post("/campaigns", settings)).text_at("id")
  with_halts = red_to_jarby.replace(`"halt":[]`, `"halt":["Jarby","Bargate"]`)
  _ = owner.put("/campaigns/{id}/days/1/orders", with_halts)
  _ = owner.put("/campaigns/{id}/days/1/standing-orders", two_standing_orders)
  quitter = sign_up("{name}3")
  _ = take_seat(quitter, owner.post("/campaigns", settings))
  _ = delete_account(quitter, "{name}3")
  _ = owner.post("/campaigns", settings)
  Customer { people: [owner, guest], leavers: [(spare, spare.new_request("POST", "/logout", ""))] }
}

// This fails if one customer can see or change another's data.
test "each route keeps customers apart" with scenarios {
  set_time_limit(5m)
  access_test.run(with_server, set_up_customer, [:shared_input("POST /seats", "invitation")])
}

// This sends thousands of generated requests, and fails if one breaks a rule in state.stet, causes
// a panic or gets a 500.
test "no sequence of requests breaks a rule" (seed: request_search.Seed) with scenarios {
  request_search.run(with_server, seed, set_up_customer)
}

fn standing_dispatch_of(atlas: Atlas, given: [StandingOrder]) -> Text {
  json.encode(play.StandingDispatch {
    orders: given.map(order => play.WrittenStandingOrder {
      from: atlas.name(order.from),
      keep: order.keep,
      route: order.route.map(town => atlas.name(town)),
      wait_hours: order.wait_hours,
      long_march: order.long_march,
    }),
  })
}

fn plan_as_orders(atlas: Atlas, player: TestClient, path: Str) -> List<Order> {
  json.decode<play.PlanView>(player.get("{path}/plan").body).columns.map(column => Order {
    from: atlas.id_of(column.from),
    men: column.men,
    route: column.route.map(name => atlas.id_of(name)),
    wait_hours: column.wait_hours,
  })
}

test "six players' plans go exactly as they would as ordinary orders in a twin campaign" (seed: Int)
    with scenarios {
  set_time_limit(2m)
  with_server(() => {
    players = ["ann", "bo", "cy", "di", "ed", "flo"].map(name => sign_up(name))
    (path, twin) = (begin_week(players), begin_week(players))
    atlas = survey.draw_map(7, 6)
    var rng = random.new(seed), board = Board.opening(atlas)
    for number in 1..=7 {
      var puts = List<(Int, Text, Text)>()
      for seat, side in Side.all {
        sent = random_day_orders(edit rng, atlas, board, side)
        if rng.chance(0.8) {
          puts.push((seat, "orders", dispatch_of(atlas, sent.orders, sent.halt)))
        }

        if rng.chance(0.3) {
          puts.push(
            (seat, "standing-orders", standing_dispatch_of(atlas, random_standing(edit rng, atlas)))
          )
        }
      }

      statuses = tasks.map_index(puts.size, i => {
        players[puts[i].0].put("{path}/days/{number}/{puts[i].1}", puts[i].2).status()
      })

      expect statuses.all(status => status == 200)
      given = Map.of(Side.all, side => (side, plan_as_orders(atlas, players[Int(side)], path)))
      for side, own in given {
        expect players[Int(side)].put("{twin}/days/{number}/orders", dispatch_of(atlas, own))
            .status()
          == 200
      }

      if rng.chance(0.3) {
        kill()
        start([])
      }

      wait(day)
      for player in players {
        news = player.get("{path}/report")
        expect news.int_at("day") == number and news.body == player.get("{twin}/report").body
      }

      board = resolve(atlas, board, given).night
    }
  })
}

// Bo names the towns where Ann's men are, to see whether his answers or his plan give them away.
test "nobody else can tell that Ann has a march or standing orders" with scenarios {
  set_time_limit(5m)
  two_worlds.run(with_server, worlds => {
    Duel { ann, bo, path } = duel()
    _ = worlds.secretly(owner: ann, outsiders: [bo, anonymous()], () => {
      expect ann.put("{path}/days/1/orders", just(to_ludworth)).status() == 200
      ann.put("{path}/days/1/standing-orders", recruits_to_langton)
    })

    wait(day)
    expect bo.put("{path}/days/2/standing-orders", two_standing_orders).status() == 200
    expect bo.put("{path}/days/2/orders", halt_jarby).status() == 200
    expect planned(bo, path).is_empty()
    worlds.also_get(["{path}/plan", "{path}/days/2/orders", "{path}/days/1/report"])
  })
}

// Another program takes all the space that's left. Unlike with `set_disk_fault`, the server can use
// any that it frees itself.
fn fill_disk() { main_host().edit_disk(disk => disk.free_bytes = 0) }

// Frees as much as README.md says to.
fn free_disk() {
  main_host().edit_disk(disk => {
    disk.free_bytes += 2 * disk.files.map((_, contents) => contents.size).sum()
  })
}

test "a full disk is cured by freeing other space, and not by leaving campaigns" with scenarios {
  crashes = each(false, true)
  with_server(() => {
    Duel { ann, bo, path } = duel()
    finished = List.filled_by(45, _ => take_seat(bo, open(ann, 2, days: 1)).text_at("id"))
    wait(day)
    since = checkpoint()
    fill_disk()
    expect is_refused(ann.put("{path}/days/2/orders", red_to_jarby), 507, "full")
    for id in finished {
      for player in [ann, bo] { expect player.delete("/campaigns/{id}/seat").status() == 204 }
    }

    wait(day)
    expect ann.get(path).int_at("day") == 2 and not since.was_logged("memory is full")

    if crashes {
      kill()
      start([])
    }

    free_disk()
    expect becomes_true(2m, () => ann.get(path).int_at("day") == 3)
    send_for(ann, path, 3, red_to_jarby)
  })
}

const already_played = "That day's deadline has passed."

const not_played_yet = "That day's deadline has passed, but the server hasn't played it yet. "
  + "If this lasts, the server may be full."

fn is_too_late(reply: Reply, message: Str) -> Bool {
  is_refused(reply, 409, "too_late") and reply.text_at("message") == message
}

test "a day that can't be saved waits, and says so, until there's room" with scenarios {
  kind = each("orders", "standing-orders")
  with_server(() => {
    Duel { ann, path, .. } = duel()
    send_for(ann, path, 1, march("Gorbury", 25, ["Bargate", "Jarby"]))
    set_disk_fault(:full)
    wait(3 * day)
    expect ann.get(path).int_at("day") == 1 and anonymous().get("/healthz").status() == 200
    expect is_too_late(ann.put("{path}/days/1/{kind}", no_orders), not_played_yet)

    set_disk_fault(:ok)
    expect becomes_true(2m, () => ann.get(path).int_at("day") == 2)
    expect marched(ann, path, 1) == [25] and men_seen(ann, path, "Jarby") == 25
    expect is_too_late(ann.put("{path}/days/1/{kind}", no_orders), already_played)

    wait(12h)
    expect ann.put("{path}/days/2/{kind}", no_orders).status() == 200
  })
}

// The men in each of the player's columns that set out on that day.
fn marched(player: TestClient, path: Str, number: Int) -> List<Int> {
  news = json.decode<reports.Report>(player.get("{path}/days/{number}/report").body)
  news.columns.filter(column => not column.route.is_empty()).map(column => Int(column.men))
}

type Mishap = disk_fills | disk_is_freed | crash | hours_pass(u8)

// After each mishap Ann tries the open day and those around it. Whether a day has been played is
// judged by whether she has its report.
test "as the disk fills and empties, refusals are true, and no accepted order is lost" (
  mishaps: List<Mishap>,
) with scenarios {
  set_time_limit(2m)
  with_server(() => {
    Duel { ann, path, .. } = duel(days: 100)
    var is_full = false, accepted = Map<Int, List<Int>>()
    for i, mishap in mishaps.first_items(8) + [:hours_pass(24), :disk_is_freed] {
      match mishap {
        :disk_fills => {
          fill_disk()
          is_full = true
        }
        :disk_is_freed => {
          free_disk()
          is_full = false
        }
        :crash => {
          kill()
          start([])
        }
        :hours_pass(hours) => wait(Int(hours % 48) * 1h)
      }

      wait(2m)
      campaign = ann.get(path)
      open_day = campaign.int_at("day")
      deadline = time.parse(campaign.text_at("deadline")) else panic("a deadline is a time")
      is_overdue = Clock.now() >= deadline
      expect is_full or not is_overdue
      men = i % 2 + 1
      for number in open_day - 1..=open_day + 1 {
        is_played = ann.get("{path}/days/{number}/report").status() == 200
        expect is_played == (number < open_day)
        sent = ann.put("{path}/days/{number}/orders", march("Gorbury", men, ["Bargate"]))
        if sent.status() == 200 { accepted[number] = [men] }
        for reply in [sent, ann.put("{path}/days/{number}/standing-orders", no_orders)] {
          if is_played {
            expect is_too_late(reply, already_played)
          } else if number > open_day {
            expect is_refused(reply, 409, "too_early")
          } else if is_overdue {
            expect is_too_late(reply, not_played_yet)
          } else {
            expect reply.status() == 200 or (is_full and is_refused(reply, 507, "full"))
          }
        }
      }
    }

    wait(2 * day)
    for number, men in accepted { expect marched(ann, path, number) == men }
  })
}
