// Standing orders that are dropped because their towns were lost.
import server/scenarios { TestClient, becomes_true, day, kill, start, wait }
import server/two_worlds
import ../dispatch { WrittenStandingOrder }
import ../main { with_server }
import ./steps {
  Duel, duel, march, men_seen, plan_of, planned, put_orders, put_standing, red_to_jarby, send_for,
  set_for,
}

const jarby_stands = WrittenStandingOrder { from: "Jarby", keep: 4, route: ["Bargate"] }

const gorbury_stands = WrittenStandingOrder { from: "Gorbury", keep: 40, route: ["Thornmere"] }

const bargate_stands = WrittenStandingOrder { from: "Bargate", keep: 10, route: ["Gorbury"] }

const the_attack = march("Langton", 10, ["Jarby"])

const raid_on_jarby = march("Langton", 5, ["Jarby", "Langton"])

// The towns that have standing orders in the player's plan, and those that have lapsed.
fn standing_and_lapsed(player: TestClient, path: Str) -> (List<Text>, List<Text>) {
  shown = plan_of(player, path)
  (shown.standing_orders.map(order => order.from), shown.lapsed)
}

// A duel on day 2, with blue in Langton, and red in Jarby with these standing orders.
fn front_at_jarby(
  standing: List<WrittenStandingOrder> = [jarby_stands, gorbury_stands],
  men: Int = 4,
) -> Duel {
  Duel { ann, bo, path } = duel()
  send_for(bo, path, 1, [march("Hartcombe", 30, ["Langton"])])
  send_for(ann, path, 1, [march("Gorbury", men, ["Bargate", "Jarby"])])
  set_for(ann, path, 1, standing)
  towns = standing.map(order => order.from)
  expect standing_and_lapsed(ann, path) == (towns, [])
  wait(day)
  expect standing_and_lapsed(ann, path) == (towns, [])
  Duel { ann, bo, path }
}

// A duel on day 3. Red holds Jarby, which is empty, and has been out of red's sight since blue took
// Bargate.
fn jarby_out_of_sight() -> Duel {
  Duel { ann, bo, path } = duel()
  send_for(bo, path, 1, [march("Hartcombe", 30, ["Langton"])])
  send_for(ann, path, 1, [march("Gorbury", 4, ["Bargate", "Jarby", "Bargate"])])
  set_for(ann, path, 1, [jarby_stands])
  wait(day)
  send_for(bo, path, 2, [march("Langton", 20, ["Bargate"])])
  wait(day)
  expect men_seen(ann, path, "Jarby") is none
  Duel { ann, bo, path }
}

// How the picture draws a town, as in "solid blue 9" or "ring gray ?". Its circle and its label are
// the two lines before its name.
fn drawn(svg: Str, town: Str) -> Text {
  lines = svg.lines()
  at = lines.find_where(line => line.contains(">{town}</text>")) else panic("each town is drawn")
  (circle, label) = (lines[at - 2], lines[at - 1].trim_suffix("</text>").cut_last('>').1 else "")
  for (color, code) in [("red", "#c0392b"), ("blue", "#2563b0"), ("gray", "#8a8172")] {
    if circle.contains("fill=\"{code}\" stroke=\"{code}\"") { return "solid {color} {label}" }
    if circle.contains("fill=\"#f4ecd8\" stroke=\"{code}\"") { return "ring {color} {label}" }
  }

  circle
}

// A cross is two lines in ink.
fn cross_count(svg: Str) -> Int { svg.count(`stroke="#3b3226"`) / 2 }

test "a lost town's standing order is dropped, and sends nobody when it's won back" with scenarios {
  with_server(() => {
    Duel { ann, bo, path } = front_at_jarby()
    send_for(bo, path, 2, [the_attack])
    wait(day)
    expect standing_and_lapsed(ann, path) == (["Gorbury"], ["Jarby"])
    expect standing_and_lapsed(bo, path) == ([], [])
    kill()
    start([])
    expect standing_and_lapsed(ann, path) == (["Gorbury"], ["Jarby"])
    send_for(ann, path, 3, [red_to_jarby])
    expect standing_and_lapsed(ann, path) == (["Gorbury"], ["Jarby"])
    wait(day)
    expect standing_and_lapsed(ann, path) == (["Gorbury"], []) and planned(ann, path).is_empty()
    wait(day)
    expect men_seen(ann, path, "Jarby") == 27
  })
}

test "the picture shows the loss that drops an order, and its battle only for a day"
    with scenarios {
  with_server(() => {
    Duel { ann, bo, path } = front_at_jarby([jarby_stands])
    send_for(bo, path, 2, [the_attack])
    wait(day)
    expect plan_of(ann, path).lapsed == ["Jarby"]
    svg = ann.get("{path}/map.svg").body
    expect drawn(svg, "Jarby") == "solid blue 9" and drawn(svg, "Bargate") == "solid red 8"
    expect drawn(svg, "Langton") == "solid blue 20" and drawn(svg, "Hartcombe") == "ring gray ?"
    expect cross_count(svg) == 1

    wait(day)
    later = ann.get("{path}/map.svg").body
    expect drawn(later, "Jarby") == "solid blue 9" and drawn(later, "Bargate") == "solid red 10"
    expect cross_count(later) == 0 and plan_of(ann, path).lapsed.is_empty()
  })
}

test "a dropped order can be set again, and then waits for its town" with scenarios {
  with_server(() => {
    Duel { ann, bo, path } = front_at_jarby()
    send_for(bo, path, 2, [the_attack])
    wait(day)
    send_for(ann, path, 3, [red_to_jarby])
    set_for(ann, path, 3, [jarby_stands, gorbury_stands])
    expect standing_and_lapsed(ann, path) == (["Jarby", "Gorbury"], ["Jarby"])
    wait(day)
    expect standing_and_lapsed(ann, path) == (["Jarby", "Gorbury"], [])
    expect planned(ann, path) == ["standing: 23 Jarby > Bargate"]
  })
}

test "a town that's won back on the same day still loses its standing order" with scenarios {
  with_server(() => {
    Duel { ann, bo, path } = front_at_jarby()
    send_for(bo, path, 2, [the_attack])
    send_for(ann, path, 2, [red_to_jarby])
    wait(day)
    expect bo.get("{path}/report").contains(`"captured":["Jarby"],"captured_at":[180]`)
    expect ann.get("{path}/report").contains(`"captured":["Jarby"],"captured_at":[240]`)
    expect standing_and_lapsed(ann, path) == (["Gorbury"], ["Jarby"])
    expect planned(ann, path).is_empty() and men_seen(ann, path, "Jarby") == 29
  })
}

test "an attack that doesn't take the town drops nothing" with scenarios {
  with_server(() => {
    Duel { ann, bo, path } = front_at_jarby()
    send_for(bo, path, 2, [march("Langton", 6, ["Jarby"])])
    wait(day)
    news = ann.get("{path}/report")
    expect news.int_at("battles.size") == 1 and not news.contains(`"won":true`)
    expect standing_and_lapsed(ann, path) == (["Jarby", "Gorbury"], [])
  })
}

test "towns lapse in the order of the list" with scenarios {
  (first, last) = each((bargate_stands, jarby_stands), (jarby_stands, bargate_stands))
  with_server(() => {
    Duel { ann, bo, path } = front_at_jarby([first, gorbury_stands, last])
    send_for(bo, path, 2, [march("Langton", 30, ["Jarby", "Bargate"])])
    wait(day)
    expect standing_and_lapsed(ann, path) == (["Gorbury"], [first.from, last.from])
  })
}

test "losing a town on an order's route drops nothing, and the orders that stay keep their order"
    with scenarios {
  with_server(() => {
    to_jarby = WrittenStandingOrder { ..bargate_stands, route: ["Jarby"] }
    Duel { ann, bo, path } = front_at_jarby([to_jarby, jarby_stands, gorbury_stands])
    send_for(bo, path, 2, [the_attack])
    wait(day)
    expect standing_and_lapsed(ann, path) == (["Bargate", "Gorbury"], ["Jarby"])
  })
}

test "an order for a town that's yet to be taken waits, whoever else takes it" with scenarios {
  with_server(() => {
    langton_stands = WrittenStandingOrder { from: "Langton", keep: 1, route: ["Jarby"] }
    Duel { ann, bo, path } = front_at_jarby([jarby_stands, gorbury_stands, langton_stands])
    send_for(bo, path, 2, [march("Langton", 30, ["Hartcombe"])])
    send_for(ann, path, 2, [march("Jarby", 4, ["Langton"])])
    wait(day)
    expect standing_and_lapsed(ann, path) == (["Jarby", "Gorbury", "Langton"], [])
    expect planned(ann, path) == ["standing: 6 Gorbury > Thornmere", "standing: 5 Langton > Jarby"]
  })
}

test "a march goes on when the standing order that started it is dropped" with scenarios {
  with_server(() => {
    far = WrittenStandingOrder {
      ..jarby_stands,
      route: ["Bargate", "Gorbury", "Halmere"],
      long_march: true,
    }

    Duel { ann, bo, path } = front_at_jarby([far, gorbury_stands], men: 9)
    send_for(bo, path, 2, [the_attack])
    wait(day)
    expect standing_and_lapsed(ann, path) == (["Gorbury"], ["Jarby"])
    expect planned(ann, path) == ["march: 5 Gorbury > Halmere", "standing: 4 Gorbury > Thornmere"]
  })
}

// Red changes another of its orders just before the deadline, and keeps Jarby's in the list.
test "whatever fails at a deadline, a lost town's order is dropped, and no other" with scenarios {
  with_server(() => {
    Duel { ann, bo, path } = front_at_jarby()
    send_for(bo, path, 2, [the_attack])
    send_for(ann, path, 2, [red_to_jarby])
    wait(12h + 58m)
    reply = simulate(() => {
      sent = put_standing(ann, path, 2, [jarby_stands, gorbury_stands, bargate_stands])
      wait(3m)
      sent
    })

    expect becomes_true(15m, () => ann.get(path).int_at("day") == 3)
    (standing, lapsed) = standing_and_lapsed(ann, path)
    expect standing == ["Gorbury", "Bargate"]
      or (standing == ["Gorbury"] and reply.end is not :status(200))
    expect lapsed == ["Jarby"] and planned(ann, path).is_empty()
    wait(day)
    expect men_seen(ann, path, "Jarby") == 29
  })
}

test "a standing order doesn't tell Ann that a town has fallen out of her sight" with scenarios {
  set_time_limit(5m)
  two_worlds.run(with_server, worlds => {
    Duel { ann, bo, path } = jarby_out_of_sight()
    _ = worlds.secretly(owner: bo, outsiders: [ann], () => {
      put_orders(bo, path, 3, [raid_on_jarby])
    })

    wait(day)
    expect standing_and_lapsed(ann, path) == (["Jarby"], [])
    worlds.also_get(["{path}/plan", "{path}/days/3/report"])
  })
}

test "an unseen loss drops the order when the town is won back, before it sends a man"
    with scenarios {
  (is_raided, is_set_again) = (each(false, true), each(false, true))
  with_server(() => {
    Duel { ann, bo, path } = jarby_out_of_sight()
    if is_raided { send_for(bo, path, 3, [raid_on_jarby]) }
    wait(day)
    expect bo.get("{path}/report").contains(`"captured":["Jarby"]`) == is_raided
    kill()
    start([])
    if is_set_again { set_for(ann, path, 4, [jarby_stands]) }
    send_for(bo, path, 4, [march("Bargate", men_seen(bo, path, "Bargate") else 0, ["Langton"])])
    send_for(ann, path, 4, [red_to_jarby])
    wait(day)
    if is_raided {
      expect standing_and_lapsed(ann, path) == ([], ["Jarby"]) and planned(ann, path).is_empty()
    } else {
      expect standing_and_lapsed(ann, path) == (["Jarby"], [])
      expect planned(ann, path) == ["standing: 26 Jarby > Bargate"]
    }
  })
}
