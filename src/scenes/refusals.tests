// What a player is told when there's something wrong with their orders.
import server/scenarios { Reply, TestClient, day, wait }
import ../dispatch { WrittenOrder, WrittenStandingOrder }
import ../main { with_server }
import ./steps {
  Duel, duel, duel_after, is_refused, march, planned, put_orders, put_standing, recruits_to_langton,
  send_for, set_for, to_ludworth,
}

fn is_told(reply: Reply, code: Str, message: Str) -> Bool {
  is_refused(reply, 400, code) and reply.text_at("message") == message
}

fn to_and_fro(stops: Int) -> WrittenOrder {
  route = List.filled_by(stops, stop => Text(if stop % 2 == 0 { "Bargate" } else { "Gorbury" }))
  WrittenOrder { ..to_ludworth, route }
}

// What Ann is told when this is too far as an order for day 1, and then as a standing order.
fn why_too_far(ann: TestClient, path: Str, order: WrittenOrder) -> List<Text> {
  standing = WrittenStandingOrder {
    from: order.from,
    route: order.route,
    wait_hours: order.wait_hours,
    long_march: order.long_march,
  }

  [put_orders(ann, path, 1, [order]), put_standing(ann, path, 1, [standing])].map(reply => {
    expect is_refused(reply, 400, "too_far")
    reply.text_at("message")
  })
}

test "a refused march, halt or standing order leaves the plan as it was" with scenarios {
  with_server(() => {
    Duel { ann, path, .. } = duel_after(to_ludworth)
    set_for(ann, path, 1, [recruits_to_langton])
    var before = ann.get("{path}/plan").body
    off_road: List<Text> = ["Bargate", "Jarby", "Hartcombe", "Ludworth"]
    for (order, code) in [
      (WrittenOrder { ..to_ludworth, long_march: false }, "too_far"),
      (WrittenOrder { ..to_ludworth, wait_hours: 5 }, "too_far"),
      (to_and_fro(21), "too_far"),
      (WrittenOrder { ..to_ludworth, route: off_road }, "no_road"),
    ] {
      expect is_refused(put_orders(ann, path, 1, [order]), 400, code)
      expect ann.get("{path}/plan").body == before
    }

    expect is_refused(put_orders(ann, path, 1, [], halt: ["Nowhere"]), 400, "no_town")
    expect ann.get("{path}/plan").body == before
    expect is_refused(put_orders(ann, path, 1, [], halt: ["Jarby", "JARBY"]), 400, "repeated_town")
    expect ann.get("{path}/plan").body == before

    // These are in JSON, since a WrittenStandingOrder can't keep -1.
    standing = "{path}/days/1/standing-orders"
    for (list, code) in [
      (
        `{"from":"Gorbury","route":["Bargate"]},{"from":"GORBURY","route":["Thornmere"]}`,
        "repeated_town",
      ),
      (`{"from":"Gorbury","keep":-1,"route":["Bargate"]}`, "bad_request"),
      (`{"from":"Nowhere","route":["Bargate"]}`, "no_town"),
      (`{"from":"Gorbury","route":["Nowhere"]}`, "no_town"),
      (`{"from":"Gorbury","route":[]}`, "no_march"),
      (`{"from":"Hartcombe","route":["Jarby"]}`, "no_road"),
      (`{"from":"Gorbury","route":["Bargate","Jarby","Langton"]}`, "too_far"),
    ] {
      expect is_refused(ann.put(standing, "\{\"orders\":[{list}]}"), 400, code)
      expect ann.get("{path}/plan").body == before
    }

    expect is_refused(put_standing(ann, path, 2, []), 409, "too_early")
    expect ann.get("{path}/plan").body == before
    send_for(ann, path, 1, [to_and_fro(20)])
    wait(day)
    before = ann.get("{path}/plan").body
    expect is_refused(put_standing(ann, path, 1, []), 409, "too_late")
    expect ann.get("{path}/plan").body == before
  })
}

test "a refusal says which order is wrong, and how" with scenarios {
  with_server(() => {
    Duel { ann, path, .. } = duel()
    too_long = WrittenOrder { ..to_ludworth, men: 5, route: List.filled(21, Text("Hartcombe")) }
    for (second, code, message) in [
      (
        march("Gorbury", 5, ["Bargate", "Hartcombe"]),
        "no_road",
        "No road leads to stop 2 of order 2 from the town before it.",
      ),
      (
        march("Gorbury", 11, ["Thornmere"]),
        "too_few_men",
        "Order 2 needs more men than you have left in that town.",
      ),
      (too_long, "too_far", "Order 2 has over 20 stops."),
    ] {
      sent = put_orders(ann, path, 1, [march("Gorbury", 30, ["Bargate"]), second])
      expect is_told(sent, code, message)
    }
  })
}

test "orders are checked for their towns, then for their routes, and then for their halts"
    with scenarios {
  with_server(() => {
    Duel { ann, path, .. } = duel()
    (off_road, off_map) = (march("Gorbury", 1, ["Jarby"]), march("Gorbury", 1, ["Atlantis"]))
    replies = [
      put_orders(ann, path, 1, [off_road, off_map], halt: ["Atlantis"]),
      put_orders(ann, path, 1, [off_road], halt: ["Atlantis"]),
      put_orders(ann, path, 1, [], halt: ["Atlantis"]),
    ]

    expect is_told(replies[0], "no_town", "Order 2 names a town that isn't on the map.")
    expect is_told(
      replies[1],
      "no_road",
      "No road leads to stop 1 of order 1 from the town before it.",
    )
    expect is_told(replies[2], "no_town", "A town to halt isn't on the map.")
  })
}

test "standing orders are checked for their towns, then for repeats, and then for their routes"
    with scenarios {
  with_server(() => {
    Duel { ann, path, .. } = duel()
    orders = [
      WrittenStandingOrder { from: "Gorbury", route: ["Jarby"] },
      WrittenStandingOrder { from: "Gorbury", route: ["Bargate"] },
      WrittenStandingOrder { from: "Jarby", route: ["Atlantis"] },
    ]

    replies = [3, 2, 1].map(count => put_standing(ann, path, 1, orders[..count]))
    expect is_told(replies[0], "no_town", "Order 3 names a town that isn't on the map.")
    expect is_told(replies[1], "repeated_town", "A town has two standing orders.")
    expect is_refused(replies[2], 400, "no_road")
  })
}

test "a standing order with no route is told the same as an order with none" with scenarios {
  with_server(() => {
    Duel { ann, path, .. } = duel()
    for reply in [
      put_orders(ann, path, 1, [march("Gorbury", 1, [])]),
      put_standing(ann, path, 1, [WrittenStandingOrder { from: "Gorbury", route: [] }]),
    ] {
      expect is_told(reply, "no_march", "Order 1 needs a route and at least one man.")
    }
  })
}

test "a hundred orders are checked one by one, and more than that aren't read" with scenarios {
  with_server(() => {
    Duel { ann, path, .. } = duel()
    one_man = march("Gorbury", 1, ["Bargate"])
    send_for(ann, path, 1, List.filled(40, one_man))
    hundred = put_orders(ann, path, 1, List.filled(100, one_man))
    expect is_told(
      hundred,
      "too_few_men",
      "Order 41 needs more men than you have left in that town.",
    )

    // These are in JSON, since a Dispatch can't hold so many.
    list = List.filled(101, Text(`{"from":"Gorbury","men":1,"route":["Bargate"]}`)).join(",")
    too_many = ann.put("{path}/days/1/orders", "\{\"orders\":[{list}]}")
    expect is_told(too_many, "bad_request", "orders: can have at most 100 orders")
  })
}

test "a long march that waits too long is told that its first road is the trouble" with scenarios {
  with_server(() => {
    Duel { ann, path, .. } = duel()
    late = WrittenOrder { ..to_ludworth, men: 10, route: ["Bargate", "Jarby"], wait_hours: 5 }
    for message in why_too_far(ann, path, late) {
      expect message.contains("first road") and message.contains("can't be finished by dusk")
      expect not message.contains("long_march")
    }

    send_for(ann, path, 1, [WrittenOrder { ..late, wait_hours: 4 }])
    expect planned(ann, path) == ["order: 10 Gorbury > Bargate after 4h, then Jarby"]
  })
}

// After waiting 5 hours, it can't even finish its first road.
test "any other order that can't end by dusk is told about long_march" with scenarios {
  wait_hours = each(0, 5)
  with_server(() => {
    Duel { ann, path, .. } = duel()
    order = WrittenOrder { ..to_ludworth, men: 10, wait_hours, long_march: false }
    for message in why_too_far(ann, path, order) {
      expect message.contains("can't be marched by dusk") and message.contains("long_march")
    }
  })
}
