// Sending orders of either kind, and what a player is told when they're refused.
import json
import server/scenarios { TestClient, becomes_true, day, set_disk_fault, wait }
import ../main { with_server }
import ../play { Dispatch, WrittenOrder, WrittenStandingOrder }
import ./steps {
  Duel, blue_to_jarby, duel, duel_after, is_refused, march, open, planned, put_orders, put_standing,
  recruits_to_langton, red_to_jarby, send_for, set_for, to_ludworth,
}

test "orders of either kind are read back with their defaults, and the map's own names"
    with scenarios {
  with_server(() => {
    Duel { ann, path, .. } = duel()
    orders = "{path}/days/1/orders"
    sent = ann.put(orders, `{"orders":[{"from":"gorbury","men":5,"route":["THORNMERE"]}]}`)
    expect ann.get(orders).body == sent.body
    expect sent.body
      == `{"orders":[{"from":"Gorbury","men":5,"route":["Thornmere"],`
        + `"wait_hours":0,"long_march":false}],"halt":[]}`

    standing = `{"orders":[{"from":"gorbury","route":["THORNMERE"]}]}`
    expect ann.put("{path}/days/1/standing-orders", standing).body
      == `{"orders":[{"from":"Gorbury","keep":0,"route":["Thornmere"],`
        + `"wait_hours":0,"long_march":false}]}`
  })
}

test "later orders replace earlier ones, unless they're refused" with scenarios {
  with_server(() => {
    Duel { ann, bo, path } = duel_after(red_to_jarby)
    send_for(ann, path, 1, [march("gorbury", 5, ["THORNMERE"])])
    for (order, code) in [
      (march("Gorbury", 41, ["Bargate"]), "too_few_men"),
      (blue_to_jarby, "too_few_men"),
      (march("Gorbury", 5, ["Jarby"]), "no_road"),
      (march("Gorbury", 5, ["Atlantis"]), "no_town"),
      (march("Gorbury", 5, ["Halmere"], wait_hours: 2), "too_far"),
      (march("Gorbury", 0, ["Bargate"]), "no_march"),
    ] {
      expect is_refused(put_orders(ann, path, 1, [order]), 400, code)
    }

    expect ann.get("{path}/days/1/orders").body
      == json.encode(Dispatch { orders: [march("Gorbury", 5, ["Thornmere"])] })
    expect bo.get("{path}/days/1/orders").status() == 404
    wait(day)
    expect ann.get("{path}/report").json_at("columns.0.captured") == `["Thornmere"]`
  })
}

test "a plan has the player's own columns for the open day, while play lasts" with scenarios {
  with_server(() => {
    Duel { ann, bo, path } = duel(days: 2)
    expect is_refused(ann.get("/campaigns/{open(ann, 2).text_at("id")}/plan"), 409, "too_early")
    send_for(ann, path, 1, [red_to_jarby])
    expect planned(ann, path) == ["order: 30 Gorbury > Bargate Jarby"]
    expect planned(bo, path).is_empty()
    wait(day)
    expect ann.get("{path}/plan").int_at("day") == 2 and planned(ann, path).is_empty()
    wait(day)
    expect is_refused(ann.get("{path}/plan"), 409, "too_late")
  })
}

test "orders are taken only for the open day, until its deadline" with scenarios {
  with_server(() => {
    Duel { ann, path, .. } = duel()
    waiting = "/campaigns/{open(ann, 2).text_at("id")}"
    expect is_refused(put_orders(ann, waiting, 1, [red_to_jarby]), 409, "too_early")
    expect is_refused(put_orders(ann, path, 2, [red_to_jarby]), 409, "too_early")

    // The referee can't save the day while the disk is failing, but the deadline still holds.
    wait(12h)
    set_disk_fault(:full)
    wait(1h)
    set_disk_fault(:ok)
    expect is_refused(put_orders(ann, path, 1, [red_to_jarby]), 409, "too_late")
    expect is_refused(put_standing(ann, path, 1, []), 409, "too_late")
    expect becomes_true(15m, () => ann.get(path).int_at("day") == 2)
    expect is_refused(put_orders(ann, path, 1, [red_to_jarby]), 409, "too_late")
  })
}

fn to_and_fro(stops: Int) -> WrittenOrder {
  route = List.filled_by(stops, stop => Text(if stop % 2 == 0 { "Bargate" } else { "Gorbury" }))
  WrittenOrder { ..to_ludworth, route }
}

test "a refused march, halt or standing order leaves the plan as it was" with scenarios {
  with_server(() => {
    Duel { ann, path, .. } = duel_after(to_ludworth)
    set_for(ann, path, 1, [recruits_to_langton])
    var before = ann.get("{path}/plan").body
    off_road: List<Text> = ["Bargate", "Jarby", "Hartcombe", "Ludworth"]
    for (order, code) in [
      (WrittenOrder { ..to_ludworth, long_march: false }, "too_far"),
      (WrittenOrder { ..to_ludworth, wait_hours: 5 }, "too_far"),
      (to_and_fro(21), "too_far"),
      (WrittenOrder { ..to_ludworth, route: off_road }, "no_road"),
    ] {
      expect is_refused(put_orders(ann, path, 1, [order]), 400, code)
      expect ann.get("{path}/plan").body == before
    }

    expect is_refused(put_orders(ann, path, 1, [], halt: ["Nowhere"]), 400, "no_town")
    expect ann.get("{path}/plan").body == before
    expect is_refused(put_orders(ann, path, 1, [], halt: ["Jarby", "JARBY"]), 400, "repeated_town")
    expect ann.get("{path}/plan").body == before

    // These are in JSON, since a WrittenStandingOrder can't keep -1.
    standing = "{path}/days/1/standing-orders"
    for (list, code) in [
      (
        `{"from":"Gorbury","route":["Bargate"]},{"from":"GORBURY","route":["Thornmere"]}`,
        "repeated_town",
      ),
      (`{"from":"Gorbury","keep":-1,"route":["Bargate"]}`, "bad_request"),
      (`{"from":"Nowhere","route":["Bargate"]}`, "no_town"),
      (`{"from":"Gorbury","route":["Nowhere"]}`, "no_town"),
      (`{"from":"Gorbury","route":[]}`, "no_march"),
      (`{"from":"Hartcombe","route":["Jarby"]}`, "no_road"),
      (`{"from":"Gorbury","route":["Bargate","Jarby","Langton"]}`, "too_far"),
    ] {
      expect is_refused(ann.put(standing, "\{\"orders\":[{list}]}"), 400, code)
      expect ann.get("{path}/plan").body == before
    }

    expect is_refused(put_standing(ann, path, 2, []), 409, "too_early")
    expect ann.get("{path}/plan").body == before
    send_for(ann, path, 1, [to_and_fro(20)])
    wait(day)
    before = ann.get("{path}/plan").body
    expect is_refused(put_standing(ann, path, 1, []), 409, "too_late")
    expect ann.get("{path}/plan").body == before
  })
}

// What Ann is told when this is too far as an order for day 1, and then as a standing order.
fn why_too_far(ann: TestClient, path: Str, order: WrittenOrder) -> List<Text> {
  standing = WrittenStandingOrder {
    from: order.from,
    route: order.route,
    wait_hours: order.wait_hours,
    long_march: order.long_march,
  }

  [put_orders(ann, path, 1, [order]), put_standing(ann, path, 1, [standing])].map(reply => {
    expect is_refused(reply, 400, "too_far")
    reply.text_at("message")
  })
}

test "a long march that waits too long is told that its first road is the trouble" with scenarios {
  with_server(() => {
    Duel { ann, path, .. } = duel()
    late = WrittenOrder { ..to_ludworth, men: 10, route: ["Bargate", "Jarby"], wait_hours: 5 }
    for message in why_too_far(ann, path, late) {
      expect message.contains("first road") and message.contains("can't be finished by dusk")
      expect not message.contains("long_march")
    }

    send_for(ann, path, 1, [WrittenOrder { ..late, wait_hours: 4 }])
    expect planned(ann, path) == ["order: 10 Gorbury > Bargate after 4h, then Jarby"]
  })
}

// After waiting 5 hours, it can't even finish its first road.
test "any other order that can't end by dusk is told about long_march" with scenarios {
  wait_hours = each(0, 5)
  with_server(() => {
    Duel { ann, path, .. } = duel()
    order = WrittenOrder { ..to_ludworth, men: 10, wait_hours, long_march: false }
    for message in why_too_far(ann, path, order) {
      expect message.contains("can't be marched by dusk") and message.contains("long_march")
    }
  })
}
