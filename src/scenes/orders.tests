// Sending orders, and reading them back. refusals.tests has the orders that are wrong.
import json
import server/scenarios { becomes_true, day, set_disk_fault, wait }
import ../dispatch { Dispatch }
import ../main { with_server }
import ./steps {
  Duel, blue_to_jarby, duel, duel_after, is_refused, march, open, planned, put_orders, put_standing,
  red_to_jarby, send_for,
}

test "orders of either kind are read back with their defaults, and the map's own names"
    with scenarios {
  with_server(() => {
    Duel { ann, path, .. } = duel()
    orders = "{path}/days/1/orders"
    sent = ann.put(orders, `{"orders":[{"from":"gorbury","men":5,"route":["THORNMERE"]}]}`)
    expect ann.get(orders).body == sent.body
    expect sent.body
      == `{"orders":[{"from":"Gorbury","men":5,"route":["Thornmere"],`
        + `"wait_hours":0,"long_march":false}],"halt":[]}`

    standing = `{"orders":[{"from":"gorbury","route":["THORNMERE"]}]}`
    expect ann.put("{path}/days/1/standing-orders", standing).body
      == `{"orders":[{"from":"Gorbury","keep":0,"route":["Thornmere"],`
        + `"wait_hours":0,"long_march":false}]}`
  })
}

test "later orders replace earlier ones, unless they're refused" with scenarios {
  with_server(() => {
    Duel { ann, bo, path } = duel_after(red_to_jarby)
    send_for(ann, path, 1, [march("gorbury", 5, ["THORNMERE"])])
    for (order, code) in [
      (march("Gorbury", 41, ["Bargate"]), "too_few_men"),
      (blue_to_jarby, "too_few_men"),
      (march("Gorbury", 5, ["Jarby"]), "no_road"),
      (march("Gorbury", 5, ["Atlantis"]), "no_town"),
      (march("Gorbury", 5, ["Halmere"], wait_hours: 2), "too_far"),
      (march("Gorbury", 0, ["Bargate"]), "no_march"),
    ] {
      expect is_refused(put_orders(ann, path, 1, [order]), 400, code)
    }

    expect ann.get("{path}/days/1/orders").body
      == json.encode(Dispatch { orders: [march("Gorbury", 5, ["Thornmere"])] })
    expect bo.get("{path}/days/1/orders").status() == 404
    wait(day)
    expect ann.get("{path}/report").json_at("columns.0.captured") == `["Thornmere"]`
  })
}

test "a plan has the player's own columns for the open day, while play lasts" with scenarios {
  with_server(() => {
    Duel { ann, bo, path } = duel(days: 2)
    expect is_refused(ann.get("/campaigns/{open(ann, 2).text_at("id")}/plan"), 409, "too_early")
    send_for(ann, path, 1, [red_to_jarby])
    expect planned(ann, path) == ["order: 30 Gorbury > Bargate Jarby"]
    expect planned(bo, path).is_empty()
    wait(day)
    expect ann.get("{path}/plan").int_at("day") == 2 and planned(ann, path).is_empty()
    wait(day)
    expect is_refused(ann.get("{path}/plan"), 409, "too_late")
  })
}

test "orders are taken only for the open day, until its deadline" with scenarios {
  with_server(() => {
    Duel { ann, path, .. } = duel()
    waiting = "/campaigns/{open(ann, 2).text_at("id")}"
    expect is_refused(put_orders(ann, waiting, 1, [red_to_jarby]), 409, "too_early")
    expect is_refused(put_orders(ann, path, 2, [red_to_jarby]), 409, "too_early")

    // The referee can't save the day while the disk is failing, but the deadline still holds.
    wait(12h)
    set_disk_fault(:full)
    wait(1h)
    set_disk_fault(:ok)
    expect is_refused(put_orders(ann, path, 1, [red_to_jarby]), 409, "too_late")
    expect is_refused(put_standing(ann, path, 1, []), 409, "too_late")
    expect becomes_true(15m, () => ann.get(path).int_at("day") == 2)
    expect is_refused(put_orders(ann, path, 1, [red_to_jarby]), 409, "too_late")
  })
}
