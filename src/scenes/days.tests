// Playing each day at its deadline.
import json
import tasks
import server/scenarios { becomes_true, day, kill, start, wait }
import ../main { with_server }
import ../report { Report }
import ./steps {
  Duel, begin, blue_to_jarby, duel, is_refused, march, put_orders, red_to_jarby, send_for, sign_up,
}

test "each deadline brings a report" with scenarios {
  with_server(() => {
    Duel { ann, bo, path } = duel()
    wait(12h)
    expect ann.get("{path}/report").int_at("day") == 0
    expect ann.get("{path}/days/1/report").status() == 404

    wait(1h)
    expect ann.get(path).int_at("day") == 2
    expect ann.get("{path}/report").body == ann.get("{path}/days/1/report").body
    expect ann.get("{path}/days/0/report").int_at("roll.present") == 40
    expect bo.get("{path}/report").text_at("side") == "blue"
    expect sign_up("cy").get("{path}/report").status() == 404
  })
}

test "an outage costs the players one day, however long it is" with scenarios {
  with_server(() => {
    Duel { ann, path, .. } = duel()
    kill()
    wait(4 * day + 12h)
    start([])
    wait(2h)
    campaign = ann.get(path)
    expect campaign.int_at("day") == 2
    expect campaign.text_at("deadline").starts_with("2027-03-06T22:00:00")
  })
}

test "after the last day, everyone sees who won" with scenarios {
  with_server(() => {
    Duel { ann, bo, path } = duel(days: 1)
    send_for(ann, path, 1, [red_to_jarby])
    wait(3 * day)
    expect bo.get(path).text_at("status") == "over" and bo.get("{path}/report").int_at("day") == 1
    expect bo.get(path).json_at("standings")
      == `[{"side":"red","towns":3,"won":true},{"side":"blue","towns":1,"won":false}]`
    expect is_refused(put_orders(bo, path, 2, [blue_to_jarby]), 409, "too_late")
  })
}

test "columns meet on a road, and it doesn't matter who sent orders first" with scenarios {
  with_server(() => {
    Duel { ann, bo, path } = duel()
    (cy, di) = (sign_up("cy"), sign_up("di"))
    mirror = begin([cy, di])
    days = [
      (red_to_jarby, march("Hartcombe", 20, ["Langton"])),
      (march("Jarby", 30, ["Langton"]), march("Langton", 20, ["Jarby"], wait_hours: 1)),
    ]

    for index, (red, blue) in days {
      send_for(ann, path, index + 1, [red])
      send_for(bo, path, index + 1, [blue])
      send_for(di, mirror, index + 1, [blue])
      send_for(cy, mirror, index + 1, [red])
      wait(day)
      expect ann.get("{path}/report").body == cy.get("{mirror}/report").body
      expect bo.get("{path}/report").body == di.get("{mirror}/report").body
    }

    report = bo.get("{path}/report")
    expect report.int_at("battles.0.minutes_after_dawn") == 120
    expect report.json_at("battles.0.place")
      == `{"road":{"from":"Jarby","to":"Langton","miles_along":4}}`
    expect report.int_at("roll.fallen") == 10 and report.text_at("columns.1.camp") == "Hartcombe"
    picture = bo.get("{path}/map.svg")
    expect picture.header("content-type") == "image/svg+xml"
    expect picture.contains("What blue knows after day 2")
  })
}

test "a retreat passes a lost town, and the later of two equal columns bears an odd loss"
    with scenarios {
  with_server(() => {
    Duel { ann, bo, path } = duel()
    send_for(ann, path, 1, [march("Gorbury", 10, ["Bargate", "Jarby"])])
    send_for(bo, path, 1, [march("Hartcombe", 30, ["Langton"])])
    wait(day)
    send_for(ann, path, 2, List.filled(2, march("Jarby", 5, ["Langton"])))
    send_for(bo, path, 2, [march("Langton", 30, ["Jarby"])])
    wait(day)

    blues = bo.get("{path}/report")
    expect blues.int_at("battles.size") == 1 and blues.int_at("battles.0.minutes_after_dawn") == 90
    expect blues.json_at("battles.0.place")
      == `{"road":{"from":"Jarby","to":"Langton","miles_along":3}}`
    expect blues.int_at("roll.fallen") == 3 and blues.int_at("roll.surrendered") == 0
    expect blues.contains(`"was_beaten":false,"captured":["Jarby"],"captured_at":[180]`)

    reds = json.decode<Report>(ann.get("{path}/report").body)
    beaten = reds.columns.filter(column => column.was_beaten)
    expect beaten.map(column => column.fallen) == [2, 3]
    expect beaten.all(column => column.camp == "Bargate") and reds.roll.surrendered == 0
  })
}

// This runs many times, with crashes, power losses, a full disk and failed syncs.
test "whatever fails, accepted orders are carried out, and a day is played once" with scenarios {
  with_server(() => {
    Duel { ann, bo, path } = duel()
    players = [(ann, red_to_jarby), (bo, blue_to_jarby)]
    wait(12h + 58m)
    replies = simulate(() => {
      sent = tasks.map_index(2, i => put_orders(players[i].0, path, 1, [players[i].1]))
      wait(3m)
      sent
    })

    expect becomes_true(15m, () => ann.get(path).int_at("day") == 2)
    for i, (player, _) in players {
      report = player.get("{path}/report")
      expect report.int_at("day") == 1 and report.int_at("roll.at_dawn") == 40
      if replies[i].end is :status(200) { expect report.text_at("columns.0.route.1") == "Jarby" }
    }
  })
}
