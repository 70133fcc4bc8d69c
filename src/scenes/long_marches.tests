// Marches of several days, and halting them.
import server/scenarios { becomes_true, day, kill, start, wait }
import ../dispatch { WrittenOrder }
import ../main { with_server }
import ./steps {
  Duel, duel_after, march, men_seen, planned, put_orders, put_standing, send_for, sign_up,
  to_ludworth, two_standing_orders,
}

test "a long march makes each day's part once, even through an outage" with scenarios {
  with_server(() => {
    Duel { ann, bo, path } = duel_after(to_ludworth)
    expect ann.get("{path}/plan").body
      == `{"day":1,"standing_orders":[],"lapsed":[],"columns":[{"from":"Gorbury","men":30,`
        + `"route":["Bargate","Jarby"],"wait_hours":0,"onward":["Langton","Ludworth"],`
        + `"source":"order"}]}`
    expect planned(bo, path).is_empty() and sign_up("cy").get("{path}/plan").status() == 404
    wait(day)
    expect planned(ann, path) == ["march: 30 Jarby > Langton, then Ludworth"]

    kill()
    wait(3 * day)
    start([])
    expect becomes_true(15m, () => ann.get("{path}/plan").int_at("day") == 3)
    expect ann.get("{path}/report").contains(`"from":"Jarby","route":["Langton"],"men":30`)
    expect planned(ann, path) == ["march: 30 Langton > Ludworth"]
    wait(day)
    expect ann.get("{path}/plan").int_at("day") == 4 and planned(ann, path).is_empty()
    expect men_seen(ann, path, "Ludworth") == 30 and men_seen(ann, path, "Gorbury") == 39
  })
}

test "a long march waits on its first day only" with scenarios {
  with_server(() => {
    Duel { ann, path, .. } = duel_after(WrittenOrder { ..to_ludworth, wait_hours: 3 })
    for column in [
      "order: 30 Gorbury > Bargate after 3h, then Jarby Langton Ludworth",
      "march: 30 Bargate > Jarby Langton, then Ludworth",
      "march: 30 Langton > Ludworth",
    ] {
      expect planned(ann, path) == [column]
      wait(day)
    }

    expect men_seen(ann, path, "Ludworth") == 30
  })
}

test "a long march goes on without its fallen, unless it's beaten" with scenarios {
  blues = each(6, 30)
  with_server(() => {
    Duel { ann, bo, path } = duel_after(to_ludworth)
    send_for(bo, path, 1, [march("Hartcombe", blues, ["Langton"])])
    wait(2 * day)
    report = ann.get("{path}/report")
    if blues == 6 {
      expect report.int_at("battles.0.minutes_after_dawn") == 180
      expect report.int_at("battles.0.forces.1.men") == 7 and report.int_at("roll.fallen") == 2
      expect planned(ann, path) == ["march: 28 Langton > Ludworth"]
    } else {
      expect report.int_at("roll.fallen") == 15 and men_seen(ann, path, "Jarby") == 15
      expect planned(ann, path).is_empty()
    }
  })
}

test "a long march that's cut off goes on without those who starved" with scenarios {
  with_server(() => {
    route = to_ludworth.route + ["Elmstead"]
    Duel { ann, bo, path } = duel_after(WrittenOrder { ..to_ludworth, route })
    wait(2 * day)
    send_for(bo, path, 3, [march("Hartcombe", 20, ["Langton"])])
    wait(day)
    expect ann.get("{path}/report").int_at("roll.starved") == 10
    expect planned(ann, path) == ["march: 20 Ludworth > Elmstead"]
  })
}

test "a halt ends a march for good" with scenarios {
  with_server(() => {
    Duel { ann, path, .. } = duel_after(to_ludworth)
    wait(day)
    expect put_orders(ann, path, 2, [], halt: ["jarby"]).json_at("halt") == `["Jarby"]`
    expect ann.get("{path}/days/2/orders").body == `{"orders":[],"halt":["Jarby"]}`
    for _ in 2..=3 {
      expect planned(ann, path).is_empty()
      wait(day)
      expect men_seen(ann, path, "Jarby") == 30
    }
  })
}

test "a halt can be taken back, and a march that gives up men never grows back" with scenarios {
  with_server(() => {
    Duel { ann, path, .. } = duel_after(to_ludworth)
    wait(day)
    send_for(ann, path, 2, [], halt: ["jarby"])
    send_for(ann, path, 2, [march("Jarby", 12, ["Bargate"])])
    expect planned(ann, path)
      == ["order: 12 Jarby > Bargate", "march: 18 Jarby > Langton, then Ludworth"]
    wait(day)
    expect planned(ann, path) == ["march: 18 Langton > Ludworth"]
  })
}

test "whatever fails at a deadline, each march moves on by one day" with scenarios {
  with_server(() => {
    Duel { ann, path, .. } = duel_after(to_ludworth)
    wait(day + 12h + 58m)
    reply = simulate(() => {
      sent = put_standing(ann, path, 2, two_standing_orders)
      wait(3m)
      sent
    })

    expect becomes_true(15m, () => ann.get(path).int_at("day") == 3)
    expect men_seen(ann, path, "Langton") == 30
    is_set = ann.get("{path}/plan").int_at("standing_orders.size") > 0
    if reply.end is :status(200) { expect is_set }
    expect ann.get("{path}/report").contains(`"captured":["Thornmere"]`) == is_set
    columns = planned(ann, path)
    expect columns[0] == "march: 30 Langton > Ludworth"
      and columns.size == if is_set { 2 } else { 1 }
  })
}
