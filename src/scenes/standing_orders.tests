// The columns that standing orders send. lapses.tests has the orders that are dropped.
import server/scenarios { day, wait }
import ../dispatch { WrittenStandingOrder }
import ../main { with_server }
import ./steps {
  Duel, duel, duel_after, men_seen, planned, put_standing, recruits_to_langton, send_for, set_for,
  to_ludworth,
}

test "a standing order sends men each day, and its marches outlast it" with scenarios {
  with_server(() => {
    Duel { ann, path, .. } = duel()
    understood = put_standing(ann, path, 1, [recruits_to_langton]).json_at("orders")
    expect understood
      == `[{"from":"Gorbury","keep":30,"route":["Bargate","Jarby","Langton"],`
        + `"wait_hours":0,"long_march":true}]`
    expect planned(ann, path) == ["standing: 10 Gorbury > Bargate Jarby, then Langton"]
    wait(day)
    expect ann.get("{path}/plan").json_at("standing_orders") == understood
    expect planned(ann, path)
      == ["march: 10 Jarby > Langton", "standing: 8 Gorbury > Bargate Jarby, then Langton"]
    wait(day)
    expect put_standing(ann, path, 3, []).body == `{"orders":[]}`
    expect planned(ann, path) == ["march: 8 Jarby > Langton"]
    wait(day)
    for (town, men) in [("Gorbury", 44), ("Bargate", 6), ("Langton", 18)] {
      expect men_seen(ann, path, town) == men
    }
  })
}

test "each day's new column of a standing march waits, and those under way don't" with scenarios {
  with_server(() => {
    Duel { ann, path, .. } = duel()
    late = WrittenStandingOrder {
      ..recruits_to_langton,
      route: ["Bargate", "Jarby"],
      wait_hours: 3,
    }

    set_for(ann, path, 1, [late])
    expect planned(ann, path) == ["standing: 10 Gorbury > Bargate after 3h, then Jarby"]
    wait(day)
    expect ann.get("{path}/report").contains(`"captured":["Bargate"],"captured_at":[300]`)
    expect planned(ann, path)
      == ["march: 10 Bargate > Jarby", "standing: 8 Gorbury > Bargate after 3h, then Jarby"]
  })
}

test "a standing order takes only the men who are left, and a halt rests it for a day"
    with scenarios {
  with_server(() => {
    Duel { ann, path, .. } = duel_after(to_ludworth)
    set_for(ann, path, 1, [
      WrittenStandingOrder { from: "Gorbury", keep: 4, route: ["Thornmere"] },
      WrittenStandingOrder { from: "Jarby", route: ["Bargate"] },
      WrittenStandingOrder { from: "Hartcombe", route: ["Ashdale"] },
    ])

    expect planned(ann, path) == [
      "order: 30 Gorbury > Bargate Jarby, then Langton Ludworth",
      "standing: 6 Gorbury > Thornmere",
    ]
    wait(day)
    expect planned(ann, path)
      == ["march: 30 Jarby > Langton, then Ludworth", "standing: 12 Gorbury > Thornmere"]
    send_for(ann, path, 2, [], halt: ["jarby"])
    expect planned(ann, path) == ["standing: 12 Gorbury > Thornmere"]
    wait(day)
    expect planned(ann, path)
      == ["standing: 10 Gorbury > Thornmere", "standing: 30 Jarby > Bargate"]
  })
}
