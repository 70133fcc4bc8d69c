// The columns that standing orders send. lapses.tests has the orders that are dropped.
import server/scenarios { day, wait }
import ../main { with_server }
import ./steps {
  Duel, duel, duel_after, halt_jarby, men_seen, no_orders, planned, recruits_to_langton,
  to_ludworth,
}

test "a standing order sends men each day, and its marches outlast it" with scenarios {
  with_server(() => {
    Duel { ann, path, .. } = duel()
    understood = ann.put("{path}/days/1/standing-orders", recruits_to_langton).json_at("orders")
    expect understood
      == `[{"from":"Gorbury","keep":30,"route":["Bargate","Jarby","Langton"],`
        + `"wait_hours":0,"long_march":true}]`
    expect planned(ann, path) == ["standing: 10 Gorbury > Bargate Jarby, then Langton"]
    wait(day)
    expect ann.get("{path}/plan").json_at("standing_orders") == understood
    expect planned(ann, path)
      == ["march: 10 Jarby > Langton", "standing: 8 Gorbury > Bargate Jarby, then Langton"]
    wait(day)
    expect ann.put("{path}/days/3/standing-orders", no_orders).body == no_orders
    expect planned(ann, path) == ["march: 8 Jarby > Langton"]
    wait(day)
    for (town, men) in [("Gorbury", 44), ("Bargate", 6), ("Langton", 18)] {
      expect men_seen(ann, path, town) == men
    }
  })
}

test "a standing order takes only the men who are left, and a halt rests it for a day"
    with scenarios {
  with_server(() => {
    Duel { ann, path, .. } = duel_after(to_ludworth)
    three = `{"orders":[{"from":"Gorbury","keep":4,"route":["Thornmere"]},`
      + `{"from":"Jarby","route":["Bargate"]},{"from":"Hartcombe","route":["Ashdale"]}]}`
    expect ann.put("{path}/days/1/standing-orders", three).status() == 200
    expect planned(ann, path) == [
      "order: 30 Gorbury > Bargate Jarby, then Langton Ludworth",
      "standing: 6 Gorbury > Thornmere",
    ]
    wait(day)
    expect planned(ann, path)
      == ["march: 30 Jarby > Langton, then Ludworth", "standing: 12 Gorbury > Thornmere"]
    expect ann.put("{path}/days/2/orders", halt_jarby).status() == 200
    expect planned(ann, path) == ["standing: 12 Gorbury > Thornmere"]
    wait(day)
    expect planned(ann, path)
      == ["standing: 10 Gorbury > Thornmere", "standing: 30 Jarby > Bargate"]
  })
}
