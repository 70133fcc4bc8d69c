// What strangers and rivals can't find out.
import server/scenarios { Reply, TestClient, anonymous, day, wait }
import server/two_worlds
import ../main { with_server }
import ../survey
import ./steps {
  Duel, begin, blue_to_jarby, duel, march, planned, put_orders, put_standing, recruits_to_langton,
  red_to_jarby, send_for, set_for, sign_up, to_ludworth, two_standing_orders,
}

// The generic access test can't tell whose a map or a report is, since neither has a player's name.
test "a stranger, or a player who has left, can't reach any part of a campaign" with scenarios {
  has_left = each(false, true)
  with_server(() => {
    Duel { ann, bo, path } = duel()
    for player in [ann, bo] { send_for(player, path, 1, []) }

    if has_left { expect bo.delete("{path}/seat").status() == 204 }
    outsider = if has_left { bo } else { sign_up("cy") }
    for part in ["", "/map", "/map.svg", "/report", "/days/0/report", "/days/1/orders", "/plan"] {
      expect ann.get("{path}{part}").status() == 200
      expect outsider.get("{path}{part}").status() == 404
      expect anonymous().get("{path}{part}").status() == 401
    }

    expect put_orders(outsider, path, 1, [blue_to_jarby]).status() == 404
    expect put_standing(outsider, path, 1, []).status() == 404
    expect outsider.delete("{path}/seat").status() == 404
  })
}

// This runs in two worlds, and fails if Bo or a guest is sent anything different by any route.
test "nobody else can tell what Ann ordered, or see a march that's out of sight" with scenarios {
  set_time_limit(5m)
  is_played = each(false, true)
  two_worlds.run(with_server, worlds => {
    Duel { ann, bo, path } = duel()
    _ = worlds.secretly(owner: ann, outsiders: [bo, anonymous()], () => {
      put_orders(ann, path, 1, [red_to_jarby])
    })

    set_for(bo, path, 1, two_standing_orders)
    if is_played { wait(day) }
    worlds.also_get(["{path}/plan", "{path}/days/1/orders", "{path}/days/1/report"])
  })
}

// Bo names the towns where Ann's men are, to see whether his answers or his plan give them away.
test "nobody else can tell that Ann has a march or standing orders" with scenarios {
  set_time_limit(5m)
  two_worlds.run(with_server, worlds => {
    Duel { ann, bo, path } = duel()
    _ = worlds.secretly(owner: ann, outsiders: [bo, anonymous()], () => {
      send_for(ann, path, 1, [to_ludworth])
      put_standing(ann, path, 1, [recruits_to_langton])
    })

    wait(day)
    set_for(bo, path, 2, two_standing_orders)
    send_for(bo, path, 2, [], halt: ["jarby"])
    expect planned(bo, path).is_empty()
    worlds.also_get(["{path}/plan", "{path}/days/2/orders", "{path}/days/1/report"])
  })
}

test "Bo fights Ann's column, but can't tell where it was bound or where her others went"
    with scenarios {
  set_time_limit(5m)
  two_worlds.run(with_server, worlds => {
    Duel { ann, bo, path } = duel()
    send_for(ann, path, 1, [red_to_jarby])
    send_for(bo, path, 1, [march("Hartcombe", 20, ["Langton"])])
    wait(day)
    _ = worlds.secretly_either(
      owner: ann,
      outsiders: [bo],
      () => put_orders(ann, path, 2, [march("Jarby", 6, ["Langton", "Hartcombe"])]),
      () => put_orders(ann, path, 2, [
        march("Gorbury", 9, ["Thornmere"]),
        march("Jarby", 2, ["Langton"]),
        march("Jarby", 4, ["Langton"]),
      ]),
    )

    wait(day)
    expect bo.get("{path}/report").int_at("battles.0.forces.0.men") == 6
    wait(day)
    worlds.also_get(["{path}/days/2/orders", "{path}/days/2/report"])
  })
}

// Red and blue fight over the ford between their provinces, and so do green and gold. These are
// four days of orders for each of such a pair, as (men, from, to), with towns counted from the
// attacker's capital.
const attacks: List<(Int, Int, Int)> = [(35, 0, 2), (35, 2, 4), (25, 4, 6), (2, 0, 2)]

const defenses: List<(Int, Int, Int)> = [(9, 5, 6), (9, 6, 4), (2, 5, 6), (2, 5, 6)]

fn send_ford_orders(player: TestClient, path: Str, seat: Int, number: Int) -> Reply {
  atlas = survey.draw_map(7, 4)
  (men, from, to) = if seat % 2 == 0 { attacks[number - 1] } else { defenses[number - 1] }
  capital = seat / 2 * 10
  order = march(atlas.name(capital + from), men, [atlas.name(capital + to)])
  reply = put_orders(player, path, number, [order])
  expect reply.status() == 200
  reply
}

test "a war of several days leaves no trace for the players who can't see it" with scenarios {
  set_time_limit(5m)
  two_worlds.run(with_server, worlds => {
    (ann, bo, cy, di) = (sign_up("ann"), sign_up("bo"), sign_up("cy"), sign_up("di"))
    path = begin([ann, bo, cy, di])
    for number in 1..=4 {
      _ = worlds.secretly(owner: ann, outsiders: [cy, di, anonymous()], () => {
        if number >= 3 { expect bo.get("{path}/report").int_at("roll.fallen") > 0 }
        _ = send_ford_orders(bo, path, 1, number)
        send_ford_orders(ann, path, 0, number)
      })

      _ = send_ford_orders(cy, path, 2, number)
      _ = send_ford_orders(di, path, 3, number)
      worlds.also_get(["{path}/days/{number}/orders", "{path}/days/{number}/report"])
      if number < 4 { wait(day) }  // The last day's orders are still sealed.
    }

    expect di.get("{path}/report").int_at("roll.fallen") > 0
  })
}
