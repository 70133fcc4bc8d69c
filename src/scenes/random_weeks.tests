// Six players send random orders for a week, while the server is now and then killed.
import json
import random
import tasks
import server/scenarios { TestClient, day, kill, start, wait }
import ../atlas { Atlas }
import ../board { Board }
import ../day as rules { resolve }
import ../dispatch { WrittenOrder, WrittenStandingOrder }
import ../fixtures { random_day_orders, random_orders, random_standing }
import ../main { with_server }
import ../orders { Order, StandingOrder }
import ../report
import ../side { Side }
import ../survey
import ./steps { begin, plan_of, put_orders, put_standing, send_for, sign_up }

fn written(atlas: Atlas, given: [Order]) -> List<WrittenOrder> {
  given.map(order => WrittenOrder {
    from: atlas.name(order.from),
    men: order.men,
    route: order.route.map(town => atlas.name(town)),
    wait_hours: order.wait_hours,
    long_march: order.long_march,
  })
}

fn written_standing(atlas: Atlas, given: [StandingOrder]) -> List<WrittenStandingOrder> {
  given.map(order => WrittenStandingOrder {
    from: atlas.name(order.from),
    keep: order.keep,
    route: order.route.map(town => atlas.name(town)),
    wait_hours: order.wait_hours,
    long_march: order.long_march,
  })
}

fn plan_as_orders(atlas: Atlas, player: TestClient, path: Str) -> List<Order> {
  plan_of(player, path).columns.map(column => Order {
    from: atlas.id_of(column.from),
    men: column.men,
    route: column.route.map(name => atlas.id_of(name)),
    wait_hours: column.wait_hours,
  })
}

test "six players send orders at once for a week, and each dawn has the last night's men" (
  seed: Int,
) with scenarios {
  set_time_limit(2m)
  with_server(() => {
    players = ["ann", "bo", "cy", "di", "ed", "flo"].map(name => sign_up(name))
    path = begin(players, days: 7)
    atlas = survey.draw_map(7, 6)
    var rng = random.new(seed), board = Board.opening(atlas), present = List.filled(6, 40)
    for number in 1..=7 {
      given = Map.of(Side.all, side => (side, random_orders(edit rng, atlas, board, side)))
      statuses = tasks.map_index(6, i => {
        put_orders(players[i], path, number, written(atlas, given[Side.all[i]])).status()
      })

      expect statuses == List.filled(6, 200)
      if rng.chance(0.3) {
        kill()
        start([])
      }

      wait(day)
      today = resolve(atlas, board, given)
      for i, player in players {
        sent = player.get("{path}/report")
        expect sent.body == json.encode(report.write(atlas, today, number, Side.all[i]))
        expect sent.int_at("roll.at_dawn") == present[i]
        present[i] = sent.int_at("roll.present")
      }

      board = today.night
    }

    expect players[0].get(path).text_at("status") == "over"
  })
}

type Sending = orders(List<WrittenOrder>, List<Text>) | standing(List<WrittenStandingOrder>)

test "six players' plans go exactly as they would as ordinary orders in a twin campaign" (seed: Int)
    with scenarios {
  set_time_limit(2m)
  with_server(() => {
    players = ["ann", "bo", "cy", "di", "ed", "flo"].map(name => sign_up(name))
    (path, twin) = (begin(players, days: 7), begin(players, days: 7))
    atlas = survey.draw_map(7, 6)
    var rng = random.new(seed), board = Board.opening(atlas)
    for number in 1..=7 {
      var sendings = List<(Int, Sending)>()
      for seat, side in Side.all {
        sent = random_day_orders(edit rng, atlas, board, side)
        if rng.chance(0.8) {
          halt = sent.halt.map(town => atlas.name(town))
          sendings.push((seat, :orders(written(atlas, sent.orders), halt)))
        }

        if rng.chance(0.3) {
          standing = written_standing(atlas, random_standing(edit rng, atlas))
          sendings.push((seat, :standing(standing)))
        }
      }

      statuses = tasks.map_index(sendings.size, i => {
        (seat, sending) = sendings[i]
        match sending {
          :orders(orders, halt) => put_orders(players[seat], path, number, orders, halt).status()
          :standing(orders) => put_standing(players[seat], path, number, orders).status()
        }
      })

      expect statuses.all(status => status == 200)
      given = Map.of(Side.all, side => (side, plan_as_orders(atlas, players[Int(side)], path)))
      for side, own in given {
        send_for(players[Int(side)], twin, number, written(atlas, own))
      }

      if rng.chance(0.3) {
        kill()
        start([])
      }

      wait(day)
      for player in players {
        news = player.get("{path}/report")
        expect news.int_at("day") == number and news.body == player.get("{twin}/report").body
      }

      board = resolve(atlas, board, given).night
    }
  })
}
