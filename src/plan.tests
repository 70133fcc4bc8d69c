import random
import ./board { Board }
import ./day { Day }
import ./fixtures {
  board_of, held, random_board, random_day_orders, random_standing, row_of, send, send_far,
}
import ./side { Side, SideCount }
import ./survey

const row = row_of([90, 0, 0, 0], miles: 12)

// Red's marches after a day on which it sent these orders.
fn reds_after(dawn: Board, sent: [Order]) -> List<Order> {
  men_by_town = dawn.posts.map(post => post.men_of(:red))
  columns = draw_up(row, men_by_town, DayOrders { orders: sent }, [], [])
  today = day.resolve(row, dawn, Map.of_pairs([(Side.red, as_orders(columns))]))
  marches_after(row, columns, report.write(row, today, 1, :red))
}

test "columns that are alike today each go on with their own losses" {
  dawn = board_of([held(:red, 20), held(:blue, 3), held(:blue), held(:blue)])
  (stays, back, on) = (send(5, 0, [1]), send_far(5, 0, [1, 0]), send_far(5, 0, [1, 2]))
  expect reds_after(dawn, [stays, back, on]) == [send_far(5, 1, [0]), send_far(4, 1, [2])]
  expect reds_after(dawn, [on, back, stays]) == [send_far(5, 1, [2]), send_far(5, 1, [0])]
  expect reds_after(dawn, [stays, send_far(1, 0, [1, 2])]).is_empty()  // It won, but he fell.
}

test "when men are short, the last marches lose them, and a standing order waits" {
  marches = [send_far(6, 1, [2]), send_far(6, 1, [0]), send_far(6, 1, [2, 3])]
  columns =
    draw_up(row, [0, 8, 0, 0], DayOrders {}, marches, [StandingOrder { from: 1, route: [0] }])
  expect as_orders(columns) == [send(6, 1, [2]), send(2, 1, [0])]
}

test "a halt stops neither the day's own orders nor a march that arrives" {
  sent = DayOrders { orders: [send_far(2, 1, [2, 3])], halt: [1, 3] }
  columns = draw_up(row, [5, 8, 0, 0], sent, [send_far(6, 1, [2]), send_far(5, 0, [1, 2])], [])
  expect as_orders(columns) == [send(2, 1, [2]), send(5, 0, [1])]
}

// The rest of this file has a plain version of plans, written from the rules in README.md. It
// shares types with the real one, and no code, so keep it that way.
fn plain_plan(
  atlas: Atlas,
  men_by_town: [Men],
  sent: DayOrders,
  marches: [Order],
  standing: [StandingOrder],
) -> List<Departure> {
  // Each asks for men, and says how many it has to leave behind.
  var queue: List<(Source, Order, Int)> = []
  for order in sent.orders { queue.push((:order, order, 0)) }
  for order in marches { queue.push((:march, order, 0)) }
  for each in standing {
    queue.push(
      (:standing, send(men_by_town[each.from], each.from, each.route, each.wait_hours), each.keep)
    )
  }

  var left = copy men_by_town, columns = List<Departure>()
  for (source, asked, keep) in queue {
    if source != :order and sent.halt.has(asked.from) { continue }
    var today = send(0, asked.from, asked.route, asked.wait_hours), onward = List<TownId>()
    while today.men < asked.men and left[asked.from] > keep {
      today.men += 1
      left[asked.from] -= 1
    }

    while hours_for(atlas, today) > 6 { onward.insert(0, today.route.pop() else break) }
    if today.men > 0 { columns.push(Departure { order: today, onward, source }) }
  }

  columns
}

fn hours_for(atlas: Atlas, order: Order) -> Int {
  towns = [order.from] + order.route
  var hours: Int = order.wait_hours
  for leg, next in order.route {
    hours += (atlas.miles(towns[leg], next) else panic("no road")) / 2
  }

  hours
}

fn plain_marches(today: Day, side: Side, columns: [Departure]) -> List<Order> {
  var unmatched = today.halted.filter(each => each.column.side == side), marches = List<Order>()
  for column in columns {
    at = unmatched.find_where(each => each.column.order == column.order)
      else panic("it didn't march")
    halted = unmatched.remove(at)
    if halted.camp is some(camp) and not halted.column.is_beaten and not column.onward.is_empty() {
      marches.push(send_far(halted.column.men, camp, column.onward))
    }
  }

  marches
}

test "plans follow the plain version, and would pass as ordinary orders" (
  seed: Int,
  sides: SideCount,
) {
  atlas = survey.draw_map(seed, sides)
  var rng = random.new(seed), board = random_board(edit rng, atlas, sides)
  var marches = List.filled(sides, List<Order>())
  var standing = List.filled(sides, List<StandingOrder>())
  for number in 1..=12 {
    var plans = List<List<Departure>>(), given = Map<Side, List<Order>>()
    for seat, side in Side.all[..sides] {
      if rng.chance(0.2) { standing[seat] = random_standing(edit rng, atlas) }
      sent = random_day_orders(edit rng, atlas, board, side)
      men_by_town = board.posts.map(post => post.men_of(side))
      columns = draw_up(atlas, men_by_town, sent, marches[seat], standing[seat])
      expect columns == plain_plan(atlas, men_by_town, sent, marches[seat], standing[seat])
      expect orders.refusal(atlas, men_by_town, as_orders(columns)) is none
      given[side] = as_orders(columns)
      plans.push(columns)
    }

    today = day.resolve(atlas, board, given)
    for seat, side in Side.all[..sides] {
      marches[seat] = marches_after(atlas, plans[seat], report.write(atlas, today, number, side))
      expect marches[seat] == plain_marches(today, side, plans[seat])
    }

    board = today.night
  }
}
