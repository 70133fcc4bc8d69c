// Which of a player's columns leave at dawn. It's worked out from what that player knows, and the
// same plan is shown to them and played at the deadline.
import ./atlas { Atlas, TownId }
import ./board { Men }
import ./orders { DayOrders, Order, StandingOrder, can_reach, men_sent }
import ./report { ColumnNews, Report }

pub type Source = order | march | standing

// `order` is the column's march for today, and `onward` is the stops after that.
pub data Departure { order: Order, onward: List<TownId>, source: Source }

// The column goes to the last of the order's stops that it can reach by dusk, and has the rest to
// go.
spec fn is_todays_part(atlas: Atlas, column: Departure, whole: Order) -> Bool {
  column.order.from == whole.from
    and column.order.wait_hours == whole.wait_hours
    and not column.order.long_march
    and column.order.route + column.onward == whole.route
    and can_reach(atlas, whole, column.order.route.size)
    and not can_reach(atlas, whole, column.order.route.size + 1)
}

// Each of the day's orders has a column with all of its men, and those come first.
pub spec fn begins_with(atlas: Atlas, columns: [Departure], orders: [Order]) -> Bool {
  columns.size >= orders.size and every i, column in columns {
    (column.source == :order) == (i < orders.size)
      and if i < orders.size {
        is_todays_part(atlas, column, orders[i]) and column.order.men == orders[i].men
      }
  }
}

spec fn men_planned(columns: [Departure], town: Int) -> Int {
  columns.sum(column => if column.order.from == town { column.order.men } else { 0 })
}

// A town's men go first to the day's orders, then to the marches that are camped there, and then to
// its standing order.
pub fn draw_up(
  atlas: Atlas,
  men_by_town: [Men],
  sent: DayOrders,
  marches: [Order],
  standing: [StandingOrder],
) -> List<Departure> {
  claim begins_with(atlas, result, sent.orders)

  // Any other column comes of a march or a standing order, in a town that isn't halted.
  claim every column in result {
    column.source == :order or (column.order.men > 0 and not sent.halt.has(column.order.from))
  }

  claim every column in result {
    if column.source == :march {
      any march in marches {
        is_todays_part(atlas, column, march) and column.order.men <= march.men
      }
    }
  }

  claim every i, column in result {
    if column.source == :standing {
      any each in standing {
        is_todays_part(atlas, column, each.order_for(column.order.men))
          and men_by_town.get(each.from) is some(men)
          and men - men_planned(result[..i], each.from) - column.order.men == each.keep
      }
    }
  }

  // No town sends more men than it has, given that the day's orders passed their check.
  claim every town, men in men_by_town {
    if men_sent(sent.orders, town) <= men { men_planned(result, town) <= men }
  }

  // Unless their town is halted, no men stay whom a march or a standing order could have taken.
  claim every town, men in men_by_town {
    sent.halt.has(town)
      or men_planned(result, town)
        >= min(men, men_sent(sent.orders, town) + men_sent(marches, town))
  }

  claim every each in standing {
    if men_by_town.get(each.from) is some(men) and not sent.halt.has(each.from) {
      men - men_planned(result, each.from) <= each.keep
    }
  }

  var columns = sent.orders.map(order => set_out(atlas, order, :order))
  for march in marches {
    if sent.halt.has(march.from) { continue }
    men = min(march.men, men_by_town[march.from] - men_leaving(columns, march.from))
    if men > 0 {
      columns.push(set_out(atlas, Order { ..copy march, men }, :march))
    }
  }

  for each in standing {
    if sent.halt.has(each.from) { continue }
    men = men_by_town[each.from] - men_leaving(columns, each.from) - each.keep
    if men > 0 { columns.push(set_out(atlas, each.order_for(men), :standing)) }
  }

  columns
}

fn men_leaving(columns: [Departure], town: TownId) -> Int {
  claim result == men_planned(columns, town)

  columns.sum(column => if column.order.from == town { column.order.men } else { 0 })
}

fn set_out(atlas: Atlas, order: Order, source: Source) -> Departure {
  claim is_todays_part(atlas, result, order)
  claim result.order.men == order.men and result.source == source

  stops = order.stops_by_dusk(atlas)
  Departure {
    order: Order { ..order, route: order.route[..stops], long_march: false },
    onward: order.route[stops..],
    source,
  }
}

pub fn as_orders(columns: [Departure]) -> List<Order> { columns.map(column => column.order) }

// The marches that go on tomorrow, given the day's plan and the player's report of that day. Each
// is an order for the rest of its route.
pub fn marches_after(atlas: Atlas, columns: [Departure], news: Report) -> List<Order> {
  // A march starts where the day's part ended, and has just the stops that weren't made.
  claim every march in result {
    march.men > 0
      and march.wait_hours == 0
      and not march.route.is_empty()
      and any column in columns {
        column.order.route.last() == march.from and column.onward == march.route
      }
  }

  var marches = List<Order>()
  for at, column in columns {
    if column.onward.is_empty() { continue }
    fate = fate_of(atlas, columns, at, news)
    men = fate.men - fate.fallen
    if fate.was_beaten or men == 0 { continue }
    camp = column.order.route.last() else panic("a column that leaves has a route")
    marches.push(Order { from: camp, men, route: column.onward, long_march: true })
  }

  marches
}

// Two columns can be alike today and part tomorrow, so this goes by position. A report lists those
// from one town together, in the order of the plan.
fn fate_of(atlas: Atlas, columns: [Departure], at: Size, news: Report) -> ColumnNews {
  from = columns[at].order.from
  name = atlas.name(from)
  first = news.columns.find_where(each => each.from == name) else panic("each column is reported")
  news.columns[first + columns[..at].count(earlier => earlier.order.from == from)]
}
