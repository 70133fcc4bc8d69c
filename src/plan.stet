// Which of a player's columns leave at dawn. It's worked out from what that player knows, and the
// same plan is shown to them and played at the deadline.
import ./atlas { Atlas, TownId }
import ./board { Men }
import ./orders { DayOrders, Order, StandingOrder }
import ./report { ColumnNews, Report }

pub type Source = order | march | standing

// `order` is the column's march for today, and `onward` is the stops after that.
pub data Departure { order: Order, onward: List<TownId>, source: Source }

// A town's men go first to the day's orders, then to the marches that are camped there, and then to
// its standing order.
pub fn draw_up(
  atlas: Atlas,
  men_by_town: [Men],
  sent: DayOrders,
  marches: [Order],
  standing: [StandingOrder],
) -> List<Departure> {
  var columns = sent.orders.map(order => set_out(atlas, order, :order))
  for march in marches {
    if sent.halt.has(march.from) { continue }
    men = min(march.men, men_by_town[march.from] - men_leaving(columns, march.from))
    if men > 0 {
      columns.push(set_out(atlas, Order { ..copy march, men }, :march))
    }
  }

  for each in standing {
    if sent.halt.has(each.from) { continue }
    men = men_by_town[each.from] - men_leaving(columns, each.from) - each.keep
    if men > 0 { columns.push(set_out(atlas, each.order_for(men), :standing)) }
  }

  columns
}

fn men_leaving(columns: [Departure], town: TownId) -> Int {
  columns.sum(column => if column.order.from == town { column.order.men } else { 0 })
}

fn set_out(atlas: Atlas, order: Order, source: Source) -> Departure {
  stops = order.stops_by_dusk(atlas)
  Departure {
    order: Order { ..order, route: order.route[..stops], long_march: false },
    onward: order.route[stops..],
    source,
  }
}

pub fn as_orders(columns: [Departure]) -> List<Order> { columns.map(column => column.order) }

// The marches that go on tomorrow, given the day's plan and the player's report of that day. Each
// is an order for the rest of its route.
pub fn marches_after(atlas: Atlas, columns: [Departure], news: Report) -> List<Order> {
  var marches = List<Order>()
  for at, column in columns {
    if column.onward.is_empty() { continue }
    fate = fate_of(atlas, columns, at, news)
    men = fate.men - fate.fallen
    if fate.was_beaten or men == 0 { continue }
    camp = column.order.route.last() else panic("a column that leaves has a route")
    marches.push(Order { from: camp, men, route: column.onward, long_march: true })
  }

  marches
}

// Two columns can be alike today and part tomorrow, so this goes by position. A report lists those
// from one town together, in the order of the plan.
fn fate_of(atlas: Atlas, columns: [Departure], at: Size, news: Report) -> ColumnNews {
  from = columns[at].order.from
  name = atlas.name(from)
  first = news.columns.find_where(each => each.from == name) else panic("each column is reported")
  news.columns[first + columns[..at].count(earlier => earlier.order.from == from)]
}
