// Marching orders, and where they take a column.
import server/store
import ./atlas { Atlas, TownId }
import ./board { Men }
import ./trail { spot_after, spot_of }

// Time passes in ticks of half an hour from dawn, and a column marches a mile in each.
pub const ticks_per_hour = 2
pub const ticks_per_day = 12

pub type Tick = Int where 0 <= it <= ticks_per_day
pub type WaitHours = Int where 0 <= it <= 5

pub const max_stops = 20

// Sends some of the men in `from` through each town of `route` in turn.
pub data Order {
  from: TownId,
  men: Men,
  route: List<TownId>,
  wait_hours: WaitHours = 0,
  long_march: Bool = false,  // It may take several days. A plan cuts it into an order for each.
}

// What a player sends for one day. In the towns of `halt`, marches end and standing orders rest.
pub data DayOrders { orders: List<Order> = [], halt: List<TownId> = [] }

pub DayOrders is store.Row {
  version = 2
  fn upgrade(take old: List<Order>) -> DayOrders { DayOrders { orders: old } }
}

pub type Keep = Int where it >= 0

// Each day, this sends all but `keep` of the men who are left in `from`.
pub data StandingOrder {
  from: TownId,
  keep: Keep = 0,
  route: List<TownId>,
  wait_hours: WaitHours = 0,
  long_march: Bool = false,
}

pub fn StandingOrder.order_for(self, men: Men) -> Order {
  Order { from: @from, men, route: @route, wait_hours: @wait_hours, long_march: @long_march }
}

pub data Milestone { from: TownId, to: TownId, miles_along: Int }

// A milestone is counted from the road's town with the lower id, so that it's equal for columns
// that come from either end.
pub type Spot = town(TownId) | road(Milestone)

// Sorts spots as the map lists its towns, with each road after the first of its two.
pub fn Spot.map_order(self) -> (TownId, TownId, Int) {
  match self {
    :town(town) => (town, town, 0)
    :road(at) => (at.from, at.to, at.miles_along)
  }
}

pub type Flaw =
  | no_march
  | no_road(leg: Size)
  | too_far
  | first_road_too_far
  | too_many_stops
  | too_few_men

pub data Refusal { order_index: Int, flaw: Flaw }

spec fn ends_by_dusk(atlas: Atlas, order: Order) -> Bool {
  order.route.last() is some(goal) and spot_of(atlas, order, ticks_per_day) == :town(goal)
}

// A road leads to each stop in turn, and together they come to no more than `miles`.
spec fn is_within(atlas: Atlas, at: TownId, route: [TownId], miles: Int) -> Bool {
  claim if result { miles >= 0 }

  if route.is_empty() { return miles >= 0 }
  atlas.miles(at, route[0]) is some(length)
    and is_within(atlas, route[0], route[1..], miles - length)
}

// The column can make that many of its stops today.
pub spec fn can_reach(atlas: Atlas, order: Order, stops: Int) -> Bool {
  0 <= stops <= order.route.size
    and is_within(atlas, order.from, order.route[..stops], 12 - 2 * order.wait_hours)
}

spec fn has_road_to(atlas: Atlas, order: Order, stop: Int) -> Bool {
  0 <= stop < order.route.size
    and atlas.miles(if stop == 0 { order.from } else { order.route[stop - 1] }, order.route[stop])
      is not none
}

spec fn can_be_marched(atlas: Atlas, order: Order) -> Bool {
  order.men > 0
    and not order.route.is_empty()
    and if order.long_march {
      order.route.size <= 20
        and can_reach(atlas, order, 1)
        and every stop in 0..order.route.size { has_road_to(atlas, order, stop) }
    } else {
      is_within(atlas, order.from, order.route, 12 - 2 * order.wait_hours)
    }
}

// The order breaks the rule that `flaw` names, and that rule applies to its kind of order.
spec fn has_flaw(atlas: Atlas, order: Order, flaw: Flaw) -> Bool {
  match flaw {
    :no_march => order.men == 0 or order.route.is_empty()
    :no_road(leg) => leg < order.route.size and not has_road_to(atlas, order, leg)
    :too_far => not order.long_march and any stop in 0..order.route.size {
      can_reach(atlas, order, stop)
        and has_road_to(atlas, order, stop)
        and not can_reach(atlas, order, stop + 1)
    }
    :first_road_too_far =>
      order.long_march and has_road_to(atlas, order, 0) and not can_reach(atlas, order, 1)
    :too_many_stops => order.long_march and order.route.size > 20
    :too_few_men => false  // That takes the other orders too.
  }
}

pub spec fn men_sent(orders: [Order], town: Int) -> Int {
  orders.sum(order => if order.from == town { order.men } else { 0 })
}

// Says what's wrong with the first order that can't be carried out. `men_by_town` has only the
// side's own men, so a refusal can't tell a player anything about the others.
pub fn refusal(atlas: Atlas, men_by_town: [Men], orders: [Order]) -> Refusal? {
  claim if result is none {
    every order in orders { order.long_march or ends_by_dusk(atlas, order) }
  }

  claim (result is none)
    == ((every order in orders { can_be_marched(atlas, order) })
      and every town, men in men_by_town { men_sent(orders, town) <= men })

  claim if result is some(refused) {
    orders.get(refused.order_index) is some(order)
      and if refused.flaw is :too_few_men {
        men_sent(orders[..refused.order_index], order.from) + order.men > men_by_town[order.from]
      } else {
        has_flaw(atlas, order, refused.flaw)
      }
  }

  var unordered: List<Men> = copy men_by_town
  for order_index, order in orders {
    invariant every town, men in men_by_town {
      men_sent(orders[..order_index], town) + unordered[town] == men
    }

    if order.flaw(atlas) is some(flaw) { return Refusal { order_index, flaw } }
    if order.men > unordered[order.from] { return Refusal { order_index, flaw: :too_few_men } }
    unordered[order.from] -= order.men
  }

  none
}

// A standing order waits for its men, so only its route can be wrong.
pub fn standing_refusal(atlas: Atlas, standing: [StandingOrder]) -> Refusal? {
  claim (result is none) == every each in standing { can_be_marched(atlas, each.order_for(1)) }
  claim if result is some(refused) {
    standing.get(refused.order_index) is some(each)
      and has_flaw(atlas, each.order_for(1), refused.flaw)
  }

  for order_index, each in standing {
    if each.order_for(1).flaw(atlas) is some(flaw) { return Refusal { order_index, flaw } }
  }

  none
}

fn Order.flaw(self, atlas: Atlas) -> Flaw? {
  claim (result is none) == can_be_marched(atlas, self)
  claim if result is none { @long_march or ends_by_dusk(atlas, self) }
  claim if result is some(found) { has_flaw(atlas, self, found) }

  if @men == 0 or @route.is_empty() { return :no_march }
  if @long_march and @route.size > max_stops { return :too_many_stops }
  var at = @from, arrival = @wait_hours * ticks_per_hour
  for leg, next in @route {
    invariant at == if leg == 0 { @from } else { @route[leg - 1] }
    invariant if leg == 0 { arrival == 2 * @wait_hours } else { can_reach(atlas, self, 1) }
    invariant every stop in 0..leg { has_road_to(atlas, self, stop) }
    invariant @long_march or every stops in 0..=@route.size {
      can_reach(atlas, self, stops)
        == (stops <= leg or is_within(atlas, at, @route[leg..stops], ticks_per_day - arrival))
    }

    invariant @long_march
      or spot_after(atlas, at, @route[leg..], ticks_per_day - arrival)
        == spot_of(atlas, self, ticks_per_day)
    invariant @long_march
      or is_within(atlas, at, @route[leg..], ticks_per_day - arrival) == can_be_marched(atlas, self)

    arrival += atlas.miles(at, next) else return :no_road(leg)
    if arrival > ticks_per_day {
      if not @long_march { return :too_far }
      if leg == 0 { return :first_road_too_far }
    }

    at = next
  }

  none
}

// How many of its stops the column can reach today.
pub fn Order.stops_by_dusk(self, atlas: Atlas) -> Size {
  claim every stops in 0..=@route.size { can_reach(atlas, self, stops) == (stops <= result) }

  var at = @from, arrival = @wait_hours * ticks_per_hour
  for leg, next in @route {
    invariant every stops in 0..=@route.size {
      can_reach(atlas, self, stops)
        == (stops <= leg or is_within(atlas, at, @route[leg..stops], ticks_per_day - arrival))
    }

    arrival += atlas.miles(at, next) else panic("an accepted order follows roads")
    if arrival > ticks_per_day { return leg }
    at = next
  }

  @route.size
}

// Where the column is at that time, unless it has been beaten. A victory doesn't delay it.
pub fn Order.spot_at(self, atlas: Atlas, tick: Tick) -> Spot {
  claim result == spot_of(atlas, self, tick)

  var at = @from, miles_left = tick - @wait_hours * ticks_per_hour
  for leg, next in @route {
    invariant spot_after(atlas, at, @route[leg..], miles_left) == spot_of(atlas, self, tick)

    if miles_left <= 0 { break }
    length = atlas.miles(at, next) else panic("an accepted order follows roads")
    if miles_left < length {
      miles_along = if at < next { miles_left } else { length - miles_left }
      return :road(Milestone { from: min(at, next), to: max(at, next), miles_along })
    }

    miles_left -= length
    at = next
  }

  :town(at)
}
