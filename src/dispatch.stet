// Orders as players write them, with the names of towns. This checks them and turns them into the
// orders that are stored, and turns those back again.
import json { Json }
import ./atlas { Atlas, TownId }
import ./board { Men }
import ./orders { DayOrders, Keep, Order, StandingOrder, WaitHours }
import ./refusals
import ./report { Report }

pub data WrittenOrder {
  from: Text,
  men: Men,
  route: List<Text>,
  wait_hours: WaitHours = 0,
  long_march: Bool = false,
}

pub data WrittenStandingOrder {
  from: Text,
  keep: Keep = 0,
  route: List<Text>,
  wait_hours: WaitHours = 0,
  long_march: Bool = false,
}

pub type WrittenOrders = List<WrittenOrder> where it.size <= 100, "can have at most 100 orders"

pub data Dispatch is Json { orders: WrittenOrders, halt: List<Text> = [] }
pub data StandingDispatch is Json { orders: List<WrittenStandingOrder> }

// Orders are checked against the player's own report, so a refusal gives nothing else away.
pub fn Dispatch.checked(self, atlas: Atlas, known: Report) -> DayOrders {
  given = List.filled_by(@orders.size, index => {
    WrittenOrder { from, men, route, wait_hours, long_march } = @orders[index]
    (start, stops) = find_towns(atlas, index, from, route)
    Order { from: start, men, route: stops, wait_hours, long_march }
  })

  if orders.refusal(atlas, known.men_by_town(atlas), given) is some(refusal) {
    fail refusals.flawed(refusal)
  }

  halt = @halt.map(name => atlas.find(name) else fail refusals.no_town_to_halt())
  if has_repeats(halt) { fail refusals.halted_twice() }
  DayOrders { orders: given, halt }
}

// These are checked against the map alone, so a refusal can't say who holds a town.
pub fn StandingDispatch.checked(self, atlas: Atlas) -> List<StandingOrder> {
  given = List.filled_by(@orders.size, index => {
    WrittenStandingOrder { from, keep, route, wait_hours, long_march } = @orders[index]
    (start, stops) = find_towns(atlas, index, from, route)
    StandingOrder { from: start, keep, route: stops, wait_hours, long_march }
  })

  if has_repeats(given.map(order => order.from)) { fail refusals.two_standing_orders() }
  if orders.standing_refusal(atlas, given) is some(refusal) { fail refusals.flawed(refusal) }
  given
}

// The town that an order of either kind starts from, and its stops.
fn find_towns(atlas: Atlas, order_index: Int, from: Str, route: [Text]) -> (TownId, List<TownId>) {
  start = atlas.find(from) else fail refusals.no_town(order_index)
  (start, route.map(name => atlas.find(name) else fail refusals.no_town(order_index)))
}

fn has_repeats(towns: [TownId]) -> Bool { Set.of(towns).size < towns.size }

pub fn Dispatch.of(atlas: Atlas, given: DayOrders) -> Dispatch {
  written = given.orders.map((Order { from, men, route, wait_hours, long_march }) => {
    WrittenOrder { from: atlas.name(from), men, route: atlas.names(route), wait_hours, long_march }
  })

  Dispatch { orders: written, halt: atlas.names(given.halt) }
}

pub fn StandingDispatch.of(atlas: Atlas, given: [StandingOrder]) -> StandingDispatch {
  written = given.map((StandingOrder { from, keep, route, wait_hours, long_march }) => {
    WrittenStandingOrder {
      from: atlas.name(from),
      keep,
      route: atlas.names(route),
      wait_hours,
      long_march,
    }
  })

  StandingDispatch { orders: written }
}
