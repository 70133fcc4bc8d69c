// The routes for a player's evening.
import error
import json { Json }
import markup
import server/http { Request, Response, SignedIn }
import server/private_rows { Private }
import server/saved_state { Tx }
import server/verbs { Verbs }
import ./access { Viewer }
import ./atlas { Atlas, TownId }
import ./board { Men }
import ./orders { DayOrders, Keep, Order, StandingOrder, WaitHours }
import ./picture
import ./refusals
import ./report { Report }
import ./state { database, State }
import ./views { ColumnView }

pub fn add_routes(edit router: http.Router<Text>) {
  router.read("GET /campaigns/:id/map.svg", show_picture)
  router.read("GET /campaigns/:id/report", latest_report)
  router.read("GET /campaigns/:id/days/:day/report", report_of_day)
  router.read("GET /campaigns/:id/days/:day/orders", show_orders)
  router.write("PUT /campaigns/:id/days/:day/orders", send_orders)
  router.write("PUT /campaigns/:id/days/:day/standing-orders", set_standing_orders)
  router.read("GET /campaigns/:id/plan", show_plan)
}

fn show_picture(caller: SignedIn<Text>, request: Request, id: Str) -> Response {
  svg = database.read(request, state => picture_reply(state, access.viewer_for(caller), id))
  http.user_file("image/svg+xml", copy svg.text().bytes)
}

pub fn picture_reply(state: State, viewer: Viewer, id: Str) -> Html {
  picture.draw(viewer.seat(state, id).campaign.atlas, viewer.reports(state, id))
}

fn latest_report(caller: SignedIn<Text>, request: Request, id: Str) -> Report {
  database.read(request, state => report_reply(state, access.viewer_for(caller), id, none))
}

fn report_of_day(caller: SignedIn<Text>, request: Request, id: Str, day: Int) -> Report {
  database.read(request, state => report_reply(state, access.viewer_for(caller), id, day))
}

// With no day, this is the latest report.
pub fn report_reply(state: State, viewer: Viewer, id: Str, day: Int?) -> Report {
  error.found(match day {
    some(number) => viewer.report(state, id, number)
    none => viewer.latest_report(state, id)
  })
}

pub data PlanView is Json {
  day: Int,
  standing_orders: List<WrittenStandingOrder>,
  lapsed: List<Text>,
  columns: List<ColumnView>,
}

fn show_plan(caller: SignedIn<Text>, request: Request, id: Str) -> PlanView {
  database.read(request, state => plan_reply(state, access.viewer_for(caller), id))
}

pub fn plan_reply(state: State, viewer: Viewer, id: Str) -> PlanView {
  campaign = viewer.seat(state, id).campaign
  day = match campaign.phase {
    :gathering => fail refusals.not_begun()
    :marching(turn) => turn.day
    :over(_) => fail refusals.already_over()
  }

  columns = viewer.plan(state, id, campaign.atlas, day)
  PlanView {
    day,
    standing_orders: written_standing(campaign.atlas, viewer.standing_orders(state, id)),
    lapsed: viewer.lapsed(state, id).map(town => campaign.atlas.name(town)),
    columns: columns.map(column => views.column_view(campaign.atlas, column)),
  }
}

// Players write orders with the names of towns.
pub data WrittenOrder {
  from: Text,
  men: Men,
  route: List<Text>,
  wait_hours: WaitHours = 0,
  long_march: Bool = false,
}

pub type WrittenOrders = List<WrittenOrder> where it.size <= 100, "can have at most 100 orders"
pub data Dispatch is Json { orders: WrittenOrders, halt: List<Text> = [] }

fn show_orders(caller: SignedIn<Text>, request: Request, id: Str, day: Int) -> Dispatch {
  database.read(request, state => orders_reply(state, access.viewer_for(caller), id, day))
}

pub fn orders_reply(state: State, viewer: Viewer, id: Str, day: Int) -> Dispatch {
  atlas = viewer.seat(state, id).campaign.atlas
  written(atlas, error.found(viewer.orders(state, id, day)))
}

// Replaces the caller's orders for that day. The path names the day, so that orders which arrive
// late can't be taken for the next one's.
fn send_orders(
  caller: SignedIn<Text>,
  request: Request,
  id: Str,
  day: Int,
  dispatch: Dispatch,
) -> Response {
  database.write(request, caller, (state, tx) => {
    http.json_of(200, accept_orders(edit state, tx, id, day, dispatch))
  })
}

// Stores the orders, and returns them as they were understood.
pub fn accept_orders(edit state: State, tx: Tx, id: Str, day: Int, dispatch: Dispatch) -> Dispatch {
  viewer = access.writer_for(tx)
  campaign = viewer.seat(state, id).campaign
  if not campaign.takes_orders(day, tx.now) { fail refusals.day_closed(campaign.phase, day) }

  known = viewer.latest_report(state, id) else panic("a player gets a report when play begins")
  given = checked_orders(campaign.atlas, known, dispatch)
  state.orders.put((id, tx.user_id, day), Private(tx.user_id, given))
  written(campaign.atlas, given)
}

// Orders are checked against the player's own report, so a refusal gives nothing else away.
fn checked_orders(atlas: Atlas, known: Report, dispatch: Dispatch) -> DayOrders {
  given = read_orders(atlas, dispatch)
  if orders.refusal(atlas, known.men_by_town(atlas), given) is some(refusal) {
    fail refusals.flawed(refusal)
  }

  DayOrders { orders: given, halt: checked_halt(atlas, dispatch.halt) }
}

fn checked_halt(atlas: Atlas, names: [Text]) -> List<TownId> {
  towns = names.map(name => atlas.find(name) else fail refusals.no_town_to_halt())
  if has_repeats(towns) { fail refusals.halted_twice() }
  towns
}

fn has_repeats(towns: [TownId]) -> Bool { Set.of(towns).size < towns.size }

fn read_orders(atlas: Atlas, dispatch: Dispatch) -> List<Order> {
  var given = List<Order>()
  for index, order in dispatch.orders {
    from = town_named(atlas, order.from, index)
    route = order.route.map(name => town_named(atlas, name, index))
    given.push(Order {
      from,
      men: order.men,
      route,
      wait_hours: order.wait_hours,
      long_march: order.long_march,
    })
  }

  given
}

fn town_named(atlas: Atlas, name: Str, order_index: Int) -> TownId {
  atlas.find(name) else fail refusals.no_town(order_index)
}

fn written(atlas: Atlas, given: DayOrders) -> Dispatch {
  Dispatch {
    orders: given.orders.map(order => WrittenOrder {
      from: atlas.name(order.from),
      men: order.men,
      route: order.route.map(town => atlas.name(town)),
      wait_hours: order.wait_hours,
      long_march: order.long_march,
    }),
    halt: given.halt.map(town => atlas.name(town)),
  }
}

pub data WrittenStandingOrder {
  from: Text,
  keep: Keep = 0,
  route: List<Text>,
  wait_hours: WaitHours = 0,
  long_march: Bool = false,
}

pub data StandingDispatch is Json { orders: List<WrittenStandingOrder> }

// Replaces all of the caller's standing orders, from that day on.
fn set_standing_orders(
  caller: SignedIn<Text>,
  request: Request,
  id: Str,
  day: Int,
  dispatch: StandingDispatch,
) -> Response {
  database.write(request, caller, (state, tx) => {
    http.json_of(200, accept_standing_orders(edit state, tx, id, day, dispatch))
  })
}

// Stores the standing orders, and returns them as they were understood.
pub fn accept_standing_orders(
  edit state: State,
  tx: Tx,
  id: Str,
  day: Int,
  dispatch: StandingDispatch,
) -> StandingDispatch {
  campaign = access.writer_for(tx).seat(state, id).campaign
  if not campaign.takes_orders(day, tx.now) { fail refusals.day_closed(campaign.phase, day) }

  given = checked_standing(campaign.atlas, dispatch)
  state.standing_orders.put((id, tx.user_id), Private(tx.user_id, given))
  StandingDispatch { orders: written_standing(campaign.atlas, given) }
}

// These are checked against the map alone, so a refusal can't say who holds a town.
fn checked_standing(atlas: Atlas, dispatch: StandingDispatch) -> List<StandingOrder> {
  var given = List<StandingOrder>()
  for index, order in dispatch.orders {
    given.push(StandingOrder {
      from: town_named(atlas, order.from, index),
      keep: order.keep,
      route: order.route.map(name => town_named(atlas, name, index)),
      wait_hours: order.wait_hours,
      long_march: order.long_march,
    })
  }

  if has_repeats(given.map(order => order.from)) { fail refusals.two_standing_orders() }
  if orders.standing_refusal(atlas, given) is some(refusal) { fail refusals.flawed(refusal) }
  given
}

fn written_standing(atlas: Atlas, given: [StandingOrder]) -> List<WrittenStandingOrder> {
  given.map(order => WrittenStandingOrder {
    from: atlas.name(order.from),
    keep: order.keep,
    route: order.route.map(town => atlas.name(town)),
    wait_hours: order.wait_hours,
    long_march: order.long_march,
  })
}
