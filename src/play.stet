// The routes for a player's evening.
import error
import markup
import server/http { Request, Response, SignedIn }
import server/private_rows { Private }
import server/saved_state { Tx }
import server/verbs { Verbs }
import ./access { Viewer }
import ./dispatch { Dispatch, StandingDispatch }
import ./picture
import ./planner
import ./refusals
import ./report { Report }
import ./state { database, State }
import ./views { PlanView }

pub fn add_routes(edit router: http.Router<Text>) {
  router.read("GET /campaigns/:id/map.svg", show_picture)
  router.read("GET /campaigns/:id/report", latest_report)
  router.read("GET /campaigns/:id/days/:day/report", report_of_day)
  router.read("GET /campaigns/:id/days/:day/orders", show_orders)
  router.write("PUT /campaigns/:id/days/:day/orders", send_orders)
  router.write("PUT /campaigns/:id/days/:day/standing-orders", set_standing_orders)
  router.read("GET /campaigns/:id/plan", show_plan)
}

fn show_picture(caller: SignedIn<Text>, request: Request, id: Str) -> Response {
  svg = database.read(request, state => picture_reply(state, access.viewer_for(caller), id))
  http.user_file("image/svg+xml", copy svg.text().bytes)
}

pub fn picture_reply(state: State, viewer: Viewer, id: Str) -> Html {
  picture.draw(viewer.seat(state, id).campaign.atlas, viewer.reports(state, id))
}

fn latest_report(caller: SignedIn<Text>, request: Request, id: Str) -> Report {
  database.read(request, state => report_reply(state, access.viewer_for(caller), id, none))
}

fn report_of_day(caller: SignedIn<Text>, request: Request, id: Str, day: Int) -> Report {
  database.read(request, state => report_reply(state, access.viewer_for(caller), id, day))
}

// With no day, this is the latest report.
pub fn report_reply(state: State, viewer: Viewer, id: Str, day: Int?) -> Report {
  error.found(match day {
    some(number) => viewer.report(state, id, number)
    none => viewer.latest_report(state, id)
  })
}

fn show_orders(caller: SignedIn<Text>, request: Request, id: Str, day: Int) -> Dispatch {
  database.read(request, state => orders_reply(state, access.viewer_for(caller), id, day))
}

pub fn orders_reply(state: State, viewer: Viewer, id: Str, day: Int) -> Dispatch {
  atlas = viewer.seat(state, id).campaign.atlas
  Dispatch.of(atlas, error.found(viewer.orders(state, id, day)))
}

// Replaces the caller's orders for that day. The path names the day, so that orders which arrive
// late can't be taken for the next one's.
fn send_orders(
  caller: SignedIn<Text>,
  request: Request,
  id: Str,
  day: Int,
  sent: Dispatch,
) -> Response {
  database.write(request, caller, (state, tx) => {
    http.json_of(200, accept_orders(edit state, tx, id, day, sent))
  })
}

// Stores the orders, and returns them as they were understood.
pub fn accept_orders(edit state: State, tx: Tx, id: Str, day: Int, sent: Dispatch) -> Dispatch {
  viewer = access.writer_for(tx)
  campaign = viewer.seat(state, id).campaign
  if not campaign.takes_orders(day, tx.now) { fail refusals.day_closed(campaign.phase, day) }

  known = viewer.latest_report(state, id) else panic("a player gets a report when play begins")
  given = sent.checked(campaign.atlas, known)
  state.orders.put((id, tx.user_id, day), Private(tx.user_id, given))
  Dispatch.of(campaign.atlas, given)
}

// Replaces all of the caller's standing orders, from that day on.
fn set_standing_orders(
  caller: SignedIn<Text>,
  request: Request,
  id: Str,
  day: Int,
  sent: StandingDispatch,
) -> Response {
  database.write(request, caller, (state, tx) => {
    http.json_of(200, accept_standing_orders(edit state, tx, id, day, sent))
  })
}

// Stores the standing orders, and returns them as they were understood.
pub fn accept_standing_orders(
  edit state: State,
  tx: Tx,
  id: Str,
  day: Int,
  sent: StandingDispatch,
) -> StandingDispatch {
  campaign = access.writer_for(tx).seat(state, id).campaign
  if not campaign.takes_orders(day, tx.now) { fail refusals.day_closed(campaign.phase, day) }

  given = sent.checked(campaign.atlas)
  state.standing_orders.put((id, tx.user_id), Private(tx.user_id, given))
  StandingDispatch.of(campaign.atlas, given)
}

fn show_plan(caller: SignedIn<Text>, request: Request, id: Str) -> PlanView {
  database.read(request, state => plan_reply(state, access.viewer_for(caller), id))
}

pub fn plan_reply(state: State, viewer: Viewer, id: Str) -> PlanView {
  campaign = viewer.seat(state, id).campaign
  day = match campaign.phase {
    :gathering => fail refusals.not_begun()
    :marching(turn) => turn.day
    :over(_) => fail refusals.already_over()
  }

  columns = planner.plan_for(state, viewer, id, campaign.atlas, day)
  standing = viewer.standing_orders(state, id)
  views.plan_view(campaign.atlas, day, standing, viewer.lapsed(state, id), columns)
}
