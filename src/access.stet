// Who may sign up, and who may see what. Handlers reach a campaign only through these functions,
// and don't test the caller themselves.
import error
import logging
import settings
import sha256
import server/account
import server/http
import server/private_rows { Reader }
import server/saved_state { Tx }
import ./atlas { TownId }
import ./campaign { Campaign }
import ./orders { DayOrders, Order, StandingOrder }
import ./report { Report }
import ./side { Side }
import ./state { State }

// Who may sign up. With no code, anyone may.
pub type JoinPolicy { code: settings.Secret? }

pub fn JoinPolicy.from_settings() -> JoinPolicy {
  // The functions in `settings` take an empty value for none, which would leave sign-up open.
  code = Env.get("JOIN_CODE") else {
    logging.warn("JOIN_CODE isn't set, so anyone may sign up")
    return JoinPolicy { code: none }
  }

  if not (12 <= code.char_count() <= 100) {
    fail settings.invalid("JOIN_CODE", "has to have 12 to 100 characters")
  }

  JoinPolicy { code: settings.Secret.of(code) }
}

spec fn JoinPolicy.admits(self, sent: Text?) -> Bool {
  code = @code else return true
  sent is some(text) and text.bytes == code.expose().bytes
}

pub fn check_join_code(request: http.Request) {
  claim if succeeds {
    any settings.Given<JoinPolicy>.get() returned policy {
      policy.code is none or any join_code_in(asked) returned sent {
        identical(asked, request) and policy.admits(sent)
      }
    }
  }

  code = settings.Given<JoinPolicy>.get().code else return
  if join_code_in(request) is some(sent) and sha256.constant_time_eq(code.expose(), sent) { return }
  fail error.forbidden("Ask whoever runs this server for its join code.", code: "wrong_join_code")
}

// A code that can't be read as text counts as missing.
fn join_code_in(request: http.Request) -> Text? {
  account.text_if_sent(request, "join_code") catch error.Error { status: 400 | 415, .. } { none }
}

// Who is asking. The field is private, so that handlers can't read a row themselves.
pub check Viewer { reader: Reader }

pub fn viewer_for(caller: http.SignedIn<Text>) -> Viewer {
  claim result.reader.owner == caller.id

  Viewer { reader: private_rows.read_as(caller.id) }
}

// Who a change is for, which a handler can't set.
pub fn writer_for(tx: Tx) -> Viewer {
  claim result.reader.owner == tx.user_id

  Viewer { reader: private_rows.read_as(tx.user_id) }
}

// Lets the referee see a plan just as its player does.
pub fn viewer_with(take reader: Reader) -> Viewer { Viewer { reader } }

pub fn Viewer.member_id(self) -> Str { @reader.owner }

// A campaign, and the side that the viewer plays in it.
pub data Seat { campaign_id: Text, campaign: Campaign, side: Side }

// Someone else's campaign gets 404, as if it didn't exist.
pub fn Viewer.seat(self, state: State, campaign_id: Str) -> Seat {
  campaign = error.found(state.campaigns.get(campaign_id))
  side = error.found(campaign.side_of(@reader.owner))
  Seat { campaign_id, campaign, side }
}

pub fn Viewer.seats(self, state: State) -> List<Seat> {
  state.campaigns.all_with_key(it => it.member, @reader.owner).keys().map(id => @seat(state, id))
}

// The id of the campaign that an invitation is to, while it still has an empty seat.
pub fn Viewer.invited_to(self, state: State, invitation: Str) -> Text {
  (id, campaign) = state.campaigns.find(it => it.invitation, invitation) else fail error.new(
    404,
    "No campaign is waiting for players under that invitation.",
    code: "not_found",
  )

  if campaign.side_of(@reader.owner) is not none {
    fail error.conflict("You already have a seat in this campaign.", code: "already_seated")
  }

  id
}

pub fn Viewer.report(self, state: State, campaign_id: Str, day: Int) -> Report? {
  stored = try state.reports.get((campaign_id, @reader.owner, day))
  stored.read(@reader)
}

pub fn Viewer.latest_report(self, state: State, campaign_id: Str) -> Report? {
  newest = state.reports.all().under((campaign_id, @reader.owner)).reversed().limit(1).values()
  (try newest.first()).read(@reader)
}

// These go from oldest to newest.
pub fn Viewer.reports(self, state: State, campaign_id: Str) -> List<Report> {
  rows = state.reports.all().under((campaign_id, @reader.owner)).values()
  rows.filter_map(stored => copy stored.read(@reader))
}

pub fn Viewer.orders(self, state: State, campaign_id: Str, day: Int) -> DayOrders? {
  claim match state.orders.row((campaign_id, @reader.owner, day)) {
    some(sealed) => sealed.read(@reader) is some(given) and result == given
    none => result is none
  }

  stored = try state.orders.get((campaign_id, @reader.owner, day))
  stored.read(@reader) else panic("orders belong to their player")
}

pub fn Viewer.standing_orders(self, state: State, campaign_id: Str) -> List<StandingOrder> {
  stored = state.standing_orders.get((campaign_id, @reader.owner)) else return []
  stored.read(@reader) else panic("standing orders belong to their player")
}

pub fn Viewer.lapsed(self, state: State, campaign_id: Str) -> List<TownId> {
  stored = state.lapsed.get((campaign_id, @reader.owner)) else return []
  stored.read(@reader) else panic("lapsed towns belong to their player")
}

pub fn Viewer.marches(self, state: State, campaign_id: Str) -> List<Order> {
  stored = state.marches.get((campaign_id, @reader.owner)) else return []
  stored.read(@reader) else panic("marches belong to their player")
}
