// Proves that no reply about a campaign depends on a stored board, or on anyone else's orders,
// marches, standing orders or lapsed towns. Nothing calls this code.
import error
import markup
import server/private_rows { Private }
import server/saved_state { Tx }
import ./access { Viewer }
import ./atlas { TownId }
import ./board { Board }
import ./dispatch { Dispatch }
import ./lobby { CampaignList }
import ./orders { DayOrders, Order, StandingOrder }
import ./play
import ./report { Report }
import ./state { PlayerDay, PlayerKey, State }
import ./submission { Sending }
import ./views { CampaignView, MapView, PlanView }

// Every GET that reads the stored data. Add a case for each new one.
pub type Get =
  | campaigns
  | campaign(id: Text)
  | map(id: Text)
  | picture(id: Text)
  | report(id: Text, day: Int?)
  | orders(id: Text, day: Int)
  | plan(id: Text)

type Reply =
  | campaigns(CampaignList)
  | campaign(CampaignView)
  | map(MapView)
  | picture(Html)
  | report(Report)
  | orders(Dispatch)
  | plan(PlanView)
  | refused(error.Error)

fn reply_to(state: State, viewer: Viewer, get: Get) -> Reply {
  match get {
    :campaigns => Reply.campaigns(lobby.list_reply(state, viewer))
    :campaign(id) => :campaign(lobby.campaign_reply(state, viewer, id))
    :map(id) => :map(lobby.map_reply(state, viewer, id))
    :picture(id) => :picture(play.picture_reply(state, viewer, id))
    :report(id, day) => :report(play.report_reply(state, viewer, id, day))
    :orders(id, day) => :orders(play.orders_reply(state, viewer, id, day))
    :plan(id) => :plan(play.plan_reply(state, viewer, id))
  } catch refusal {
    :refused(refusal)
  }
}

// A row to store, or with none to remove. Another player's reports aren't here, since a proof can't
// tell that a walk finds the same rows in a table that has changed.
pub type Secret =
  | board(id: Text, row: Private<Board>?)
  | orders(key: PlayerDay, row: Private<DayOrders>?)
  | marches(key: PlayerKey, row: Private<List<Order>>?)
  | standing_orders(key: PlayerKey, row: Private<List<StandingOrder>>?)
  | lapsed(key: PlayerKey, row: Private<List<TownId>>?)

// Leaves the state alone if the row is that member's own.
fn change_unseen(edit state: State, member_id: Str, secret: Secret) {
  match secret {
    :board(id, some(row)) => state.boards.put(id, row)
    :board(id, none) => state.boards.remove(id)
    :orders(key, _) if key.1 == member_id => {}
    :orders(key, some(row)) => state.orders.put(key, row)
    :orders(key, none) => state.orders.remove(key)
    :marches(key, _) if key.1 == member_id => {}
    :marches(key, some(row)) => state.marches.put(key, row)
    :marches(key, none) => state.marches.remove(key)
    :standing_orders(key, _) if key.1 == member_id => {}
    :standing_orders(key, some(row)) => state.standing_orders.put(key, row)
    :standing_orders(key, none) => state.standing_orders.remove(key)
    :lapsed(key, _) if key.1 == member_id => {}
    :lapsed(key, some(row)) => state.lapsed.put(key, row)
    :lapsed(key, none) => state.lapsed.remove(key)
  }
}

// `fails nothing` makes sure that refusals are compared too.
pub fn secret_changes_no_reply(
  edit state: State,
  viewer: Viewer,
  get: Get,
  secret: Secret,
) -> ProofOnly<Bool> fails nothing {
  claim result

  before = reply_to(state, viewer, get)
  change_unseen(edit state, viewer.member_id(), secret)
  after = reply_to(state, viewer, get)
  proof_only(identical(before, after))
}

pub fn secret_changes_no_answer_to_orders(
  edit state: State,
  tx: Tx,
  sending: Sending,
  secret: Secret,
) -> ProofOnly<Bool> fails nothing {
  claim result

  var unchanged = copy state

  // allow(lost-edit): only the answer is wanted.
  before = submission.send(edit unchanged, tx, sending)
  change_unseen(edit state, tx.user_id, secret)
  after = submission.send(edit state, tx, sending)
  proof_only(identical(before, after))
}
