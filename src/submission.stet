// Proves that it makes no difference who sends their orders first. Nothing calls this code.
import error
import server/saved_state { Tx }
import ./atlas { Atlas }
import ./board { Board }
import ./day
import ./dispatch { Dispatch, StandingDispatch }
import ./march
import ./orders { Order }
import ./play
import ./side { Side }
import ./state { State }

pub type Body = orders(Dispatch) | standing_orders(StandingDispatch)

// One request to send orders of either kind.
pub data Sending { campaign_id: Text, day: Int, body: Body }

pub type Answer = accepted(Body) | refused(error.Error)

pub fn send(edit state: State, tx: Tx, sending: Sending) -> Answer {
  accepted = match sending.body {
    :orders(sent) =>
      Body.orders(play.accept_orders(edit state, tx, sending.campaign_id, sending.day, sent))
    :standing_orders(sent) => :standing_orders(
      play.accept_standing_orders(edit state, tx, sending.campaign_id, sending.day, sent)
    )
  } catch refusal {
    return :refused(refusal)
  }

  :accepted(accepted)
}

fn send_in_turn(
  take state: State,
  first_tx: Tx,
  first: Sending,
  second_tx: Tx,
  second: Sending,
) -> (Answer, Answer, State) {
  first_answer = send(edit state, first_tx, first)
  second_answer = send(edit state, second_tx, second)
  (first_answer, second_answer, state)
}

// If two players' requests change places, each gets the same answer, and the same rows are stored.
pub fn either_may_send_first(
  state: State,
  ann: Tx,
  anns: Sending,
  bo: Tx,
  bos: Sending,
) -> ProofOnly<Bool> fails nothing {
  claim result

  if ann.user_id == bo.user_id { return proof_only(true) }
  (ann_first, bo_second, one) = send_in_turn(copy state, ann, anns, bo, bos)
  (bo_first, ann_second, other) = send_in_turn(copy state, bo, bos, ann, anns)
  proof_only(
    identical(ann_first, ann_second)
      and identical(bo_first, bo_second)
      and one.orders.contents() == other.orders.contents()
      and one.standing_orders.contents() == other.standing_orders.contents()
      and identical(one, State {
        ..other,
        orders: one.orders,
        standing_orders: one.standing_orders,
      }),
  )
}

// Two Maps are equal if each side has the same orders in both, whichever was put in first.
pub fn same_orders_give_the_same_day(
  atlas: Atlas,
  dawn: Board,
  orders: Map<Side, List<Order>>,
  reordered: Map<Side, List<Order>>,
) -> Bool {
  claim result

  if orders != reordered { return true }
  one = day.resolve(atlas, dawn, orders)
  other = day.resolve(atlas, dawn, reordered)
  prove march.orders_by_town(dawn, orders) == march.orders_by_town(dawn, reordered)
  one == other
}
