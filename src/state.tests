// These tests break each rule in `State.rules` on purpose. The routes never do, so nothing else
// would notice if a rule were weakened or removed.
import ./calendar { Calendar }
import ./campaign { Player }
import ./referee

// Returns whether the rules let `user_id` make this edit to `before`.
fn is_allowed(before: State, user_id: Str, now: Moment, make_edit: fn(edit State)) -> Bool {
  var after = copy before, tx = saved_state.fake_tx(user_id, now)
  make_edit(edit after)
  saved_state.run_rules(before, after, edit tx)
  tx.broken_rule is none
}

fn player(name: Str) -> Player { Player { member_id: name, name } }

fn anns_campaign(invitation: Str) -> Campaign {
  calendar = Calendar { day_count: 9, day_seconds: 60, anchor: Moment.epoch() }
  Campaign("War", 1, 2, calendar, invitation, player("ann"))
}

fn open_campaigns(edit state: State, count: Int) {
  for number in 0..count { state.campaigns.put("{number}", anns_campaign("{number}")) }
}

test "a member is in at most 50 campaigns" {
  expect is_allowed(State {}, "ann", Moment.epoch(), state => open_campaigns(edit state, 50))
  expect not is_allowed(State {}, "ann", Moment.epoch(), state => open_campaigns(edit state, 51))
}

// Ann and Bo's campaign "c", whose first deadline is a minute after the epoch.
fn under_way() -> State {
  var state = State {}, campaign = anns_campaign("code")
  campaign.admit(player("bo"), Moment.epoch())
  referee.begin(edit state, "c", campaign)
  state.campaigns.insert("c", campaign)
  state
}

const deadline = Moment.epoch() + 60s

fn order_nothing(edit state: State, member_id: Str, day: Int, owner: Str) {
  state.orders.put(("c", member_id, day), Private(owner, List<Order>()))
}

test "a player can change only their own orders" {
  now = Moment.epoch()
  expect is_allowed(under_way(), "ann", now, state => order_nothing(edit state, "ann", 1, "ann"))
  expect not is_allowed(under_way(), "bo", now, state => order_nothing(edit state, "ann", 1, "ann"))
  expect not is_allowed(under_way(), "ann", now, state => order_nothing(edit state, "ann", 1, "bo"))
}

test "orders are sent before their day's deadline" {
  (now, day) = each((deadline - 1ms, 1), (deadline, 1), (deadline - 1ms, 2))
  expect is_allowed(under_way(), "ann", now, state => order_nothing(edit state, "ann", day, "ann"))
    == (now < deadline and day == 1)
}

test "nobody moves before the deadline" {
  moved = Private("c", Board { posts: [] })
  expect is_allowed(under_way(), "", deadline, state => state.boards.put("c", moved))
  expect not is_allowed(under_way(), "", deadline - 1ms, state => state.boards.put("c", moved))
}

test "a report is written once, for its own player" {
  atlas = anns_campaign("").atlas
  news = Private("ann", report.opening(atlas, Board.opening(atlas), :blue))
  expect is_allowed(under_way(), "", deadline, state => state.reports.put(("c", "ann", 1), news))
  expect not is_allowed(
    under_way(),
    "",
    deadline,
    state => state.reports.put(("c", "ann", 0), news),
  )
  expect not is_allowed(under_way(), "", deadline, state => state.reports.put(("c", "bo", 1), news))
}

test "nothing is kept of a removed member, or of a campaign that everyone has left" {
  var state = under_way(), tx = saved_state.fake_tx("ann", Moment.epoch())
  order_nothing(edit state, "ann", 1, "ann")
  state.remove_member(edit tx, "ann")
  expect state.orders.size() == 0
  expect state.reports.all().keys() == [("c", "bo", 0)]
  expect state.campaigns.get("c")?.seats == [none, player("bo")]
  state.unseat("c", "bo")
  expect state.campaigns.size() + state.boards.size() + state.reports.size() == 0
}
