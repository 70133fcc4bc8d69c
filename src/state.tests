// These tests break each rule in `State.rules` on purpose. The routes never do, so nothing else
// would notice if a rule were weakened or removed.
import ./calendar { Calendar }
import ./campaign { Player }

// Returns whether the rules let `user_id` make this edit to `before`.
fn is_allowed(before: State, user_id: Str, now: Moment, make_edit: fn(edit State)) -> Bool {
  var after = copy before, tx = saved_state.fake_tx(user_id, now)
  make_edit(edit after)
  saved_state.run_rules(before, after, edit tx)
  tx.broken_rule is none
}

fn player(name: Str) -> Player { Player { member_id: name, name } }

fn anns_campaign(invitation: Str) -> Campaign {
  calendar = Calendar { day_count: 9, day_seconds: 60, anchor: Moment.epoch() }
  Campaign("War", 1, 2, calendar, invitation, player("ann"))
}

fn open_campaigns(edit state: State, count: Int) {
  for number in 0..count { state.campaigns.put("{number}", anns_campaign("{number}")) }
}

test "a member is in at most 50 campaigns" {
  expect is_allowed(State {}, "ann", Moment.epoch(), state => open_campaigns(edit state, 50))
  expect not is_allowed(State {}, "ann", Moment.epoch(), state => open_campaigns(edit state, 51))
}
