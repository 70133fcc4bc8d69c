fn duel(day_count: Int) -> Campaign {
  calendar = Calendar { day_count, day_seconds: 60, anchor: Moment.epoch() }
  var campaign = Campaign("War", 1, 2, calendar, "code", Player { member_id: "a", name: "Ann" })
  campaign.admit(Player { member_id: "b", name: "Bo" }, Moment.epoch())
  campaign
}

test "orders close at the deadline, even if the day hasn't been played" {
  expect duel(2).takes_orders(1, Moment.epoch() + 59_999ms)
  expect not duel(2).takes_orders(1, Moment.epoch() + 60s)
}

test "a campaign lasts for as many days as its host chose" {
  var campaign = duel(2)
  board = Board.opening(campaign.atlas)
  campaign.end_day(1, board, Moment.epoch() + 60s)
  expect campaign.phase == :marching(Turn { day: 2, deadline: Moment.epoch() + 120s })
  campaign.end_day(2, board, Moment.epoch() + 120s)
  expect campaign.phase is :over(Ending { last_day: 2, .. })
}
