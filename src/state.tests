// These tests break each rule in `State.rules` on purpose. The routes never do, so nothing else
// would notice if a rule were weakened or removed.
import ./calendar { Calendar }
import ./campaign { Ending, Player }
import ./day { Day }

// Returns whether the rules let `user_id` make this edit to `before`.
fn is_allowed(before: State, user_id: Str, now: Moment, make_edit: fn(edit State)) -> Bool {
  var after = copy before, tx = saved_state.fake_tx(user_id, now)
  make_edit(edit after)
  saved_state.run_rules(before, after, edit tx)
  tx.broken_rule is none
}

fn player(name: Str) -> Player { Player { member_id: name, name } }

fn anns_campaign(invitation: Str) -> Campaign {
  calendar = Calendar { day_count: 9, day_seconds: 60, anchor: Moment.epoch() }
  Campaign("War", 1, 2, calendar, invitation, player("ann"))
}

// Ann and Bo's campaign "c", whose first deadline is a minute after the epoch.
fn under_way() -> State {
  var state = State {}
  state.campaigns.insert("c", anns_campaign("code"))
  referee.admit(edit state, "c", player("bo"), Moment.epoch())
  state
}

const deadline = Moment.epoch() + 60s

fn set_phase(edit state: State, phase: Phase) {
  campaign = state.campaigns.get("c") else panic("there's no campaign")
  state.campaigns.put("c", Campaign { ..campaign, phase })
}

fn open_for(day: Int) -> Phase { :marching(Turn { day, deadline: deadline + 60s }) }

fn ended_on(last_day: Int) -> Phase { :over(Ending { last_day, standings: [] }) }

// Returns whether the referee may make this edit in the change that ends day 1.
fn is_allowed_with_day(make_edit: fn(edit State)) -> Bool {
  is_allowed(under_way(), "", deadline, state => {
    set_phase(edit state, open_for(2))
    make_edit(edit state)
  })
}

fn open_campaigns(edit state: State, count: Int) {
  for number in 0..count { state.campaigns.put("{number}", anns_campaign("{number}")) }
}

test "days are played one at a time, each at its deadline" {
  for next in [open_for(2), ended_on(1)] {
    expect is_allowed(under_way(), "", deadline, state => set_phase(edit state, next))
    expect not is_allowed(under_way(), "", deadline - 1ms, state => set_phase(edit state, next))
  }

  for next in [
    open_for(0),
    open_for(1),
    open_for(3),
    ended_on(2),
    :gathering,
    :marching(Turn { day: 2, deadline }),
  ] {
    expect not is_allowed(under_way(), "", deadline, state => set_phase(edit state, next))
  }
}

test "a campaign begins on day 1, and stays over" {
  var gathering = State {}, over = under_way()
  gathering.campaigns.put("c", anns_campaign("code"))
  set_phase(edit over, ended_on(1))
  expect is_allowed(gathering, "bo", deadline, state => set_phase(edit state, open_for(1)))
  expect not is_allowed(gathering, "bo", deadline, state => set_phase(edit state, open_for(2)))
  expect not is_allowed(over, "", deadline, state => set_phase(edit state, open_for(2)))
  begun = Campaign { ..anns_campaign("code"), phase: open_for(1) }
  expect not is_allowed(State {}, "ann", deadline, state => state.campaigns.put("c", begun))
}

fn set_seats(edit state: State, names: [Text]) {
  campaign = state.campaigns.get("c") else panic("there's no campaign")
  seats = names.map(name => if name == "" { none } else { some(player(name)) })
  state.campaigns.put("c", Campaign { ..campaign, seats })
}

fn may_set_seats(before: State, user_id: Str, names: [Text]) -> Bool {
  is_allowed(before, user_id, Moment.epoch(), state => set_seats(edit state, names))
}

test "a player takes or gives up only their own seat" {
  var gathering = State {}, deserted = under_way()
  gathering.campaigns.put("c", anns_campaign("code"))
  set_seats(edit deserted, ["ann", ""])
  user_id = each("ann", "bo", "cy", "")
  expect may_set_seats(gathering, user_id, ["ann", "bo"]) == (user_id == "bo")
  expect may_set_seats(under_way(), user_id, ["ann", ""]) == (user_id == "bo")
  expect not may_set_seats(under_way(), user_id, each(["ann", "cy"], ["bo", "ann"]))
  expect not may_set_seats(under_way(), user_id, ["ann"])
  expect not may_set_seats(deserted, user_id, ["ann", "bo"])
  expect is_allowed(State {}, user_id, Moment.epoch(), state => open_campaigns(edit state, 1))
    == (user_id == "ann")
}

fn may_remove(before: State, user_id: Str) -> Bool {
  is_allowed(before, user_id, Moment.epoch(), state => state.campaigns.remove("c"))
}

test "a campaign is deleted only by its last player, or by its host before it begins" {
  var gathering = State {}, deserted = under_way()
  gathering.campaigns.put("c", anns_campaign("code"))
  set_seats(edit gathering, ["ann", "bo", ""])
  set_seats(edit deserted, ["", "bo"])
  user_id = each("ann", "bo", "")
  expect may_remove(gathering, user_id) == (user_id == "ann")
  expect may_remove(deserted, user_id) == (user_id == "bo")
  expect not may_remove(under_way(), user_id)
}

test "a campaign keeps its map and its calendar" {
  var campaign = under_way().campaigns.get("c") else panic("there's no campaign")
  if each(true, false) {
    campaign.atlas.towns[0].grain += 1
  } else {
    campaign.calendar.day_count += 1
  }

  expect not is_allowed(
    under_way(),
    "ann",
    Moment.epoch(),
    state => state.campaigns.put("c", campaign),
  )
}

test "a member is in at most 50 campaigns" {
  expect is_allowed(State {}, "ann", Moment.epoch(), state => open_campaigns(edit state, 50))
  expect not is_allowed(State {}, "ann", Moment.epoch(), state => open_campaigns(edit state, 51))
}

test "nobody moves before the deadline" {
  moved = Private("c", Board { posts: [] })
  expect is_allowed_with_day(state => state.boards.put("c", moved))
  expect not is_allowed(under_way(), "", deadline - 1ms, state => state.boards.put("c", moved))
}

test "a board stays as it is from one night to the next dawn" {
  moved = Private("c", Board { posts: [] })
  expect not is_allowed(under_way(), "", deadline, state => state.boards.put("c", moved))
  expect not is_allowed(under_way(), "", deadline, state => state.boards.remove("c"))
}

fn order_nothing(edit state: State, member_id: Str, day: Int, owner: Str) {
  state.orders.put(("c", member_id, day), Private(owner, DayOrders {}))
}

test "a player can change only their own orders" {
  now = Moment.epoch()
  expect is_allowed(under_way(), "ann", now, state => order_nothing(edit state, "ann", 1, "ann"))
  expect not is_allowed(under_way(), "bo", now, state => order_nothing(edit state, "ann", 1, "ann"))
  expect not is_allowed(under_way(), "ann", now, state => order_nothing(edit state, "ann", 1, "bo"))
}

test "orders are sent before their day's deadline" {
  (now, day) = each((deadline - 1ms, 1), (deadline, 1), (deadline - 1ms, 2))
  expect is_allowed(under_way(), "ann", now, state => order_nothing(edit state, "ann", day, "ann"))
    == (now < deadline and day == 1)
}

fn news_for(owner: Str) -> Private<Report> {
  atlas = anns_campaign("").atlas
  Private(owner, report.write(atlas, Day.before_play(Board.opening(atlas)), 0, :blue))
}

test "a report is written once, for its own player, and only they remove it" {
  expect is_allowed_with_day(state => state.reports.put(("c", "ann", 1), news_for("ann")))
  expect not is_allowed_with_day(state => state.reports.put(("c", "ann", 0), news_for("ann")))
  expect not is_allowed_with_day(state => state.reports.put(("c", "bo", 1), news_for("ann")))
  user_id = each("ann", "bo", "")
  expect is_allowed(under_way(), user_id, deadline, state => state.reports.remove(("c", "ann", 0)))
    == (user_id == "ann")
}

test "a report comes with its day, to a player with a seat" {
  expect not is_allowed(
    under_way(),
    "",
    deadline,
    state => state.reports.put(("c", "ann", 1), news_for("ann")),
  )
  expect not is_allowed_with_day(state => state.reports.put(("c", "ann", 2), news_for("ann")))
  expect not is_allowed_with_day(state => state.reports.put(("c", "cy", 1), news_for("cy")))
}

fn camp(edit state: State, member_id: Str, owner: Str) {
  state.marches.put(("c", member_id), Private(owner, List<Order>()))
}

test "a seated player's marches move on only with the day, and only they remove them" {
  expect is_allowed_with_day(state => camp(edit state, "ann", "ann"))
  expect not is_allowed_with_day(state => camp(edit state, "ann", "bo"))
  expect not is_allowed_with_day(state => camp(edit state, "cy", "cy"))
  user_id = each("ann", "bo", "")
  expect not is_allowed(under_way(), user_id, deadline, state => camp(edit state, "ann", "ann"))
  var camped = under_way()
  camp(edit camped, "ann", "ann")
  expect is_allowed(camped, user_id, deadline, state => state.marches.remove(("c", "ann")))
    == (user_id == "ann")
}

fn stand(edit state: State, member_id: Str, owner: Str) {
  state.standing_orders.put(("c", member_id), Private(owner, List<StandingOrder>()))
}

test "a player sets only their own standing orders, and only before the deadline" {
  (user_id, owner, now) = (each("ann", "bo", ""), each("ann", "bo"), each(deadline - 1ms, deadline))
  expect is_allowed(under_way(), user_id, now, state => stand(edit state, "ann", owner))
    == (user_id == "ann" and owner == "ann" and now < deadline)
}

test "the end of a day may change a seated player's standing orders, but not remove them" {
  expect is_allowed_with_day(state => stand(edit state, "ann", "ann"))
  expect not is_allowed_with_day(state => stand(edit state, "ann", "bo"))
  expect not is_allowed_with_day(state => stand(edit state, "cy", "cy"))
  var standing = under_way(), gathering = State {}
  stand(edit standing, "ann", "ann")
  expect not is_allowed(standing, "", deadline, state => {
    set_phase(edit state, open_for(2))
    state.standing_orders.remove(("c", "ann"))
  })

  gathering.campaigns.put("c", anns_campaign("code"))
  expect not is_allowed(gathering, "bo", deadline, state => {
    set_phase(edit state, open_for(1))
    stand(edit state, "ann", "ann")
  })
}

fn note_lapse(edit state: State, member_id: Str, owner: Str) {
  state.lapsed.put(("c", member_id), Private(owner, List<TownId>()))
}

test "a seated player's lapsed towns change only with the day, and only they remove them" {
  expect is_allowed_with_day(state => note_lapse(edit state, "ann", "ann"))
  expect not is_allowed_with_day(state => note_lapse(edit state, "ann", "bo"))
  expect not is_allowed_with_day(state => note_lapse(edit state, "cy", "cy"))
  (user_id, now) = (each("ann", "bo", ""), each(deadline - 1ms, deadline))
  expect not is_allowed(under_way(), user_id, now, state => note_lapse(edit state, "ann", "ann"))
  var noted = under_way()
  note_lapse(edit noted, "ann", "ann")
  expect is_allowed(noted, user_id, now, state => state.lapsed.remove(("c", "ann")))
    == (user_id == "ann")
}

test "lapsed towns can't be stored as a campaign begins" {
  var gathering = State {}
  gathering.campaigns.put("c", anns_campaign("code"))
  expect not is_allowed(gathering, "bo", deadline, state => {
    set_phase(edit state, open_for(1))
    note_lapse(edit state, "ann", "ann")
  })
}

test "nothing is kept of a removed member, or of a campaign that everyone has left" {
  var state = under_way(), tx = saved_state.fake_tx("ann", Moment.epoch())
  order_nothing(edit state, "ann", 1, "ann")
  camp(edit state, "ann", "ann")
  stand(edit state, "ann", "ann")
  note_lapse(edit state, "ann", "ann")
  state.remove_member(edit tx, "ann")
  expect state.lapsed.size() == 0
  expect state.orders.size() + state.marches.size() + state.standing_orders.size() == 0
  expect state.reports.all().keys() == [("c", "bo", 0)]
  expect state.campaigns.get("c")?.seats == [none, player("bo")]
  state.unseat("c", "bo")
  expect state.campaigns.size() + state.boards.size() + state.reports.size() == 0
}
