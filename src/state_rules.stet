// The rules that every change has to keep, table by table. Each is checked as the server runs, and
// its `proved require` also has it proved of every route and job.
part of state

fn check_campaigns(before: State, after: State, edit tx: Tx) {
  in_turn = after.campaigns.all_changes(before.campaigns, (_, was, now) => match (was, now) {
    (some(earlier), some(later)) => may_follow(earlier.phase, later.phase, tx.now)
    (none, some(opened)) => opened.phase is :gathering
    (_, none) => true
  })

  kept_in_turn = tx.keeps_rule("days are played one at a time, each at its deadline", in_turn)
  proved require kept_in_turn

  own_seats = after.campaigns.all_changes(before.campaigns, (_, was, now) => match (was, now) {
    (some(earlier), some(later)) => may_reseat(earlier, later, tx.user_id)
    (none, some(opened)) => opened.seats.all(seat => is_empty_or_own(seat, tx.user_id))
    (some(earlier), none) => may_delete(earlier, tx.user_id)
    (none, none) => true
  })

  kept_own_seats = tx.keeps_rule("a player takes or gives up only their own seat", own_seats)
  proved require kept_own_seats

  same_terms = after.campaigns.all_changes(before.campaigns, (_, was, now) => {
    was is none or now is none or (was?.atlas == now?.atlas and was?.calendar == now?.calendar)
  })

  kept_same_terms = tx.keeps_rule("a campaign keeps its map and its calendar", same_terms)
  proved require kept_same_terms
}

// A campaign begins on day 1, and leaves a day only at its deadline, for the next day or the end.
fn may_follow(was: Phase, next: Phase, now: Moment) -> Bool {
  was == next or match (was, next) {
    (:gathering, :marching(first)) => first.day == 1 and first.deadline > now
    (:marching(turn), :marching(later)) =>
      now >= turn.deadline and later.day - 1 == turn.day and later.deadline > now
    (:marching(turn), :over(ending)) => now >= turn.deadline and ending.last_day == turn.day
    else => false
  }
}

// A member may give up their own seat, or take an empty one before the campaign begins.
fn may_reseat(was: Campaign, next: Campaign, member_id: Str) -> Bool {
  next.seats.size == was.seats.size and every i, seat in was.seats {
    next.seats[i] == seat
      or (is_empty_or_own(seat, member_id)
        and is_empty_or_own(next.seats[i], member_id)
        and (next.seats[i] is none or was.phase is :gathering))
  }
}

// A campaign goes with its last player, or with its host before it begins.
fn may_delete(campaign: Campaign, member_id: Str) -> Bool {
  if campaign.phase is :gathering and campaign.seats.first() is some(host) {
    is_empty_or_own(host, member_id)
  } else {
    campaign.seats.all(seat => is_empty_or_own(seat, member_id))
  }
}

fn is_empty_or_own(seat: Player?, member_id: Str) -> Bool {
  seat is none or seat?.member_id == member_id
}

fn check_boards(before: State, after: State, edit tx: Tx) {
  on_time = after.boards.all_changes(before.boards, (id, was, now) => {
    was is none or now is none or (before.turn(id) is some(turn) and tx.now >= turn.deadline)
  })

  kept_on_time = tx.keeps_rule("nobody moves before the deadline", on_time)
  proved require kept_on_time

  with_day = after.boards.all_changes(before.boards, (id, _, now) => {
    if now is none {
      not after.campaigns.has(id)
    } else {
      day_played(before, after, id) is not none
    }
  })

  kept_with_day = tx.keeps_rule("a board stays as it is from one night to the next dawn", with_day)
  proved require kept_with_day
}

fn check_orders(before: State, after: State, edit tx: Tx) {
  own = after.orders.all_changes(before.orders, ((_, member_id, _), _, now) => {
    may_change(now, member_id, tx.user_id, may_store: member_id == tx.user_id)
  })

  kept_own = tx.keeps_rule("a player can change only their own orders", own)
  proved require kept_own

  in_time = after.orders.all_changes(before.orders, ((id, _, day), _, now) => {
    now is none or (before.turn(id) is some(turn) and turn.day == day and tx.now < turn.deadline)
  })

  kept_in_time = tx.keeps_rule("orders are sent before their day's deadline", in_time)
  proved require kept_in_time
}

fn check_reports(before: State, after: State, edit tx: Tx) {
  once = after.reports.all_changes(before.reports, ((_, member_id, _), was, now) => {
    may_change(now, member_id, tx.user_id, may_store: was is none)
  })

  kept_once =
    tx.keeps_rule("a report is written once, for its own player, and only they remove it", once)
  proved require kept_once

  with_day = after.reports.all_changes(before.reports, ((id, member_id, day), _, now) => {
    now is none or (day_played(before, after, id) == day and after.is_seated(id, member_id))
  })

  kept_with_day = tx.keeps_rule("a report comes with its day, to a player with a seat", with_day)
  proved require kept_with_day
}

// This is looser than the rule for lapsed towns, as it also lets marches be stored with day 0.
// Nothing stores any then. The rule is just older than `ends_day_for`, which was written for
// standing orders, so that whoever takes the last seat can't change another player's.
fn check_marches(before: State, after: State, edit tx: Tx) {
  with_day = after.marches.all_changes(before.marches, ((id, member_id), _, now) => {
    may_change(now, member_id, tx.user_id, may_store: plays_day_for(before, after, id, member_id))
  })

  kept_with_day = tx.keeps_rule(
    "a seated player's marches move on only with the day, and only they remove them",
    with_day,
  )
  proved require kept_with_day
}

// `days_are_played_truly` says just what the end of a day does to standing orders.
fn check_standing_orders(before: State, after: State, edit tx: Tx) {
  own = after.standing_orders.all_changes(before.standing_orders, ((id, member_id), _, now) => {
    may_store = member_id == tx.user_id or ends_day_for(before, after, id, member_id)
    may_change(now, member_id, tx.user_id, may_store)
  })

  kept_own = tx.keeps_rule("only their player, or the end of a day, changes standing orders", own)
  proved require kept_own

  in_time = after.standing_orders.all_changes(before.standing_orders, ((id, member_id), _, now) => {
    now is none
      or (before.turn(id) is some(turn) and tx.now < turn.deadline)
      or ends_day_for(before, after, id, member_id)
  })

  kept_in_time = tx.keeps_rule("standing orders are set before the deadline", in_time)
  proved require kept_in_time
}

fn check_lapsed(before: State, after: State, edit tx: Tx) {
  with_day = after.lapsed.all_changes(before.lapsed, ((id, member_id), _, now) => {
    may_change(now, member_id, tx.user_id, may_store: ends_day_for(before, after, id, member_id))
  })

  kept_with_day = tx.keeps_rule(
    "a seated player's lapsed towns change only with the day, and only they remove them",
    with_day,
  )
  proved require kept_with_day
}

// The rule for any row that's kept under a player's id. Only they remove it, and it's stored only
// as their own, and when its table allows. `now` is none if the row has been removed.
fn may_change<T>(now: Private<T>?, member_id: Str, user_id: Str, may_store: Bool) -> Bool {
  if now is some(row) { row.owner == member_id and may_store } else { member_id == user_id }
}

// The day that a change plays in a campaign, if any. Beginning it counts as playing day 0.
fn day_played(before: State, after: State, campaign_id: Str) -> Int? {
  was = (try before.campaigns.get(campaign_id)).phase
  if was == (try after.campaigns.get(campaign_id)).phase { return none }
  if was is :marching(turn) { turn.day } else { 0 }
}

// The change plays one of the campaign's days, even day 0, and the member has a seat afterward.
fn plays_day_for(before: State, after: State, campaign_id: Str, member_id: Str) -> Bool {
  day_played(before, after, campaign_id) is not none and after.is_seated(campaign_id, member_id)
}

// The same, but only for a day that was open for orders.
fn ends_day_for(before: State, after: State, campaign_id: Str, member_id: Str) -> Bool {
  before.turn(campaign_id) is not none and plays_day_for(before, after, campaign_id, member_id)
}

fn State.turn(self, campaign_id: Str) -> Turn? {
  campaign = try @campaigns.get(campaign_id)
  if campaign.phase is :marching(turn) { turn } else { none }
}

fn State.is_seated(self, campaign_id: Str, member_id: Str) -> Bool {
  @campaigns.get(campaign_id) is some(campaign)
    and campaign.seats.any(seat => seat is some(player) and player.member_id == member_id)
}
