// The stored data, and the rules that it follows. Rows are kept in memory, and each change is
// synced to a log on disk before its response is sent.
import server/private_rows { Private }
import server/saved_state { Tx }
import server/store
import ./atlas { TownId }
import ./board { Board }
import ./campaign { Campaign, Phase, Player, Turn }
import ./orders { DayOrders, Order, StandingOrder }
import ./referee
import ./report { Report }

pub data CampaignIndexes {
  member: store.Index<Text>,
  invitation: store.Index<Text>,
  deadline: store.Due,
}

pub CampaignIndexes is store.Indexes<Text, Campaign> {
  fn add_keys(edit self, _id: Text, campaign: Campaign) {
    match campaign.phase {
      :gathering => @invitation.add_unique(campaign.invitation)
      :marching(turn) => @deadline.add(turn.deadline)
      :over(_) => {}
    }

    for seat in campaign.seats {
      if seat is some(player) { @member.add(player.member_id) }
    }
  }
}

// A campaign's id and a member's id.
pub type PlayerKey = (Text, Text)

// A campaign's id, a member's id and a day.
pub type PlayerDay = (Text, Text, Int)

pub type State {
  pub campaigns: store.Table<Text, Campaign, store.InMemory, CampaignIndexes> = store.Table(),
  // A board's owner is its campaign, so no member can read it.
  pub boards: store.Table<Text, Private<Board>> = store.Table(),
  pub orders: store.Table<PlayerDay, Private<DayOrders>> = store.Table(),
  pub reports: store.Table<PlayerDay, Private<Report>> = store.Table(),
  // What's left of each long march at dawn on the open day, in the order of the last day's plan.
  pub marches: store.Table<PlayerKey, Private<List<Order>>> = store.Table(),
  pub standing_orders: store.Table<PlayerKey, Private<List<StandingOrder>>> = store.Table(),
  // The towns whose standing orders were dropped at the last deadline.
  pub lapsed: store.Table<PlayerKey, Private<List<TownId>>> = store.Table(),
}

pub State is store.Tables

pub const database = saved_state.Database<State>.new()

fn State.turn(self, campaign_id: Str) -> Turn? {
  campaign = try @campaigns.get(campaign_id)
  if campaign.phase is :marching(turn) { turn } else { none }
}

fn State.is_seated(self, campaign_id: Str, member_id: Str) -> Bool {
  @campaigns.get(campaign_id) is some(campaign)
    and campaign.seats.any(seat => seat is some(player) and player.member_id == member_id)
}

// A campaign begins on day 1, and leaves a day only at its deadline, for the next day or the end.
fn may_follow(was: Phase, next: Phase, now: Moment) -> Bool {
  was == next or match (was, next) {
    (:gathering, :marching(first)) => first.day == 1 and first.deadline > now
    (:marching(turn), :marching(later)) =>
      now >= turn.deadline and later.day - 1 == turn.day and later.deadline > now
    (:marching(turn), :over(ending)) => now >= turn.deadline and ending.last_day == turn.day
    else => false
  }
}

fn is_empty_or_own(seat: Player?, member_id: Str) -> Bool {
  seat is none or seat?.member_id == member_id
}

// A member may give up their own seat, or take an empty one before the campaign begins.
fn may_reseat(was: Campaign, next: Campaign, member_id: Str) -> Bool {
  next.seats.size == was.seats.size and every i, seat in was.seats {
    next.seats[i] == seat
      or (is_empty_or_own(seat, member_id)
        and is_empty_or_own(next.seats[i], member_id)
        and (next.seats[i] is none or was.phase is :gathering))
  }
}

// A campaign goes with its last player, or with its host before it begins.
fn may_delete(campaign: Campaign, member_id: Str) -> Bool {
  if campaign.phase is :gathering and campaign.seats.first() is some(host) {
    is_empty_or_own(host, member_id)
  } else {
    campaign.seats.all(seat => is_empty_or_own(seat, member_id))
  }
}

// The day that a change plays in a campaign, if any. Beginning it counts as playing day 0.
fn day_played(before: State, after: State, campaign_id: Str) -> Int? {
  was = (try before.campaigns.get(campaign_id)).phase
  if was == (try after.campaigns.get(campaign_id)).phase { return none }
  if was is :marching(turn) { turn.day } else { 0 }
}

// The change ends one of the campaign's days, and the member still has a seat.
fn ends_day_for(before: State, after: State, campaign_id: Str, member_id: Str) -> Bool {
  before.turn(campaign_id) is not none
    and day_played(before, after, campaign_id) is not none
    and after.is_seated(campaign_id, member_id)
}

// Takes a member out of a campaign, if they're in it, and deletes what was kept for them.
pub fn State.unseat(edit self, campaign_id: Str, member_id: Str) {
  claim has_only_left(old self, self, member_id)

  // A new table won't compile until it's listed here.
  State {
    campaigns: _,
    boards: _,
    orders: _,
    reports: _,
    marches: _,
    standing_orders: _,
    lapsed: _,
  } = self

  var campaign = @campaigns.get(campaign_id) else return
  side = campaign.side_of(member_id) else return
  _ = @orders.remove_range(:under((campaign_id, member_id)))
  _ = @reports.remove_range(:under((campaign_id, member_id)))
  @marches.remove((campaign_id, member_id))
  @standing_orders.remove((campaign_id, member_id))
  @lapsed.remove((campaign_id, member_id))
  if campaign.vacate(side) {
    @campaigns.put(campaign_id, campaign)
  } else {
    @campaigns.remove(campaign_id)
    @boards.remove(campaign_id)
  }
}

// Takes the member whom the change is for out of all their campaigns.
pub fn State.remove_member(edit self, edit tx: Tx, _member_id: Str) {
  claim has_only_left(old self, self, tx.user_id)

  for id in @campaigns.all_with_key(it => it.member, tx.user_id).keys() { @unseat(id, tx.user_id) }
}

// Nobody else's rows or seats are touched, and a campaign goes on as it was, or else is deleted
// with its board.
spec fn has_only_left(before: State, after: State, member_id: Str) -> Bool {
  (every key: PlayerDay {
    after.orders.row(key) == before.orders.row(key)
      or (after.orders.row(key) is none and key.1 == member_id)
  })
    and (every key: PlayerDay {
      after.reports.row(key) == before.reports.row(key)
        or (after.reports.row(key) is none and key.1 == member_id)
    })
    and (every key: PlayerKey {
      after.marches.row(key) == before.marches.row(key)
        or (after.marches.row(key) is none and key.1 == member_id)
    })
    and (every key: PlayerKey {
      after.standing_orders.row(key) == before.standing_orders.row(key)
        or (after.standing_orders.row(key) is none and key.1 == member_id)
    })
    and (every key: PlayerKey {
      after.lapsed.row(key) == before.lapsed.row(key)
        or (after.lapsed.row(key) is none and key.1 == member_id)
    })
    and every id: Text {
      match after.campaigns.row(id) {
        some(now) => before.campaigns.row(id) is some(was)
          and now == Campaign { ..was, seats: now.seats }
          and now.seats.size == was.seats.size
          and (every i, seat in was.seats {
            now.seats[i] == seat or (now.seats[i] is none and is_empty_or_own(seat, member_id))
          })
          and after.boards.row(id) == before.boards.row(id)
        none => (after.boards.row(id) is none or after.boards.row(id) == before.boards.row(id))
          and if before.campaigns.row(id) is some(was) { may_delete(was, member_id) }
      }
    }
}

pub State is saved_state.Stored {
  keeps_members = true

  // This runs after every change, whichever route or job made it. If a rule is broken, nothing is
  // saved.
  fn rules(before: State, after: State, edit tx: Tx) {
    // A new table won't compile until it's listed here.
    State { campaigns, boards, orders, reports, marches, standing_orders, lapsed } = after

    own_orders = orders.all_changes(before.orders, ((_, member_id, _), _, now) => {
      member_id == tx.user_id and (now is none or now?.owner == member_id)
    })

    kept_own_orders = tx.keeps_rule("a player can change only their own orders", own_orders)
    proved require kept_own_orders

    sent_in_time = orders.all_changes(before.orders, ((id, _, day), _, now) => {
      now is none or (before.turn(id) is some(turn) and turn.day == day and tx.now < turn.deadline)
    })

    kept_sent_in_time = tx.keeps_rule("orders are sent before their day's deadline", sent_in_time)
    proved require kept_sent_in_time

    // `days_are_played_truly` says just what the end of a day does to standing orders.
    own_standing = standing_orders.all_changes(
      before.standing_orders,
      ((id, member_id), _, now) => {
        if now is none {
          member_id == tx.user_id
        } else {
          now?.owner == member_id
            and (member_id == tx.user_id or ends_day_for(before, after, id, member_id))
        }
      },
    )

    kept_own_standing =
      tx.keeps_rule("only their player, or the end of a day, changes standing orders", own_standing)
    proved require kept_own_standing

    set_in_time = standing_orders.all_changes(before.standing_orders, ((id, member_id), _, now) => {
      now is none
        or (before.turn(id) is some(turn) and tx.now < turn.deadline)
        or ends_day_for(before, after, id, member_id)
    })

    kept_set_in_time = tx.keeps_rule("standing orders are set before the deadline", set_in_time)
    proved require kept_set_in_time

    moves_on_time = boards.all_changes(before.boards, (id, was, now) => {
      was is none or now is none or (before.turn(id) is some(turn) and tx.now >= turn.deadline)
    })

    kept_moves_on_time = tx.keeps_rule("nobody moves before the deadline", moves_on_time)
    proved require kept_moves_on_time

    reports_stand = reports.all_changes(before.reports, ((_, member_id, _), was, now) => {
      if now is none { member_id == tx.user_id } else { was is none and now?.owner == member_id }
    })

    kept_reports_stand = tx.keeps_rule(
      "a report is written once, for its own player, and only they remove it",
      reports_stand,
    )
    proved require kept_reports_stand

    days_in_turn = campaigns.all_changes(before.campaigns, (_, was, now) => match (was, now) {
      (some(earlier), some(later)) => may_follow(earlier.phase, later.phase, tx.now)
      (none, some(opened)) => opened.phase is :gathering
      (_, none) => true
    })

    kept_days_in_turn =
      tx.keeps_rule("days are played one at a time, each at its deadline", days_in_turn)
    proved require kept_days_in_turn

    own_seats = campaigns.all_changes(before.campaigns, (_, was, now) => match (was, now) {
      (some(earlier), some(later)) => may_reseat(earlier, later, tx.user_id)
      (none, some(opened)) => opened.seats.all(seat => is_empty_or_own(seat, tx.user_id))
      (some(earlier), none) => may_delete(earlier, tx.user_id)
      (none, none) => true
    })

    kept_own_seats = tx.keeps_rule("a player takes or gives up only their own seat", own_seats)
    proved require kept_own_seats

    terms_stand = campaigns.all_changes(before.campaigns, (_, was, now) => {
      was is none or now is none or (was?.atlas == now?.atlas and was?.calendar == now?.calendar)
    })

    kept_terms_stand = tx.keeps_rule("a campaign keeps its map and its calendar", terms_stand)
    proved require kept_terms_stand

    boards_follow_days = boards.all_changes(before.boards, (id, _, now) => {
      if now is none { not campaigns.has(id) } else { day_played(before, after, id) is not none }
    })

    kept_boards_follow_days =
      tx.keeps_rule("a board stays as it is from one night to the next dawn", boards_follow_days)
    proved require kept_boards_follow_days

    reports_follow_days = reports.all_changes(before.reports, ((id, member_id, day), _, now) => {
      now is none or (day_played(before, after, id) == day and after.is_seated(id, member_id))
    })

    kept_reports_follow_days =
      tx.keeps_rule("a report comes with its day, to a player with a seat", reports_follow_days)
    proved require kept_reports_follow_days

    marches_follow_days = marches.all_changes(before.marches, ((id, member_id), _, now) => {
      if now is none {
        member_id == tx.user_id
      } else {
        now?.owner == member_id
          and day_played(before, after, id) is not none
          and after.is_seated(id, member_id)
      }
    })

    kept_marches_follow_days = tx.keeps_rule(
      "a seated player's marches move on only with the day, and only they remove them",
      marches_follow_days,
    )
    proved require kept_marches_follow_days

    lapses_follow_days = lapsed.all_changes(before.lapsed, ((id, member_id), _, now) => {
      if now is none {
        member_id == tx.user_id
      } else {
        now?.owner == member_id and ends_day_for(before, after, id, member_id)
      }
    })

    kept_lapses_follow_days = tx.keeps_rule(
      "a seated player's lapsed towns change only with the day, and only they remove them",
      lapses_follow_days,
    )
    proved require kept_lapses_follow_days

    // This is proved and never run, since it would play each day a second time. The tests that
    // break the rules above on purpose are the only changes that skip a proof.
    if not tx.skips_proof {
      proved require referee.days_are_played_truly(before, after)
    }

    seat_count = campaigns.count_by(it => it.member, tx.user_id)
    tx.guard_rule(
      "a member is in at most 50 campaigns",
      seat_count <= 50 or seat_count <= before.campaigns.count_by(it => it.member, tx.user_id),
      message: "You're in too many campaigns. Leave one first.",
    )
  }
}
