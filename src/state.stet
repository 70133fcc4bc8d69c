// The stored data, and the rules that it follows. Rows are kept in memory, and each change is
// synced to a log on disk before its response is sent.
part state_rules

import server/private_rows { Private }
import server/saved_state { Tx }
import server/store
import ./atlas { TownId }
import ./board { Board }
import ./campaign { Campaign, Phase, Player, Turn }
import ./orders { DayOrders, Order, StandingOrder }
import ./referee
import ./report { Report }

pub data CampaignIndexes {
  member: store.Index<Text>,
  invitation: store.Index<Text>,
  deadline: store.Due,
}

pub CampaignIndexes is store.Indexes<Text, Campaign> {
  fn add_keys(edit self, _id: Text, campaign: Campaign) {
    match campaign.phase {
      :gathering => @invitation.add_unique(campaign.invitation)
      :marching(turn) => @deadline.add(turn.deadline)
      :over(_) => {}
    }

    for seat in campaign.seats {
      if seat is some(player) { @member.add(player.member_id) }
    }
  }
}

// A campaign's id and a member's id.
pub type PlayerKey = (Text, Text)

// A campaign's id, a member's id and a day.
pub type PlayerDay = (Text, Text, Int)

pub type State {
  pub campaigns: store.Table<Text, Campaign, store.InMemory, CampaignIndexes> = store.Table(),
  // A board's owner is its campaign, so no member can read it.
  pub boards: store.Table<Text, Private<Board>> = store.Table(),
  pub orders: store.Table<PlayerDay, Private<DayOrders>> = store.Table(),
  pub reports: store.Table<PlayerDay, Private<Report>> = store.Table(),
  // What's left of each long march at dawn on the open day, in the order of the last day's plan.
  pub marches: store.Table<PlayerKey, Private<List<Order>>> = store.Table(),
  pub standing_orders: store.Table<PlayerKey, Private<List<StandingOrder>>> = store.Table(),
  // The towns whose standing orders were dropped at the last deadline.
  pub lapsed: store.Table<PlayerKey, Private<List<TownId>>> = store.Table(),
}

pub State is store.Tables

pub const database = saved_state.Database<State>.new()

// Takes a member out of a campaign, if they're in it, and deletes what was kept for them.
pub fn State.unseat(edit self, campaign_id: Str, member_id: Str) {
  claim has_only_left(old self, self, member_id)

  // A new table won't compile until it's listed here.
  State {
    campaigns: _,
    boards: _,
    orders: _,
    reports: _,
    marches: _,
    standing_orders: _,
    lapsed: _,
  } = self

  var campaign = @campaigns.get(campaign_id) else return
  side = campaign.side_of(member_id) else return
  _ = @orders.remove_range(:under((campaign_id, member_id)))
  _ = @reports.remove_range(:under((campaign_id, member_id)))
  @marches.remove((campaign_id, member_id))
  @standing_orders.remove((campaign_id, member_id))
  @lapsed.remove((campaign_id, member_id))
  if campaign.vacate(side) {
    @campaigns.put(campaign_id, campaign)
  } else {
    @campaigns.remove(campaign_id)
    @boards.remove(campaign_id)
  }
}

// Takes the member whom the change is for out of all their campaigns. `_member_id` is that same
// member, and is here because `members.on_removed` passes it. This uses `tx.user_id` instead, since
// the rules are about that, and their proofs don't know that the two are equal.
pub fn State.remove_member(edit self, edit tx: Tx, _member_id: Str) {
  claim has_only_left(old self, self, tx.user_id)

  for id in @campaigns.all_with_key(it => it.member, tx.user_id).keys() { @unseat(id, tx.user_id) }
}

// Nobody else's rows or seats are touched, and a campaign goes on as it was, or else is deleted
// with its board.
spec fn has_only_left(before: State, after: State, member_id: Str) -> Bool {
  (every key: PlayerDay {
    after.orders.row(key) == before.orders.row(key)
      or (after.orders.row(key) is none and key.1 == member_id)
  })
    and (every key: PlayerDay {
      after.reports.row(key) == before.reports.row(key)
        or (after.reports.row(key) is none and key.1 == member_id)
    })
    and (every key: PlayerKey {
      after.marches.row(key) == before.marches.row(key)
        or (after.marches.row(key) is none and key.1 == member_id)
    })
    and (every key: PlayerKey {
      after.standing_orders.row(key) == before.standing_orders.row(key)
        or (after.standing_orders.row(key) is none and key.1 == member_id)
    })
    and (every key: PlayerKey {
      after.lapsed.row(key) == before.lapsed.row(key)
        or (after.lapsed.row(key) is none and key.1 == member_id)
    })
    and every id: Text {
      match after.campaigns.row(id) {
        some(now) => before.campaigns.row(id) is some(was)
          and now == Campaign { ..was, seats: now.seats }
          and now.seats.size == was.seats.size
          and (every i, seat in was.seats {
            now.seats[i] == seat or (now.seats[i] is none and is_empty_or_own(seat, member_id))
          })
          and after.boards.row(id) == before.boards.row(id)
        none => (after.boards.row(id) is none or after.boards.row(id) == before.boards.row(id))
          and if before.campaigns.row(id) is some(was) { may_delete(was, member_id) }
      }
    }
}

pub State is saved_state.Stored {
  keeps_members = true

  // This runs after every change, whichever route or job made it. If a rule is broken, nothing is
  // saved.
  fn rules(before: State, after: State, edit tx: Tx) {
    // A new table won't compile until it's listed here.
    State {
      campaigns: _,
      boards: _,
      orders: _,
      reports: _,
      marches: _,
      standing_orders: _,
      lapsed: _,
    } = after

    check_campaigns(before, after, edit tx)
    check_boards(before, after, edit tx)
    check_orders(before, after, edit tx)
    check_reports(before, after, edit tx)
    check_marches(before, after, edit tx)
    check_standing_orders(before, after, edit tx)
    check_lapsed(before, after, edit tx)

    // This is proved and never run, since it would play each day a second time. The tests that
    // break the rules above on purpose are the only changes that skip a proof.
    if not tx.skips_proof {
      proved require referee.days_are_played_truly(before, after)
    }

    // This comes last, since it's the only rule that an honest request can break.
    seat_count = after.campaigns.count_by(it => it.member, tx.user_id)
    tx.guard_rule(
      "a member is in at most 50 campaigns",
      seat_count <= 50 or seat_count <= before.campaigns.count_by(it => it.member, tx.user_id),
      message: "You're in too many campaigns. Leave one first.",
    )
  }
}
