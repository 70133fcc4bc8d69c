// The stored data, and the rules that it follows. Rows are kept in memory, and each change is
// synced to a log on disk before its response is sent.
import server/private_rows { Private }
import server/saved_state { Tx }
import server/store
import ./board { Board }
import ./campaign { Campaign, Turn }
import ./orders { Order }
import ./report { Report }

pub data CampaignIndexes {
  member: store.Index<Text>,
  invitation: store.Index<Text>,
  deadline: store.Due,
}

pub CampaignIndexes is store.Indexes<Text, Campaign> {
  fn add_keys(edit self, _id: Text, campaign: Campaign) {
    match campaign.phase {
      :gathering => @invitation.add_unique(campaign.invitation)
      :marching(turn) => @deadline.add(turn.deadline)
      :over(_) => {}
    }

    for seat in campaign.seats {
      if seat is some(player) { @member.add(player.member_id) }
    }
  }
}

// A campaign's id, a member's id and a day.
pub type PlayerDay = (Text, Text, Int)

pub type State {
  pub campaigns: store.Table<Text, Campaign, store.InMemory, CampaignIndexes> = store.Table(),
  // A board's owner is its campaign, so no member can read it.
  pub boards: store.Table<Text, Private<Board>> = store.Table(),
  pub orders: store.Table<PlayerDay, Private<List<Order>>> = store.Table(),
  pub reports: store.Table<PlayerDay, Private<Report>> = store.Table(),
}

pub State is store.Tables

pub const database = saved_state.Database<State>.new()

fn State.turn(self, campaign_id: Str) -> Turn? {
  campaign = try @campaigns.get(campaign_id)
  if campaign.phase is :marching(turn) { turn } else { none }
}

// Takes a member out of a campaign, if they're in it, and deletes what was kept for them.
pub fn State.unseat(edit self, campaign_id: Str, member_id: Str) {
  // A new table won't compile until it's listed here.
  State { campaigns: _, boards: _, orders: _, reports: _ } = self
  var campaign = @campaigns.get(campaign_id) else return
  side = campaign.side_of(member_id) else return
  _ = @orders.remove_range(:under((campaign_id, member_id)))
  _ = @reports.remove_range(:under((campaign_id, member_id)))
  if campaign.vacate(side) {
    @campaigns.put(campaign_id, campaign)
  } else {
    @campaigns.remove(campaign_id)
    @boards.remove(campaign_id)
  }
}

// Takes a removed member out of all their campaigns. The library calls it as that member.
pub fn State.remove_member(edit self, edit tx: Tx, _member_id: Str) {
  for id in @campaigns.all_with_key(it => it.member, tx.user_id).keys() { @unseat(id, tx.user_id) }
}

pub State is saved_state.Stored {
  keeps_members = true

  // This runs after every change, whichever route or job made it. If a rule is broken, nothing is
  // saved.
  fn rules(before: State, after: State, edit tx: Tx) {
    // A new table won't compile until it's listed here.
    State { campaigns, boards, orders, reports } = after

    own_orders = orders.all_changes(before.orders, ((_, member_id, _), _, now) => {
      member_id == tx.user_id and (now is none or now?.owner == member_id)
    })

    tx.guard_rule("a player can change only their own orders", own_orders)

    sent_in_time = orders.all_changes(before.orders, ((id, _, day), _, now) => {
      now is none or (before.turn(id) is some(turn) and turn.day == day and tx.now < turn.deadline)
    })

    tx.guard_rule("orders are sent before their day's deadline", sent_in_time)

    moves_on_time = boards.all_changes(before.boards, (id, was, now) => {
      was is none or now is none or (before.turn(id) is some(turn) and tx.now >= turn.deadline)
    })

    tx.guard_rule("nobody moves before the deadline", moves_on_time)

    reports_stand = reports.all_changes(before.reports, ((_, member_id, _), was, now) => {
      now is none or (was is none and now?.owner == member_id)
    })

    tx.guard_rule("a report is written once, for its own player", reports_stand)

    seat_count = campaigns.count_by(it => it.member, tx.user_id)
    tx.guard_rule(
      "a member is in at most 50 campaigns",
      seat_count <= 50 or seat_count <= before.campaigns.count_by(it => it.member, tx.user_id),
      message: "You're in too many campaigns. Leave one first.",
    )
  }
}
