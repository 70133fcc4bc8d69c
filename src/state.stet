// The stored data, and the rules that it follows. Rows are kept in memory, and each change is
// synced to a log on disk before its response is sent.
import server/saved_state { Tx }
import server/store
import ./campaign { Campaign }

pub data CampaignIndexes { member: store.Index<Text>, invitation: store.Index<Text> }

pub CampaignIndexes is store.Indexes<Text, Campaign> {
  fn add_keys(edit self, _id: Text, campaign: Campaign) {
    if campaign.phase is :gathering { @invitation.add_unique(campaign.invitation) }
    for seat in campaign.seats {
      if seat is some(player) { @member.add(player.member_id) }
    }
  }
}

pub type State {
  pub campaigns: store.Table<Text, Campaign, store.InMemory, CampaignIndexes> = store.Table(),
}

pub State is store.Tables

pub const database = saved_state.Database<State>.new()

// Takes a member out of a campaign, if they're in it.
pub fn State.unseat(edit self, campaign_id: Str, member_id: Str) {
  var campaign = @campaigns.get(campaign_id) else return
  side = campaign.side_of(member_id) else return
  if campaign.vacate(side) {
    @campaigns.put(campaign_id, campaign)
  } else {
    @campaigns.remove(campaign_id)
  }
}

// Takes a removed member out of all their campaigns. The library calls it as that member.
pub fn State.remove_member(edit self, edit tx: Tx, _member_id: Str) {
  for id in @campaigns.all_with_key(it => it.member, tx.user_id).keys() { @unseat(id, tx.user_id) }
}

pub State is saved_state.Stored {
  keeps_members = true

  // This runs after every change, whichever route or job made it. If a rule is broken, nothing is
  // saved.
  fn rules(before: State, after: State, edit tx: Tx) {
    // A new table won't compile until it's listed here.
    State { campaigns } = after

    seat_count = campaigns.count_by(it => it.member, tx.user_id)
    tx.guard_rule(
      "a member is in at most 50 campaigns",
      seat_count <= 50 or seat_count <= before.campaigns.count_by(it => it.member, tx.user_id),
      message: "You're in too many campaigns. Leave one first.",
    )
  }
}
