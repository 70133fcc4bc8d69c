// Sets out a campaign's board, and plays each day at its deadline. No other code can read a board.
import server/http
import server/jobs
import server/private_rows { Private }
import server/saved_state { Tx }
import ./board { Board }
import ./campaign { Campaign }
import ./day
import ./orders { Order }
import ./report { Report }
import ./side { Side }
import ./state { database, State }

pub fn add_job(edit router: http.Router<Text>) {
  router.background(() => {
    jobs.when_due(database, state => state.campaigns.times(it => it.deadline), play_day)
  })
}

// Call this in the change that fills the last seat.
pub fn begin(edit state: State, id: Str, campaign: Campaign) {
  board = Board.opening(campaign.atlas)
  send_reports(edit state, id, campaign, side => report.opening(campaign.atlas, board, side))
  state.boards.insert(id, Private(id, board))
}

// This is one change, so a day is played once, or not at all until the server is back.
fn play_day(edit state: State, edit tx: Tx, id: Str) {
  var campaign = state.campaigns.get(id) else panic("a campaign that's due is there")
  :marching(turn) = copy campaign.phase else panic("a campaign with a deadline is marching")
  if tx.now < turn.deadline { panic("a campaign isn't due before its deadline") }
  stored = state.boards.get(id) else panic("a campaign that has begun has a board")
  dawn = stored.read(private_rows.read_as(id)) else panic("a board belongs to its campaign")

  var given = Map<Side, List<Order>>()
  for side in campaign.sides() {
    player = campaign.player(side) else continue
    sealed = state.orders.get((id, player.member_id, turn.day)) else continue
    given[side] = sealed.read(private_rows.read_as(player.member_id))
      else panic("orders belong to their player")
  }

  today = day.resolve(campaign.atlas, dawn, given)
  send_reports(
    edit state,
    id,
    campaign,
    side => report.write(campaign.atlas, today, turn.day, side),
  )
  state.boards.put(id, Private(id, today.night))
  campaign.end_day(turn.day, today.night, tx.now)
  state.campaigns.put(id, campaign)
}

fn send_reports(edit state: State, id: Str, campaign: Campaign, report_for: fn(Side) -> Report) {
  for side in campaign.sides() {
    player = campaign.player(side) else continue
    news = report_for(side)
    state.reports.insert((id, player.member_id, news.day), Private(player.member_id, news))
  }
}
