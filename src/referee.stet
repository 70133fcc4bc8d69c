// Sets out a campaign's board, and plays each day at its deadline. No other code can read a board.
import server/http
import server/jobs
import server/private_rows { Private }
import server/saved_state { Tx }
import ./access { Viewer }
import ./atlas { Atlas, TownId }
import ./board { Board }
import ./campaign { Campaign, Player }
import ./day { Day }
import ./orders { Order, StandingOrder }
import ./plan { Departure }
import ./planner
import ./report { Report }
import ./side { Side }
import ./state { database, PlayerKey, State }

pub fn add_job(edit router: http.Router<Text>) {
  router.background(() => {
    jobs.when_due(database, state => state.campaigns.times(it => it.deadline), play_day)
  })
}

// Gives the player a seat, and sets out the board if it's the last one.
pub fn admit(edit state: State, id: Str, take player: Player, now: Moment) {
  claim days_are_played_truly(old state, state)

  var campaign = state.campaigns.get(id) else panic("an invitation's campaign is there")
  campaign.admit(player, now)
  if campaign.phase is :marching(_) {
    if state.boards.has(id) { panic("a campaign begins once") }
    record(edit state, id, campaign, 0, Day.before_play(Board.opening(campaign.atlas)))
  }

  state.campaigns.put(id, campaign)
}

// This is one change, so a day is played once, or not at all until the server is back.
fn play_day(edit state: State, edit tx: Tx, id: Str) {
  claim days_are_played_truly(old state, state)

  var campaign = state.campaigns.get(id) else panic("a campaign that's due is there")
  :marching(turn) = copy campaign.phase else panic("a campaign with a deadline is marching")
  if tx.now < turn.deadline { panic("a campaign isn't due before its deadline") }
  today = play_stored(state, id, campaign, turn.day)
    else panic("a campaign that has begun has its own board")
  going_on = List.filled_by(
    campaign.seats.size,
    seat => carried_for(state, id, campaign, turn.day, today, seat),
  )
  store_carried(edit state, id, going_on)
  record(edit state, id, campaign, turn.day, today)

  // Nobody has two seats, so no seat's rows were stored over another's.
  prove every at, seat in campaign.seats {
    going_on[at] == carried_for(old state, id, campaign, turn.day, today, at)
      and going_on[at]?.member_id == seat?.member_id
  }

  prove every row in going_on {
    if row is some(carried) { is_stored(state, id, carried) }
  }

  campaign.end_day(turn.day, today.night, tx.now)
  state.campaigns.put(id, campaign)
}

// Returns none if the campaign has no board.
fn play_stored(state: State, id: Str, campaign: Campaign, number: Int) -> Day? {
  claim if result is some(today) {
    state.boards.row(id) == Private(id, today.dawn)
      and today
        == day.resolve(campaign.atlas, today.dawn, sealed_orders(state, id, campaign, number))
  }

  dawn = try (try state.boards.get(id)).read(private_rows.read_as(id))
  day.resolve(campaign.atlas, dawn, sealed_orders(state, id, campaign, number))
}

fn sealed_orders(state: State, id: Str, campaign: Campaign, number: Int) -> Map<Side, List<Order>> {
  // Each side's orders are the columns of its player's plan, and a side with no player has none.
  claim every side: Side {
    if campaign.seats.get(Int(side)) is some(some(player)) {
      result.get(side) == plan.as_orders(plan_of(state, id, campaign.atlas, number, player))
    } else {
      not result.has(side)
    }
  }

  var given = Map<Side, List<Order>>()
  for at, seat in campaign.seats {
    player = seat else continue
    given[Side.all[at]] = plan.as_orders(plan_of(state, id, campaign.atlas, number, player))
  }

  given
}

fn viewer_of(player: Player) -> Viewer {
  access.viewer_with(private_rows.read_as(player.member_id))
}

fn plan_of(state: State, id: Str, atlas: Atlas, number: Int, player: Player) -> List<Departure> {
  planner.plan_for(state, viewer_of(player), id, atlas, number)
}

// What's left of a player's plan after a day.
data Carried {
  member_id: Text,
  marches: List<Order>,
  standing_orders: List<StandingOrder>,
  lapsed: List<TownId>,
}

// Returns none if the seat is empty.
fn carried_for(
  state: State,
  id: Str,
  campaign: Campaign,
  number: Int,
  today: Day,
  seat: Size,
) -> Carried? {
  require seat < campaign.seats.size
  claim result?.member_id == campaign.seats[seat]?.member_id

  player = try campaign.seats[seat]
  columns = plan_of(state, id, campaign.atlas, number, player)
  news = report.write(campaign.atlas, today, number, Side.all[seat])
  sifted = planner.sift_standing(state, viewer_of(player), id, campaign.atlas, news)
  Carried {
    member_id: player.member_id,
    marches: plan.marches_after(campaign.atlas, columns, news),
    standing_orders: sifted.kept,
    lapsed: sifted.lapsed,
  }
}

spec fn is_stored(state: State, id: Str, carried: Carried) -> Bool {
  owner = carried.member_id
  state.marches.row((id, owner)) == Private(owner, carried.marches)
    and state.standing_orders.row((id, owner)) == Private(owner, carried.standing_orders)
    and state.lapsed.row((id, owner)) == Private(owner, carried.lapsed)
}

fn store_carried(edit state: State, id: Str, by_seat: [Carried?]) {
  claim every row in by_seat {
    if row is some(carried) {
      any other in by_seat {
        other is some(stored)
          and stored.member_id == carried.member_id
          and is_stored(state, id, stored)
      }
    }
  }

  claim every key: PlayerKey {
    state.standing_orders.row(key) == (old state).standing_orders.row(key)
      or (key.0 == id
        and state.standing_orders.row(key)?.owner == key.1
        and any row in by_seat { row?.member_id == key.1 })
  }

  for row in by_seat {
    carried = row else continue
    owner = carried.member_id
    state.marches.put((id, owner), Private(owner, carried.marches))
    state.standing_orders.put((id, owner), Private(owner, carried.standing_orders))
    state.lapsed.put((id, owner), Private(owner, carried.lapsed))
  }
}

// Stores the night's board, and each player's report.
fn record(edit state: State, id: Str, campaign: Campaign, number: Int, today: Day) {
  claim state.boards.row(id) == Private(id, today.night)
  claim every at, seat in campaign.seats {
    if seat is some(player) {
      report_for(campaign, number, today, at) is some(news)
        and state.reports.row((id, player.member_id, number)) == news
    }
  }

  claim every at, seat in campaign.seats {
    every other in 0..at {
      seat is none or campaign.seats[other]?.member_id != seat?.member_id
    }
  }

  for at in 0..campaign.seats.size {
    news = report_for(campaign, number, today, at) else continue
    state.reports.insert((id, news.owner, number), news)
  }

  state.boards.put(id, Private(id, today.night))
}

// Returns none if the seat is empty.
fn report_for(campaign: Campaign, number: Int, today: Day, seat: Size) -> Private<Report>? {
  require seat < campaign.seats.size
  claim result == campaign.seats[seat].map(
    player => Private(player.member_id, report.write(campaign.atlas, today, number, Side.all[seat]))
  )

  player = try campaign.seats[seat]
  Private(player.member_id, report.write(campaign.atlas, today, number, Side.all[seat]))
}

// A change that ends a day stores what the rules of play make of the board and the plans as they
// stood before it, gives every player their side's report of that, moves their marches on and drops
// the standing orders that have lapsed. One that begins a campaign stores and reports the opening
// position.
pub spec fn days_are_played_truly(before: State, after: State) -> Bool {
  every id: Text {
    if before.campaigns.row(id) is some(was)
        and after.campaigns.row(id) is some(now)
        and was.phase != now.phase {
      (number, played) = match was.phase {
        :marching(turn) => (turn.day, play_stored(before, id, was, turn.day))
        else => (0, some(Day.before_play(Board.opening(was.atlas))))
      }

      played is some(today)
        and after.boards.row(id) == Private(id, today.night)
        and every at, seat in now.seats {
          if seat is some(player) {
            report_for(now, number, today, at) is some(news)
              and after.reports.row((id, player.member_id, number)) == news
              and if was.phase is :marching(_) {
                carried_for(before, id, was, number, today, at) is some(carried)
                  and carried.member_id == player.member_id
                  and is_stored(after, id, carried)
              }
          }
        }
    }
  }
}
