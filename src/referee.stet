// Sets out a campaign's board, and plays each day at its deadline. No other code can read a board.
part referee_terms

import server/http
import server/jobs
import server/private_rows { Private }
import server/saved_state { Tx }
import ./access { Viewer }
import ./atlas { Atlas, TownId }
import ./board { Board }
import ./campaign { Campaign, Player }
import ./day { Day }
import ./orders { Order, StandingOrder }
import ./plan { Departure }
import ./planner
import ./report { Report }
import ./side { Side }
import ./state { database, PlayerKey, State }

pub fn add_job(edit router: http.Router<Text>) {
  router.background(() => {
    jobs.when_due(database, state => state.campaigns.times(it => it.deadline), play_day)
  })
}

// Gives the player a seat, and sets out the board if it's the last one.
pub fn admit(edit state: State, id: Str, take player: Player, now: Moment) {
  claim days_are_played_truly(old state, state)

  var campaign = state.campaigns.get(id) else panic("an invitation's campaign is there")
  campaign.admit(player, now)
  if campaign.phase is :marching(_) { store_opening(edit state, id, campaign) }
  state.campaigns.put(id, campaign)
}

// Stores the opening board, and each player's report of it as day 0.
fn store_opening(edit state: State, id: Str, campaign: Campaign) {
  claim has_opening(state, id, campaign.atlas, campaign.seats)

  if state.boards.has(id) { panic("a campaign begins once") }
  opening = Day.before_play(Board.opening(campaign.atlas))
  for seat in first_reports(campaign.atlas, campaign.seats, opening) {
    news = seat else continue
    state.reports.insert((id, news.owner, 0), news)
  }

  state.boards.put(id, Private(id, opening.night))
}

// One for each seat, and none for a seat that's empty.
fn first_reports(atlas: Atlas, seats: [Player?], opening: Day) -> List<Private<Report>?> {
  claim result.size == seats.size
  claim every at, seat in seats {
    result[at] == seat.map(
      player => Private(player.member_id, report.write(atlas, opening, 0, Side.all[at]))
    )
  }

  List.filled_by(seats.size, at => {
    seats[at].map(
      player => Private(player.member_id, report.write(atlas, opening, 0, Side.all[at]))
    )
  })
}

// This is one change, so a day is played once, or not at all until the server is back.
fn play_day(edit state: State, edit tx: Tx, id: Str) {
  claim days_are_played_truly(old state, state)

  var campaign = state.campaigns.get(id) else panic("a campaign that's due is there")
  :marching(turn) = copy campaign.phase else panic("a campaign with a deadline is marching")
  if tx.now < turn.deadline { panic("a campaign isn't due before its deadline") }

  // Nothing is stored until all of it is worked out. A plan is made from last night's rows, and a
  // lost town is found by comparing today's report with those that came before it.
  plans = draw_up_plans(state, id, campaign, turn.day)
  today = play_plans(state, id, campaign.atlas, plans)
    else panic("a campaign that has begun has its own board")
  outcomes = outcomes_of(state, id, campaign.atlas, turn.day, today, plans)

  store_outcomes(edit state, id, turn.day, outcomes)
  state.boards.put(id, Private(id, today.night))
  campaign.end_day(turn.day, today.night, tx.now)
  state.campaigns.put(id, campaign)
}

// The referee reads a player's rows just as that player does, so it plays the plan that they saw.
fn viewer_of(member_id: Str) -> Viewer { access.viewer_with(private_rows.read_as(member_id)) }

data PlayerPlan { member_id: Text, columns: List<Departure> }

// One for each seat, and none for a seat that's empty.
fn draw_up_plans(state: State, id: Str, campaign: Campaign, number: Int) -> List<PlayerPlan?> {
  claim result.size == campaign.seats.size
  claim every at, seat in campaign.seats {
    result[at] == seat.map(player => plan_of(state, id, campaign.atlas, number, player))
  }

  campaign.seats.map(seat => seat.map(player => plan_of(state, id, campaign.atlas, number, player)))
}

fn plan_of(state: State, id: Str, atlas: Atlas, number: Int, player: Player) -> PlayerPlan {
  columns = planner.plan_for(state, viewer_of(player.member_id), id, atlas, number)
  PlayerPlan { member_id: player.member_id, columns }
}

// Plays the day on the stored board. Returns none if the campaign has no board.
fn play_plans(state: State, id: Str, atlas: Atlas, plans: [PlayerPlan?]) -> Day? {
  claim if result is some(today) {
    state.boards.row(id) == Private(id, today.dawn)
      and today == day.resolve(atlas, today.dawn, orders_by_side(plans))
  }

  dawn = try (try state.boards.get(id)).read(private_rows.read_as(id))
  day.resolve(atlas, dawn, orders_by_side(plans))
}

fn orders_by_side(plans: [PlayerPlan?]) -> Map<Side, List<Order>> {
  // Each side's orders are the columns of its player's plan, and a side with no player has none.
  claim every side: Side {
    if plans.get(Int(side)) is some(some(own)) {
      result.get(side) == plan.as_orders(own.columns)
    } else {
      not result.has(side)
    }
  }

  var given = Map<Side, List<Order>>()
  for at, seat in plans {
    own = seat else continue
    given[Side.all[at]] = plan.as_orders(own.columns)
  }

  given
}

// All that's stored for a player when a day is played.
data Outcome {
  member_id: Text,
  news: Report,
  marches: List<Order>,
  standing_orders: List<StandingOrder>,
  lapsed: List<TownId>,
}

// One for each seat, and none for a seat that's empty.
fn outcomes_of(
  state: State,
  id: Str,
  atlas: Atlas,
  number: Int,
  today: Day,
  plans: [PlayerPlan?],
) -> List<Outcome?> {
  claim result.size == plans.size
  claim every at, seat in plans {
    result[at] == seat.map(own => outcome_of(state, id, atlas, number, today, Side.all[at], own))
  }

  List.filled_by(plans.size, at => {
    plans[at].map(own => outcome_of(state, id, atlas, number, today, Side.all[at], own))
  })
}

fn outcome_of(
  state: State,
  id: Str,
  atlas: Atlas,
  number: Int,
  today: Day,
  side: Side,
  own: PlayerPlan,
) -> Outcome {
  claim result.member_id == own.member_id
  claim result.news == report.write(atlas, today, number, side)

  news = report.write(atlas, today, number, side)
  marches = plan.marches_after(atlas, own.columns, news)
  sifted = planner.sift_standing(state, viewer_of(own.member_id), id, atlas, news)
  Outcome {
    member_id: own.member_id,
    news,
    marches,
    standing_orders: sifted.kept,
    lapsed: sifted.lapsed,
  }
}

fn store_outcomes(edit state: State, id: Str, number: Int, take outcomes: List<Outcome?>) {
  claim every seat in old outcomes {
    if seat is some(outcome) { is_stored(state, id, number, outcome) }
  }

  // The rules in state.stet need to know that nobody else's rows change.
  claim every key: PlayerKey {
    state.standing_orders.row(key) == (old state).standing_orders.row(key)
      or (key.0 == id
        and state.standing_orders.row(key)?.owner == key.1
        and any seat in old outcomes { seat?.member_id == key.1 })
  }

  claim every key: PlayerKey {
    state.lapsed.row(key) == (old state).lapsed.row(key)
      or (key.0 == id
        and state.lapsed.row(key)?.owner == key.1
        and any seat in old outcomes { seat?.member_id == key.1 })
  }

  for seat in take outcomes {
    Outcome { member_id, news, marches, standing_orders, lapsed } = take (seat else continue)

    // `insert` panics at a second report, so no seat's rows are stored over another's.
    state.reports.insert((id, member_id, number), Private(member_id, news))
    state.marches.put((id, member_id), Private(member_id, marches))
    state.standing_orders.put((id, member_id), Private(member_id, standing_orders))
    state.lapsed.put((id, member_id), Private(member_id, lapsed))
  }
}
