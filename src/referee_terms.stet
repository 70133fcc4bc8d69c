// The terms in which the referee claims what it stores. None of this runs.
part of referee

// A change that ends a day stores what the rules of play make of the board and the plans as they
// stood before it, gives every player their side's report of that, moves their marches on and drops
// the standing orders that have lapsed. One that begins a campaign stores and reports the opening
// position.
pub spec fn days_are_played_truly(before: State, after: State) -> Bool {
  every id: Text {
    if before.campaigns.row(id) is some(was)
        and after.campaigns.row(id) is some(now)
        and was.phase != now.phase {
      match was.phase {
        :marching(turn) => has_day(before, after, id, was, now.seats, turn.day)
        else => has_opening(after, id, was.atlas, now.seats)
      }
    }
  }
}

spec fn has_opening(state: State, id: Str, atlas: Atlas, seats: [Player?]) -> Bool {
  opening = Day.before_play(Board.opening(atlas))
  reports = first_reports(atlas, seats, opening)
  state.boards.row(id) == Private(id, opening.night) and every at, seat in seats {
    if seat is some(player) {
      reports.get(at) is some(some(news)) and state.reports.row((id, player.member_id, 0)) == news
    }
  }
}

// The claims on the functions that this calls say what each plan, day and outcome is.
spec fn has_day(
  before: State,
  after: State,
  id: Str,
  was: Campaign,
  seats: [Player?],
  number: Int,
) -> Bool {
  plans = draw_up_plans(before, id, was, number)
  today = play_plans(before, id, was.atlas, plans) else return false
  outcomes = outcomes_of(before, id, was.atlas, number, today, plans)
  after.boards.row(id) == Private(id, today.night) and every at, seat in seats {
    if seat is some(player) {
      outcomes.get(at) is some(some(outcome))
        and outcome.member_id == player.member_id
        and is_stored(after, id, number, outcome)
    }
  }
}

spec fn is_stored(state: State, id: Str, number: Int, outcome: Outcome) -> Bool {
  owner = outcome.member_id
  state.reports.row((id, owner, number)) == Private(owner, outcome.news)
    and state.marches.row((id, owner)) == Private(owner, outcome.marches)
    and state.standing_orders.row((id, owner)) == Private(owner, outcome.standing_orders)
    and state.lapsed.row((id, owner)) == Private(owner, outcome.lapsed)
}
