// Which standing orders are dropped because their towns were lost. This goes by the player's own
// reports and never by the board, or their plan would give away a loss that no column saw.
import ./atlas { Atlas, TownId }
import ./orders { StandingOrder, ticks_per_day, ticks_per_hour }
import ./report { BattleNews, Report }
import ./side { Side }

pub data Sifted { kept: List<StandingOrder>, lapsed: List<TownId> }

// The report has the side holding the town at night, or taking it.
spec fn tells_of_holding(report: Report, town: Str) -> Bool {
  is_seen_held(report, town) or tells_of_taking(report, town)
}

spec fn is_seen_held(report: Report, town: Str) -> Bool {
  report.towns.first_where(seen => seen.town == town)?.holder == report.side
}

spec fn tells_of_taking(report: Report, town: Str) -> Bool {
  any column in report.columns {
    any name in column.captured { name == town }
  }
}

// Drops the orders from the towns that today's report shows were lost. `earlier` has the player's
// other reports, from oldest to newest.
pub fn sift(atlas: Atlas, standing: [StandingOrder], earlier: [Report], today: Report) -> Sifted {
  // Each order either stays as it was or is listed as lapsed, and both keep the order of the list.
  claim result.kept
    == standing.filter(order => not shows_loss(earlier, today, atlas.name(order.from)))
  claim result.lapsed
    == standing
      .filter(order => shows_loss(earlier, today, atlas.name(order.from)))
      .map(order => order.from)

  var kept = List<StandingOrder>(), lapsed = List<TownId>()
  for order in standing {
    if shows_loss(earlier, today, atlas.name(order.from)) {
      lapsed.push(order.from)
    } else {
      kept.push(order)
    }
  }

  Sifted { kept, lapsed }
}

// A side can't take a town that it holds, so each spell of holding one but the last has ended in a
// loss. That's why an unseen loss is always found out before the town has men to send again.
fn shows_loss(earlier: [Report], today: Report, town: Str) -> Bool {
  // An order for a town that the side has yet to take still waits.
  claim if result {
    tells_of_holding(today, town) or any report in earlier { tells_of_holding(report, town) }
  }

  // A town that was the side's last night, and still is, was lost just if they had to take it back.
  claim if earlier.last() is some(last) and is_seen_held(last, town) and is_seen_held(today, town) {
    result == tells_of_taking(today, town)
  }

  was_held = is_thought_held(earlier, town)
  spells = times_taken(today, town).size + if was_held { 1 } else { 0 }
  is_held = last_word(today, town) else was_held
  spells > if is_held { 1 } else { 0 }
}

fn is_thought_held(reports: [Report], town: Str) -> Bool {
  claim if result {
    any report in reports { tells_of_holding(report, town) }
  }

  claim if reports.last() is some(last) and is_seen_held(last, town) { result }

  for report in reverse reports {
    if last_word(report, town) is some(is_held) { return is_held }
  }

  false
}

// Whether the side held the town when its columns last had news of it that day, if they had any.
fn last_word(report: Report, town: Str) -> Bool? {
  if report.towns.first_where(seen => seen.town == town) is some(seen) {
    return seen.holder == report.side
  }

  taken = times_taken(report, town)
  match report.battles.last_where(battle => is_shut_out(battle, report.side, town)) {
    some(battle) => taken.any(minute => minute >= battle.minutes_after_dawn)
    none => if taken.is_empty() { none } else { true }
  }
}

const minutes_to_dusk = ticks_per_day * 60 / ticks_per_hour

// These are in minutes after dawn. The oldest reports don't say when, so their captures count as
// coming last. Taking the town to be lost already would let its next loss go unnoticed.
fn times_taken(report: Report, town: Str) -> List<Int> {
  claim result.is_empty() == not tells_of_taking(report, town)

  var times = List<Int>()
  for column in report.columns {
    for i, name in column.captured {
      if name == town { times.push(column.captured_at.get(i) else minutes_to_dusk) }
    }
  }

  times
}

// Whether the battle was in the town, and left it in other hands. If nobody wins, a town stays with
// its holder, who may have no men there.
fn is_shut_out(battle: BattleNews, side: Side, town: Str) -> Bool {
  keeper = battle.forces.first_where(force => force.won)
    else battle.forces.first_where(force => force.behind_walls)
  battle.place is :town(name) and name == town and keeper?.side != side
}
