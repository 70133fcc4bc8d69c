// Who held a town, by one player's reports. The picture asks whose it was (`recall`), and standing
// orders ask whether it was the player's own (`last_word`). Both go by the night's sighting if
// there is one, and otherwise by the day's last capture or battle there. They differ in three ways:
//
// - The oldest reports don't say when a town was captured. For the picture that's at dawn, so a
//   battle there, whose result is sure, has the last word. For standing orders it's at dusk, since
//   taking the town to be lost already would let its next loss go unnoticed.
// - A battle with no `keeper` shows that the town isn't the player's, or their men would have been
//   behind its walls. That's enough for standing orders. It doesn't show whose the town is, so the
//   picture learns nothing.
// - A battle after which the player has the town is news for the picture, like any other. Standing
//   orders skip it, since the town was either theirs already or is among that day's captures.
import ./board { Men }
import ./orders { ticks_per_day }
import ./report { BattleNews, Report, minutes_after_dawn }
import ./side { Side }

const dawn = minutes_after_dawn(0)
const dusk = minutes_after_dawn(ticks_per_day)

// Who has a town after a battle in it. If nobody wins, it stays with the side behind its walls.
// This is none if that side had no men there, or the town was nobody's.
fn keeper(battle: BattleNews) -> Side? {
  force = battle.forces.first_where(force => force.won)
    else battle.forces.first_where(force => force.behind_walls)
  force?.side
}

// The latest news of a town. Its men are known only if it's in sight now.
pub data Memory { holder: Side?, men: Men? }

// The reports go from oldest to newest.
pub fn recall(reports: [Report]) -> Map<Text, Memory> {
  var known = Map<Text, Memory>()
  for report in reports {
    for _, edit memory in known { memory.men = none }
    for glimpse in glimpses(report) {
      known[glimpse.town] = Memory { holder: glimpse.holder, men: none }
    }

    for seen in report.towns {
      known[seen.town] = Memory { holder: seen.holder, men: seen.men }
    }
  }

  known
}

// Who held a town when one of the side's columns took it or fought there.
data Glimpse { minute: Int, town: Text, holder: Side }

// These are in time order, since a town can change hands more than once in a day.
fn glimpses(report: Report) -> List<Glimpse> {
  var found = List<Glimpse>()
  for column in report.columns {
    for i, town in column.captured {
      found.push(Glimpse { minute: column.captured_at.get(i) else dawn, town, holder: report.side })
    }
  }

  for battle in report.battles {
    if battle.place is :town(town) and keeper(battle) is some(holder) {
      found.push(Glimpse { minute: battle.minutes_after_dawn, town, holder })
    }
  }

  found.sorted_by(glimpse => glimpse.minute)
}

// The report has the side holding the town at night, or taking it.
pub spec fn tells_of_holding(report: Report, town: Str) -> Bool {
  is_seen_held(report, town) or tells_of_taking(report, town)
}

pub spec fn is_seen_held(report: Report, town: Str) -> Bool {
  report.towns.first_where(seen => seen.town == town)?.holder == report.side
}

pub spec fn tells_of_taking(report: Report, town: Str) -> Bool {
  any column in report.columns {
    any name in column.captured { name == town }
  }
}

// The reports go from oldest to newest.
pub fn is_thought_held(reports: [Report], town: Str) -> Bool {
  claim if result {
    any report in reports { tells_of_holding(report, town) }
  }

  claim if reports.last() is some(last) and is_seen_held(last, town) { result }

  for report in reverse reports {
    if last_word(report, town) is some(is_held) { return is_held }
  }

  false
}

// Whether the side held the town when its columns last had news of it that day, if they had any.
pub fn last_word(report: Report, town: Str) -> Bool? {
  if report.towns.first_where(seen => seen.town == town) is some(seen) {
    return seen.holder == report.side
  }

  taken = times_taken(report, town)
  match report.battles.last_where(battle => is_shut_out(battle, report.side, town)) {
    some(battle) => taken.any(minute => minute >= battle.minutes_after_dawn)
    none => if taken.is_empty() { none } else { true }
  }
}

// These are in minutes after dawn.
pub fn times_taken(report: Report, town: Str) -> List<Int> {
  claim result.is_empty() == not tells_of_taking(report, town)

  var times = List<Int>()
  for column in report.columns {
    for i, name in column.captured {
      if name == town { times.push(column.captured_at.get(i) else dusk) }
    }
  }

  times
}

// Whether the battle was in the town, and left it in other hands.
fn is_shut_out(battle: BattleNews, side: Side, town: Str) -> Bool {
  battle.place is :town(name) and name == town and keeper(battle) != side
}
