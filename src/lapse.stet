// Which standing orders are dropped because their towns were lost. This goes by the player's own
// reports and never by the board, or their plan would give away a loss that no column saw.
import ./atlas { Atlas, TownId }
import ./holders { is_seen_held, tells_of_holding, tells_of_taking }
import ./orders { StandingOrder }
import ./report { Report }

pub data Sifted { kept: List<StandingOrder>, lapsed: List<TownId> }

// Drops the orders from the towns that today's report shows were lost. `earlier` has the player's
// other reports, from oldest to newest.
pub fn sift(atlas: Atlas, standing: [StandingOrder], earlier: [Report], today: Report) -> Sifted {
  // Each order either stays as it was or is listed as lapsed, and both keep the order of the list.
  claim result.kept
    == standing.filter(order => not shows_loss(earlier, today, atlas.name(order.from)))
  claim result.lapsed
    == standing
      .filter(order => shows_loss(earlier, today, atlas.name(order.from)))
      .map(order => order.from)

  var kept = List<StandingOrder>(), lapsed = List<TownId>()
  for order in standing {
    if shows_loss(earlier, today, atlas.name(order.from)) {
      lapsed.push(order.from)
    } else {
      kept.push(order)
    }
  }

  Sifted { kept, lapsed }
}

// A side can't take a town that it holds, so each spell of holding one but the last has ended in a
// loss. That's why an unseen loss is always found out before the town has men to send again.
fn shows_loss(earlier: [Report], today: Report, town: Str) -> Bool {
  // An order for a town that the side has yet to take still waits.
  claim if result {
    tells_of_holding(today, town) or any report in earlier { tells_of_holding(report, town) }
  }

  // A town that was the side's last night, and still is, was lost just if they had to take it back.
  claim if earlier.last() is some(last) and is_seen_held(last, town) and is_seen_held(today, town) {
    result == tells_of_taking(today, town)
  }

  was_held = holders.is_thought_held(earlier, town)
  spells = holders.times_taken(today, town).size + if was_held { 1 } else { 0 }
  is_held = holders.last_word(today, town) else was_held
  spells > if is_held { 1 } else { 0 }
}
