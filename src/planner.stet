// Gives the rules in plan.stet and lapse.stet a player's stored rows. This reads only through that
// player's Viewer, so what it works out tells them nothing that their columns didn't see.
import ./access { Viewer }
import ./atlas { Atlas }
import ./lapse { Sifted }
import ./orders { DayOrders }
import ./plan { Departure }
import ./report { Report }
import ./state { State }

// `day` has to be the one that's open. The men are counted from last night's report.
pub fn plan_for(state: State, viewer: Viewer, id: Str, atlas: Atlas, day: Int) -> List<Departure> {
  claim match viewer.orders(state, id, day) {
    some(given) => plan.begins_with(atlas, result, given.orders)
    none => plan.begins_with(atlas, result, [])
  }

  known = viewer.report(state, id, day - 1) else panic("a player has a report of last night")
  sent = viewer.orders(state, id, day) else DayOrders {}
  standing = viewer.standing_orders(state, id)
  plan.draw_up(atlas, known.men_by_town(atlas), sent, viewer.marches(state, id), standing)
}

// Sorts the player's standing orders into those that stay and those that lapse. `news` mustn't be
// stored yet, since a loss is found by comparing it with the reports that are.
pub fn sift_standing(state: State, viewer: Viewer, id: Str, atlas: Atlas, news: Report) -> Sifted {
  standing = viewer.standing_orders(state, id)
  if standing.is_empty() { return Sifted { kept: [], lapsed: [] } }  // to save copying the reports
  lapse.sift(atlas, standing, viewer.reports(state, id), news)
}
