// Where an order puts a column at each tick, and the proof that two columns can't get past each
// other between one tick and the next. None of this runs.
import ./atlas { Atlas, TownId }
import ./orders { Milestone, Order, Spot }

pub spec fn spot_of(atlas: Atlas, order: Order, tick: Int) -> Spot {
  opaque

  spot_after(atlas, order.from, order.route, tick - 2 * order.wait_hours)
}

pub spec fn spot_after(atlas: Atlas, at: TownId, route: [TownId], miles: Int) -> Spot {
  if miles <= 0 or route.is_empty() { return :town(at) }
  next = route[0]
  length = atlas.miles(at, next) else return :town(at)
  if miles >= length { return spot_after(atlas, next, route[1..], miles - length) }
  if at < next {
    :road(Milestone { from: at, to: next, miles_along: miles })
  } else {
    :road(Milestone { from: next, to: at, miles_along: length - miles })
  }
}

// In one tick, a column stays where it is or goes one mile along one road.
pub proof fn nobody_leaps(atlas: Atlas, order: Order, tick: Int) {
  claim is_step(atlas, spot_of(atlas, order, tick), spot_of(atlas, order, tick + 1), tick)

  takes_a_step(atlas, order.from, order.route, tick - 2 * order.wait_hours)
}

// If one column is behind another on a road, counting the towns at its ends, it isn't ahead a tick
// later. So columns that change places have shared a spot.
pub proof fn nobody_passes_between_ticks(
  atlas: Atlas,
  one: Order,
  other: Order,
  tick: Int,
  from: TownId,
  to: TownId,
) {
  require from < to
  claim not (is_behind(atlas, from, to, spot_of(atlas, one, tick), spot_of(atlas, other, tick))
    and is_behind(atlas, from, to, spot_of(atlas, other, tick + 1), spot_of(atlas, one, tick + 1)))

  nobody_leaps(atlas, one, tick)
  nobody_leaps(atlas, other, tick)  // If both move, they set off an even number of miles apart.
}

spec fn is_behind(atlas: Atlas, from: TownId, to: TownId, one: Spot, other: Spot) -> Bool {
  miles_along(atlas, from, to, one) is some(near)
    and miles_along(atlas, from, to, other) is some(far)
    and near < far
}

// Returns none if the spot isn't on that road, or at one of its ends.
spec fn miles_along(atlas: Atlas, from: TownId, to: TownId, spot: Spot) -> Int? {
  length = try atlas.miles(from, to)
  match spot {
    :town(town) => if town == from { 0 } else if town == to { Int(length) } else { none }
    :road(at) => if at.from == from and at.to == to { at.miles_along } else { none }
  }
}

// A column that moves leaves a town or an even milestone on the hour, and an odd milestone on the
// half hour. So two that approach each other are never just a mile apart.
spec fn is_step(atlas: Atlas, was: Spot, now: Spot, tick: Int) -> Bool {
  match (was, now) {
    (:town(left), :town(reached)) => left == reached
    (:town(left), :road(reached)) => is_just_outside(atlas, reached, left) and tick % 2 == 0
    (:road(left), :town(reached)) => is_just_outside(atlas, left, reached) and tick % 2 != 0
    (:road(left), :road(reached)) => left.from == reached.from
      and left.to == reached.to
      and (reached.miles_along == left.miles_along + 1
        or reached.miles_along == left.miles_along - 1)
      and (left.miles_along + tick) % 2 == 0
  }
}

spec fn is_just_outside(atlas: Atlas, at: Milestone, town: TownId) -> Bool {
  atlas.miles(at.from, at.to) is some(length)
    and ((town == at.from and at.miles_along == 1)
      or (town == at.to and at.miles_along == length - 1))
}

proof fn takes_a_step(atlas: Atlas, at: TownId, route: [TownId], miles: Int) {
  claim is_step(
    atlas,
    spot_after(atlas, at, route, miles),
    spot_after(atlas, at, route, miles + 1),
    miles,
  )

  if route.first() is some(next) and atlas.miles(at, next) is some(length) {
    if miles >= length { takes_a_step(atlas, next, route[1..], miles - length) }
  }
}
