// What `march` claims about meetings, and why each tick keeps it true. None of this runs.
part of march

// What holds once the ticks up to `now` have been played.
pub spec fn meetings_are_settled(
  atlas: Atlas,
  columns: [Column],
  battles: [Battle],
  now: Int,
) -> Bool {
  opaque

  (every column in columns { follows_its_order(atlas, column, battles, now) })
    and (every one in columns {
      every other in columns { never_slip_past(atlas, one, other, battles) }
    })
    and (every battle in battles { took_place(atlas, battle, columns, now) })
    and (every i in 1..battles.size { battles[i - 1].tick <= battles[i].tick })
}

// A column is where its order puts it, and nothing but a battle stops it.
spec fn follows_its_order(atlas: Atlas, column: Column, battles: [Battle], now: Int) -> Bool {
  column.marched_until <= now
    and column.spot == spot_of(atlas, column.order, column.marched_until)
    and if column.is_in_play() {
      column.marched_until == now
    } else {
      column.order.men == 0
        or fought(battles, column.marched_until, column.spot, column.side, column.side)
    }
}

// Whenever two enemies share a spot, their sides fight there and then, and at least one of the two
// goes no further. That covers each of them up to the very tick at which it's stopped.
spec fn never_slip_past(atlas: Atlas, one: Column, other: Column, battles: [Battle]) -> Bool {
  every tick in 1..min(one.marched_until, other.marched_until) + 1 {
    if one.side != other.side
        and spot_of(atlas, one.order, tick) == spot_of(atlas, other.order, tick) {
      fought(battles, tick, spot_of(atlas, one.order, tick), one.side, other.side)
        and (is_stopped_at(one, tick) or is_stopped_at(other, tick))
    }
  }
}

spec fn is_stopped_at(column: Column, tick: Int) -> Bool {
  column.marched_until == tick and (column.is_beaten or column.men == 0)
}

spec fn fought(battles: [Battle], tick: Int, spot: Spot, one: Side, other: Side) -> Bool {
  any battle in battles {
    battle.tick == tick and battle.spot == spot and battle.has_side(one) and battle.has_side(other)
  }
}

// Each side in the battle had a column there, which hadn't been stopped earlier.
spec fn took_place(atlas: Atlas, battle: Battle, columns: [Column], now: Int) -> Bool {
  battle.tick <= now
    and battle.forces.size > 1
    and battle.forces[0].side != battle.forces[1].side
    and every force in battle.forces {
      any column in columns { column.side == force.side and was_at(atlas, column, battle) }
    }
}

spec fn was_at(atlas: Atlas, column: Column, battle: Battle) -> Bool {
  battle.tick <= column.marched_until and spot_of(atlas, column.order, battle.tick) == battle.spot
}

// The three parts of a tick follow. First, each column that's in play moves.
spec fn only_moved(atlas: Atlas, was: [Column], now: [Column], tick: Tick) -> Bool {
  now.size == was.size and every i, column in now {
    column
      == if was[i].is_in_play() {
        Column { ..was[i], spot: spot_of(atlas, was[i].order, tick), marched_until: tick }
      } else {
        was[i]
      }
  }
}

// Then enemies fight, at each spot. This says that one spot has been dealt with.
spec fn is_settled(was: [Column], now: Field, spot: Spot, tick: Tick) -> Bool {
  now.columns.size == was.size and every i, one in was {
    every j, other in was {
      if is_at(one, spot) and is_at(other, spot) and one.side != other.side {
        fought(now.battles, tick, spot, one.side, other.side)
          and not (now.columns[i].is_in_play() and now.columns[j].is_in_play())
      }
    }
  }
}

spec fn is_at(column: Column, spot: Spot) -> Bool { column.is_in_play() and column.spot == spot }

// Each new battle is among columns that stand at its spot, and no other column is touched.
spec fn fought_where_they_stand(was: Field, now: Field, tick: Tick) -> Bool {
  only_fought(was, now)
    and was.battles.is_prefix_of(now.battles)
    and (every i in was.battles.size..now.battles.size {
      is_among(now.battles[i], was.columns, tick)
    })
    and every i, column in was.columns {
      now.columns[i] == column
        or (column.is_in_play()
          and fought(now.battles, tick, column.spot, column.side, column.side))
    }
}

spec fn is_among(battle: Battle, columns: [Column], tick: Tick) -> Bool {
  battle.tick == tick
    and battle.forces.size > 1
    and battle.forces[0].side != battle.forces[1].side
    and every force in battle.forces {
      any column in columns { column.side == force.side and is_at(column, battle.spot) }
    }
}

// Last, those who are left take the towns that they stand in.
spec fn only_entered(was: [Column], now: [Column]) -> Bool {
  now.size == was.size and every i, column in now {
    column == Column { ..was[i], last_town: column.last_town, captured: column.captured }
  }
}

proof fn tick_settles_meetings(atlas: Atlas, was: [Column], moved: Field, now: Field, tick: Tick) {
  require tick > 0, meetings_are_settled(atlas, was, moved.battles, tick - 1)
  require only_moved(atlas, was, moved.columns, tick)
  require fought_where_they_stand(moved, now, tick)
  require every spot: Spot { is_settled(moved.columns, now, spot, tick) }
  claim meetings_are_settled(atlas, now.columns, now.battles, tick)

  prove every i, one in now.columns {
    every j, other in now.columns { never_slip_past(atlas, one, other, now.battles) }
  } by {
    prove never_slip_past(atlas, was[i], was[j], moved.battles)
  }
}

proof fn entering_changes_no_meeting(
  atlas: Atlas,
  was: [Column],
  now: [Column],
  battles: [Battle],
  tick: Tick,
) {
  require meetings_are_settled(atlas, was, battles, tick), only_entered(was, now)
  claim meetings_are_settled(atlas, now, battles, tick)
}

// Fighting at one more spot undoes nothing that was settled before.
proof fn fighting_adds_up(first: Field, earlier: Field, now: Field, spot: Spot, tick: Tick) {
  require fought_where_they_stand(first, earlier, tick), fought_where_they_stand(earlier, now, tick)
  require is_settled(earlier.columns, now, spot, tick)
  claim fought_where_they_stand(first, now, tick)
  claim every other: Spot {
    if is_settled(first.columns, earlier, other, tick) {
      is_settled(first.columns, now, other, tick)
    }
  }

  claim if every i, column in first.columns {
    column.spot != spot or earlier.columns[i] == column
  } {
    is_settled(first.columns, now, spot, tick)
  }
}
