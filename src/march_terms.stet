// The terms in which `march` claims who fell, and who holds each town. None of this runs.
part of march

pub spec fn Battle.has_side(self, side: Side) -> Bool {
  any force in @forces { force.side == side }
}

// All of the side's men who set out, whether or not they have fallen since.
pub spec fn men_mustered(columns: [Column], side: Side) -> Int {
  columns.sum(column => if column.side == side { column.men + column.fallen } else { 0 })
}

pub spec fn men_fallen(columns: [Column], side: Side) -> Int {
  columns.sum(column => if column.side == side { column.fallen } else { 0 })
}

// What these battles cost the side, by the rules of battle.
pub spec fn battle_losses(battles: [Battle], side: Side) -> Int {
  battles.sum(battle => losses_among(battle.forces, battle, side))
}

pub spec fn losses_among(forces: [Force], battle: Battle, side: Side) -> Int {
  forces.sum(force => if force.side == side { losses(force, battle.forces) } else { 0 })
}

spec fn men_at(columns: [Column], spot: Spot, side: Side) -> Int {
  columns.sum(column => if column.stands_at(spot, side) { column.men } else { 0 })
}

// Each force is all of one side's men at that spot, and no side has two.
spec fn are_gathered(forces: [Force], columns: [Column], spot: Spot) -> Bool {
  (every force in forces {
    force.men > 0 and force.men == men_at(columns, spot, force.side)
  })
    and every j in 0..forces.size {
      every i in 0..j { forces[i].side != forces[j].side }
    }
}

spec fn are_all_sides_at(forces: [Force], columns: [Column], spot: Spot) -> Bool {
  (every column in columns {
    if is_at(column, spot) {
      any force in forces { force.side == column.side }
    }
  })
    and every force in forces {
      any column in columns { column.side == force.side and is_at(column, spot) }
    }
}

// A column in one of these forces is beaten unless that force is the strongest. Others are
// untouched.
spec fn have_fought(forces: [Force], battle: Battle, was: Column, now: Column) -> Bool {
  if is_at(was, battle.spot) and any force in forces { force.side == was.side } {
    any force in forces {
      force.side == was.side and now.is_beaten == not is_strongest(force, battle.forces)
    }
  } else {
    now == was
  }
}

// A town that was taken belongs to a side that took it. Any other has the holder that it had.
pub spec fn is_rightly_held(columns: [Column], town: Int, was: Side?, now: Side?) -> Bool {
  (any column in columns { column.side == now and has_taken(column, town) })
    or (now == was and every column in columns { not has_taken(column, town) })
}

spec fn has_taken(column: Column, town: Int) -> Bool {
  any taken in column.captured { taken.town == town }
}

spec fn holders_follow(field: Field, board: Board) -> Bool {
  field.holders.size == board.posts.size and every town, holder in field.holders {
    is_rightly_held(field.columns, town, board.posts[town].holder, holder)
  }
}

// Nothing has changed but the columns' losses, and which of them are beaten.
spec fn only_fought(was: Field, now: Field) -> Bool {
  now.holders == was.holders
    and now.columns.size == was.columns.size
    and every i, column in now.columns {
      column == Column {
        ..was.columns[i],
        men: column.men,
        fallen: column.fallen,
        is_beaten: column.is_beaten,
      }
    }
}

spec fn fell_in_battles(field: Field) -> Bool {
  every side: Side {
    men_fallen(field.columns, side) == battle_losses(field.battles, side)
  }
}

spec fn keep_orders(was: [Column], now: [Column]) -> Bool {
  now.size == was.size
    and every i, column in now { column.side == was[i].side and column.order == was[i].order }
}
