// One whole day of a campaign. It depends on nothing but the map, the board and the orders.
import json { Json }
import ./atlas { Atlas }
import ./board { Board, Men }
import ./march { Battle }
import ./orders { Order }
import ./retreat { Halted }
import ./side { Side }
import ./supply { Mess }

// Everything that happened, including what no player saw.
pub data Day {
  dawn: Board,
  battles: List<Battle>,
  halted: List<Halted>,
  messes: List<Mess>,  // One for each town.
  night: Board,
}

pub fn resolve(atlas: Atlas, dawn: Board, orders: Map<Side, List<Order>>) -> Day {
  field = march.march(atlas, dawn, march.muster(dawn, orders))
  dusk = retreat.settle(atlas, field.holders, field.columns)
  messes = supply.feed(atlas, dusk.board)
  night = after_supper(dusk.board, messes)
  Day { dawn, battles: field.battles, halted: dusk.halted, messes, night }
}

fn after_supper(dusk: Board, messes: [Mess]) -> Board {
  var night = copy dusk
  for town, mess in messes { night.posts[town].men += mess.recruited - mess.starved }
  night
}

// A side's marchers over one day. Each figure is counted by itself, and none is worked out from
// the others.
pub data Roll {
  at_dawn: Men,
  recruited: Men,
  fallen: Men,
  surrendered: Men,
  starved: Men,
  present: Men,
}

pub Roll is Json

pub fn Day.roll(self, side: Side) -> Roll {
  var fallen: Men = 0, surrendered: Men = 0, starved: Men = 0, recruited: Men = 0
  for halted in @halted {
    if halted.column.side == side {
      fallen += halted.column.fallen
      if halted.camp is none { surrendered += halted.column.men }
    }
  }

  for town, mess in @messes {
    if @night.is_held(town, side) {
      starved += mess.starved
      recruited += mess.recruited
    }
  }

  Roll {
    at_dawn: @dawn.posts.sum(post => post.men_of(side)),
    recruited,
    fallen,
    surrendered,
    starved,
    present: @night.posts.sum(post => post.men_of(side)),
  }
}
