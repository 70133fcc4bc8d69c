// One whole day of a campaign. It depends on nothing but the map, the board and the orders.
import json { Json }
import ./atlas { Atlas }
import ./board { Board, Men, men_posted }
import ./march { Battle }
import ./orders { Order }
import ./retreat { Halted }
import ./side { Side }
import ./supply { Mess }

// Everything that happened, including what no player saw.
pub data Day {
  dawn: Board,
  battles: List<Battle>,
  halted: List<Halted>,
  messes: List<Mess>,  // One for each town.
  night: Board,
}

// Each of the side's men, old or new, is either in a town at night or among the day's losses.
spec fn is_accounted_for(day: Day, side: Side) -> Bool {
  men_posted(day.dawn.posts, side) + day.messes.sum(mess => mess.recruited_of(side))
    == men_posted(day.night.posts, side)
      + retreat.men_lost(day.halted, side)
      + day.messes.sum(mess => mess.starved_of(side))
}

pub fn resolve(atlas: Atlas, dawn: Board, orders: Map<Side, List<Order>>) -> Day {
  claim result.dawn == dawn

  claim every side: Side { is_accounted_for(result, side) }

  field = march.march(atlas, dawn, march.muster(dawn, orders))
  dusk = retreat.settle(atlas, field.holders, field.columns)
  messes = supply.feed(atlas, dusk.board)
  night = after_supper(dusk.board, messes)
  Day { dawn, battles: field.battles, halted: dusk.halted, messes, night }
}

fn after_supper(dusk: Board, messes: [Mess]) -> Board {
  proved require messes.size == dusk.posts.size
  proved require every town, mess in messes { mess.side == dusk.posts[town].holder }
  claim every side: Side {
    men_posted(result.posts, side) + messes.sum(mess => mess.starved_of(side))
      == men_posted(dusk.posts, side) + messes.sum(mess => mess.recruited_of(side))
  }

  var night = copy dusk
  for town, mess in messes { night.posts[town].men += mess.recruited - mess.starved }

  night
}

// A side's marchers over one day. Each figure is counted by itself, and none is worked out from
// the others.
pub data Roll {
  at_dawn: Men,
  recruited: Men,
  fallen: Men,
  surrendered: Men,
  starved: Men,
  present: Men,
}

pub Roll is Json

pub fn Day.roll(self, side: Side) -> Roll {
  claim result.at_dawn == men_posted(@dawn.posts, side)
  claim result.present == men_posted(@night.posts, side)
  claim if is_accounted_for(self, side) {
    result.at_dawn + result.recruited
      == result.present + result.fallen + result.surrendered + result.starved
  }

  Roll {
    at_dawn: @dawn.posts.sum(post => post.men_of(side)),
    recruited: @messes.sum(mess => mess.recruited_of(side)),
    fallen: @halted.sum(each => each.fallen_of(side)),
    surrendered: @halted.sum(each => each.surrendered_of(side)),
    starved: @messes.sum(mess => mess.starved_of(side)),
    present: @night.posts.sum(post => post.men_of(side)),
  }
}
