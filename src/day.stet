// One whole day of a campaign. It depends on nothing but the map, the board and the orders.
import json { Json }
import ./atlas { Atlas }
import ./board { Board, Men, men_posted }
import ./march { Battle }
import ./orders { Order, ticks_per_day }
import ./retreat { Halted }
import ./side { Side }
import ./supply { Line, Mess }

// Everything that happened, including what no player saw.
pub type Day {
  pub readonly dawn: Board,
  pub readonly battles: List<Battle>,
  pub readonly halted: List<Halted>,
  pub readonly dusk: Board,         // After the retreats, and before anyone eats.
  pub readonly messes: List<Mess>,  // One for each town.
  pub readonly night: Board,
}
  // Each of a side's men, old or new, is either in a town at night or among the day's losses.
  claim every side: Side {
    men_posted(@dawn.posts, side) + @messes.sum(mess => mess.recruited_of(side))
      == men_posted(@night.posts, side)
        + retreat.men_lost(@halted, side)
        + @messes.sum(mess => mess.starved_of(side))
  }
  // The fallen are those of the day's battles.
  claim every side: Side {
    @halted.sum(each => each.fallen_of(side)) == march.battle_losses(@battles, side)
  }

// Day 0, on which nothing happens.
pub fn Day.before_play(board: Board) -> Day {
  claim result.dawn == board and result.night == board

  Day { dawn: board, battles: [], halted: [], dusk: board, messes: [], night: board }
}

// No town changes hands, and each loses its starved and gains its recruits.
spec fn is_after_supper(dusk: Board, messes: [Mess], night: Board) -> Bool {
  night.posts.size == dusk.posts.size
    and messes.size == dusk.posts.size
    and every town, post in night.posts {
      post.holder == dusk.posts[town].holder
        and post.men == dusk.posts[town].men - messes[town].starved + messes[town].recruited
    }
}

pub fn resolve(atlas: Atlas, dawn: Board, orders: Map<Side, List<Order>>) -> Day {
  claim result.dawn == dawn

  // Each order for a side's own town makes one column, and the men without orders stay on guard.
  claim march.obey(result.halted.map(each => each.column), dawn, orders)

  // Enemies never slip past each other, and their meetings are fought in time order.
  claim march.meetings_are_settled(
    atlas,
    result.halted.map(each => each.column),
    result.battles,
    ticks_per_day,
  )

  // At dusk a town belongs to a side that took it that day, or else to whoever held it at dawn.
  claim result.dusk.posts.size == dawn.posts.size
  claim every town, post in result.dusk.posts {
    march.is_rightly_held(
      result.halted.map(each => each.column),
      town,
      dawn.posts[town].holder,
      post.holder,
    )
  }

  // Its men are those of the columns that halted there, each in a town of its own side.
  claim every each in result.halted {
    retreat.is_right_camp(atlas, result.dusk.posts.map(post => post.holder), each.column, each.camp)
  }

  claim every town, post in result.dusk.posts {
    post.men == retreat.men_camped(result.halted, town)
  }

  // Those are the men who are fed, through those towns, and nothing else changes by night.
  claim result.messes == supply.feed(atlas, result.dusk)
  claim is_after_supper(result.dusk, result.messes, result.night)

  // On the board that players wake to, nobody who ate is cut off from grain, and nobody who went
  // hungry has a route to a town that raised recruits.
  claim every town, mess in result.messes {
    if mess.fed > 0 { supply.reaches_grain(atlas, result.night, town) }
  }

  claim every line: Line {
    if supply.is_unbroken(atlas, result.night, line) {
      result.messes[line.granary].recruited == 0 or result.messes[line.camp].hungry == 0
    }
  }

  field = march.march(atlas, dawn, march.muster(dawn, orders))
  dusk = retreat.settle(atlas, field.holders, field.columns)
  prove dusk.board.posts.map(post => post.holder) == field.holders
  messes = supply.feed(atlas, dusk.board)
  night = after_supper(dusk.board, messes)
  prove every line: Line {
    supply.is_unbroken(atlas, night, line) == supply.is_unbroken(atlas, dusk.board, line)
  }

  Day { dawn, battles: field.battles, halted: dusk.halted, dusk: dusk.board, messes, night }
}

fn after_supper(dusk: Board, messes: [Mess]) -> Board {
  proved require messes.size == dusk.posts.size
  proved require every town, mess in messes { mess.side == dusk.posts[town].holder }
  claim is_after_supper(dusk, messes, result)
  claim every side: Side {
    men_posted(result.posts, side) + messes.sum(mess => mess.starved_of(side))
      == men_posted(dusk.posts, side) + messes.sum(mess => mess.recruited_of(side))
  }

  var night = copy dusk
  for town, mess in messes { night.posts[town].men += mess.recruited - mess.starved }

  night
}

// A side's marchers over one day. Each figure is counted by itself, and none is worked out from
// the others.
pub data Roll {
  at_dawn: Men,
  recruited: Men,
  fallen: Men,
  surrendered: Men,
  starved: Men,
  present: Men,
}

pub Roll is Json

pub spec fn adds_up(roll: Roll) -> Bool {
  roll.at_dawn + roll.recruited == roll.present + roll.fallen + roll.surrendered + roll.starved
}

pub fn Day.roll(self, side: Side) -> Roll {
  claim result.at_dawn == men_posted(@dawn.posts, side)
  claim result.present == men_posted(@night.posts, side)
  claim result.fallen == march.battle_losses(@battles, side)
  claim adds_up(result)

  Roll {
    at_dawn: @dawn.posts.sum(post => post.men_of(side)),
    recruited: @messes.sum(mess => mess.recruited_of(side)),
    fallen: @halted.sum(each => each.fallen_of(side)),
    surrendered: @halted.sum(each => each.surrendered_of(side)),
    starved: @messes.sum(mess => mess.starved_of(side)),
    present: @night.posts.sum(post => post.men_of(side)),
  }
}
