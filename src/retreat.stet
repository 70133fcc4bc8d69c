// Dusk. Who holds each town is already settled, and a retreat never takes one, so no retreat
// depends on another.
import ./atlas { Atlas, TownId }
import ./board { Board, Men, Post, men_posted }
import ./march { Column, men_mustered }
import ./side { Side }

// A column at the end of the day. If it has no `camp`, any men that it had left have surrendered.
pub data Halted { column: Column, camp: TownId? }

pub data Dusk { board: Board, halted: List<Halted> }

pub fn Halted.fallen_of(self, side: Side) -> Men {
  if @column.side == side { @column.fallen } else { 0 }
}

pub fn Halted.surrendered_of(self, side: Side) -> Men {
  if @column.side == side and @camp is none { @column.men } else { 0 }
}

// Those who fell or surrendered.
pub spec fn men_lost(halted: [Halted], side: Side) -> Int {
  halted.sum(each => each.fallen_of(side)) + halted.sum(each => each.surrendered_of(side))
}

pub spec fn men_camped(halted: [Halted], town: Int) -> Int {
  halted.sum(each => if each.camp is some(camp) and camp == town { each.column.men } else { 0 })
}

// Survivors camp in the last town that they stood in if it's friendly, or else in a friendly town
// one road from there. They surrender only if there's no such town.
pub spec fn is_right_camp(atlas: Atlas, holders: [Side?], column: Column, camp: TownId?) -> Bool {
  if column.men == 0 { return camp is none }
  if is_friendly(holders, column.last_town, column.side) { return camp == column.last_town }
  column.is_beaten and match camp {
    some(town) => atlas.has_road(column.last_town, town) and is_friendly(holders, town, column.side)
    none => every town: TownId {
      not (atlas.has_road(column.last_town, town) and is_friendly(holders, town, column.side))
    }
  }
}

spec fn is_friendly(holders: [Side?], town: TownId, side: Side) -> Bool {
  town < holders.size and holders[town] == side
}

// Puts each column in a town of its own side, where it joins any others.
pub fn settle(atlas: Atlas, holders: [Side?], columns: [Column]) -> Dusk {
  claim every side: Side {
    men_posted(result.board.posts, side) + men_lost(result.halted, side)
      == men_mustered(columns, side)
  }

  claim result.halted.map(each => each.column) == columns
  claim every each in result.halted { is_right_camp(atlas, holders, each.column, each.camp) }
  claim result.board.posts.size == holders.size
  claim every town, post in result.board.posts {
    post.holder == holders[town] and post.men == men_camped(result.halted, town)
  }

  var posts = holders.map(holder => Post { holder }), halted = List<Halted>()
  for at, column in columns {
    invariant every side: Side {
      men_posted(posts, side) + men_lost(halted, side) == men_mustered(columns[..at], side)
    }

    invariant halted.map(each => each.column) == columns[..at]
    invariant every town, post in posts {
      post.holder == holders[town] and post.men == men_camped(halted, town)
    }

    camp = camp_for(atlas, holders, column)
    if camp is some(town) { posts[town].men += column.men }
    halted.push(Halted { column, camp })
  }

  Dusk { board: Board { posts }, halted }
}

// A beaten column falls back to the last town that it stood in. If that has been lost, it goes on
// to the nearest friendly town that's one road from there.
fn camp_for(atlas: Atlas, holders: [Side?], column: Column) -> TownId? {
  claim if result is some(town) { town < holders.size and holders[town] == column.side }

  claim is_right_camp(atlas, holders, column, result)

  if column.men == 0 { return none }
  if holders[column.last_town] == column.side { return column.last_town }
  if not column.is_beaten { panic("an unbeaten column holds the town that it stands in") }
  for town in atlas.neighbors_for(column.side, column.last_town) {
    if holders[town] == column.side { return town }
  }

  none
}
