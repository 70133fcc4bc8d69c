// Dusk. Who holds each town is already settled, and a retreat never takes one, so no retreat
// depends on another.
import ./atlas { Atlas, TownId }
import ./board { Board, Post }
import ./march { Column }
import ./side { Side }

// A column at the end of the day. If it has no `camp`, any men that it had left have surrendered.
pub data Halted { column: Column, camp: TownId? }

pub data Dusk { board: Board, halted: List<Halted> }

// Puts each column in a town of its own side, where it joins any others.
pub fn settle(atlas: Atlas, holders: [Side?], columns: [Column]) -> Dusk {
  var posts = holders.map(holder => Post { holder }), halted = List<Halted>()
  for column in columns {
    camp = camp_for(atlas, holders, column)
    if camp is some(town) { posts[town].men += column.men }
    halted.push(Halted { column, camp })
  }

  Dusk { board: Board { posts }, halted }
}

// A beaten column falls back to the last town that it stood in. If that has been lost, it goes on
// to the nearest friendly town that's one road from there.
fn camp_for(atlas: Atlas, holders: [Side?], column: Column) -> TownId? {
  if column.men == 0 { return none }
  if holders[column.last_town] == column.side { return column.last_town }
  if not column.is_beaten { panic("an unbeaten column holds the town that it stands in") }
  for town in atlas.neighbors(column.last_town) {
    if holders[town] == column.side { return town }
  }

  none
}
