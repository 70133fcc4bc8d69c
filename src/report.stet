// What one side learns of a day. This is the only way from a Day or a Board to a player.
part report_terms

import json { Json }
import ./atlas { Atlas, TownId }
import ./battle { Force, is_strongest, losses }
import ./board { Board, Men, men_posted }
import ./day { Day, Roll, adds_up }
import ./march { Battle, Capture }
import ./orders { Spot, Tick, ticks_per_hour }
import ./retreat { Halted }
import ./side { Side }
import ./supply { Mess }

pub data Report {
  day: Int,
  side: Side,
  roll: Roll,
  columns: List<ColumnNews>,
  battles: List<BattleNews>,
  supplies: List<SupplyNews>,
  towns: List<Sighting>,
}

pub Report is Json

pub data ColumnNews {
  from: Text,
  route: List<Text>,
  men: Men,  // At dawn.
  fallen: Men,
  surrendered: Men,
  was_beaten: Bool,
  captured: List<Text>,
  // When it took each of those, in minutes after dawn. The oldest stored reports don't say.
  captured_at: List<Int> = [],
  camp: Text?,
}

pub data BattleNews { minutes_after_dawn: Int, place: Place, forces: List<ForceNews> }
pub type Place = town(Text) | road(RoadPlace)
pub data RoadPlace { from: Text, to: Text, miles_along: Int }
pub data ForceNews { side: Side, men: Men, behind_walls: Bool, fallen: Men, won: Bool }
pub data SupplyNews { town: Text, fed: Men, hungry: Men, starved: Men, recruited: Men }
pub data Sighting { town: Text, holder: Side?, men: Men }

pub fn write(atlas: Atlas, day: Day, number: Int, side: Side) -> Report {
  claim result.day == number and result.side == side

  // The roll is true to the boards, it adds up, and its fallen are those of the report's battles.
  claim result.roll == day.roll(side)
  claim result.roll.at_dawn == men_posted(day.dawn.posts, side)
  claim result.roll.present == men_posted(day.night.posts, side)
  claim adds_up(result.roll)
  claim result.roll.fallen == result.battles.sum(battle => fallen_in(battle, side))

  // It has one true entry for each of the side's own columns, battles and messes, and each town in
  // its sight, and no others.
  claim lists_columns(result.columns, atlas, day, side)
  claim lists_battles(result.battles, atlas, day, side)
  claim lists_supplies(result.supplies, atlas, day, side)
  claim lists_towns(result.towns, atlas, day.night, side)

  Report {
    day: number,
    side,
    roll: day.roll(side),
    columns: own_columns(atlas, day, side),
    battles: own_battles(atlas, day, side),
    supplies: supply_news(atlas, day, side),
    towns: sightings(atlas, day.night, side),
  }
}

// The men that the side can give orders to on the next day.
pub fn Report.men_by_town(self, atlas: Atlas) -> List<Men> {
  var men = List.filled(atlas.towns.size, Men(0))
  for seen in @towns {
    if seen.holder == @side { men[atlas.id_of(seen.town)] = seen.men }
  }

  men
}

fn own_columns(atlas: Atlas, day: Day, side: Side) -> List<ColumnNews> {
  claim lists_columns(result, atlas, day, side)

  day.halted.filter(halted => halted.column.side == side).map(halted => column_news(atlas, halted))
}

fn own_battles(atlas: Atlas, day: Day, side: Side) -> List<BattleNews> {
  claim lists_battles(result, atlas, day, side)
  claim result.sum(battle => fallen_in(battle, side)) == march.battle_losses(day.battles, side)

  var news = List<BattleNews>()
  for battle in day.battles {
    if battle.forces.any(force => force.side == side) { news.push(battle_news(atlas, battle)) }
  }

  news
}

// A column sees its own town, and those that are one road away. An empty town sees nothing.
fn can_see(atlas: Atlas, board: Board, side: Side, town: TownId) -> Bool {
  claim result == is_in_sight(atlas, board, side, town)

  board.men_in(town, side) > 0 or atlas.roads.any(road => {
    (road.a == town and board.men_in(road.b, side) > 0)
      or (road.b == town and board.men_in(road.a, side) > 0)
  })
}

fn sightings(atlas: Atlas, board: Board, side: Side) -> List<Sighting> {
  claim lists_towns(result, atlas, board, side)

  var found = List<Sighting>()
  for town, post in board.posts {
    spec so_far = towns_in_sight(atlas, board, side, town)

    invariant found.size == so_far.size
      and every i, seen in found { tells_of_town(seen, atlas, board, so_far[i]) }

    if can_see(atlas, board, side, town) {
      found.push(Sighting { town: atlas.name(town), holder: post.holder, men: post.men })
    }
  }

  found
}

fn column_news(atlas: Atlas, halted: Halted) -> ColumnNews {
  claim tells_of_column(result, atlas, halted)

  column = halted.column
  ColumnNews {
    from: atlas.name(column.order.from),
    route: column.order.route.map(town => atlas.name(town)),
    men: column.order.men,
    fallen: column.fallen,
    surrendered: halted.surrendered_of(column.side),
    was_beaten: column.is_beaten,
    captured: column.captured.map(capture => atlas.name(capture.town)),
    captured_at: column.captured.map(capture => minutes_after_dawn(capture.tick)),
    camp: halted.camp.map(town => atlas.name(town)),
  }
}

fn battle_news(atlas: Atlas, battle: Battle) -> BattleNews {
  claim tells_of_battle(result, atlas, battle)
  claim every side: Side {
    fallen_in(result, side) == march.losses_among(battle.forces, battle, side)
  }

  BattleNews {
    minutes_after_dawn: minutes_after_dawn(battle.tick),
    place: place_of(atlas, battle.spot),
    forces: battle.forces.map(force => ForceNews {
      side: force.side,
      men: force.men,
      behind_walls: force.is_behind_walls,
      fallen: force.toll(battle.forces),
      won: force.wins(battle.forces),
    }),
  }
}

pub fn minutes_after_dawn(tick: Tick) -> Int { tick * 60 / ticks_per_hour }

fn place_of(atlas: Atlas, spot: Spot) -> Place {
  match spot {
    :town(town) => :town(atlas.name(town))
    :road(at) => :road(RoadPlace {
      from: atlas.name(at.from),
      to: atlas.name(at.to),
      miles_along: at.miles_along,
    })
  }
}

// This leaves out towns with no men, since nobody there could say that they're still held. It also
// leaves out where the grain came from, for the same reason.
fn supply_news(atlas: Atlas, day: Day, side: Side) -> List<SupplyNews> {
  claim lists_supplies(result, atlas, day, side)

  var news = List<SupplyNews>()
  for town, mess in day.messes {
    spec so_far = manned_towns(day.messes, side, town)

    invariant news.size == so_far.size
      and every i, each in news { tells_of_mess(each, atlas, day.messes, so_far[i]) }

    if mess.side == side and mess.fed + mess.hungry + mess.recruited > 0 {
      news.push(SupplyNews {
        town: atlas.name(town),
        fed: mess.fed,
        hungry: mess.hungry,
        starved: mess.starved,
        recruited: mess.recruited,
      })
    }
  }

  news
}
