// What one side learns of a day. This is the only way from a Day or a Board to a player.
import json { Json }
import ./atlas { Atlas, TownId }
import ./board { Board, Men }
import ./day { Day, Roll }
import ./march { Battle }
import ./orders { Spot, ticks_per_hour }
import ./retreat { Halted }
import ./side { Side }

pub data Report {
  day: Int,
  side: Side,
  roll: Roll,
  columns: List<ColumnNews>,
  battles: List<BattleNews>,
  supplies: List<SupplyNews>,
  towns: List<Sighting>,
}

pub Report is Json

pub data ColumnNews {
  from: Text,
  route: List<Text>,
  men: Men,  // At dawn.
  fallen: Men,
  surrendered: Men,
  was_beaten: Bool,
  captured: List<Text>,
  camp: Text?,
}

pub data BattleNews { minutes_after_dawn: Int, place: Place, forces: List<ForceNews> }
pub type Place = town(Text) | road(RoadPlace)
pub data RoadPlace { from: Text, to: Text, miles_along: Int }
pub data ForceNews { side: Side, men: Men, behind_walls: Bool, fallen: Men, won: Bool }
pub data SupplyNews { town: Text, fed: Men, hungry: Men, starved: Men, recruited: Men }
pub data Sighting { town: Text, holder: Side?, men: Men }

// One of the side's columns is in the town, or one road from it.
spec fn is_in_sight(atlas: Atlas, board: Board, side: Side, town: TownId) -> Bool {
  any post_id, post in board.posts {
    post.holder == side and post.men > 0 and (post_id == town or atlas.has_road(post_id, town))
  }
}

spec fn tells_of(seen: Sighting, atlas: Atlas, board: Board, town: TownId) -> Bool {
  town < atlas.towns.size
    and town < board.posts.size
    and seen.town == atlas.towns[town].name
    and seen.holder == board.posts[town].holder
    and seen.men == board.posts[town].men
}

pub fn write(atlas: Atlas, day: Day, number: Int, side: Side) -> Report {
  claim every battle in result.battles {
    any force in battle.forces { force.side == side }
  }

  claim every seen in result.towns {
    any town in 0..day.night.posts.size {
      tells_of(seen, atlas, day.night, town) and is_in_sight(atlas, day.night, side, town)
    }
  }

  Report {
    day: number,
    side,
    roll: day.roll(side),
    columns: own_columns(day, side).map(halted => column_news(atlas, halted)),
    battles: own_battles(day, side).map(battle => battle_news(atlas, battle)),
    supplies: supply_news(atlas, day, side),
    towns: sightings(atlas, day.night, side),
  }
}

// What a side sees before the first day, as the report of day 0.
pub fn opening(atlas: Atlas, board: Board, side: Side) -> Report {
  write(atlas, Day.before_play(board), 0, side)
}

// The men that the side can give orders to on the next day.
pub fn Report.men_by_town(self, atlas: Atlas) -> List<Men> {
  var men = List.filled(atlas.towns.size, Men(0))
  for seen in @towns {
    if seen.holder == @side { men[atlas.id_of(seen.town)] = seen.men }
  }

  men
}

fn own_columns(day: Day, side: Side) -> List<Halted> {
  day.halted.filter(halted => halted.column.side == side)
}

fn own_battles(day: Day, side: Side) -> List<Battle> {
  day.battles.filter(battle => battle.forces.any(force => force.side == side))
}

// A column sees its own town, and those that are one road away. An empty town sees nothing.
fn can_see(atlas: Atlas, board: Board, side: Side, town: TownId) -> Bool {
  claim result == is_in_sight(atlas, board, side, town)

  board.men_in(town, side) > 0 or atlas.roads.any(road => {
    (road.a == town and board.men_in(road.b, side) > 0)
      or (road.b == town and board.men_in(road.a, side) > 0)
  })
}

fn sightings(atlas: Atlas, board: Board, side: Side) -> List<Sighting> {
  claim every seen in result {
    any town in 0..board.posts.size {
      tells_of(seen, atlas, board, town) and is_in_sight(atlas, board, side, town)
    }
  }

  var found = List<Sighting>()
  for town, post in board.posts {
    if can_see(atlas, board, side, town) {
      found.push(Sighting { town: atlas.name(town), holder: post.holder, men: post.men })
    }
  }

  found
}

fn column_news(atlas: Atlas, halted: Halted) -> ColumnNews {
  column = halted.column
  ColumnNews {
    from: atlas.name(column.order.from),
    route: column.order.route.map(town => atlas.name(town)),
    men: column.order.men,
    fallen: column.fallen,
    surrendered: halted.surrendered_of(column.side),
    was_beaten: column.is_beaten,
    captured: column.captured.map(town => atlas.name(town)),
    camp: halted.camp.map(town => atlas.name(town)),
  }
}

fn battle_news(atlas: Atlas, battle: Battle) -> BattleNews {
  BattleNews {
    minutes_after_dawn: battle.tick * 60 / ticks_per_hour,
    place: place_of(atlas, battle.spot),
    forces: battle.forces.map(force => ForceNews {
      side: force.side,
      men: force.men,
      behind_walls: force.is_behind_walls,
      fallen: force.toll(battle.forces),
      won: force.wins(battle.forces),
    }),
  }
}

fn place_of(atlas: Atlas, spot: Spot) -> Place {
  match spot {
    :town(town) => :town(atlas.name(town))
    :road(at) => :road(RoadPlace {
      from: atlas.name(at.from),
      to: atlas.name(at.to),
      miles_along: at.miles_along,
    })
  }
}

// This leaves out towns with no men, since nobody there could say that they're still held. It also
// leaves out where the grain came from, for the same reason.
fn supply_news(atlas: Atlas, day: Day, side: Side) -> List<SupplyNews> {
  var news = List<SupplyNews>()
  for town, mess in day.messes {
    if mess.side == side and mess.fed + mess.hungry + mess.recruited > 0 {
      news.push(SupplyNews {
        town: atlas.name(town),
        fed: mess.fed,
        hungry: mess.hungry,
        starved: mess.starved,
        recruited: mess.recruited,
      })
    }
  }

  news
}
