// The terms in which `write` claims what a report says. None of this runs.
part of report

spec fn lists_columns(news: [ColumnNews], atlas: Atlas, day: Day, side: Side) -> Bool {
  own = day.halted.filter(halted => halted.column.side == side)
  news.size == own.size and every i, each in news { tells_of_column(each, atlas, own[i]) }
}

spec fn tells_of_column(news: ColumnNews, atlas: Atlas, halted: Halted) -> Bool {
  column = halted.column
  is_named(atlas, column.order.from, news.from)
    and are_named(atlas, column.order.route, news.route)
    and tells_of_captures(news, atlas, column.captured)
    and news.men == column.order.men
    and news.fallen == column.fallen
    and news.was_beaten == column.is_beaten
    and match halted.camp {
      some(town) =>
        news.surrendered == 0 and news.camp is some(name) and is_named(atlas, town, name)
      none => news.surrendered == column.men and news.camp is none
    }
}

spec fn tells_of_captures(news: ColumnNews, atlas: Atlas, captures: [Capture]) -> Bool {
  news.captured.size == captures.size
    and news.captured_at.size == captures.size
    and every i, capture in captures {
      is_named(atlas, capture.town, news.captured[i]) and news.captured_at[i] == 30 * capture.tick
    }
}

spec fn lists_battles(news: [BattleNews], atlas: Atlas, day: Day, side: Side) -> Bool {
  own = day.battles.filter(battle => battle.has_side(side))
  news.size == own.size and every i, each in news { tells_of_battle(each, atlas, own[i]) }
}

spec fn tells_of_battle(news: BattleNews, atlas: Atlas, battle: Battle) -> Bool {
  news.minutes_after_dawn == 30 * battle.tick
    and tells_of_spot(news.place, atlas, battle.spot)
    and news.forces.size == battle.forces.size
    and every i, each in news.forces { tells_of_force(each, battle.forces[i], battle.forces) }
}

spec fn tells_of_spot(place: Place, atlas: Atlas, spot: Spot) -> Bool {
  match spot {
    :town(town) => place is :town(name) and is_named(atlas, town, name)
    :road(at) => place is :road(told)
      and is_named(atlas, at.from, told.from)
      and is_named(atlas, at.to, told.to)
      and told.miles_along == at.miles_along
  }
}

spec fn tells_of_force(news: ForceNews, force: Force, forces: [Force]) -> Bool {
  news.side == force.side
    and news.men == force.men
    and news.behind_walls == force.is_behind_walls
    and news.fallen == losses(force, forces)
    and news.won == is_strongest(force, forces)
}

spec fn fallen_in(battle: BattleNews, side: Side) -> Int {
  battle.forces.sum(force => if force.side == side { force.fallen } else { 0 })
}

spec fn lists_supplies(news: [SupplyNews], atlas: Atlas, day: Day, side: Side) -> Bool {
  own = manned_towns(day.messes, side, day.messes.size)
  news.size == own.size and every i, each in news { tells_of_mess(each, atlas, day.messes, own[i]) }
}

// Of the first `count` towns, those in which the side had men at dusk or has recruits.
spec fn manned_towns(messes: [Mess], side: Side, count: Int) -> [Int] {
  range_list(0, count).filter(town => {
    messes.get(town) is some(mess)
      and mess.side == side
      and (mess.fed > 0 or mess.hungry > 0 or mess.recruited > 0)
  })
}

spec fn tells_of_mess(news: SupplyNews, atlas: Atlas, messes: [Mess], town: Int) -> Bool {
  messes.get(town) is some(mess)
    and is_named(atlas, town, news.town)
    and news.fed == mess.fed
    and news.hungry == mess.hungry
    and news.starved == mess.starved
    and news.recruited == mess.recruited
}

spec fn lists_towns(news: [Sighting], atlas: Atlas, board: Board, side: Side) -> Bool {
  seen = towns_in_sight(atlas, board, side, board.posts.size)
  news.size == seen.size and every i, each in news { tells_of_town(each, atlas, board, seen[i]) }
}

spec fn towns_in_sight(atlas: Atlas, board: Board, side: Side, count: Int) -> [Int] {
  range_list(0, count)
    .filter(town => TownId.of(town) is some(id) and is_in_sight(atlas, board, side, id))
}

// One of the side's columns is in the town, or one road from it.
spec fn is_in_sight(atlas: Atlas, board: Board, side: Side, town: TownId) -> Bool {
  any post_id, post in board.posts {
    post.holder == side and post.men > 0 and (post_id == town or atlas.has_road(post_id, town))
  }
}

spec fn tells_of_town(seen: Sighting, atlas: Atlas, board: Board, town: Int) -> Bool {
  board.posts.get(town) is some(post)
    and is_named(atlas, town, seen.town)
    and seen.holder == post.holder
    and seen.men == post.men
}

spec fn is_named(atlas: Atlas, town: Int, name: Str) -> Bool {
  atlas.towns.get(town) is some(found) and found.name == name
}

spec fn are_named(atlas: Atlas, towns: [TownId], names: [Text]) -> Bool {
  names.size == towns.size and every i, name in names { is_named(atlas, towns[i], name) }
}
