import random
import ./atlas { TownId }
import ./board { Post }
import ./fixtures { board_of, held, random_board, random_orders, row_of, send }
import ./march { Column }
import ./orders { Spot }
import ./plain_day { plain_night }
import ./side { SideCount }
import ./survey

type Orders = Map<Side, List<Order>>

test "a raid behind a column cuts it off, and it withers" {
  var forked = row_of([60, 0, 0, 0])
  forked.roads[2].a = 1  // C and D are both reached from B.
  dawn = board_of([held(:red), held(:red), held(:red, 30), held(:blue, 3)])
  expect resolve(forked, dawn, Orders()).roll(:red).starved == 0

  raid = resolve(forked, dawn, Orders.of_pairs([(:blue, [send(3, 3, [1])])]))
  expect raid.roll(:red)
    == Roll { at_dawn: 30, recruited: 15, fallen: 0, surrendered: 0, starved: 10, present: 35 }
  expect resolve(forked, raid.night, Orders()).night.posts[2] == held(:red, 13)
}

test "the roll counts the fallen and those who surrender" {
  dawn = board_of([held(:red, 30), held(:blue, 11)])
  day = resolve(row_of([0, 40]), dawn, Orders.of_pairs([(:red, [send(30, 0, [1])])]))
  expect day.roll(:blue)
    == Roll { at_dawn: 11, recruited: 0, fallen: 6, surrendered: 5, starved: 0, present: 0 }
  expect day.roll(:red)
    == Roll { at_dawn: 30, recruited: 3, fallen: 3, surrendered: 0, starved: 0, present: 30 }
}

// Plays ten days of random orders from the opening, and five from a board on which the sides are
// already mixed up, and passes each day to `look`.
fn play_randomly(seed: Int, sides: SideCount, look: fn(Atlas, Orders, Day)) {
  atlas = survey.draw_map(seed, sides)
  var rng = random.new(seed), board = Board.opening(atlas)
  for played in 0..15 {
    if played == 10 { board = random_board(edit rng, atlas, sides) }
    var given = Orders()
    for side in Side.all { given[side] = random_orders(edit rng, atlas, board, side) }
    day = resolve(atlas, board, given)
    look(atlas, given, day)
    board = day.night
  }
}

test "a day comes out as the plain version of the rules says" (seed: Int, sides: SideCount) {
  play_randomly(seed, sides, (atlas, given, day) => {
    expect day.night == plain_night(atlas, day.dawn, given)
  })
}

// A day that panicked would never be played. These orders are drawn with no regard for the rules.
test "any orders that are accepted can be played" (seed: Int, sides: SideCount) {
  atlas = survey.draw_map(seed, sides)
  var rng = random.new(seed), given = Orders()
  dawn = random_board(edit rng, atlas, sides)
  for side in Side.all {
    men_by_town = dawn.posts.map(post => post.men_of(side))
    var accepted = List<Order>()
    for _ in 0..500 {
      from = rng.below(atlas.towns.size)
      nearby = atlas.neighbors(from) + [from, rng.below(atlas.towns.size)]
      route = List.filled_by(rng.below(5), _ => nearby[rng.below(nearby.size)])
      order = send(rng.below(12), from, route, rng.below(6))
      if orders.refusal(atlas, men_by_town, accepted + [order]) is none { accepted.push(order) }
    }

    given[side] = accepted
  }

  expect resolve(atlas, dawn, given).night == plain_night(atlas, dawn, given)
}

test "every marcher is accounted for, and the fallen fell in battles" (
  seed: Int,
  sides: SideCount,
) {
  play_randomly(seed, sides, (_, _, day) => {
    for side in Side.all {
      roll = day.roll(side)
      expect roll.at_dawn + roll.recruited
        == roll.present + roll.fallen + roll.surrendered + roll.starved
      expect roll.fallen == day.battles.sum(battle => {
        battle.forces.sum(force => if force.side == side { force.toll(battle.forces) } else { 0 })
      })
    }
  })
}

test "it doesn't matter whose orders came first" (seed: Int, sides: SideCount) {
  var rng = random.new(seed)
  play_randomly(seed, sides, (atlas, given, day) => {
    var arrivals = given.entry_list()
    rng.shuffle(edit arrivals)
    expect resolve(atlas, day.dawn, Map.of(arrivals, entry => (entry.key, entry.value))) == day
  })
}

fn opposite(side: Side) -> Side { Side.all[5 - Int(side)] }

fn recolored(board: Board) -> Board {
  board_of(board.posts.map(post => Post {
    ..post,
    holder: post.holder.map(side => opposite(side)),
  }))
}

test "no side gains by its color" (seed: Int, sides: SideCount) {
  play_randomly(seed, sides, (atlas, given, day) => {
    swapped = Map.of(given.entry_list(), entry => (opposite(entry.key), entry.value))
    var repainted = copy atlas
    for edit town in repainted.towns {
      town.capital_of = town.capital_of.map(side => opposite(side))
    }

    expect resolve(repainted, recolored(day.dawn), swapped).night == recolored(day.night)
  })
}

// The same town in the next province round the ring. The central town stays where it is.
fn turned(town: TownId, sides: SideCount) -> TownId {
  if town == 5 * sides { town } else { (town + 5) % (5 * sides) }
}

fn next_seat(side: Side, sides: SideCount) -> Side { Side.all[(Int(side) + 1) % sides] }

fn turned_order(order: Order, sides: SideCount) -> Order {
  route = order.route.map(town => turned(town, sides))
  Order { ..order, from: turned(order.from, sides), route }
}

fn turned_board(board: Board, sides: SideCount) -> Board {
  var posts = copy board.posts
  for town, post in board.posts {
    posts[turned(town, sides)] = Post {
      ..post,
      holder: post.holder.map(side => next_seat(side, sides)),
    }
  }

  Board { posts }
}

// Moves every player one seat on, with their men and orders, and expects the same day.
fn expect_same_from_next_seat(atlas: Atlas, sides: SideCount, dawn: Board, given: Orders) {
  var moved = Orders()
  for side in Side.all[..sides] {
    own = given.get(side) else continue
    moved[next_seat(side, sides)] = own.map(order => turned_order(order, sides))
  }

  expect resolve(atlas, turned_board(dawn, sides), moved).night
    == turned_board(resolve(atlas, dawn, given).night, sides)
}

test "no side gains by its seat" (seed: Int, sides: SideCount) {
  play_randomly(seed, sides, (atlas, given, day) => {
    expect_same_from_next_seat(atlas, sides, day.dawn, given)
  })
}

// Drawn days seldom have these. With two sides, 3 and 8 are the gates on either side of the center,
// and 4 is the ford between the farms 2 and 6.
test "ties over losses and grain are settled alike from every seat" (seed: Int) {
  ties: List<(List<(TownId, Post)>, List<Order>)> = [
    // Which column loses the odd man?
    (
      [(3, held(:red, 5)), (8, held(:red, 5)), (10, held(:blue, 30))],
      [send(5, 3, [10]), send(5, 8, [10])],
    ),
    // Which column gets the center's grain?
    ([(3, held(:red, 30)), (8, held(:red, 30)), (10, held(:red))], []),
    // Which farm feeds the ford?
    ([(2, held(:red)), (6, held(:red)), (4, held(:red, 8))], []),
  ]

  for (placed, reds) in ties {
    var posts = List.filled(11, Post {})
    for (town, post) in placed { posts[town] = post }
    given = Orders.of_pairs([(:red, reds)])
    expect_same_from_next_seat(survey.draw_map(seed, 2), 2, Board { posts }, given)
  }
}

test "five players who send the same orders all retreat to their capitals" {
  atlas = survey.draw_map(23, 5)
  [zelgate, foxby, penstead, elmton, wilworth] = [
    "Zelgate", "Foxby", "Penstead", "Elmton", "Wilworth",
  ].map(name => atlas.id_of(name)) else panic("there are five names")
  var board = Board.opening(atlas)
  for reds in [send(40, zelgate, [foxby, penstead], 1), send(29, penstead, [elmton, wilworth])] {
    var given = Orders(), order = copy reds
    for side in Side.all[..5] {
      given[side] = [order]
      order = turned_order(order, 5)
    }

    board = resolve(atlas, board, given).night
  }

  expect turned_board(board, 5) == board
  for side in Side.all[..5] { expect board.posts.sum(post => post.men_of(side)) == 43 }
}

// Where a column stood at each tick, up to the one at which it was stopped.
fn trail(atlas: Atlas, column: Column) -> List<Spot> {
  List.filled_by(column.marched_until + 1, tick => column.order.spot_at(atlas, tick))
}

fn marches_on(column: Column, tick: Int) -> Bool {
  tick < column.marched_until or (column.men > 0 and not column.is_beaten)
}

test "enemies never cross, or both march on from a spot, even if one is beaten later" (
  seed: Int,
  sides: SideCount,
) {
  play_randomly(seed, sides, (atlas, _, day) => {
    trails = day.halted.map(halted => (halted.column, trail(atlas, halted.column)))
    for (one, ours) in trails {
      if one.men > 0 and not one.is_beaten { expect ours.size == 13 }
      for (other, theirs) in trails {
        if one.side == other.side { continue }
        for tick in 1..min(ours.size, theirs.size) {
          expect ours[tick] != theirs[tick - 1] or theirs[tick] != ours[tick - 1]
          if ours[tick] == theirs[tick] {
            expect day.battles.any(battle => battle.tick == tick and battle.spot == ours[tick])
            expect not (marches_on(one, tick) and marches_on(other, tick))
          }
        }
      }
    }
  })
}
