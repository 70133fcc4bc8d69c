import random
import ./board { Post }
import ./fixtures { board_of, held, random_orders, row_of, send }
import ./orders { Spot }
import ./side { SideCount }
import ./survey

type Orders = Map<Side, List<Order>>

test "a raid behind a column cuts it off, and it withers" {
  var forked = row_of([60, 0, 0, 0])
  forked.roads[2].a = 1  // C and D are both reached from B.
  dawn = board_of([held(:red), held(:red), held(:red, 30), held(:blue, 3)])
  expect resolve(forked, dawn, Orders()).roll(:red).starved == 0

  raid = resolve(forked, dawn, Orders.of_pairs([(:blue, [send(3, 3, [1])])]))
  expect raid.roll(:red)
    == Roll { at_dawn: 30, recruited: 15, fallen: 0, surrendered: 0, starved: 10, present: 35 }
  expect resolve(forked, raid.night, Orders()).night.posts[2] == held(:red, 13)
}

test "the roll counts the fallen and those who surrender" {
  dawn = board_of([held(:red, 30), held(:blue, 11)])
  day = resolve(row_of([0, 40]), dawn, Orders.of_pairs([(:red, [send(30, 0, [1])])]))
  expect day.roll(:blue)
    == Roll { at_dawn: 11, recruited: 0, fallen: 6, surrendered: 5, starved: 0, present: 0 }
  expect day.roll(:red)
    == Roll { at_dawn: 30, recruited: 3, fallen: 3, surrendered: 0, starved: 0, present: 30 }
}

// Plays ten days of random orders, and passes each to `look`.
fn play_randomly(seed: Int, sides: SideCount, look: fn(Atlas, Orders, Day)) {
  atlas = survey.draw_map(seed, sides)
  var rng = random.new(seed), board = Board.opening(atlas)
  for _ in 0..10 {
    var given = Orders()
    for side in Side.all { given[side] = random_orders(edit rng, atlas, board, side) }
    day = resolve(atlas, board, given)
    look(atlas, given, day)
    board = day.night
  }
}

test "every marcher is accounted for, and the fallen fell in battles" (
  seed: Int,
  sides: SideCount,
) {
  play_randomly(seed, sides, (_, _, day) => {
    for side in Side.all {
      roll = day.roll(side)
      expect roll.at_dawn + roll.recruited
        == roll.present + roll.fallen + roll.surrendered + roll.starved
      expect roll.fallen == day.battles.sum(battle => {
        battle.forces.sum(force => if force.side == side { force.toll(battle.forces) } else { 0 })
      })
    }
  })
}

test "it doesn't matter whose orders came first" (seed: Int, sides: SideCount) {
  var rng = random.new(seed)
  play_randomly(seed, sides, (atlas, given, day) => {
    var arrivals = given.entry_list()
    rng.shuffle(edit arrivals)
    expect resolve(atlas, day.dawn, Map.of(arrivals, entry => (entry.key, entry.value))) == day
  })
}

fn opposite(side: Side) -> Side { Side.all[5 - Int(side)] }

fn recolored(board: Board) -> Board {
  board_of(board.posts.map(post => Post {
    ..post,
    holder: post.holder.map(side => opposite(side)),
  }))
}

test "no side gains by its color" (seed: Int, sides: SideCount) {
  play_randomly(seed, sides, (atlas, given, day) => {
    swapped = Map.of(given.entry_list(), entry => (opposite(entry.key), entry.value))
    expect resolve(atlas, recolored(day.dawn), swapped).night == recolored(day.night)
  })
}

// Where a column that was never beaten stood at each tick.
fn trail(atlas: Atlas, order: Order) -> List<Spot> {
  List.filled_by(13, tick => order.spot_at(atlas, tick))
}

test "enemies that both march on have never met or crossed" (seed: Int, sides: SideCount) {
  play_randomly(seed, sides, (atlas, _, day) => {
    trails = day.halted
      .filter(halted => not halted.column.is_beaten and halted.column.men > 0)
      .map(halted => (halted.column.side, trail(atlas, halted.column.order)))
    for (side, ours) in trails {
      for (other, theirs) in trails {
        if side == other { continue }
        for tick in 1..13 {
          expect ours[tick] != theirs[tick]
          expect ours[tick] != theirs[tick - 1] or theirs[tick] != ours[tick - 1]
        }
      }
    }
  })
}
