import random
import ./board { Post }
import ./day { Day }
import ./fixtures { board_of, held, random_orders, row_of, send }
import ./orders { Order }
import ./side { SideCount }
import ./survey

test "the picture remembers who held towns that are out of sight, but not their men" {
  atlas = row_of([0, 0, 0, 20, 9, 9])
  board =
    board_of([held(:blue, 7), held(:red, 20), Post {}, Post {}, held(:gold, 9), held(:teal, 9)])
  today = day.resolve(atlas, board, Map.of_pairs([(Side.red, [send(20, 1, [2, 3])])]))
  reports = [
    report.write(atlas, Day.before_play(board), 0, :red),
    report.write(atlas, today, 1, :red),
  ]
  known = recall(reports)
  expect known.get("A") == Memory { holder: :blue, men: none }
  expect known.get("E") == Memory { holder: :gold, men: 9 }
  expect known.get("F") is none

  picture = draw(atlas, reports).text()
  expect picture.contains(color(:blue)) and not picture.contains(color(:teal))
}

test "a town that was lost in battle is remembered as the winner's" {
  (atlas, board) = (row_of([9, 0]), board_of([held(:red, 1), held(:blue, 9)]))
  today = day.resolve(atlas, board, Map.of_pairs([(Side.blue, [send(9, 1, [0])])]))
  reports = [
    report.write(atlas, Day.before_play(board), 0, :red),
    report.write(atlas, today, 1, :red),
  ]
  expect recall(reports).get("A") == Memory { holder: :blue, men: none }
}

// Red and blue both make for B, which is nobody's. Red has no grain, so its last man starves.
fn b_after(red: [Order], blue: Order) -> Memory? {
  atlas = row_of([0, 0, 9])
  board = board_of([held(:red, red.sum(order => order.men)), Post {}, held(:blue, blue.men)])
  given = Map<Side, List<Order>>.of_pairs([(:red, red), (:blue, [blue])])
  recall([
    report.write(atlas, Day.before_play(board), 0, :red),
    report.write(atlas, day.resolve(atlas, board, given), 1, :red),
  ]).get("B")
}

test "a town that was lost in battle and taken later that day is remembered as one's own" {
  expect b_after([send(1, 0, [1]), send(1, 0, [1], wait_hours: 1)], send(9, 2, [1, 2]))
    == Memory { holder: :red, men: none }
}

test "after a tie, a town is remembered as theirs who held its walls" {
  expect b_after([send(3, 0, [1], wait_hours: 1)], send(2, 2, [1]))
    == Memory { holder: :blue, men: none }
}

// Follows the day as it really went, and notes who held each town as the side's men left it.
fn witness(edit seen: Map<Int, Side?>, atlas: Atlas, today: Day, side: Side) {
  for tick in 1..=12 {
    for battle in today.battles {
      :town(town) = battle.spot else continue
      if battle.tick != tick or not battle.forces.any(force => force.side == side) { continue }
      is_tie = not battle.forces.any(force => force.wins(battle.forces))
      for force in battle.forces {
        if force.wins(battle.forces) or (is_tie and force.is_behind_walls) {
          seen[town] = force.side
        }
      }
    }

    for halted in today.halted {
      column = halted.column
      goes_on = tick < column.marched_until or (column.men > 0 and not column.is_beaten)
      if column.side == side and goes_on and column.order.spot_at(atlas, tick) is :town(town) {
        seen[town] = side
      }
    }
  }
}

// A few men on a map with no grain, so that those who bring news of a town seldom live to watch it.
test "each town has the color that the side last saw there" (seed: Int, sides: SideCount) {
  var atlas = survey.draw_map(seed, sides), rng = random.new(seed)
  for edit town in atlas.towns { town.grain = 0 }

  for _ in 0..20 {
    board = board_of(atlas.towns.map(_ => held(Side.all[rng.below(sides)], rng.between(1, 4))))
    given = Map.of(Side.all, side => (side, random_orders(edit rng, atlas, board, side)))
    today = day.resolve(atlas, board, given)
    for side in Side.all[..sides] {
      before = report.write(atlas, Day.before_play(board), 0, side)
      after = report.write(atlas, today, 1, side)
      var seen = Map<Int, Side?>()
      for each in before.towns { seen[atlas.id_of(each.town)] = each.holder }

      witness(edit seen, atlas, today, side)
      for each in after.towns { seen[atlas.id_of(each.town)] = each.holder }

      known = recall([before, after])
      for id, town in atlas.towns {
        expect known.get(town.name).map(memory => memory.holder) == seen.get(id)
      }
    }
  }
}

test "a stored report that doesn't say when a town was taken still shows it" {
  (atlas, board) = (row_of([0, 0]), board_of([held(:red, 1), Post {}]))
  today = day.resolve(atlas, board, Map.of_pairs([(Side.red, [send(1, 0, [1])])]))
  var stored = report.write(atlas, today, 1, :red)
  expect stored.columns[0].captured_at == [120]
  stored.columns[0].captured_at = []
  expect recall([stored]).get("B") == Memory { holder: :red, men: none }
}
