import ./board { Post }
import ./day
import ./fixtures { board_of, held, row_of, send }
import ./orders { Order }

test "the picture remembers who held towns that are out of sight, but not their men" {
  atlas = row_of([0, 0, 0, 20, 9, 9])
  board =
    board_of([held(:blue, 7), held(:red, 20), Post {}, Post {}, held(:gold, 9), held(:teal, 9)])
  today = day.resolve(atlas, board, Map.of_pairs([(Side.red, [send(20, 1, [2, 3])])]))
  reports = [
    report.write(atlas, day.Day.before_play(board), 0, :red),
    report.write(atlas, today, 1, :red),
  ]
  known = recall(reports)
  expect known.get("A") == Memory { holder: :blue, men: none }
  expect known.get("E") == Memory { holder: :gold, men: 9 }
  expect known.get("F") is none

  picture = draw(atlas, reports).text()
  expect picture.contains(color(:blue)) and not picture.contains(color(:teal))
}

test "a town that was lost in battle is remembered as the winner's" {
  (atlas, board) = (row_of([9, 0]), board_of([held(:red, 1), held(:blue, 9)]))
  today = day.resolve(atlas, board, Map.of_pairs([(Side.blue, [send(9, 1, [0])])]))
  reports = [
    report.write(atlas, day.Day.before_play(board), 0, :red),
    report.write(atlas, today, 1, :red),
  ]
  expect recall(reports).get("A") == Memory { holder: :blue, men: none }
}

// Red and blue both make for B, which is nobody's. Red has no grain, so its last man starves.
fn b_after(red: [Order], blue: Order) -> Memory? {
  atlas = row_of([0, 0, 9])
  board = board_of([held(:red, red.sum(order => order.men)), Post {}, held(:blue, blue.men)])
  given = Map<Side, List<Order>>.of_pairs([(:red, red), (:blue, [blue])])
  recall([
    report.write(atlas, day.Day.before_play(board), 0, :red),
    report.write(atlas, day.resolve(atlas, board, given), 1, :red),
  ]).get("B")
}

test "a town that was lost in battle and taken later that day is remembered as one's own" {
  expect b_after([send(1, 0, [1]), send(1, 0, [1], wait_hours: 1)], send(9, 2, [1, 2]))
    == Memory { holder: :red, men: none }
}

test "after a tie, a town is remembered as theirs who held its walls" {
  expect b_after([send(3, 0, [1], wait_hours: 1)], send(2, 2, [1]))
    == Memory { holder: :blue, men: none }
}
