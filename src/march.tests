import ./board { Post }
import ./fixtures { board_of, held, row_of, send }
import ./orders { Milestone, WaitHours }

// Plays a day on towns that are in a row, four miles apart.
fn day_on(posts: [Post], red: [Order], blue: [Order], gold: [Order] = []) -> Field {
  board = board_of(posts)
  orders = Map<Side, List<Order>>.of_pairs([(:red, red), (:blue, blue), (:gold, gold)])
  march(row_of(List.filled(posts.size, u8(0))), board, muster(board, orders))
}

fn on_road(from: TownId, miles_along: Int) -> Spot {
  :road(Milestone { from, to: from + 1, miles_along })
}

fn Field.meetings(self) -> List<(Tick, Spot)> { @battles.map(battle => (battle.tick, battle.spot)) }

fn Field.men(self) -> List<Men> { @columns.map(column => column.men) }

test "a column takes each town that it passes, and those without orders stay" {
  field = day_on([held(:red, 10), Post {}, held(:blue), Post {}], [send(7, 0, [1, 2])], [])
  expect field.holders == [:red, :red, :red, none]
  expect field.columns.map(column => (column.men, column.last_town)) == [(7, 2), (3, 0)]
  expect field.columns[0].captured == [Capture { town: 1, tick: 4 }, Capture { town: 2, tick: 8 }]
  expect field.battles.is_empty()
}

test "columns meet partway along a road, and the winner marches on" {
  field = day_on([held(:red, 20), held(:blue, 11)], [send(20, 0, [1])], [send(11, 1, [0], 1)])
  expect field.meetings() == [(3, on_road(0, 3))]
  expect field.men() == [17, 5] and field.holders == [:red, :red]
}

test "an earlier meeting weakens a column for a later one" {
  // Blue would take gold's town with 16 men, but red has worn it down to 13 by then.
  posts = [held(:red, 9), held(:blue, 16), held(:gold, 10)]
  field = day_on(posts, [send(9, 0, [1])], [send(16, 1, [0, 1, 2])])
  expect field.meetings() == [(2, on_road(0, 2)), (12, :town(2))]
  expect field.men() == [4, 6, 6] and field.holders == [:blue, :blue, :gold]
}

test "a beaten column misses the meeting that it was heading for" {
  posts = [held(:red, 5), held(:blue, 9), held(:gold, 1)]
  field = day_on(posts, [send(5, 0, [1, 2])], [])
  expect field.meetings() == [(4, :town(1))] and field.holders == [:red, :blue, :gold]
}

test "columns fight as one only if they arrive together" {
  posts = [held(:red, 12), held(:blue, 10), Post {}, held(:red, 6)]
  apart = day_on(posts, [send(12, 0, [1]), send(6, 3, [2, 1])], [])
  expect apart.battles.size == 2 and apart.holders[1] == :blue
  together = day_on(posts, [send(12, 0, [1], wait_hours: 2), send(6, 3, [2, 1])], [])
  expect together.meetings() == [(8, :town(1))] and together.holders[1] == :red
  expect together.men() == [10, 5, 5]
}

test "a column that's waiting to leave defends its town" {
  posts = [held(:red, 10), held(:blue, 10), Post {}]
  expect day_on(posts, [send(10, 0, [1])], [send(10, 1, [2], 2)]).holders == [:red, :blue, :blue]
  expect day_on(posts, [send(10, 0, [1])], [send(10, 1, [2], 1)]).holders == [:red, :red, :blue]
}

test "after a tie, nobody takes the town" {
  field = day_on([held(:red, 8), Post {}, held(:blue, 8)], [send(8, 0, [1])], [send(8, 2, [1])])
  expect field.men() == [4, 4] and field.holders == [:red, none, :blue]
}

test "columns that march at each other meet when and where arithmetic says" {
  (miles, red_wait, blue_wait) = (each(2, 4, 6, 8, 10, 12), each(0..6), each(0..6))
  (red_leaves, blue_leaves) = (2 * red_wait, 2 * blue_wait)
  if max(red_leaves, blue_leaves) + miles > 12 { return }

  board = board_of([held(:red, 9), held(:blue, 30)])
  orders = Map<Side, List<Order>>.of_pairs([
    (:red, [send(9, 0, [1], red_wait)]),
    (:blue, [send(30, 1, [0], blue_wait)]),
  ])

  tick = (miles + red_leaves + blue_leaves) / 2
  expected: (Tick, Spot) = if red_leaves + miles <= blue_leaves {
    (red_leaves + miles, :town(1))
  } else if blue_leaves + miles <= red_leaves {
    (blue_leaves + miles, :town(0))
  } else {
    (tick, on_road(0, tick - red_leaves))
  }

  expect march(row_of([0, 0], miles), board, muster(board, orders)).meetings() == [expected]
}
