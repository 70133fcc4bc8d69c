import random
import ./atlas { Road }
import ./board { Board, Post }
import ./day { Day }
import ./fixtures { board_of, held, random_board, random_orders, row_of, send }
import ./orders { Order }
import ./side { Side, SideCount }
import ./survey

// The route makes no difference to whether an order is dropped.
fn one_for_each_town(atlas: Atlas) -> List<StandingOrder> {
  List.filled_by(atlas.towns.size, from => StandingOrder { from, route: atlas.neighbors(from) })
}

type DaysOrders = List<(Side, List<Order>)>

// The towns whose orders red loses on each day, if it has one for every town on all of them.
fn reds_lapses(atlas: Atlas, posts: [Post], days: [DaysOrders]) -> List<List<TownId>> {
  var board = board_of(posts), lapses = List<List<TownId>>()
  var reports: List<Report> = [report.write(atlas, Day.before_play(board), 0, :red)]
  for given in days {
    today = day.resolve(atlas, board, Map.of_pairs(given))
    news = report.write(atlas, today, reports.size, :red)
    lapses.push(sift(atlas, one_for_each_town(atlas), reports, news).lapsed)
    reports.push(news)
    board = today.night
  }

  lapses
}

test "a town that's taken and lost on one day is lost, and one that was never held isn't" {
  posts = [held(:red, 9), Post {}, held(:blue, 9)]
  expect reds_lapses(row_of([9, 0, 9]), posts, [
    [(:red, [send(2, 0, [1])]), (:blue, [send(9, 2, [1], wait_hours: 1)])],
    [],
  ]) == [[1], []]

  expect reds_lapses(row_of([9, 0, 9]), posts, [
    [(:red, [send(2, 0, [1], wait_hours: 1)]), (:blue, [send(9, 2, [1])])],
  ]) == [[]]
}

// Red takes C, and leaves it empty and out of sight. Then blue takes it, and goes home.
const raid: List<DaysOrders> = [
  [(:red, [send(9, 0, [1, 2])])],
  [(:red, [send(9, 2, [1, 0])])],
  [(:blue, [send(9, 3, [2, 3])])],
]

test "a loss that nobody saw counts when the town is next seen or taken" {
  posts = [held(:red, 9), Post {}, Post {}, held(:blue, 9)]
  route: List<TownId> = each([1], [1, 2], [1, 2, 1])
  expect reds_lapses(row_of([9, 0, 0, 9]), posts, raid + [[], [(:red, [send(9, 0, route)])], []])
    == [[], [], [], [], [2], []]
}

test "a tie outside a third side's walls shows that the town was lost" {
  var atlas = row_of([9, 0, 0, 9, 9])
  atlas.roads[3] = Road { a: 2, b: 4, miles: 8 }
  posts = [held(:red, 9), Post {}, Post {}, held(:blue, 9), held(:gold, 9)]
  tie: DaysOrders = [(:red, [send(1, 0, [1, 2])]), (:gold, [send(1, 4, [2])])]
  expect reds_lapses(atlas, posts, raid + [tie]) == [[], [], [], [2]]
}

test "a stored report that doesn't say when a town was retaken hides no later loss" {
  (atlas, board) = (row_of([0, 0, 9]), board_of([held(:red, 2), Post {}, held(:blue, 9)]))
  first = day.resolve(atlas, board, Map<Side, List<Order>>.of_pairs([
    (:red, [send(1, 0, [1]), send(1, 0, [1], wait_hours: 1)]),
    (:blue, [send(9, 2, [1, 2])]),
  ]))

  var stored = report.write(atlas, first, 1, :red)
  expect stored.battles.size == 1 and stored.towns.is_empty()
  for edit column in stored.columns { column.captured_at = [] }

  later = Day.before_play(board_of([held(:red, 1), held(:blue), held(:blue, 9)]))
  expect shows_loss([stored], report.write(atlas, later, 2, :red), "B")
}

// The rest of this file follows each day as it really went, and shares no code with `sift`.
data Truth {
  has_lost: Bool = false,  // The side has lost the town since its order was last dropped.
  // Since then, its men have stood in or beside the town, or fought there.
  has_seen_it: Bool = false,
}

fn follow(edit truth: Truth, atlas: Atlas, today: Day, side: Side, town: TownId) {
  var holder = today.dawn.posts[town].holder
  for tick in 1..=12 {
    var is_there = false
    for halted in today.halted {
      column = halted.column
      if tick > column.marched_until or column.order.spot_at(atlas, tick) != :town(town) {
        continue
      }

      if column.side == side { is_there = true }
      if tick < column.marched_until or (column.men > 0 and not column.is_beaten) {
        if holder == side and column.side != side { truth.has_lost = true }
        holder = column.side
      }
    }

    if is_there and truth.has_lost { truth.has_seen_it = true }
  }

  expect holder == today.night.posts[town].holder
  is_in_sight = (atlas.neighbors(town) + [town]).any(near => today.night.men_in(near, side) > 0)
  if is_in_sight and truth.has_lost { truth.has_seen_it = true }
}

// With little grain, towns are often left empty, and those who bring news seldom live to watch one.
test "an order is dropped just when a real loss is seen, and so before it can send a man" (
  seed: Int,
  sides: SideCount,
  is_barren: Bool,
) {
  var atlas = survey.draw_map(seed, sides), rng = random.new(seed)
  for edit town in atlas.towns {
    if is_barren and town.capital_of is none { town.grain = 0 }
  }

  var board = random_board(edit rng, atlas, sides)
  for edit post in board.posts {
    if post.men == 0 { post.holder = none }  // In play, a side knows of every town that it has.
    if is_barren { post.men = post.men.ceil_div(8) }
  }

  players = Side.all[..sides]
  var reports =
    players.map(side => List.filled(1, report.write(atlas, Day.before_play(board), 0, side)))
  var truths = List.filled(sides, List.filled(atlas.towns.size, Truth {}))
  var standing = one_for_each_town(atlas)
  rng.shuffle(edit standing)
  for number in 1..=12 {
    given = Map.of(Side.all, side => (side, random_orders(edit rng, atlas, board, side)))
    today = day.resolve(atlas, board, given)
    board = today.night
    for seat, side in players {
      for town, edit truth in truths[seat] { follow(edit truth, atlas, today, side, town) }

      news = report.write(atlas, today, number, side)
      Sifted { kept, lapsed } = sift(atlas, standing, reports[seat], news)
      expect kept == standing.filter(order => not truths[seat][order.from].has_seen_it)
      expect lapsed
        == standing.map(order => order.from).filter(town => truths[seat][town].has_seen_it)
      expect kept.all(
        order => not truths[seat][order.from].has_lost or board.men_in(order.from, side) == 0
      )
      for town in lapsed { truths[seat][town] = Truth {} }

      reports[seat].push(news)
    }
  }
}
