// Where the two answers differ. picture.tests and lapse.tests check each against what really
// happened.
import ./atlas { Atlas }
import ./board { Post }
import ./day
import ./fixtures { board_of, held, row_of, send }
import ./orders { Order }

// Red has no grain, so its last man starves, and it sees nothing at night.
fn reds_report(atlas: Atlas, posts: [Post], orders: [(Side, List<Order>)]) -> Report {
  news = report.write(atlas, day.resolve(atlas, board_of(posts), Map.of_pairs(orders)), 1, :red)
  expect news.battles.size == 1 and news.towns.is_empty()
  news
}

test "a capture with no time comes before a battle for the picture, and after it for orders" {
  var news = reds_report(
    row_of([0, 0, 9]),
    [held(:red, 2), Post {}, held(:blue, 9)],
    [(:red, [send(1, 0, [1]), send(1, 0, [1], wait_hours: 1)]), (:blue, [send(9, 2, [1, 2])])],
  )

  expect recall([news]).get("B")?.holder == :red and last_word(news, "B") == true
  for edit column in news.columns { column.captured_at = [] }

  expect recall([news]).get("B")?.holder == :blue and last_word(news, "B") == true
}

test "a tie outside the walls shows that a town isn't one's own, but not whose it is" {
  posts = [held(:red, 1), held(:gold), held(:blue, 1)]
  news =
    reds_report(row_of([0, 0, 9]), posts, [(:red, [send(1, 0, [1])]), (:blue, [send(1, 2, [1])])])
  expect recall([news]).get("B") is none and last_word(news, "B") == false
}

test "holding a town's walls is news for the picture, but not for orders" {
  posts = [held(:red, 1), held(:blue, 1)]
  news = reds_report(row_of([0, 9]), posts, [(:blue, [send(1, 1, [0])])])
  expect recall([news]).get("A")?.holder == :red and last_word(news, "A") is none
}
