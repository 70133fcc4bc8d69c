import ./atlas { Road }
import ./fixtures { board_of, held, row_of, send }
import ./march
import ./orders { Order }

fn dusk_on(atlas: Atlas, posts: [Post], red: [Order], blue: [Order]) -> List<Post> {
  board = board_of(posts)
  orders = Map<Side, List<Order>>.of_pairs([(:red, red), (:blue, blue)])
  field = march.march(atlas, board, march.muster(board, orders))
  settle(atlas, field.holders, field.columns).board.posts
}

test "a beaten attacker falls back to the last town that it passed" {
  posts = [held(:red, 10), Post {}, held(:blue, 10)]
  expect dusk_on(row_of([0, 0, 0]), posts, [send(8, 0, [1, 2])], [])
    == [held(:red, 2), held(:red, 4), held(:blue, 8)]
}

test "a beaten garrison falls back to the nearest friendly town" {
  var atlas = row_of([0, 0, 0, 0])
  atlas.roads.push(Road { a: 1, b: 3, miles: 2 })
  posts = [held(:red, 30), held(:blue, 10), held(:blue), held(:blue, 1)]
  expect dusk_on(atlas, posts, [send(30, 0, [1])], [])
    == [held(:red), held(:red, 27), held(:blue), held(:blue, 6)]
}

test "a column surrenders if its way back is taken later in the day" {
  posts = [held(:red, 30), held(:blue, 10), held(:blue)]
  expect dusk_on(row_of([0, 0, 0]), posts, [send(30, 0, [1, 2])], [])
    == [held(:red), held(:red), held(:red, 27)]
}

test "a garrison that ties keeps its town" {
  expect dusk_on(row_of([0, 0]), [held(:red, 15), held(:blue, 10)], [send(15, 0, [1])], [])
    == [held(:red, 7), held(:blue, 5)]
}
