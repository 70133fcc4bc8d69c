import ./atlas { Road }
import ./board { Post }
import ./fixtures { board_of, held, row_of }
import ./survey

fn fed(atlas: Atlas, posts: [Post]) -> List<Men> {
  feed(atlas, board_of(posts)).map(mess => mess.fed)
}

test "grain passes through friendly towns, even empty ones, and through no others" {
  atlas = row_of([50, 0, 0])
  expect fed(atlas, [held(:red), held(:red), held(:red, 9)]) == [0, 0, 9]
  expect fed(atlas, [held(:red), each(Post {}, held(:blue)), held(:red, 9)]) == [0, 0, 0]
  expect fed(atlas, [each(Post {}, held(:blue)), held(:red), held(:red, 9)]) == [0, 0, 0]
}

test "grain goes the long way around an enemy" {
  var atlas = row_of([50, 0, 0, 0, 0])
  atlas.roads.push(Road { a: 4, b: 0, miles: 12 })
  expect fed(atlas, [held(:red), held(:blue), held(:red, 9), held(:red), held(:red)])[2] == 9
}

test "the nearest columns eat first" {
  expect fed(row_of([0, 0, 20]), [held(:red, 9), held(:red, 9), held(:red, 9)]) == [2, 9, 9]
  expect fed(row_of([10, 0, 10]), [held(:red, 8), held(:red, 9), held(:red, 8)]) == [8, 4, 8]
}

test "a third of the hungry starve, rounded up" {
  messes = feed(row_of([10, 0, 0]), board_of([held(:red, 20), held(:blue, 1), held(:gold, 9)]))
  expect messes[0] == Mess { side: :red, fed: 10, hungry: 10, starved: 4, recruited: 0 }
  expect messes.map(mess => mess.starved) == [4, 1, 3]
}

test "four spare rations raise a recruit, in a town that someone holds" {
  messes = feed(row_of([20, 15, 20]), board_of([held(:red, 9), held(:red), Post {}]))
  expect messes.map(mess => mess.recruited) == [2, 3, 0]
}

// Gives each town the lowest id that a friendly route joins it to.
fn regions(atlas: Atlas, posts: [Post]) -> List<Int> {
  var region = List.filled_by(posts.size, town => town)
  for _ in posts {
    for road in atlas.roads {
      if posts[road.a].holder == posts[road.b].holder {
        lowest = min(region[road.a], region[road.b])
        region[road.a] = lowest
        region[road.b] = lowest
      }
    }
  }

  region
}

type Holder = Int where 0 <= it <= 2
type Garrison = Int where 0 <= it <= 60

test "a friendly region eats all that it grows or needs" (
  seed: Int,
  drawn: [(Holder, Garrison); 16],
) {
  atlas = survey.draw_map(seed, 3)
  posts =
    drawn.map(((holder, men)) => if holder == 2 { Post {} } else { held(Side.all[holder], men) })
  (region, eaten) = (regions(atlas, posts), fed(atlas, posts))
  for label in region {
    var grain = 0, mouths = 0, rations = 0
    for town, post in posts {
      if region[town] != label { continue }
      grain += atlas.towns[town].grain
      mouths += post.men
      rations += eaten[town]
    }

    expect rations == min(grain, mouths)
  }
}
