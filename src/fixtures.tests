// Small maps and boards for tests of the rules.
import random { Rng }
import ./atlas { Atlas, Road, RoadLength, Town, TownId }
import ./board { Board, Men, Post }
import ./orders { Order, WaitHours }
import ./side { Side, SideCount }

// Towns named A, B, C and so on in a row, with that much grain and roads of one length.
pub fn row_of(grain: [u8], miles: RoadLength = 4) -> Atlas {
  Atlas {
    towns: List.filled_by(grain.size, id => Town {
      name: "ABCDEFGH"[id..id + 1],
      grain: grain[id],
    }),
    roads: List.filled_by(grain.size - 1, id => Road { a: id, b: id + 1, miles }),
  }
}

pub fn held(side: Side, men: Men = 0) -> Post { Post { holder: side, men } }

pub fn board_of(posts: [Post]) -> Board { Board { posts } }

pub fn send(men: Men, from: TownId, route: [TownId], wait_hours: WaitHours = 0) -> Order {
  Order { from, men, route, wait_hours }
}

pub fn send_far(men: Men, from: TownId, route: [TownId], wait_hours: WaitHours = 0) -> Order {
  Order { from, men, route, wait_hours, long_march: true }
}

// Gives most towns to a side at random, and leaves some of those empty.
pub fn random_board(edit rng: Rng, atlas: Atlas, sides: SideCount) -> Board {
  var posts = List<Post>()
  for _ in atlas.towns {
    men = if rng.chance(0.3) { 0 } else { rng.between(1, 40) }
    posts.push(if rng.chance(0.1) { Post {} } else { held(Side.all[rng.below(sides)], men) })
  }

  Board { posts }
}

// Orders that split each of a side's columns at random, and send the parts on random walks.
pub fn random_orders(edit rng: Rng, atlas: Atlas, board: Board, side: Side) -> List<Order> {
  var orders = List<Order>()
  for from, post in board.posts {
    var left = post.men_of(side)
    while left > 0 and rng.chance(0.6) {
      men = rng.between(1, left)
      wait_hours = if rng.chance(0.3) { rng.between(0, 3) } else { 0 }
      var route = List<TownId>(), at = from, arrival = 2 * wait_hours
      loop {
        next = rng.choice(atlas.neighbors(at)) else break
        arrival += atlas.miles(at, next) else break
        if arrival > 12 { break }
        route.push(next)
        at = next
      }

      if not route.is_empty() {
        orders.push(Order { from, men, route, wait_hours })
        left -= men
      }
    }
  }

  orders
}
