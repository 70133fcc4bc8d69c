// Small maps and boards for tests of the rules.
import random { Rng }
import ./atlas { Atlas, Road, RoadLength, Town, TownId }
import ./board { Board, Men, Post }
import ./orders { DayOrders, Order, StandingOrder, WaitHours }
import ./side { Side, SideCount }

// Towns named A, B, C and so on in a row, with that much grain and roads of one length.
pub fn row_of(grain: [u8], miles: RoadLength = 4) -> Atlas {
  Atlas {
    towns: List.filled_by(grain.size, id => Town {
      name: "ABCDEFGH"[id..id + 1],
      grain: grain[id],
    }),
    roads: List.filled_by(grain.size - 1, id => Road { a: id, b: id + 1, miles }),
  }
}

pub fn held(side: Side, men: Men = 0) -> Post { Post { holder: side, men } }

pub fn board_of(posts: [Post]) -> Board { Board { posts } }

pub fn send(men: Men, from: TownId, route: [TownId], wait_hours: WaitHours = 0) -> Order {
  Order { from, men, route, wait_hours }
}

pub fn send_far(men: Men, from: TownId, route: [TownId], wait_hours: WaitHours = 0) -> Order {
  Order { from, men, route, wait_hours, long_march: true }
}

// Gives most towns to a side at random, and leaves some of those empty.
pub fn random_board(edit rng: Rng, atlas: Atlas, sides: SideCount) -> Board {
  var posts = List<Post>()
  for _ in atlas.towns {
    men = if rng.chance(0.3) { 0 } else { rng.between(1, 40) }
    posts.push(if rng.chance(0.1) { Post {} } else { held(Side.all[rng.below(sides)], men) })
  }

  Board { posts }
}

// Orders that split each of a side's columns at random, and send the parts on random walks.
pub fn random_orders(edit rng: Rng, atlas: Atlas, board: Board, side: Side) -> List<Order> {
  var orders = List<Order>()
  for from, post in board.posts {
    var left = post.men_of(side)
    while left > 0 and rng.chance(0.6) {
      men = rng.between(1, left)
      wait_hours = if rng.chance(0.3) { rng.between(0, 3) } else { 0 }
      var route = List<TownId>(), at = from, arrival = 2 * wait_hours
      loop {
        next = rng.choice(atlas.neighbors(at)) else break
        arrival += atlas.miles(at, next) else break
        if arrival > 12 { break }
        route.push(next)
        at = next
      }

      if not route.is_empty() {
        orders.push(Order { from, men, route, wait_hours })
        left -= men
      }
    }
  }

  orders
}

// Turns about half of the orders into long marches, most of them with more stops.
fn lengthened(edit rng: Rng, atlas: Atlas, take orders: List<Order>) -> List<Order> {
  for edit order in orders {
    order.long_march = rng.chance(0.5)
    while order.long_march and order.route.size < 20 and rng.chance(0.8) {
      next = rng.choice(atlas.neighbors(order.route[order.route.size - 1])) else break
      order.route.push(next)
    }
  }

  orders
}

pub fn random_day_orders(edit rng: Rng, atlas: Atlas, board: Board, side: Side) -> DayOrders {
  if rng.chance(0.4) { return DayOrders {} }
  orders = random_orders(edit rng, atlas, board, side)
  var halt = List<TownId>()
  for town in 0..atlas.towns.size {
    if rng.chance(0.15) { halt.push(town) }
  }

  DayOrders { orders: lengthened(edit rng, atlas, orders), halt }
}

// Standing orders for some of the map's towns, whoever holds them.
pub fn random_standing(edit rng: Rng, atlas: Atlas) -> List<StandingOrder> {
  one_in_each = Board { posts: List.filled(atlas.towns.size, held(:red, 1)) }
  var orders = random_orders(edit rng, atlas, one_in_each, :red)
  rng.shuffle(edit orders)
  lengthened(edit rng, atlas, orders).map(order => StandingOrder {
    from: order.from,
    keep: rng.below(3) * rng.below(8),
    route: order.route,
    wait_hours: order.wait_hours,
    long_march: order.long_march,
  })
}
