// A slow, plain day, written from the rules in README.md and NOTES.md. It shares types with the
// real one, and no code, so keep it that way.
import ./atlas { Atlas }
import ./board { Board, Post }
import ./orders { Order }
import ./side { Side }

// A town is (town, town, 0), and a milestone is (lower town, higher town, miles from the lower).
type Place = (Int, Int, Int)

data Band { side: Side, men: Int, path: List<Place>, last_town: Int, is_beaten: Bool = false }

fn Band.place(self, tick: Int) -> Place? {
  if @is_beaten or @men == 0 { none } else { @path[min(tick, @path.size - 1)] }
}

fn rank(atlas: Atlas, side: Side, town: Int) -> Int {
  center = atlas.towns.size - 1
  if town == center { center } else { (town + center - 5 * Int(side)) % center }
}

// Each road from the town as (miles, rank, far end), in the order that the side prefers them.
fn exits(atlas: Atlas, side: Side, town: Int) -> List<(Int, Int, Int)> {
  var found = List<(Int, Int, Int)>()
  for road in atlas.roads {
    if road.a == town { found.push((road.miles, rank(atlas, side, road.b), road.b)) }
    if road.b == town { found.push((road.miles, rank(atlas, side, road.a), road.a)) }
  }

  found.sorted()
}

fn band_for(atlas: Atlas, side: Side, order: Order) -> Band {
  var at: Int = order.from
  var path: List<Place> = List.filled(1 + 2 * order.wait_hours, (at, at, 0))
  for next in order.route {
    miles = exits(atlas, side, at).filter(exit => exit.2 == next)[0].0
    for mile in 1..miles {
      path.push(if at < next { (at, next, mile) } else { (next, at, miles - mile) })
    }

    at = next
    path.push((at, at, 0))
  }

  Band { side, men: order.men, path, last_town: order.from }
}

fn set_out(atlas: Atlas, posts: [Post], orders: Map<Side, List<Order>>) -> List<Band> {
  var bands = List<Band>()
  for town, post in posts {
    side = post.holder else continue
    given = orders[side].filter(order => order.from == town)
    guard = Order { from: town, men: post.men - given.sum(order => order.men), route: [] }
    for order in given + [guard] { bands.push(band_for(atlas, side, order)) }
  }

  bands.sorted_by(band => rank(atlas, band.side, band.last_town))
}

fn fight(edit bands: List<Band>, posts: [Post], place: Place, tick: Int) {
  var men = List.filled(6, 0)
  for band in bands {
    if band.place(tick) == place { men[Int(band.side)] += band.men }
  }

  if men.count(count => count > 0) < 2 { return }
  var strength = men.map(count => 2 * count)
  if place.2 == 0 and posts[place.0].holder is some(holder) {
    strength[Int(holder)] += men[Int(holder)]
  }

  for own, count in men {
    wins = strength.count(other => other >= strength[own]) == 1
    largest_rival = (men[..own] + men[own + 1..]).sorted()[4]
    toll = if wins { largest_rival / 3 } else { (count + 1) / 2 }
    var counted = 0
    for edit band in bands {
      if Int(band.side) != own or band.place(tick) != place { continue }
      share = toll * (counted + band.men) / count - toll * counted / count
      counted += band.men
      band.men -= share
      band.is_beaten = not wins
    }
  }
}

// Each step is one of `exits`, so of two ways with equally many roads, the lesser is preferred.
type Way = List<(Int, Int, Int)>

// The best way from the granary to each town that friendly towns join it to.
fn ways_from(atlas: Atlas, posts: [Post], side: Side, granary: Int) -> Map<Int, Way> {
  var best = Map<Int, Way>.of_pairs([(granary, [])])
  loop {
    known = copy best
    for town, way in known {
      for exit in exits(atlas, side, town) {
        if posts[exit.2].holder != side { continue }
        longer = way + [exit]
        if best.get(exit.2) is some(other) and (other.size, other) <= (longer.size, longer) {
          continue
        }

        best[exit.2] = longer
      }
    }

    if best == known { return best }
  }
}

fn eat(atlas: Atlas, edit posts: List<Post>) {
  var carts = List<(Int, Int, Way, Int, Int)>()
  for granary, post in posts {
    side = post.holder else continue
    for camp, way in ways_from(atlas, posts, side, granary) {
      carts.push((way.size, rank(atlas, side, granary), way, granary, camp))
    }
  }

  var grain = atlas.towns.map(town => Int(town.grain)), hungry = posts.map(post => Int(post.men))
  for (_, _, _, granary, camp) in carts.sorted() {
    rations = min(grain[granary], hungry[camp])
    grain[granary] -= rations
    hungry[camp] -= rations
  }

  for town, edit post in posts {
    if post.holder is not none { post.men += grain[town] / 4 - (hungry[town] + 2) / 3 }
  }
}

// The board at night, on a map from `survey`.
pub fn plain_night(atlas: Atlas, dawn: Board, orders: Map<Side, List<Order>>) -> Board {
  var bands = set_out(atlas, dawn.posts, orders)
  var posts = dawn.posts.map(post => Post { holder: post.holder })
  for tick in 1..=12 {
    for place in Set.of(bands.filter_map(band => band.place(tick))) {
      fight(edit bands, posts, place, tick)
    }

    for edit band in bands {
      if band.place(tick) is some((town, _, 0)) {
        band.last_town = town
        posts[town].holder = band.side
      }
    }
  }

  for band in bands {
    refuges = [band.last_town] + exits(atlas, band.side, band.last_town).map(exit => exit.2)
    camp = refuges.first_where(town => posts[town].holder == band.side) else continue
    posts[camp].men += band.men
  }

  eat(atlas, edit posts)
  Board { posts }
}
