// Night. Grain is carted through friendly towns, and each man eats one ration. The hungry waste
// away, and grain that's left over draws recruits.
import ./atlas { Atlas, TownId }
import ./board { Board, Men }

// A way to cart grain from the town that grew it to a column. `route` has both of those ends.
pub data Line { granary: TownId, camp: TownId, route: List<TownId> }

pub data Delivery { line: Line, rations: Men }

// What happened in one town.
pub data Mess { fed: Men, hungry: Men, starved: Men, recruited: Men }

const rations_per_recruit = 4

// Shares out the grain, along the lines with the fewest roads first.
pub fn deliver(atlas: Atlas, board: Board) -> List<Delivery> {
  var spare: List<Men> = atlas.towns.map(town => Men(town.grain))
  var hungry: List<Men> = board.posts.map(post => post.men)
  var deliveries = List<Delivery>()
  for line in open_lines(atlas, board) {
    rations = min(spare[line.granary], hungry[line.camp])
    if rations > 0 {
      spare[line.granary] -= rations
      hungry[line.camp] -= rations
      deliveries.push(Delivery { line, rations })
    }
  }

  deliveries
}

fn open_lines(atlas: Atlas, board: Board) -> List<Line> {
  var lines = List<Line>()
  for granary, town in atlas.towns {
    if town.grain > 0 { lines.append(lines_from(atlas, board, granary)) }
  }

  lines.sorted_by(line => line.route.size)
}

// A breadth-first search of the towns that the granary's holder also holds.
fn lines_from(atlas: Atlas, board: Board, granary: TownId) -> List<Line> {
  side = board.posts[granary].holder else return []
  var lines: List<Line> = [Line { granary, camp: granary, route: [granary] }], searched = 0
  while searched < lines.size {
    line = copy lines[searched]
    for camp in atlas.neighbors(line.camp) {
      if board.is_held(camp, side) and not lines.any(known => known.camp == camp) {
        lines.push(Line { granary, camp, route: line.route + [camp] })
      }
    }

    searched += 1
  }

  lines
}

// Returns what happened in each town.
pub fn feed(atlas: Atlas, board: Board) -> List<Mess> {
  deliveries = deliver(atlas, board)
  var messes = List<Mess>()
  for town, post in board.posts {
    fed = deliveries.sum(each => if each.line.camp == town { each.rations } else { 0 })
    sent = deliveries.sum(each => if each.line.granary == town { each.rations } else { 0 })
    hungry = post.men - fed
    spare = if post.holder is none { 0 } else { atlas.towns[town].grain - sent }
    messes.push(Mess {
      fed,
      hungry,
      starved: hungry.ceil_div(3),
      recruited: spare / rations_per_recruit,
    })
  }

  messes
}
