// Night. Grain is carted through friendly towns, and each man eats one ration. The hungry waste
// away, and grain that's left over draws recruits.
import ./atlas { Atlas, TownId }
import ./board { Board, Men }
import ./side { Side }

// A way to cart grain from the town that grew it to a column. `route` has both of those ends.
pub data Line { granary: TownId, camp: TownId, route: List<TownId> }

pub data Delivery { line: Line, rations: Men }

// What happened in one town.
pub data Mess { side: Side?, fed: Men, hungry: Men, starved: Men, recruited: Men }

pub fn Mess.starved_of(self, side: Side) -> Men {
  if @side == side { @starved } else { 0 }
}

pub fn Mess.recruited_of(self, side: Side) -> Men {
  if @side == side { @recruited } else { 0 }
}

const rations_per_recruit = 4

// One side holds every town of the route, and a road joins each to the next.
spec fn is_unbroken(atlas: Atlas, board: Board, line: Line) -> Bool {
  line.route.size > 0
    and line.route[0] == line.granary
    and line.route[line.route.size - 1] == line.camp
    and line.granary < board.posts.size
    and board.posts[line.granary].holder is not none
    and (every town in line.route {
      town < board.posts.size and board.posts[town].holder == board.posts[line.granary].holder
    })
    and (every i in 1..line.route.size { atlas.has_road(line.route[i - 1], line.route[i]) })
}

spec fn sent_from(deliveries: [Delivery], town: Int) -> Int {
  deliveries.sum(each => if each.line.granary == town { each.rations } else { 0 })
}

spec fn sent_to(deliveries: [Delivery], town: Int) -> Int {
  deliveries.sum(each => if each.line.camp == town { each.rations } else { 0 })
}

// Shares out the grain, along the lines with the fewest roads first.
pub fn deliver(atlas: Atlas, board: Board) -> List<Delivery> {
  claim every each in result { is_unbroken(atlas, board, each.line) }

  // No ration is eaten twice, and nobody is sent more than they can eat.
  claim every town in 0..atlas.towns.size { sent_from(result, town) <= atlas.towns[town].grain }
  claim every town in 0..board.posts.size { sent_to(result, town) <= board.posts[town].men }

  var spare: List<Men> = atlas.towns.map(town => Men(town.grain))
  var hungry: List<Men> = board.posts.map(post => post.men)
  var deliveries = List<Delivery>()
  for line in open_lines(atlas, board) {
    invariant every town in 0..spare.size {
      sent_from(deliveries, town) + spare[town] == atlas.towns[town].grain
    }

    invariant every town in 0..hungry.size {
      sent_to(deliveries, town) + hungry[town] == board.posts[town].men
    }

    rations = min(spare[line.granary], hungry[line.camp])
    if rations > 0 {
      spare[line.granary] -= rations
      hungry[line.camp] -= rations
      deliveries.push(Delivery { line, rations })
    }
  }

  deliveries
}

fn open_lines(atlas: Atlas, board: Board) -> List<Line> {
  claim every line in result { is_unbroken(atlas, board, line) }

  var lines = List<Line>()
  for granary in granaries(atlas, board) { lines.append(lines_from(atlas, board, granary)) }
  lines.sorted_by(line => line.route.size)
}

// The towns that have grain and a holder, each side's in the order of its `rank`.
fn granaries(atlas: Atlas, board: Board) -> List<TownId> {
  var ranked = List<(Int, TownId)>()
  for id, town in atlas.towns {
    if town.grain > 0 and board.posts[id].holder is some(side) {
      ranked.push((atlas.rank(side, id), id))
    }
  }

  ranked.sorted().map(((_, id)) => id)
}

// A breadth-first search of the towns that the granary's holder also holds.
fn lines_from(atlas: Atlas, board: Board, granary: TownId) -> List<Line> {
  claim every line in result { is_unbroken(atlas, board, line) }

  side = board.posts[granary].holder else return []
  var lines: List<Line> = [Line { granary, camp: granary, route: [granary] }], searched = 0
  while searched < lines.size {
    invariant every known in lines {
      known.granary == granary and is_unbroken(atlas, board, known)
    }

    line = copy lines[searched]
    for camp in atlas.neighbors_for(side, line.camp) {
      if board.is_held(camp, side) and not lines.any(known => known.camp == camp) {
        lines.push(Line { granary, camp, route: line.route + [camp] })
      }
    }

    searched += 1
  }

  lines
}

// Returns what happened in each town.
pub fn feed(atlas: Atlas, board: Board) -> List<Mess> {
  claim result.size == board.posts.size

  claim every town, mess in result { mess.side == board.posts[town].holder }

  // Only delivered grain feeds anyone, and a column that goes short always loses men.
  claim every town, mess in result {
    mess.fed == sent_to(deliver(atlas, board), town)
      and mess.fed + mess.hungry == board.posts[town].men
      and mess.hungry <= 3 * mess.starved
      and mess.starved <= mess.hungry
  }

  deliveries = deliver(atlas, board)
  var messes = List<Mess>()
  for town, post in board.posts {
    fed = deliveries.sum(each => if each.line.camp == town { each.rations } else { 0 })
    sent = deliveries.sum(each => if each.line.granary == town { each.rations } else { 0 })
    hungry = post.men - fed
    spare = if post.holder is none { 0 } else { atlas.towns[town].grain - sent }
    messes.push(Mess {
      side: post.holder,
      fed,
      hungry,
      starved: hungry.ceil_div(3),
      recruited: spare / rations_per_recruit,
    })
  }

  messes
}
