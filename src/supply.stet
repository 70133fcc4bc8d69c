// Night. Grain is carted through friendly towns, and each man eats one ration. The hungry waste
// away, and grain that's left over draws recruits.
import ./atlas { Atlas, TownId }
import ./board { Board, Men }
import ./side { Side }

// A way to cart grain from the town that grew it to a column. `route` has both of those ends.
pub data Line { granary: TownId, camp: TownId, route: List<TownId> }

pub data Delivery { line: Line, rations: Men }

// What happened in one town.
pub data Mess { side: Side?, fed: Men, hungry: Men, starved: Men, recruited: Men }

pub fn Mess.starved_of(self, side: Side) -> Men {
  if @side == side { @starved } else { 0 }
}

pub fn Mess.recruited_of(self, side: Side) -> Men {
  if @side == side { @recruited } else { 0 }
}

const rations_per_recruit = 4

// One side holds every town of the route, and a road joins each to the next.
pub spec fn is_unbroken(atlas: Atlas, board: Board, line: Line) -> Bool {
  line.route.size > 0
    and line.route[0] == line.granary
    and line.route[line.route.size - 1] == line.camp
    and line.granary < board.posts.size
    and board.posts[line.granary].holder is not none
    and (every town in line.route {
      town < board.posts.size and board.posts[town].holder == board.posts[line.granary].holder
    })
    and (every i in 1..line.route.size { atlas.has_road(line.route[i - 1], line.route[i]) })
}

spec fn has_grain(atlas: Atlas, town: TownId) -> Bool {
  town < atlas.towns.size and atlas.towns[town].grain > 0
}

pub spec fn reaches_grain(atlas: Atlas, board: Board, camp: Int) -> Bool {
  any line: Line {
    is_unbroken(atlas, board, line) and line.camp == camp and has_grain(atlas, line.granary)
  }
}

spec fn sent_from(deliveries: [Delivery], town: Int) -> Int {
  deliveries.sum(each => if each.line.granary == town { each.rations } else { 0 })
}

spec fn sent_to(deliveries: [Delivery], town: Int) -> Int {
  deliveries.sum(each => if each.line.camp == town { each.rations } else { 0 })
}

// The granary has nothing more to send, or the camp has all that it can eat.
spec fn is_used_up(
  atlas: Atlas,
  board: Board,
  deliveries: [Delivery],
  granary: TownId,
  camp: TownId,
) -> Bool {
  granary < atlas.towns.size
    and camp < board.posts.size
    and (sent_from(deliveries, granary) == atlas.towns[granary].grain
      or sent_to(deliveries, camp) == board.posts[camp].men)
}

spec fn has_line(lines: [Line], granary: TownId, camp: TownId) -> Bool {
  any line in lines { line.granary == granary and line.camp == camp }
}

// Shares out the grain, along the lines with the fewest roads first.
pub fn deliver(atlas: Atlas, board: Board) -> List<Delivery> {
  claim every each in result {
    is_unbroken(atlas, board, each.line) and has_grain(atlas, each.line.granary)
  }

  // No ration is eaten twice, and nobody is sent more than they can eat.
  claim every town in 0..atlas.towns.size { sent_from(result, town) <= atlas.towns[town].grain }
  claim every town in 0..board.posts.size { sent_to(result, town) <= board.posts[town].men }

  // Nobody goes hungry while an unbroken route reaches them from a town with grain to spare.
  claim every line: Line {
    if is_unbroken(atlas, board, line) and line.granary < atlas.towns.size {
      is_used_up(atlas, board, result, line.granary, line.camp)
    }
  }

  var spare: List<Men> = atlas.towns.map(town => Men(town.grain))
  var hungry: List<Men> = board.posts.map(post => post.men)
  var deliveries = List<Delivery>()
  lines = open_lines(atlas, board)
  for at, line in lines {
    invariant every i in 0..at {
      lines[i].granary < spare.size
        and lines[i].camp < hungry.size
        and (spare[lines[i].granary] == 0 or hungry[lines[i].camp] == 0)
    }

    invariant every town in 0..spare.size {
      sent_from(deliveries, town) + spare[town] == atlas.towns[town].grain
    }

    invariant every town in 0..hungry.size {
      sent_to(deliveries, town) + hungry[town] == board.posts[town].men
    }

    rations = min(spare[line.granary], hungry[line.camp])
    if rations > 0 {
      spare[line.granary] -= rations
      hungry[line.camp] -= rations
      deliveries.push(Delivery { line, rations })
    }
  }

  deliveries
}

fn open_lines(atlas: Atlas, board: Board) -> List<Line> {
  claim every line in result { is_unbroken(atlas, board, line) }
  claim every line: Line {
    if is_unbroken(atlas, board, line) and has_grain(atlas, line.granary) {
      has_line(result, line.granary, line.camp)
    }
  }

  var lines = List<Line>()
  sources = granaries(atlas, board)
  for at, granary in sources {
    invariant every line: Line {
      if is_unbroken(atlas, board, line) and sources[..at].has(line.granary) {
        has_line(lines, line.granary, line.camp)
      }
    }

    lines.append(lines_from(atlas, board, granary))
  }

  lines.sorted_by(line => line.route.size)
}

// The towns that have grain and a holder, each side's in the order of its `rank`.
fn granaries(atlas: Atlas, board: Board) -> List<TownId> {
  claim every id, town in atlas.towns {
    if town.grain > 0 and board.posts.get(id)?.holder is not none { result.has(id) }
  }

  var ranked = List<(Int, TownId)>()
  for id, town in atlas.towns {
    invariant every earlier in 0..id {
      if atlas.towns[earlier].grain > 0 and board.posts.get(earlier)?.holder is not none {
        any pair in ranked { pair.1 == earlier }
      }
    }

    if town.grain > 0 and board.posts[id].holder is some(side) {
      ranked.push((atlas.rank(side, id), id))
    }
  }

  ranked.sorted().map(((_, id)) => id)
}

// A breadth-first search of the towns that the granary's holder also holds.
fn lines_from(atlas: Atlas, board: Board, granary: TownId) -> List<Line> {
  claim every line in result { is_unbroken(atlas, board, line) }
  claim every line: Line {
    if is_unbroken(atlas, board, line) and line.granary == granary {
      has_line(result, granary, line.camp)
    }
  }

  side = board.posts[granary].holder else return []
  var lines: List<Line> = [Line { granary, camp: granary, route: [granary] }], searched = 0
  while searched < lines.size {
    // So once every line has been searched, no friendly road leads out of what has been found.
    invariant every i in 0..searched { is_searched(atlas, board, lines, granary, lines[i].camp) }

    line = copy lines[searched]
    neighbors = atlas.neighbors_for(side, line.camp)
    for at, camp in neighbors {
      invariant every known in lines {
        known.granary == granary and is_unbroken(atlas, board, known)
      }

      invariant every i in 0..at {
        if board.posts.get(neighbors[i])?.holder == side { has_line(lines, granary, neighbors[i]) }
      }

      if board.is_held(camp, side) and not lines.any(known => known.camp == camp) {
        lines.push(Line { granary, camp, route: line.route + [camp] })
      }
    }

    searched += 1
  }

  prove every line: Line {
    if is_unbroken(atlas, board, line) and line.granary == granary {
      has_line(lines, granary, line.camp)
    }
  } by {
    search_reaches(atlas, board, lines, line, line.route.size - 1)
  }

  lines
}

// There's a line from the granary to each friendly town that's one road from this one.
spec fn is_searched(
  atlas: Atlas,
  board: Board,
  lines: [Line],
  granary: TownId,
  town: TownId,
) -> Bool {
  every next in 0..board.posts.size {
    if atlas.has_road(town, next) and board.posts[next].holder == board.posts.get(granary)?.holder {
      has_line(lines, granary, next)
    }
  }
}

// A search that has nowhere left to go has reached every stop of an unbroken route.
proof fn search_reaches(atlas: Atlas, board: Board, lines: [Line], line: Line, stop: Int) {
  require is_unbroken(atlas, board, line), 0 <= stop < line.route.size
  require has_line(lines, line.granary, line.granary)
  require every known in lines { is_searched(atlas, board, lines, line.granary, known.camp) }
  claim has_line(lines, line.granary, line.route[stop])

  if stop > 0 { search_reaches(atlas, board, lines, line, stop - 1) }
}

// Returns what happened in each town.
pub fn feed(atlas: Atlas, board: Board) -> List<Mess> {
  claim result.size == board.posts.size

  claim every town, mess in result { mess.side == board.posts[town].holder }

  // Only delivered grain feeds anyone, and a third of those who go short are lost, rounded up.
  claim every town, mess in result {
    mess.fed == sent_to(deliver(atlas, board), town)
      and mess.fed + mess.hungry == board.posts[town].men
      and mess.hungry <= 3 * mess.starved < mess.hungry + 3
      and mess.starved <= mess.hungry
  }

  // A held town raises a recruit for every four rations that it grew and didn't send.
  claim every town, mess in result {
    if mess.side is none {
      mess.recruited == 0
    } else {
      town < atlas.towns.size
        and mess.recruited == (atlas.towns[town].grain - sent_from(deliver(atlas, board), town)) / 4
    }
  }

  claim every town, mess in result {
    if mess.fed > 0 { reaches_grain(atlas, board, town) }
  }

  // Grain never goes to recruits while men whom it could have reached go hungry.
  claim every line: Line {
    if is_unbroken(atlas, board, line) {
      result[line.granary].recruited == 0 or result[line.camp].hungry == 0
    }
  }

  deliveries = deliver(atlas, board)

  var messes = List<Mess>()
  for town, post in board.posts {
    fed = deliveries.sum(each => if each.line.camp == town { each.rations } else { 0 })
    sent = deliveries.sum(each => if each.line.granary == town { each.rations } else { 0 })
    hungry = post.men - fed
    spare = if post.holder is none { 0 } else { atlas.towns[town].grain - sent }
    messes.push(Mess {
      side: post.holder,
      fed,
      hungry,
      starved: hungry.ceil_div(3),
      recruited: spare / rations_per_recruit,
    })
  }

  messes
}
