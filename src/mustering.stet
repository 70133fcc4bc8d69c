// Dawn. The men in each town are split into columns by their orders.
part of march

// Splits each town's men into a column for each order, and one of those who stay.
pub fn muster(board: Board, orders: Map<Side, List<Order>>) -> List<Column> {
  claim obey(result, board, orders)

  form_columns(board, orders_by_town(board, orders))
}

// This is all that a day reads of the orders, so it can't matter whose were put in the map first.
pub fn orders_by_town(board: Board, orders: Map<Side, List<Order>>) -> List<List<Order>> {
  claim result.size == board.posts.size
  claim every town, given in result { given == orders_from(board, orders, town) }

  List.filled_by(board.posts.size, town => {
    if board.posts[town].holder is some(side) and orders.get(side) is some(given) {
      given.filter(order => order.from == town)
    } else {
      List<Order>()
    }
  })
}

fn form_columns(board: Board, by_town: [List<Order>]) -> List<Column> {
  proved require every town, given in by_town {
    every order in given { order.from == town }
  }

  claim every column in result { is_fresh(column) }
  claim are_formed(result, board, by_town, board.posts.size)
  claim every side: Side { men_mustered(result, side) == men_posted(board.posts, side) }

  var columns = List<Column>()
  for town, post in board.posts {
    invariant every one: Side {
      men_mustered(columns, one) == men_posted(board.posts[..town], one)
    }

    invariant are_formed(columns, board, by_town, town)

    side = post.holder else continue
    spec earlier = columns
    var staying = post.men
    for at, order in by_town[town] {
      invariant every one: Side {
        every each: Order {
          marching(columns, one, each)
            == marching(earlier, one, each)
              + if one == side { by_town[town][..at].count_of(each) } else { 0 }
        }
      }

      invariant every one: Side {
        men_mustered(columns, one) + (if one == side { staying } else { 0 })
          == men_posted(board.posts[..town], one) + post.men_of(one)
      }

      invariant staying == post.men - by_town[town][..at].sum(each => each.men)

      staying = Men.of(staying - order.men) else panic("accepted orders have enough men")
      columns.push(Column(side, order))
    }

    if staying > 0 {
      columns.push(Column(side, Order { from: town, men: staying, route: [] }))
    }
  }

  columns
}

// The orders that the town's holder gave to the men in it.
pub spec fn orders_from(board: Board, orders: Map<Side, List<Order>>, town: Int) -> [Order] {
  side = board.posts.get(town)?.holder else return []
  given = orders.get(side) else return []
  given.filter(order => order.from == town)
}

// Each order that a side gave from one of its own towns has one column, and so do the men who are
// left there. No other order has any.
pub spec fn obey(columns: [Column], board: Board, orders: Map<Side, List<Order>>) -> Bool {
  every side: Side {
    every order: Order {
      marching(columns, side, order)
        == if board.posts.get(order.from) is some(post) and post.holder == side {
          columns_due(post.men, orders_from(board, orders, order.from), order)
        } else {
          0
        }
    }
  }
}

// How many columns have this order, in a town with that many men who were given these orders.
spec fn columns_due(men: Int, given: [Order], order: Order) -> Int {
  is_guard = order.route.is_empty()
    and order.wait_hours == 0
    and not order.long_march
    and order.men > 0
    and order.men == men - given.sum(each => each.men)
  given.count_of(order) + if is_guard { 1 } else { 0 }
}

spec fn marching(columns: [Column], side: Side, order: Order) -> Int {
  columns.count(column => column.side == side and column.order == order)
}

// The column is as it was at dawn.
spec fn is_fresh(column: Column) -> Bool {
  column.men == column.order.men
    and column.fallen == 0
    and not column.is_beaten
    and column.captured.is_empty()
    and column.marched_until == 0
    and column.spot == :town(column.order.from)
}

// The first `count` towns have their columns, and the others have none.
spec fn are_formed(columns: [Column], board: Board, by_town: [List<Order>], count: Int) -> Bool {
  every side: Side {
    every order: Order {
      marching(columns, side, order) == times_given(board, by_town, count, side, order)
    }
  }
}

spec fn times_given(
  board: Board,
  by_town: [List<Order>],
  count: Int,
  side: Side,
  order: Order,
) -> Int {
  if order.from < count
      and board.posts.get(order.from) is some(post)
      and post.holder == side
      and by_town.get(order.from) is some(given) {
    columns_due(post.men, given, order)
  } else {
    0
  }
}
