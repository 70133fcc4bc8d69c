// The daylight hours. Every column moves at once, a mile at a time, and those that meet fight.
//
// Columns leave towns on the hour, and roads are an even number of miles. So two that approach each
// other are always an even number of miles apart, and can't pass without sharing a spot.
part meetings

import ./atlas { Atlas, TownId }
import ./battle { Force, is_strongest, losses }
import ./board { Board, Men, men_posted }
import ./orders { Order, Spot, Tick, ticks_per_day }
import ./side { Side }
import ./trail { spot_of }

pub data Column {
  side: Side,
  order: Order,  // The men who stay in a town have an order with no route.
  men: Men,
  fallen: Men = 0,
  spot: Spot,
  marched_until: Tick = 0,  // The latest tick that it took part in.
  last_town: TownId,        // The last town that it stood in without being beaten.
  is_beaten: Bool = false,
  captured: List<TownId> = [],
}

pub data Battle { tick: Tick, spot: Spot, forces: List<Force> }

pub spec fn Battle.has_side(self, side: Side) -> Bool {
  any force in @forces { force.side == side }
}

pub data Field { holders: List<Side?>, columns: List<Column>, battles: List<Battle> = [] }

// All of the side's men who set out, whether or not they have fallen since.
pub spec fn men_mustered(columns: [Column], side: Side) -> Int {
  columns.sum(column => if column.side == side { column.men + column.fallen } else { 0 })
}

pub spec fn men_fallen(columns: [Column], side: Side) -> Int {
  columns.sum(column => if column.side == side { column.fallen } else { 0 })
}

// What these battles cost the side, by the rules of battle.
pub spec fn battle_losses(battles: [Battle], side: Side) -> Int {
  battles.sum(battle => losses_among(battle.forces, battle, side))
}

pub spec fn losses_among(forces: [Force], battle: Battle, side: Side) -> Int {
  forces.sum(force => if force.side == side { losses(force, battle.forces) } else { 0 })
}

spec fn men_at(columns: [Column], spot: Spot, side: Side) -> Int {
  columns.sum(column => if column.stands_at(spot, side) { column.men } else { 0 })
}

// Each force is all of one side's men at that spot, and no side has two.
spec fn are_gathered(forces: [Force], columns: [Column], spot: Spot) -> Bool {
  (every force in forces {
    force.men > 0 and force.men == men_at(columns, spot, force.side)
  })
    and every j in 0..forces.size {
      every i in 0..j { forces[i].side != forces[j].side }
    }
}

spec fn are_all_sides_at(forces: [Force], columns: [Column], spot: Spot) -> Bool {
  (every column in columns {
    if is_at(column, spot) {
      any force in forces { force.side == column.side }
    }
  })
    and every force in forces {
      any column in columns { column.side == force.side and is_at(column, spot) }
    }
}

// A column in one of these forces is beaten unless that force is the strongest. Others are
// untouched.
spec fn have_fought(forces: [Force], battle: Battle, was: Column, now: Column) -> Bool {
  if is_at(was, battle.spot) and any force in forces { force.side == was.side } {
    any force in forces {
      force.side == was.side and now.is_beaten == not is_strongest(force, battle.forces)
    }
  } else {
    now == was
  }
}

// A town that was taken belongs to a side that took it. Any other has the holder that it had.
pub spec fn is_rightly_held(columns: [Column], town: Int, was: Side?, now: Side?) -> Bool {
  (any column in columns { column.side == now and has_taken(column, town) })
    or (now == was and every column in columns { not has_taken(column, town) })
}

spec fn has_taken(column: Column, town: Int) -> Bool {
  any taken in column.captured { taken == town }
}

spec fn holders_follow(field: Field, board: Board) -> Bool {
  field.holders.size == board.posts.size and every town, holder in field.holders {
    is_rightly_held(field.columns, town, board.posts[town].holder, holder)
  }
}

// Nothing has changed but the columns' losses, and which of them are beaten.
spec fn only_fought(was: Field, now: Field) -> Bool {
  now.holders == was.holders
    and now.columns.size == was.columns.size
    and every i, column in now.columns {
      column == Column {
        ..was.columns[i],
        men: column.men,
        fallen: column.fallen,
        is_beaten: column.is_beaten,
      }
    }
}

// The column is as it was at dawn.
spec fn is_fresh(column: Column) -> Bool {
  column.men == column.order.men
    and column.fallen == 0
    and not column.is_beaten
    and column.captured.is_empty()
    and column.marched_until == 0
    and column.spot == :town(column.order.from)
}

spec fn fell_in_battles(field: Field) -> Bool {
  every side: Side {
    men_fallen(field.columns, side) == battle_losses(field.battles, side)
  }
}

fn Column.new(side: Side, take order: Order) -> Column {
  Column { side, men: order.men, spot: :town(order.from), last_town: order.from, order }
}

// A beaten column takes no further part in the day.
fn Column.is_in_play(self) -> Bool { @men > 0 and not @is_beaten }

fn Column.stands_at(self, spot: Spot, side: Side) -> Bool {
  @is_in_play() and @side == side and @spot == spot
}

// The orders that the town's holder gave to the men in it.
pub spec fn orders_from(board: Board, orders: Map<Side, List<Order>>, town: Int) -> [Order] {
  side = board.posts.get(town)?.holder else return []
  given = orders.get(side) else return []
  given.filter(order => order.from == town)
}

// This is all that a day reads of the orders, so it can't matter whose were put in the map first.
pub fn orders_by_town(board: Board, orders: Map<Side, List<Order>>) -> List<List<Order>> {
  claim result.size == board.posts.size
  claim every town, given in result { given == orders_from(board, orders, town) }

  List.filled_by(board.posts.size, town => {
    if board.posts[town].holder is some(side) and orders.get(side) is some(given) {
      given.filter(order => order.from == town)
    } else {
      List<Order>()
    }
  })
}

pub spec fn obey(columns: [Column], board: Board, orders: Map<Side, List<Order>>) -> Bool {
  every side: Side {
    every order: Order {
      if not order.route.is_empty() {
        marching(columns, side, order)
          == if board.posts.get(order.from)?.holder == side and orders.get(side) is some(given) {
            given.count_of(order)
          } else {
            0
          }
      }
    }
  }
}

spec fn keep_orders(was: [Column], now: [Column]) -> Bool {
  now.size == was.size
    and every i, column in now { column.side == was[i].side and column.order == was[i].order }
}

spec fn marching(columns: [Column], side: Side, order: Order) -> Int {
  columns.count(column => column.side == side and column.order == order)
}

// Splits each town's men into a column for each order, and one of those who stay.
pub fn muster(board: Board, orders: Map<Side, List<Order>>) -> List<Column> {
  claim obey(result, board, orders)

  form_columns(board, orders_by_town(board, orders))
}

// There's a column for each order from the first `count` towns.
spec fn are_formed(columns: [Column], board: Board, by_town: [List<Order>], count: Int) -> Bool {
  every side: Side {
    every order: Order {
      if not order.route.is_empty() {
        marching(columns, side, order) == times_given(board, by_town, count, side, order)
      }
    }
  }
}

spec fn times_given(
  board: Board,
  by_town: [List<Order>],
  count: Int,
  side: Side,
  order: Order,
) -> Int {
  if order.from < count
      and board.posts.get(order.from)?.holder == side
      and by_town.get(order.from) is some(given) {
    given.count_of(order)
  } else {
    0
  }
}

fn form_columns(board: Board, by_town: [List<Order>]) -> List<Column> {
  proved require every town, given in by_town {
    every order in given { order.from == town }
  }

  claim every column in result { is_fresh(column) }
  claim are_formed(result, board, by_town, board.posts.size)
  claim every side: Side { men_mustered(result, side) == men_posted(board.posts, side) }

  var columns = List<Column>()
  for town, post in board.posts {
    invariant every one: Side {
      men_mustered(columns, one) == men_posted(board.posts[..town], one)
    }

    invariant are_formed(columns, board, by_town, town)

    side = post.holder else continue
    spec earlier = columns
    var staying = post.men
    for at, order in by_town[town] {
      invariant every one: Side {
        every each: Order {
          marching(columns, one, each)
            == marching(earlier, one, each)
              + if one == side { by_town[town][..at].count_of(each) } else { 0 }
        }
      }

      invariant every one: Side {
        men_mustered(columns, one) + (if one == side { staying } else { 0 })
          == men_posted(board.posts[..town], one) + post.men_of(one)
      }

      staying = Men.of(staying - order.men) else panic("accepted orders have enough men")
      columns.push(Column(side, order))
    }

    if staying > 0 {
      columns.push(Column(side, Order { from: town, men: staying, route: [] }))
    }
  }

  columns
}

// Plays from dawn to dusk.
pub fn march(atlas: Atlas, board: Board, take columns: List<Column>) -> Field {
  proved require every column in columns { is_fresh(column) }
  claim every side: Side {
    men_mustered(result.columns, side) == men_mustered(old columns, side)
  }

  claim holders_follow(result, board)
  claim fell_in_battles(result)
  claim every side: Side {
    every order: Order {
      marching(result.columns, side, order) == marching(old columns, side, order)
    }
  }

  claim meetings_are_settled(atlas, result.columns, result.battles, ticks_per_day)

  // The order of a side's columns decides which of them loses the odd man in a battle.
  columns.sort_by(column => atlas.rank(column.side, column.order.from))
  var field = Field { holders: board.posts.map(post => post.holder), columns }
  spec mustered = field.columns
  for tick in 1..ticks_per_day + 1 {
    invariant holders_follow(field, board) and fell_in_battles(field)
    invariant keep_orders(mustered, field.columns)
    invariant meetings_are_settled(atlas, field.columns, field.battles, tick - 1)

    field.advance(atlas, tick)
  }

  field
}

// Everyone moves before anyone fights. A column is at one spot, so the meetings of one tick don't
// affect each other.
fn Field.advance(edit self, atlas: Atlas, tick: Tick) {
  proved require tick > 0 and meetings_are_settled(atlas, @columns, @battles, tick - 1)
  claim meetings_are_settled(atlas, @columns, @battles, tick)
  claim keep_orders(old @columns, @columns)
  claim every side: Side {
    men_mustered(@columns, side) == men_mustered(old @columns, side)
  }

  claim every dawn: Board {
    if holders_follow(old self, dawn) { holders_follow(self, dawn) }
  }

  claim if fell_in_battles(old self) { fell_in_battles(self) }

  @move_columns(atlas, tick)
  prove every dawn: Board {
    if holders_follow(old self, dawn) { holders_follow(self, dawn) }
  }

  spec moved = self
  @fight_meetings(tick)
  prove every dawn: Board {
    if holders_follow(old self, dawn) { holders_follow(self, dawn) }
  }

  proof tick_settles_meetings(atlas, old @columns, moved, self, tick)
  spec survivors = @columns
  @enter_towns()
  proof entering_changes_no_meeting(atlas, survivors, @columns, @battles, tick)
}

fn Field.move_columns(edit self, atlas: Atlas, tick: Tick) {
  claim only_moved(atlas, old @columns, @columns, tick)
  claim every side: Side {
    men_mustered(@columns, side) == men_mustered(old @columns, side)
      and men_fallen(@columns, side) == men_fallen(old @columns, side)
  }

  for edit column in @columns {
    if column.is_in_play() {
      column.spot = column.order.spot_at(atlas, tick)
      column.marched_until = tick
    }
  }
}

// A report lists battles in this order, so it mustn't depend on where an enemy set out from.
fn Field.occupied_spots(self) -> List<Spot> {
  claim every column in @columns {
    if column.is_in_play() { result.has(column.spot) }
  }

  var spots = Set<Spot>()
  for column in @columns {
    if column.is_in_play() { spots.add(column.spot) }
  }

  spots.keys().sorted_by(spot => spot.map_order())
}

fn Field.fight_meetings(edit self, tick: Tick) {
  claim fought_where_they_stand(old self, self, tick)
  claim every spot: Spot { is_settled(old @columns, self, spot, tick) }
  claim if fell_in_battles(old self) { fell_in_battles(self) }
  claim every side: Side {
    men_mustered(@columns, side) == men_mustered(old @columns, side)
  }

  spots = @occupied_spots()
  for at, spot in spots {
    invariant fought_where_they_stand(old self, self, tick)
    invariant every i in 0..at { is_settled(old @columns, self, spots[i], tick) }
    invariant every i, column in old @columns {
      @columns[i] == column or spots[..at].has(column.spot)
    }

    invariant if fell_in_battles(old self) { fell_in_battles(self) }

    spec earlier = self
    forces = @forces_at(spot)
    if forces.size > 1 { @fight(Battle { tick, spot, forces }) }
    prove is_settled(earlier.columns, self, spot, tick)
    prove fought_where_they_stand(earlier, self, tick)
    proof fighting_adds_up(old self, earlier, self, spot, tick)
  }
}

fn Field.forces_at(self, spot: Spot) -> List<Force> {
  claim are_gathered(result, @columns, spot)
  claim are_all_sides_at(result, @columns, spot)

  var forces = List<Force>()
  for side in Side.all {
    men = @columns.sum(column => if column.stands_at(spot, side) { column.men } else { 0 })
    is_behind_walls = spot is :town(town) and @holders[town] == side
    if men > 0 { forces.push(Force { side, men, is_behind_walls }) }
  }

  forces
}

fn Field.fight(edit self, take battle: Battle) {
  proved require are_gathered(battle.forces, @columns, battle.spot)
  claim @battles == old @battles + [battle]
  claim every i, column in old @columns { have_fought(battle.forces, battle, column, @columns[i]) }
  claim if fell_in_battles(old self) { fell_in_battles(self) }
  claim every side: Side {
    men_mustered(@columns, side) == men_mustered(old @columns, side)
  }

  claim only_fought(old self, self)

  for at, force in battle.forces {
    invariant @battles == old @battles and only_fought(old self, self)
    invariant every i, column in old @columns {
      have_fought(battle.forces[..at], battle, column, @columns[i])
    }

    invariant every later in at..battle.forces.size {
      battle.forces[later].men == men_at(@columns, battle.spot, battle.forces[later].side)
    }

    invariant every side: Side {
      men_fallen(@columns, side)
        == men_fallen(old @columns, side) + losses_among(battle.forces[..at], battle, side)
    }

    @suffer(battle, force)
  }

  @battles.push(battle)
}

// Shares a side's toll among its columns by their size. Fractions carry over to the next column, so
// the shares add up to the toll.
fn Field.suffer(edit self, battle: Battle, force: Force) {
  proved require force.men > 0 and force.men == men_at(@columns, battle.spot, force.side)
  claim every i, column in old @columns {
    if column.stands_at(battle.spot, force.side) {
      @columns[i].is_beaten == not is_strongest(force, battle.forces)
    } else {
      @columns[i] == column
    }
  }

  claim men_fallen(@columns, force.side)
    == men_fallen(old @columns, force.side) + losses(force, battle.forces)
  claim every other: Side {
    if other != force.side {
      men_fallen(@columns, other) == men_fallen(old @columns, other)
        and men_at(@columns, battle.spot, other) == men_at(old @columns, battle.spot, other)
    }
  }

  claim every side: Side {
    men_mustered(@columns, side) == men_mustered(old @columns, side)
  }

  claim only_fought(old self, self)

  toll = force.toll(battle.forces)
  is_beaten = not force.wins(battle.forces)
  var carry = 0
  for at, edit column in @columns {
    invariant 0 <= carry < force.men
    invariant every i in at..@columns.size { @columns[i] == (old @columns)[i] }
    invariant (men_fallen(@columns, force.side) - men_fallen(old @columns, force.side)) * force.men
        + carry
      == toll * men_at((old @columns)[..at], battle.spot, force.side)

    if column.stands_at(battle.spot, force.side) {
      due = toll * column.men + carry
      column.men -= due / force.men
      column.fallen += due / force.men
      column.is_beaten = is_beaten
      carry = due % force.men
    }
  }
}

// After the fighting, at most one side is still in play in each town.
fn Field.enter_towns(edit self) {
  claim every side: Side {
    men_mustered(@columns, side) == men_mustered(old @columns, side)
  }

  claim every dawn: Board {
    if holders_follow(old self, dawn) { holders_follow(self, dawn) }
  }

  for edit column in @columns {
    invariant every dawn: Board {
      if holders_follow(old self, dawn) { holders_follow(self, dawn) }
    }

    if column.is_in_play() and column.spot is :town(town) {
      column.last_town = town
      if @holders[town] != column.side {
        @holders[town] = column.side
        column.captured.push(town)
      }
    }
  }
}
