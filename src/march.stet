// The daylight hours. Every column moves at once, a mile at a time, and those that meet fight.
//
// Columns leave towns on the hour, and roads are an even number of miles. So two that approach each
// other are always an even number of miles apart, and can't pass without sharing a spot.
part march_terms, meetings, mustering

import ./atlas { Atlas, TownId }
import ./battle { Force, is_strongest, losses }
import ./board { Board, Men, men_posted }
import ./orders { Order, Spot, Tick, ticks_per_day }
import ./side { Side }
import ./trail { spot_of }

pub data Column {
  side: Side,
  order: Order,  // The men who stay in a town have an order with no route.
  men: Men,
  fallen: Men = 0,
  spot: Spot,
  marched_until: Tick = 0,  // The latest tick that it took part in.
  last_town: TownId,        // The last town that it stood in without being beaten.
  is_beaten: Bool = false,
  captured: List<Capture> = [],
}

pub data Capture { town: TownId, tick: Tick }

pub data Battle { tick: Tick, spot: Spot, forces: List<Force> }

pub data Field { holders: List<Side?>, columns: List<Column>, battles: List<Battle> = [] }

fn Column.new(side: Side, take order: Order) -> Column {
  Column { side, men: order.men, spot: :town(order.from), last_town: order.from, order }
}

// A beaten column takes no further part in the day.
fn Column.is_in_play(self) -> Bool { @men > 0 and not @is_beaten }

fn Column.stands_at(self, spot: Spot, side: Side) -> Bool {
  @is_in_play() and @side == side and @spot == spot
}

// Plays from dawn to dusk.
pub fn march(atlas: Atlas, board: Board, take columns: List<Column>) -> Field {
  proved require every column in columns { is_fresh(column) }
  claim every side: Side {
    men_mustered(result.columns, side) == men_mustered(old columns, side)
  }

  claim holders_follow(result, board)
  claim fell_in_battles(result)
  claim every side: Side {
    every order: Order {
      marching(result.columns, side, order) == marching(old columns, side, order)
    }
  }

  claim meetings_are_settled(atlas, result.columns, result.battles, ticks_per_day)

  // The order of a side's columns decides which of them loses the odd man in a battle.
  columns.sort_by(column => atlas.rank(column.side, column.order.from))
  var field = Field { holders: board.posts.map(post => post.holder), columns }
  for tick in 1..ticks_per_day + 1 {
    // Every earlier meeting has been settled before anyone takes another step.
    invariant meetings_are_settled(atlas, field.columns, field.battles, tick - 1)

    field.advance(atlas, tick)
  }

  field
}

// Everyone moves before anyone fights. A column is at one spot, so the meetings of one tick don't
// affect each other.
fn Field.advance(edit self, atlas: Atlas, tick: Tick) {
  proved require tick > 0 and meetings_are_settled(atlas, @columns, @battles, tick - 1)
  claim meetings_are_settled(atlas, @columns, @battles, tick)
  claim keep_orders(old @columns, @columns)
  claim every side: Side {
    men_mustered(@columns, side) == men_mustered(old @columns, side)
  }

  claim every dawn: Board {
    if holders_follow(old self, dawn) { holders_follow(self, dawn) }
  }

  claim if fell_in_battles(old self) { fell_in_battles(self) }

  @move_columns(atlas, tick)

  spec moved = self
  @fight_meetings(tick)

  proof tick_settles_meetings(atlas, old @columns, moved, self, tick)
  spec survivors = @columns
  @enter_towns()
  proof entering_changes_no_meeting(atlas, survivors, @columns, @battles, tick)
}

fn Field.move_columns(edit self, atlas: Atlas, tick: Tick) {
  claim only_moved(atlas, old @columns, @columns, tick)
  claim every side: Side {
    men_mustered(@columns, side) == men_mustered(old @columns, side)
      and men_fallen(@columns, side) == men_fallen(old @columns, side)
  }

  for edit column in @columns {
    if column.is_in_play() {
      column.spot = column.order.spot_at(atlas, tick)
      column.marched_until = tick
    }
  }
}

// A report lists battles in this order, so it mustn't depend on where an enemy set out from.
fn Field.occupied_spots(self) -> List<Spot> {
  claim every column in @columns {
    if column.is_in_play() { result.has(column.spot) }
  }

  var spots = Set<Spot>()
  for column in @columns {
    if column.is_in_play() { spots.add(column.spot) }
  }

  spots.keys().sorted_by(spot => spot.map_order())
}

fn Field.fight_meetings(edit self, tick: Tick) {
  claim fought_where_they_stand(old self, self, tick)
  claim every spot: Spot { is_settled(old @columns, self, spot, tick) }
  claim if fell_in_battles(old self) { fell_in_battles(self) }
  claim every side: Side {
    men_mustered(@columns, side) == men_mustered(old @columns, side)
  }

  spots = @occupied_spots()
  for at, spot in spots {
    invariant every i in 0..at { is_settled(old @columns, self, spots[i], tick) }
    invariant every i, column in old @columns {
      @columns[i] == column or spots[..at].has(column.spot)
    }

    spec earlier = self
    forces = @forces_at(spot)
    if forces.size > 1 { @fight(Battle { tick, spot, forces }) }
    prove is_settled(earlier.columns, self, spot, tick)
    proof fighting_adds_up(old self, earlier, self, spot, tick)
  }
}

fn Field.forces_at(self, spot: Spot) -> List<Force> {
  claim are_gathered(result, @columns, spot)
  claim are_all_sides_at(result, @columns, spot)

  var forces = List<Force>()
  for side in Side.all {
    men = @columns.sum(column => if column.stands_at(spot, side) { column.men } else { 0 })
    is_behind_walls = spot is :town(town) and @holders[town] == side
    if men > 0 { forces.push(Force { side, men, is_behind_walls }) }
  }

  forces
}

fn Field.fight(edit self, take battle: Battle) {
  proved require are_gathered(battle.forces, @columns, battle.spot)
  claim @battles == old @battles + [battle]
  claim every i, column in old @columns { have_fought(battle.forces, battle, column, @columns[i]) }
  claim if fell_in_battles(old self) { fell_in_battles(self) }
  claim every side: Side {
    men_mustered(@columns, side) == men_mustered(old @columns, side)
  }

  claim only_fought(old self, self)

  for at, force in battle.forces {
    invariant every i, column in old @columns {
      have_fought(battle.forces[..at], battle, column, @columns[i])
    }

    invariant every side: Side {
      men_fallen(@columns, side)
        == men_fallen(old @columns, side) + losses_among(battle.forces[..at], battle, side)
    }

    @suffer(battle, force)
  }

  @battles.push(battle)
}

// Shares a side's toll among its columns by their size. Fractions carry over to the next column, so
// the shares add up to the toll.
fn Field.suffer(edit self, battle: Battle, force: Force) {
  proved require force.men > 0 and force.men == men_at(@columns, battle.spot, force.side)
  claim every i, column in old @columns {
    if column.stands_at(battle.spot, force.side) {
      @columns[i].is_beaten == not is_strongest(force, battle.forces)
    } else {
      @columns[i] == column
    }
  }

  claim men_fallen(@columns, force.side)
    == men_fallen(old @columns, force.side) + losses(force, battle.forces)
  claim every other: Side {
    if other != force.side {
      men_fallen(@columns, other) == men_fallen(old @columns, other)
        and men_at(@columns, battle.spot, other) == men_at(old @columns, battle.spot, other)
    }
  }

  claim every side: Side {
    men_mustered(@columns, side) == men_mustered(old @columns, side)
  }

  claim only_fought(old self, self)

  toll = force.toll(battle.forces)
  is_beaten = not force.wins(battle.forces)
  var carry = 0
  for at, edit column in @columns {
    invariant 0 <= carry < force.men
    invariant every i in at..@columns.size { @columns[i] == (old @columns)[i] }
    invariant (men_fallen(@columns, force.side) - men_fallen(old @columns, force.side)) * force.men
        + carry
      == toll * men_at((old @columns)[..at], battle.spot, force.side)

    if column.stands_at(battle.spot, force.side) {
      due = toll * column.men + carry
      column.men -= due / force.men
      column.fallen += due / force.men
      column.is_beaten = is_beaten
      carry = due % force.men
    }
  }
}

// After the fighting, at most one side is still in play in each town.
fn Field.enter_towns(edit self) {
  claim every side: Side {
    men_mustered(@columns, side) == men_mustered(old @columns, side)
  }

  claim every dawn: Board {
    if holders_follow(old self, dawn) { holders_follow(self, dawn) }
  }

  for edit column in @columns {
    if column.is_in_play() and column.spot is :town(town) {
      column.last_town = town
      if @holders[town] != column.side {
        @holders[town] = column.side
        column.captured.push(Capture { town, tick: column.marched_until })
      }
    }
  }
}
