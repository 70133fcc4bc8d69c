// Who wins when sides meet, and how many fall. There are no dice, and no side wins a tie.
import ./board { Men }
import ./side { Side }

// All of one side's men at a meeting. Only a town's holder is behind walls.
pub data Force { side: Side, men: Men, is_behind_walls: Bool = false }

// Walls make two men worth three.
fn Force.strength(self) -> Int {
  @men * if @is_behind_walls { 3 } else { 2 }
}

// A force wins only if it's stronger than each of the others. They don't fight as allies.
pub spec fn is_strongest(force: Force, forces: [Force]) -> Bool {
  every other in forces { other.side == force.side or worth(other) < worth(force) }
}

spec fn worth(force: Force) -> Int {
  if force.is_behind_walls { 3 * force.men } else { 2 * force.men }
}

// A beaten force loses half of its men, rounded up. The winner loses one for every three in the
// largest force that it beat.
pub spec fn losses(force: Force, forces: [Force]) -> Int {
  if is_strongest(force, forces) {
    largest_enemy(force.side, forces) / 3
  } else {
    (force.men + 1) / 2
  }
}

spec fn largest_enemy(side: Side, forces: [Force]) -> Int {
  last = forces.last() else return 0
  max(largest_enemy(side, forces[..forces.size - 1]), if last.side == side { 0 } else { last.men })
}

pub fn Force.wins(self, forces: [Force]) -> Bool {
  claim result == is_strongest(self, forces)

  forces.all(other => other.side == @side or other.strength() < @strength())
}

pub fn Force.toll(self, forces: [Force]) -> Men {
  claim result == losses(self, forces)

  // No side loses more men than it brought, and the winner has someone left to march on.
  claim result <= @men
  claim if @men > 0 and is_strongest(self, forces) { result < @men }

  if not @wins(forces) { return @men.ceil_div(2) }
  var largest_rival: Men = 0
  for other in forces {
    if other.side != @side { largest_rival = max(largest_rival, other.men) }
  }

  largest_rival / 3
}
