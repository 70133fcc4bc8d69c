// Who wins when sides meet, and how many fall. There are no dice, and no side wins a tie.
import ./board { Men }
import ./side { Side }

// All of one side's men at a meeting. Only a town's holder is behind walls.
pub data Force { side: Side, men: Men, is_behind_walls: Bool = false }

// Walls make two men worth three.
fn Force.strength(self) -> Int {
  @men * if @is_behind_walls { 3 } else { 2 }
}

// A force wins only if it's stronger than each of the others. They don't fight as allies.
pub fn Force.wins(self, forces: [Force]) -> Bool {
  forces.all(other => other.side == @side or other.strength() < @strength())
}

// A beaten force loses half of its men, rounded up. The winner loses one for every three in the
// largest force that it beat.
pub fn Force.toll(self, forces: [Force]) -> Men {
  if not @wins(forces) { return @men.ceil_div(2) }
  var largest_rival: Men = 0
  for other in forces {
    if other.side != @side { largest_rival = max(largest_rival, other.men) }
  }

  largest_rival / 3
}
