// A campaign's map and players.
import ./atlas { Atlas }
import ./side { Side, SideCount }
import ./survey

pub type Title = Text where 1 <= it.char_count() <= 80

// The largest seed is one that JavaScript can still read exactly.
pub type Seed = Int where 0 <= it <= 999_999_999_999_999

pub data Player { member_id: Text, name: Text }

pub data Campaign {
  title: Title,
  seed: Seed,
  atlas: Atlas,  // Stored, so that a change to how maps are drawn can't move a campaign's roads.
  // One for each side, in the order of `Side.all`. The host has the first.
  seats: List<Player?>,
}

pub fn Campaign.new(title: Title, seed: Seed, sides: SideCount, take host: Player) -> Campaign {
  var seats = List<Player?>()
  seats.push(host)
  seats.grow_to(sides, none)
  Campaign { title, seed, atlas: survey.draw_map(seed, sides), seats }
}

pub fn Campaign.sides(self) -> List<Side> { copy Side.all[..@seats.size] }

pub fn Campaign.player(self, side: Side) -> Player? { @seats[Int(side)] }

pub fn Campaign.side_of(self, member_id: Str) -> Side? {
  index = try @seats.find_where(seat => seat is some(player) and player.member_id == member_id)
  Side.all[index]
}
