// A campaign's settings and players.
import ./side { SideCount }

pub type Title = Text where 1 <= it.char_count() <= 80

// The largest seed is one that JavaScript can still read exactly.
pub type Seed = Int where 0 <= it <= 999_999_999_999_999

pub data Player { member_id: Text, name: Text }

pub data Campaign {
  title: Title,
  seed: Seed,
  // One for each side, in the order of `Side.all`. The host has the first.
  seats: List<Player?>,
}

pub fn Campaign.new(title: Title, seed: Seed, sides: SideCount, take host: Player) -> Campaign {
  var seats = List<Player?>()
  seats.push(host)
  seats.grow_to(sides, none)
  Campaign { title, seed, seats }
}
