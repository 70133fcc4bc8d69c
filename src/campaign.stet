// A campaign's map and players, and how far it has got.
import ./atlas { Atlas }
import ./board { Board }
import ./calendar { Calendar }
import ./side { Side, SideCount }
import ./survey
import ./victory { Standing }

pub type Title = Text where 1 <= it.char_count() <= 80

// The largest seed is one that JavaScript can still read exactly.
pub type Seed = Int where 0 <= it <= 999_999_999_999_999

pub data Player { member_id: Text, name: Text }

// The day that's open for orders.
pub data Turn { day: Int, deadline: Moment }

pub data Ending { last_day: Int, standings: List<Standing> }

pub type Phase = gathering | marching(Turn) | over(Ending)

pub data Campaign {
  title: Title,
  seed: Seed,
  atlas: Atlas,  // Stored, so that a change to how maps are drawn can't move a campaign's roads.
  calendar: Calendar,
  invitation: Text,  // Whoever has this code can take an empty seat, until the campaign begins.
  // One for each side, in the order of `Side.all`. The host has the first.
  seats: List<Player?>,
  phase: Phase = :gathering,
}

pub fn Campaign.new(
  title: Title,
  seed: Seed,
  sides: SideCount,
  calendar: Calendar,
  invitation: Str,
  take host: Player,
) -> Campaign {
  var seats = List<Player?>()
  seats.push(host)
  seats.grow_to(sides, none)
  Campaign { title, seed, atlas: survey.draw_map(seed, sides), calendar, invitation, seats }
}

// Gives the player the first empty seat. The campaign begins when the last one is taken.
pub fn Campaign.admit(edit self, take player: Player, now: Moment) {
  require @phase is :gathering

  index = @seats.find_where(seat => seat is none) else panic("a campaign gathers until it's full")
  @seats[index] = player
  if @seats.all(seat => seat is not none) {
    @phase = :marching(Turn { day: 1, deadline: @calendar.next_deadline(now) })
  }
}

// Opens the next day for orders, unless the one that has just been played ends the campaign.
pub fn Campaign.end_day(edit self, day: Int, night: Board, now: Moment) {
  seated = @sides().filter(side => @player(side) is not none)
  @phase = match victory.verdict(night, @sides(), seated, day == @calendar.day_count) {
    some(standings) => :over(Ending { last_day: day, standings })
    none => :marching(Turn { day: day + 1, deadline: @calendar.next_deadline(now) })
  }
}

// Empties a seat. Returns false if that ends the campaign, because the host has called it off
// before it began or nobody is left.
pub fn Campaign.vacate(edit self, side: Side) -> Bool {
  @seats[Int(side)] = none
  if @phase is :gathering { @seats[0] is not none } else { @seats.any(seat => seat is not none) }
}

pub fn Campaign.sides(self) -> List<Side> { copy Side.all[..@seats.size] }

pub fn Campaign.player(self, side: Side) -> Player? { @seats[Int(side)] }

pub fn Campaign.side_of(self, member_id: Str) -> Side? {
  index = try @seats.find_where(seat => seat is some(player) and player.member_id == member_id)
  Side.all[index]
}

// This looks at the time too, since the referee may be late.
pub fn Campaign.takes_orders(self, day: Int, now: Moment) -> Bool {
  @phase is :marching(turn) and turn.day == day and now < turn.deadline
}
