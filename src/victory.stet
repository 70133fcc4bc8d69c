// When a campaign ends, and who wins it.
import ./board { Board }
import ./side { Side }

pub data Standing { side: Side, towns: Size, won: Bool }

// Returns every side's standing if the campaign is over. `seated` is the sides whose players
// haven't left, and only they can win. Those with the most towns share the victory.
pub fn verdict(board: Board, sides: [Side], seated: [Side], is_last_day: Bool) -> List<Standing>? {
  contenders = seated.filter(side => board.town_count(side) > 0)
  most = contenders.map(side => board.town_count(side)).max() else 0
  is_conquered = 3 * most >= 2 * board.posts.size
  if not (is_last_day or is_conquered or contenders.size <= 1) { return none }

  sides.map(side => {
    towns = board.town_count(side)
    Standing { side, towns, won: contenders.has(side) and towns == most }
  })
}
