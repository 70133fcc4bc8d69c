// The map of a campaign: its towns and the roads between them. Every player knows all of it.
import ./side { Side }

// A town's position in `Atlas.towns`.
pub type TownId = Size

// Every length is even, so that two columns that march toward each other meet at a milestone.
pub type RoadLength = Int where 2 <= it <= 12 and it % 2 == 0

pub data Town {
  name: Text,
  grain: u8,                 // The rations that it yields each day. Grain doesn't keep.
  capital_of: Side? = none,  // The side that starts here.
  x: Int = 0,                // Where to draw it, on a square from 0 to 1000.
  y: Int = 0,
}

pub data Road { a: TownId, b: TownId, miles: RoadLength }

pub data Atlas { towns: List<Town>, roads: List<Road> }

pub fn Road.joins(self, one: TownId, other: TownId) -> Bool {
  (@a == one and @b == other) or (@a == other and @b == one)
}

fn Road.far_end(self, town: TownId) -> TownId {
  if @a == town { @b } else { @a }
}

pub fn Atlas.has_road(self, from: TownId, to: TownId) -> Bool {
  @roads.any(road => road.joins(from, to))
}

// Returns none if no road joins the two towns.
pub fn Atlas.miles(self, from: TownId, to: TownId) -> RoadLength? {
  @roads.first_where(road => road.joins(from, to))?.miles
}

// The towns that are one road away, nearest first.
pub fn Atlas.neighbors(self, town: TownId) -> List<TownId> {
  claim every other in result { @has_road(town, other) }

  @roads
    .filter(road => road.a == town or road.b == town)
    .sorted_by(road => road.miles)
    .map(road => road.far_end(town))
}

// The same towns, with those that are equally near in the order of the side's `rank`.
pub fn Atlas.neighbors_for(self, side: Side, town: TownId) -> List<TownId> {
  claim every other in result { @has_road(town, other) }
  claim every other: TownId {
    if @has_road(town, other) { result.has(other) }
  }

  @roads
    .filter(road => road.a == town or road.b == town)
    .sorted_by(road => (road.miles, @rank(side, road.far_end(town))))
    .map(road => road.far_end(town))
}

// Where a town comes when a side has a tie to settle, lowest first. The map lists each province in
// turn and then the central town. A side counts round the provinces from its own capital, and comes
// to the center last. Going by a town's id, or by the order of the roads, would favor some seats.
pub fn Atlas.rank(self, side: Side, town: TownId) -> Int {
  capital = @towns.find_where(each => each.capital_of == side) else return town
  ring = @towns.size - @towns.size % @towns.count(each => each.capital_of is not none)
  if town < ring { (town - capital).floor_mod(ring) } else { town }
}

pub fn Atlas.find(self, name: Str) -> TownId? {
  @towns.find_where(town => town.name.equals_no_case_ascii(name))
}

pub fn Atlas.name(self, town: TownId) -> Text { @towns[town].name }

pub fn Atlas.names(self, towns: [TownId]) -> List<Text> { towns.map(town => @name(town)) }

// For a name that this map gave, and not one that a player wrote.
pub fn Atlas.id_of(self, name: Str) -> TownId {
  @find(name) else panic("the name is from this map")
}
