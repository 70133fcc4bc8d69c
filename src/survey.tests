test "a seed always gives the same map" (seed: Int, sides: SideCount) {
  expect draw_map(seed, sides) == draw_map(seed, sides)
}

expect draw_map(1, 6).roads != draw_map(2, 6).roads

test "towns have their own names, and each pair has at most one road" (
  seed: Int,
  sides: SideCount,
) {
  atlas = draw_map(seed, sides)
  expect atlas.towns.size == 5 * sides + 1
  for id, town in atlas.towns { expect atlas.find(town.name) == id }
  for road in atlas.roads {
    expect road.a != road.b and atlas.roads.count(other => other.joins(road.a, road.b)) == 1
  }
}

// The distance from one town to each, which is 999 if there's no way there.
fn distances(atlas: Atlas, from: TownId) -> List<Int> {
  var miles = List.filled(atlas.towns.size, 999)
  miles[from] = 0
  for _ in atlas.towns {
    for road in atlas.roads {
      miles[road.a] = min(miles[road.a], miles[road.b] + road.miles)
      miles[road.b] = min(miles[road.b], miles[road.a] + road.miles)
    }
  }

  miles
}

test "every side is as far from the same grain, and over a day from any rival" (
  seed: Int,
  sides: SideCount,
) {
  atlas = draw_map(seed, sides)
  var outlooks = List<List<(Int, u8)>>()
  for side in Side.all[..sides] {
    capital = atlas.towns.find_where(town => town.capital_of == side) else panic("no capital")
    miles = distances(atlas, capital)
    expect not miles.has(999)
    for id, town in atlas.towns {
      if town.capital_of is not none and id != capital { expect miles[id] > 12 }
    }

    outlooks.push(List.filled_by(miles.size, id => (miles[id], atlas.towns[id].grain)).sorted())
  }

  expect outlooks.all(outlook => outlook == outlooks[0])
}

test "a side ranks the towns from its own capital round the ring, and the center last" (seed: Int) {
  atlas = draw_map(seed, 2)
  expect List.filled_by(11, town => atlas.rank(:red, town)) == [0, 1, 2, 3, 4, 5, 6, 7, 8, 9, 10]
  expect List.filled_by(11, town => atlas.rank(:blue, town)) == [5, 6, 7, 8, 9, 0, 1, 2, 3, 4, 10]
}
