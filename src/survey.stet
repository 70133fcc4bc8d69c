// Makes a map from a seed. The seed designs one province, and each side gets a copy of it in a ring
// around a central town, so that no side starts better off than another.
import math { tau }
import random { Rng }
import ./atlas { Atlas, Road, RoadLength, Town, TownId }
import ./side { Side, SideCount }

// The towns of a province. `radius` is the distance from the map's center, and `turn` is how far
// the town lies toward the next province's capital.
table Site   | radius: F64 | turn: F64 | least_grain: Int | most_grain: Int {
  capital    | 440.0       | 0.0       | 50               | 70
  left_farm  | 305.0       | -0.26     | 10               | 20
  right_farm | 305.0       | 0.26      | 10               | 20
  gate       | 160.0       | 0.0       | 0                | 0
  ford       | 430.0       | 0.5       | 0                | 0
}

// Where a road from a province's town leads.
type Toward = own(Site) | next_province(Site) | center

data Link { from: Site, to: Toward, miles: RoadLength }

const center_grain = 40

pub fn draw_map(seed: Int, sides: SideCount) -> Atlas {
  var rng = random.new(seed)
  grain =
    List.filled_by(Site.all.size, i => rng.between(Site.all[i].least_grain, Site.all[i].most_grain))
  links = design_roads(edit rng, sides)
  names = town_names(edit rng)

  var towns = List<Town>(), roads = List<Road>()
  center = sides * Site.all.size
  for province in 0..sides {
    for site in Site.all {
      angle = tau * (F64(province) + site.turn) / F64(sides)
      towns.push(Town {
        name: names[towns.size],
        grain: u8(grain[Int(site)]),
        capital_of: if site is :capital { Side.all[province] } else { none },
        x: (500.0 + site.radius * angle.sin()).round().to_int_clamped(0, 1000),
        y: (500.0 - site.radius * angle.cos()).round().to_int_clamped(0, 1000),
      })
    }

    for link in links {
      b = match link.to {
        :own(site) => town_at(province, site)
        :next_province(site) => town_at((province + 1) % sides, site)
        :center => center
      }

      roads.push(Road { a: town_at(province, link.from), b, miles: link.miles })
    }
  }

  towns.push(Town { name: names[center], grain: center_grain, x: 500, y: 500 })
  Atlas { towns, roads }
}

fn town_at(province: Int, site: Site) -> TownId { province * Site.all.size + Int(site) }

fn design_roads(edit rng: Rng, sides: SideCount) -> List<Link> {
  var links: List<Link> = [
    Link { from: :capital, to: :own(:left_farm), miles: length(edit rng, 4, 6) },
    Link { from: :capital, to: :own(:right_farm), miles: length(edit rng, 4, 6) },
    Link { from: :right_farm, to: :own(:ford), miles: length(edit rng, 4, 8) },
    Link { from: :ford, to: :next_province(:left_farm), miles: length(edit rng, 4, 8) },
    Link { from: :gate, to: :center, miles: length(edit rng, 6, 8) },
  ]

  var to_gate: List<Link> = [
    Link { from: :capital, to: :own(:gate), miles: length(edit rng, 8, 10) },
    Link { from: :left_farm, to: :own(:gate), miles: length(edit rng, 4, 8) },
    Link { from: :right_farm, to: :own(:gate), miles: length(edit rng, 4, 8) },
  ]

  _ = to_gate.remove(rng.below(to_gate.size))
  links.append(to_gate)

  if rng.chance(0.5) {
    links.push(Link {
      from: :right_farm,
      to: :next_province(:left_farm),
      miles: length(edit rng, 8, 10),
    })
  }

  // With two sides, this road would run through the central town.
  if sides > 2 and rng.chance(0.5) {
    links.push(Link { from: :gate, to: :next_province(:gate), miles: length(edit rng, 6, 10) })
  }

  links
}

fn length(edit rng: Rng, least: RoadLength, most: RoadLength) -> RoadLength {
  2 * rng.between(least / 2, most / 2)
}

const name_starts: List<Text> = [
  "Ash", "Bar", "Brad", "Cal", "Crow", "Dun", "Elm", "Fal", "Fox", "Glen", "Gor", "Hal", "Hart",
  "Ink", "Jar", "Kel", "Lang", "Lud", "Mar", "Mel", "Nor", "Oak", "Pen", "Quar", "Rad", "Rook",
  "Sal", "Stan", "Thorn", "Tol", "Ul", "Ver", "Wen", "Wil", "Yar", "Zel",
]

const name_ends: List<Text> = [
  "bury", "by", "combe", "dale", "field", "gate", "ham", "mere", "stead", "ton", "wick", "worth",
]

// No two names start alike, so that they're hard to mix up.
fn town_names(edit rng: Rng) -> List<Text> {
  var names = List<Text>()
  for start in name_starts { names.push(start + name_ends[rng.below(name_ends.size)]) }
  rng.shuffle(edit names)
  names
}
