// Draws the map as one player knows it. It's made only from that player's reports.
import markup
import ./atlas { Atlas, Road, Town }
import ./holders { Memory, recall }
import ./report { Place, Report }
import ./side { Side }

table color(holder: Side?) -> Str {
  some(:red)    => "#c0392b"
  some(:blue)   => "#2563b0"
  some(:green)  => "#3c8a2e"
  some(:gold)   => "#c08a00"
  some(:purple) => "#7d3c98"
  some(:teal)   => "#0e8f8f"
  none          => "#8a8172"
}

const paper = "#f4ecd8"
const ink = "#3b3226"

pub fn draw(atlas: Atlas, reports: [Report]) -> Html {
  known = recall(reports)
  roads = atlas.roads.map(road => draw_road(atlas, road))
  towns = atlas.towns.map(town => draw_town(town, known.get(town.name)))
  var battles = List<Html>(), caption = "Waiting for players"
  if reports.last() is some(latest) {
    battles = latest.battles.map(battle => draw_battle(atlas, battle.place))
    caption = "What {latest.side} knows after day {latest.day}"
  }

  """
    <svg xmlns="http://www.w3.org/2000/svg" viewBox="0 0 1000 1020" font-family="sans-serif" font-size="14" text-anchor="middle">
    <rect width="1000" height="1020" fill="{paper}"/>
    <text x="16" y="30" font-size="18" text-anchor="start" fill="{ink}">{caption}</text>
    {roads}{towns}{battles}
    </svg>
    """
}

fn draw_road(atlas: Atlas, road: Road) -> Html {
  (a, b) = (atlas.towns[road.a], atlas.towns[road.b])
  (x, y) = ((a.x + b.x) / 2, (a.y + b.y) / 2)
  """
    <line x1="{a.x}" y1="{a.y}" x2="{b.x}" y2="{b.y}" stroke="#c9b58c" stroke-width="3"/>
    <circle cx="{x}" cy="{y}" r="10" fill="{paper}"/>
    <text x="{x}" y="{y + 4}" font-size="12" fill="#7a6540">{road.miles}</text>
    """
}

// A town that's in sight is solid, with its men. Any other is a ring in its last known color.
fn draw_town(town: Town, memory: Memory?) -> Html {
  tint = color(memory?.holder)
  radius = if town.capital_of is none { 18 } else { 24 }
  (fill, label, label_color) = match memory {
    some(Memory { men: some(men), .. }) => (tint, "{men}", "#ffffff")
    else => (paper, "?", tint)
  }

  grain = if town.grain > 0 { "{town.grain} grain" } else { "" }
  """
    <circle cx="{town.x}" cy="{town.y}" r="{radius}" fill="{fill}" stroke="{tint}" stroke-width="4"/>
    <text x="{town.x}" y="{town.y + 5}" font-weight="bold" fill="{label_color}">{label}</text>
    <text x="{town.x}" y="{town.y + radius + 17}" font-weight="bold" fill="{ink}">{town.name}</text>
    <text x="{town.x}" y="{town.y + radius + 31}" font-size="12" fill="{ink}">{grain}</text>
    """
}

fn draw_battle(atlas: Atlas, place: Place) -> Html {
  (x, y) = match place {
    :town(name) => {
      town = atlas.towns[atlas.id_of(name)]
      (town.x + 24, town.y - 24)
    }
    :road(at) => {
      (from, to) = (atlas.id_of(at.from), atlas.id_of(at.to))
      (a, b) = (atlas.towns[from], atlas.towns[to])
      miles = atlas.miles(from, to) else panic("a battle's road is on the map")
      (a.x + (b.x - a.x) * at.miles_along / miles, a.y + (b.y - a.y) * at.miles_along / miles)
    }
  }

  """
    <line x1="{x - 9}" y1="{y - 9}" x2="{x + 9}" y2="{y + 9}" stroke="{ink}" stroke-width="4"/>
    <line x1="{x - 9}" y1="{y + 9}" x2="{x + 9}" y2="{y - 9}" stroke="{ink}" stroke-width="4"/>
    """
}
