// Plays two short campaigns on the built server, with real sockets, files and time. Six players
// give every man an order of his own, and the server is killed before the first deadline.
//
// It runs in an empty folder, with the program's path in PROGRAM, a free port in PORT, and its
// address in URL.
import exec
import json { Json }
import tasks
import unix
import web
import ./client {
  Order, Refusal, StandingOrder, begin, send_orders, set_standing, sign_up, start, to_and_fro,
}

data Campaign is Json { you: Text, status: Text }
data Road { to: Text }
data Town { name: Text, capital_of: Text = "", roads: List<Road> }
data Atlas is Json { towns: List<Town> }
data Departure { route: List<Text> }
data Departures is Json { columns: List<Departure> }
data Column { men: Int, camp: Text }
data Report is Json { columns: List<Column> }

fn check_accepted(refusal: Refusal?) {
  if refusal is not none { panic("orders were refused") }
}

// Returns the town that the player's men were sent to.
fn send_everyone(player: web.Client, id: Str) -> Text {
  side = player.get_json<Campaign>("/campaigns/{id}").you
  atlas = player.get_json<Atlas>("/campaigns/{id}/map")
  capital = atlas.towns.first_where(town => town.capital_of == side) else panic("no capital")
  order = Order { from: capital.name, route: [capital.roads[0].to] }
  check_accepted(send_orders(player, id, 1, List.filled(40, order)))
  capital.roads[0].to
}

fn longest_route(town: Town) -> List<Text> { to_and_fro(town.name, town.roads[0].to) }

// Sends each man on a march of 20 stops, and gives every town on the map a standing order.
fn send_everyone_far(player: web.Client, id: Str, seat: Int) {
  towns = player.get_json<Atlas>("/campaigns/{id}/map").towns
  capital = towns.filter(town => town.capital_of != "")[seat]
  order = Order { from: capital.name, route: longest_route(capital), long_march: true }
  check_accepted(send_orders(player, id, 1, List.filled(40, order)))

  standing = towns.map(town => StandingOrder {
    from: town.name,
    route: longest_route(town),
    long_march: true,
  })

  check_accepted(set_standing(player, id, 1, standing))
  if player.get_json<Departures>("/campaigns/{id}/plan").columns.size != 40 {
    panic("the plan lacks some marches")
  }
}

fn wait_until_over(player: web.Client, id: Str) {
  give_up = Clock.now() + 40s
  while player.get_json<Campaign>("/campaigns/{id}").status != "over" {
    if Clock.now() > give_up { panic("the day wasn't played") }
    _ = tasks.sleep(200ms)
  }
}

fn main() {
  var server = start()
  players = ["ann", "bo", "cy", "di", "ed", "flo"].map(name => sign_up(name))
  short = begin(players, days: 1, day_seconds: 10)
  targets = players.map(player => send_everyone(player, short))
  long = begin(players, days: 2, day_seconds: 10)
  for seat, player in players { send_everyone_far(player, long, seat) }

  _ = exec.stop(server, :kill, 0s)
  server = start()
  wait_until_over(players[0], short)
  for i, player in players {
    report = player.get_json<Report>("/campaigns/{short}/report")
    if report.columns != List.filled(40, Column { men: 1, camp: targets[i] }) {
      panic("the orders weren't carried out")
    }
  }

  // Nobody sends anything on day 2, and yet no man stays where he is.
  wait_until_over(players[0], long)
  for player in players {
    columns = player.get_json<Departures>("/campaigns/{long}/days/2/report").columns
    if columns.size <= 40 or columns.any(column => column.route.is_empty()) {
      panic("the marches and standing orders weren't carried out")
    }
  }

  // On Windows, :term is a kill.
  stopped = exec.stop(server, :term, 10s)
  if stopped is not :exited(0) and Process.system() is not :windows {
    panic("the server didn't stop cleanly")
  }
}
