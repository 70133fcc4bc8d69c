// Plays a short campaign on the built server, with real sockets, files and time. Six players give
// every man an order of his own, and the server is killed before the first deadline.
//
// It runs in an empty folder, with the program's path in PROGRAM, a free port in PORT, and its
// address in URL.
import exec
import json { Json }
import settings
import tasks
import unix
import web

data Login is Json { name: Text, password: Text }
data Joined is Json { token: Text }
data Invited is Json { invitation: Text }
data Campaign is Json { id: Text, you: Text, status: Text, invitation: Text = "" }
data Road { to: Text }
data Town { name: Text, capital_of: Text = "", roads: List<Road> }
data Atlas is Json { towns: List<Town> }
data Order { from: Text, men: Int, route: List<Text> }
data Dispatch is Json { orders: List<Order> }
data Column { men: Int, camp: Text }
data Report is Json { columns: List<Column> }

// Starts the server, and waits until it says that it's ready.
fn start() -> exec.Child {
  program = settings.program("PROGRAM") else panic("PROGRAM isn't set")
  options = exec.Start { output: :pipe, error: :inherit, overrides: exec.any_environment() }
  :started(server) = exec.start(program, options) else panic("the server didn't start")
  if Exec.stream(server, :output)?.next() is none { panic("the server didn't start") }
  server
}

fn sign_up(name: Str) -> web.Client {
  url = settings.url("URL") else panic("URL isn't set")
  var api = web.Client { site: web.site(url) }
  login = Login { name, password: "a long password" }
  token = api.post_json<Joined>("/join", json.encode(login)).token
  api.auth = web.bearer_from_secret(copy token, url)
  api
}

// Returns the town that the player's men were sent to.
fn send_everyone(player: web.Client, id: Str) -> Text {
  side = player.get_json<Campaign>("/campaigns/{id}").you
  atlas = player.get_json<Atlas>("/campaigns/{id}/map")
  capital = atlas.towns.first_where(town => town.capital_of == side) else panic("no capital")
  order = Order { from: capital.name, men: 1, route: [capital.roads[0].to] }
  body = json.encode(Dispatch { orders: List.filled(40, order) })
  _ = player.request("/campaigns/{id}/days/1/orders", web.Request {
    method: "PUT",
    body: :json(body),
  })

  capital.roads[0].to
}

fn main() {
  var server = start()
  players = ["ann", "bo", "cy", "di", "ed", "flo"].map(name => sign_up(name))
  opened = players[0].post_json<Campaign>(
    "/campaigns",
    `{"title":"War","seed":7,"days":1,"day_seconds":10}`,
  )
  invited = json.encode(Invited { invitation: opened.invitation })
  for guest in players[1..] { _ = guest.post_json<Campaign>("/seats", copy invited) }
  targets = players.map(player => send_everyone(player, opened.id))

  _ = exec.stop(server, :kill, 0s)
  server = start()
  give_up = Clock.now() + 40s
  while players[0].get_json<Campaign>("/campaigns/{opened.id}").status != "over" {
    if Clock.now() > give_up { panic("the day wasn't played") }
    _ = tasks.sleep(200ms)
  }

  for i, player in players {
    report = player.get_json<Report>("/campaigns/{opened.id}/report")
    if report.columns != List.filled(40, Column { men: 1, camp: targets[i] }) {
      panic("the orders weren't carried out")
    }
  }

  // On Windows, :term is a kill.
  stopped = exec.stop(server, :term, 10s)
  if stopped is not :exited(0) and Process.system() is not :windows {
    panic("the server didn't stop cleanly")
  }
}
