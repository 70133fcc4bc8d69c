// What the scripts share: starting the built server, signing up, beginning a campaign and sending
// orders.
import exec
import json { Json }
import settings
import web

data Login is Json { name: Text, password: Text }
data Joined is Json { token: Text }
data Opened is Json { id: Text, invitation: Text }
data Invited is Json { invitation: Text }

pub data Order { from: Text, men: Int = 1, route: List<Text>, long_march: Bool = false }
pub data StandingOrder { from: Text, route: List<Text>, long_march: Bool = false }
pub data Refusal { status: Int, error: Text, message: Text }

data Dispatch is Json { orders: List<Order> }
data StandingDispatch is Json { orders: List<StandingOrder> }
data ErrorBody is Json { error: Text, message: Text }

// Starts the server, and waits until it says that it's ready.
pub fn start(
  take variables: List<exec.EnvVar> = [],
  take log: exec.Stdio = :inherit,
) -> exec.Child {
  program = settings.program("PROGRAM") else panic("PROGRAM isn't set")
  options = exec.Start {
    output: :pipe,
    error: log,
    settings: variables,
    overrides: exec.any_environment(),
  }

  :started(server) = exec.start(program, options) else panic("the server didn't start")
  if Exec.stream(server, :output)?.next() is none { panic("the server didn't start") }
  server
}

pub fn sign_up(name: Str) -> web.Client {
  url = settings.url("URL") else panic("URL isn't set")
  var api = web.Client { site: web.site(url) }
  login = Login { name, password: "a long password" }
  token = api.post_json<Joined>("/join", json.encode(login)).token
  api.auth = web.bearer_from_secret(copy token, url)
  api
}

// Returns the campaign's id.
pub fn begin(players: [web.Client], days: Int, day_seconds: Int) -> Text {
  terms = json.object()
    .put("title", "War")
    .put("seed", 7)
    .put("players", players.size)
    .put("days", days)
    .put("day_seconds", day_seconds)
  opened = players[0].post_json<Opened>("/campaigns", terms.finish())
  invited = json.encode(Invited { invitation: opened.invitation })
  for guest in players[1..] { _ = guest.post("/seats", :json(copy invited)) }
  opened.id
}

// Returns none if the orders are accepted.
pub fn send_orders(player: web.Client, id: Str, day: Int, orders: [Order]) -> Refusal? {
  put(player, "/campaigns/{id}/days/{day}/orders", json.encode(Dispatch { orders }))
}

// Returns none if the orders are accepted.
pub fn set_standing(player: web.Client, id: Str, day: Int, orders: [StandingOrder]) -> Refusal? {
  body = json.encode(StandingDispatch { orders })
  put(player, "/campaigns/{id}/days/{day}/standing-orders", body)
}

fn put(player: web.Client, path: Url, take body: Text) -> Refusal? {
  call = web.Request { method: "PUT", body: :json(body) }
  :response(reply) = player.send(path, call) else panic("orders got no reply")
  if reply.ok() { return none }
  said = reply.parse_json<ErrorBody>()
  Refusal { status: reply.status, error: said.error, message: said.message }
}

// A route of 20 stops, back and forth along one road.
pub fn to_and_fro(from: Str, neighbor: Str) -> List<Text> {
  List.filled_by(20, stop => Text(if stop % 2 == 0 { neighbor } else { from }))
}
