// What the scripts share: starting the built server, signing up and beginning a campaign.
import exec
import json { Json }
import settings
import web

data Login is Json { name: Text, password: Text }
data Joined is Json { token: Text }
data Opened is Json { id: Text, invitation: Text }
data Invited is Json { invitation: Text }

// Starts the server, and waits until it says that it's ready.
pub fn start(
  take variables: List<exec.EnvVar> = [],
  take log: exec.Stdio = :inherit,
) -> exec.Child {
  program = settings.program("PROGRAM") else panic("PROGRAM isn't set")
  options = exec.Start {
    output: :pipe,
    error: log,
    settings: variables,
    overrides: exec.any_environment(),
  }

  :started(server) = exec.start(program, options) else panic("the server didn't start")
  if Exec.stream(server, :output)?.next() is none { panic("the server didn't start") }
  server
}

pub fn sign_up(name: Str) -> web.Client {
  url = settings.url("URL") else panic("URL isn't set")
  var api = web.Client { site: web.site(url) }
  login = Login { name, password: "a long password" }
  token = api.post_json<Joined>("/join", json.encode(login)).token
  api.auth = web.bearer_from_secret(copy token, url)
  api
}

// Returns the campaign's id.
pub fn begin(players: [web.Client], days: Int, day_seconds: Int) -> Text {
  terms = json.object()
    .put("title", "War")
    .put("seed", 7)
    .put("players", players.size)
    .put("days", days)
    .put("day_seconds", day_seconds)
  opened = players[0].post_json<Opened>("/campaigns", terms.finish())
  invited = json.encode(Invited { invitation: opened.invitation })
  for guest in players[1..] { _ = guest.post("/seats", :json(copy invited)) }
  opened.id
}
