// The steps and the orders that several files of scenes share.
import json
import server/scenarios { Reply, TestClient, anonymous, as_user }
import ../board { Men }
import ../dispatch { Dispatch, StandingDispatch, WrittenOrder, WrittenStandingOrder }
import ../orders { WaitHours }
import ../report { Report }
import ../views { PlanView }

pub fn login_of(name: Str, join_code: Str? = none) -> Text {
  login = json.object().put("name", name).put("password", "{name} password")
  if join_code is some(code) { login.put("join_code", code).finish() } else { login.finish() }
}

pub fn join(name: Str, join_code: Str? = none) -> Reply {
  anonymous().post("/join", login_of(name, join_code))
}

pub fn sign_up(name: Str, join_code: Str? = none) -> TestClient {
  as_user(name).with_login(join(name, join_code))
}

pub fn log_in(name: Str) -> TestClient {
  as_user(name).with_login(anonymous().post("/login", login_of(name)))
}

// This sends the password of the member who has that name.
pub fn delete_account(member: TestClient, name: Str) -> Reply {
  member.call("DELETE", "/me", json.object().put("password", "{name} password").finish())
}

pub fn open(host: TestClient, players: Int, days: Int = 20) -> Reply {
  host.post(
    "/campaigns",
    json.object()
      .put("title", "War")
      .put("seed", 7)
      .put("players", players)
      .put("days", days)
      .put("deadlines_at", "2027-03-01T22:00:00Z")
      .finish(),
  )
}

pub fn take_seat(guest: TestClient, opened: Reply) -> Reply {
  guest.post("/seats", json.object().put("invitation", opened.text_at("invitation")).finish())
}

// Returns the path of a new campaign in which these players have taken their seats, in this order.
pub fn begin(players: [TestClient], days: Int = 20) -> Text {
  opened = open(players[0], players.size, days)
  for guest in players[1..] { expect take_seat(guest, opened).status() == 201 }
  "/campaigns/{opened.text_at("id")}"
}

// Ann plays red and Bo plays blue. Scenes start at 09:00, so the first deadline is 13 hours away.
pub data Duel { ann: TestClient, bo: TestClient, path: Text }

pub fn duel(days: Int = 20, join_code: Str? = none) -> Duel {
  (ann, bo) = (sign_up("ann", join_code), sign_up("bo", join_code))
  Duel { ann, bo, path: begin([ann, bo], days) }
}

pub fn march(from: Str, men: Men, route: List<Text>, wait_hours: WaitHours = 0) -> WrittenOrder {
  WrittenOrder { from, men, route, wait_hours }
}

// On the map of seed 7, red starts in Gorbury and blue in Hartcombe. One way between them is
// Gorbury, 4 miles, Bargate, 4 miles, Jarby, 6 miles, Langton, 6 miles, Hartcombe.
pub const red_to_jarby = march("Gorbury", 30, ["Bargate", "Jarby"])

pub const blue_to_jarby = march("Hartcombe", 20, ["Langton", "Jarby"])

// Its roads have 4, 4, 6 and 8 miles.
pub const to_ludworth = WrittenOrder {
  from: "Gorbury",
  men: 30,
  route: ["Bargate", "Jarby", "Langton", "Ludworth"],
  long_march: true,
}

pub const recruits_to_langton = WrittenStandingOrder {
  from: "Gorbury",
  keep: 30,
  route: ["Bargate", "Jarby", "Langton"],
  long_march: true,
}

pub const two_standing_orders: List<WrittenStandingOrder> = [
  WrittenStandingOrder { from: "Gorbury", route: ["Thornmere"] },
  WrittenStandingOrder { from: "Jarby", route: ["Bargate"] },
]

pub fn put_orders(
  player: TestClient,
  path: Str,
  number: Int,
  orders: [WrittenOrder],
  halt: [Text] = [],
) -> Reply {
  player.put("{path}/days/{number}/orders", json.encode(Dispatch { orders, halt }))
}

pub fn put_standing(
  player: TestClient,
  path: Str,
  number: Int,
  orders: [WrittenStandingOrder],
) -> Reply {
  player.put("{path}/days/{number}/standing-orders", json.encode(StandingDispatch { orders }))
}

// Sends orders that have to be accepted.
pub fn send_for(
  player: TestClient,
  path: Str,
  number: Int,
  orders: [WrittenOrder],
  halt: [Text] = [],
) {
  expect put_orders(player, path, number, orders, halt).status() == 200
}

// Sets standing orders that have to be accepted.
pub fn set_for(player: TestClient, path: Str, number: Int, orders: [WrittenStandingOrder]) {
  expect put_standing(player, path, number, orders).status() == 200
}

// A duel in which red has sent this order on day 1.
pub fn duel_after(order: WrittenOrder) -> Duel {
  begun = duel()
  understood = put_orders(begun.ann, begun.path, 1, [order]).body
  expect understood == json.encode(Dispatch { orders: [order] })
  begun
}

pub fn is_refused(reply: Reply, status: Int, code: Str) -> Bool {
  reply.status() == status and reply.text_at("error") == code
}

pub fn plan_of(player: TestClient, path: Str) -> PlanView {
  json.decode<PlanView>(player.get("{path}/plan").body)
}

// Each column of the player's plan, as in "order: 30 Gorbury > Bargate Jarby, then Langton".
pub fn planned(player: TestClient, path: Str) -> List<Text> {
  plan_of(player, path).columns.map(column => {
    var line = "{column.source.name}: {column.men} {column.from} > {column.route.join(" ")}"
    if column.wait_hours > 0 { line.add(" after {column.wait_hours}h") }
    if not column.onward.is_empty() { line.add(", then {column.onward.join(" ")}") }
    line
  })
}

// The men in a town, by the player's latest report.
pub fn men_seen(player: TestClient, path: Str, town: Str) -> Int? {
  news = json.decode<Report>(player.get("{path}/report").body)
  (try news.towns.first_where(seen => seen.town == town)).men
}
