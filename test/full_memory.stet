// Other members fill the built server's memory until Ann's campaign stands still. This happens
// twice, to try both of README.md's ways to make room. A scene can't, as it has no memory limit.
import exec
import io
import json { Json }
import tasks
import web
import ./client { Order, Refusal, begin, send_orders, set_standing, sign_up, start, to_and_fro }

data Campaign is Json { day: Int, deadline: Moment }
data Column { route: List<Text> }
data Report is Json { columns: List<Column> }

const already_played = "That day's deadline has passed."

const not_played_yet = "That day's deadline has passed, but the server hasn't played it yet. "
  + "If this lasts, the server may be full."

// Returns none if the orders are accepted.
fn send(player: web.Client, id: Str, day: Int, orders: [Order]) -> Refusal? {
  refusal = try send_orders(player, id, day, orders)
  if refusal.status == 507 and refusal.error != "memory" { panic("a 507 didn't blame the memory") }
  refusal
}

// Ann's campaign, and the days for which her orders were accepted.
type Evenings { ann: web.Client, id: Text, accepted: Set<Int> = Set() }

fn Evenings.campaign(self) -> Campaign { @ann.get_json<Campaign>("/campaigns/{@id}") }

fn Evenings.send_scout(edit self, day: Int) -> Refusal? {
  refusal = send(@ann, @id, day, [Order { from: "Gorbury", route: ["Bargate"] }])
  if refusal is none { @accepted.add(day) }
  refusal
}

// Why her orders, and then her standing orders, are too late for that day.
fn Evenings.why_too_late(self, day: Int) -> List<Text> {
  [send_orders(@ann, @id, day, []), set_standing(@ann, @id, day, [])].map(answer => {
    refusal = answer else panic("late orders were accepted")
    if refusal.error != "too_late" { panic("late orders weren't called late") }
    refusal.message
  })
}

// Waits for as long as README.md allows, until she can send orders for a later day.
fn Evenings.play_on_after(edit self, stalled_day: Int) {
  give_up = Clock.now() + 2m
  loop {
    day = @campaign().day
    if day > stalled_day and @send_scout(day) is none { break }
    if Clock.now() > give_up { panic("play didn't go on once there was room") }
    _ = tasks.sleep(100ms)
  }

  if @why_too_late(stalled_day) != [already_played, already_played] {
    panic("a day that was played was said to be waiting")
  }
}

fn Evenings.check_reports(self) {
  for day in 1..@campaign().day {
    columns = @ann.get_json<Report>("/campaigns/{@id}/days/{day}/report").columns
    scouts = columns.count(column => not column.route.is_empty())
    if scouts != if @accepted.has(day) { 1 } else { 0 } {
      panic("a day wasn't played with just the orders that were accepted")
    }
  }
}

fn long_marches(capital: Str, neighbor: Str) -> List<Order> {
  List.filled(30, Order { from: capital, route: to_and_fro(capital, neighbor), long_march: true })
}

// Two members and all their campaigns.
data Rivals { players: List<web.Client>, ids: List<Text> }

fn begin_all(players: [web.Client]) -> Rivals {
  Rivals { players, ids: List.filled_by(50, _ => begin(players, days: 100, day_seconds: 1)) }
}

// Returns true if any were refused for lack of memory. The last few campaigns get none. Their small
// days use up what's left when a large one won't fit, which would take Ann's a long time.
fn Rivals.send_long_marches(self) -> Bool {
  var refusals = List<Refusal?>()
  for id in @ids.first_items(45) {
    day = @players[0].get_json<Campaign>("/campaigns/{id}").day
    refusals.push(send(@players[0], id, day, long_marches("Gorbury", "Bargate")))
    refusals.push(send(@players[1], id, day, long_marches("Hartcombe", "Langton")))
  }

  refusals.any(refusal => refusal?.error == "memory")
}

fn Rivals.leave_all(self) {
  for id in @ids {
    for player in @players {
      _ = player.request("/campaigns/{id}/seat", web.Request { method: "DELETE" })
    }
  }
}

// Returns the day on which Ann's campaign stands still.
fn fill_memory(edit evenings: Evenings, others: [Rivals]) -> Int {
  give_up = Clock.now() + 90s
  var is_full = false
  loop {
    for rivals in others {
      if rivals.send_long_marches() { is_full = true }
    }

    campaign = evenings.campaign()
    if is_full and Clock.now() > campaign.deadline + 3s {
      told = evenings.why_too_late(campaign.day)
      if evenings.campaign() != campaign { continue }  // The day was played after all.
      if told != [not_played_yet, not_played_yet] { panic("Ann wasn't told that her day waits") }
      return campaign.day
    }

    _ = evenings.send_scout(campaign.day)
    if Clock.now() > give_up { panic("the memory didn't fill") }
    _ = tasks.sleep(200ms)
  }
}

fn start_with(memory: Setting) -> exec.Child {
  start([exec.EnvVar { name: "STET_MEMORY", value: memory }], log: :file("server.log", :append))
}

fn main() {
  // A development build's requests take more memory. At 64M, it has too little left to run them.
  var server = start_with("128M")
  friends = ["ann", "bo"].map(name => sign_up(name))
  pairs = [["cy", "di"], ["ed", "flo"], ["gil", "hal"]].map(pair => pair.map(name => sign_up(name)))
  var evenings = Evenings { ann: friends[0], id: begin(friends, days: 100, day_seconds: 4) }

  others = pairs.map(players => begin_all(players))
  var stalled_day = fill_memory(edit evenings, others)
  if not io.read("server.log").contains("memory is full") { panic("the log didn't say why") }
  for rivals in others { rivals.leave_all() }
  evenings.play_on_after(stalled_day)

  stalled_day = fill_memory(edit evenings, pairs.map(players => begin_all(players)))
  _ = exec.stop(server, :term, 10s)
  server = start_with("256M")
  evenings.play_on_after(stalled_day)

  evenings.check_reports()
  _ = exec.stop(server, :term, 10s)
}
