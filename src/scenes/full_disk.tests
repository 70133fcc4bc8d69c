// A server whose disk is full. test/full_memory.stet fills its memory.
import json
import time
import server/scenarios {
  Reply, TestClient, anonymous, becomes_true, checkpoint, day, kill, main_host, set_disk_fault,
  start, wait,
}
import ../main { with_server }
import ../report { Report }
import ./steps {
  Duel, begin, duel, is_refused, march, men_seen, put_orders, put_standing, red_to_jarby, send_for,
}

const already_played = "That day's deadline has passed."

const not_played_yet = "That day's deadline has passed, but the server hasn't played it yet. "
  + "If this lasts, the server may be full."

// Another program takes all the space that's left. Unlike with `set_disk_fault`, the server can use
// any that it frees itself.
fn fill_disk() { main_host().edit_disk(disk => disk.free_bytes = 0) }

// Frees as much as README.md says to.
fn free_disk() {
  main_host().edit_disk(disk => {
    disk.free_bytes += 2 * disk.files.map((_, contents) => contents.size).sum()
  })
}

// `kind` is "orders" or "standing-orders".
fn put_none(player: TestClient, path: Str, number: Int, kind: Str) -> Reply {
  player.put("{path}/days/{number}/{kind}", `{"orders":[]}`)
}

fn is_too_late(reply: Reply, message: Str) -> Bool {
  is_refused(reply, 409, "too_late") and reply.text_at("message") == message
}

// The men in each of the player's columns that set out on that day.
fn marched(player: TestClient, path: Str, number: Int) -> List<Int> {
  news = json.decode<Report>(player.get("{path}/days/{number}/report").body)
  news.columns.filter(column => not column.route.is_empty()).map(column => Int(column.men))
}

test "a full disk is cured by freeing other space, and not by leaving campaigns" with scenarios {
  crashes = each(false, true)
  with_server(() => {
    Duel { ann, bo, path } = duel()
    finished = List.filled_by(45, _ => begin([ann, bo], days: 1))
    wait(day)
    since = checkpoint()
    fill_disk()
    expect is_refused(put_orders(ann, path, 2, [red_to_jarby]), 507, "full")
    for each in finished {
      for player in [ann, bo] { expect player.delete("{each}/seat").status() == 204 }
    }

    wait(day)
    expect ann.get(path).int_at("day") == 2 and not since.was_logged("memory is full")

    if crashes {
      kill()
      start([])
    }

    free_disk()
    expect becomes_true(2m, () => ann.get(path).int_at("day") == 3)
    send_for(ann, path, 3, [red_to_jarby])
  })
}

test "a day that can't be saved waits, and says so, until there's room" with scenarios {
  kind = each("orders", "standing-orders")
  with_server(() => {
    Duel { ann, path, .. } = duel()
    send_for(ann, path, 1, [march("Gorbury", 25, ["Bargate", "Jarby"])])
    set_disk_fault(:full)
    wait(3 * day)
    expect ann.get(path).int_at("day") == 1 and anonymous().get("/healthz").status() == 200
    expect is_too_late(put_none(ann, path, 1, kind), not_played_yet)

    set_disk_fault(:ok)
    expect becomes_true(2m, () => ann.get(path).int_at("day") == 2)
    expect marched(ann, path, 1) == [25] and men_seen(ann, path, "Jarby") == 25
    expect is_too_late(put_none(ann, path, 1, kind), already_played)

    wait(12h)
    expect put_none(ann, path, 2, kind).status() == 200
  })
}

type Mishap = disk_fills | disk_is_freed | crash | hours_pass(u8)

// After each mishap Ann tries the open day and those around it. Whether a day has been played is
// judged by whether she has its report.
test "as the disk fills and empties, refusals are true, and no accepted order is lost" (
  mishaps: List<Mishap>,
) with scenarios {
  set_time_limit(2m)
  with_server(() => {
    Duel { ann, path, .. } = duel(days: 100)
    var is_full = false, accepted = Map<Int, List<Int>>()
    for i, mishap in mishaps.first_items(8) + [:hours_pass(24), :disk_is_freed] {
      match mishap {
        :disk_fills => {
          fill_disk()
          is_full = true
        }
        :disk_is_freed => {
          free_disk()
          is_full = false
        }
        :crash => {
          kill()
          start([])
        }
        :hours_pass(hours) => wait(Int(hours % 48) * 1h)
      }

      wait(2m)
      campaign = ann.get(path)
      open_day = campaign.int_at("day")
      deadline = time.parse(campaign.text_at("deadline")) else panic("a deadline is a time")
      is_overdue = Clock.now() >= deadline
      expect is_full or not is_overdue
      men = i % 2 + 1
      for number in open_day - 1..=open_day + 1 {
        is_played = ann.get("{path}/days/{number}/report").status() == 200
        expect is_played == (number < open_day)
        sent = put_orders(ann, path, number, [march("Gorbury", men, ["Bargate"])])
        if sent.status() == 200 { accepted[number] = [men] }
        for reply in [sent, put_standing(ann, path, number, [])] {
          if is_played {
            expect is_too_late(reply, already_played)
          } else if number > open_day {
            expect is_refused(reply, 409, "too_early")
          } else if is_overdue {
            expect is_too_late(reply, not_played_yet)
          } else {
            expect reply.status() == 200 or (is_full and is_refused(reply, 507, "full"))
          }
        }
      }
    }

    wait(2 * day)
    for number, men in accepted { expect marched(ann, path, number) == men }
  })
}
