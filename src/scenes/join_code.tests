// Signing up on a server that has a join code.
import shlex
import server/scenarios {
  HostProcess, Reply, anonymous, becomes_true, count_writes_containing, main_host, start_command,
}
import ../main { with_server_stopped }
import ./steps { Duel, duel, is_refused, join, login_of, open, red_to_jarby, send_for, sign_up }

const barley = "barley-and-rye"

const open_warning = "anyone may sign up"

// A scene's `start` can't unset a variable, and drops quotes around a value, so this is used
// instead.
fn serve_with(code: Str?) -> HostProcess {
  setting = if code is some(text) { "JOIN_CODE={shlex.join([text])}" } else { "" }
  server = start_command("PORT=8090 DATA=data {setting}")
  expect becomes_true(5s, () => server.stdout().contains("ready") or server.exit_code() is not none)
  server
}

// Returns the server's log.
fn stop(server: HostProcess) -> Text {
  server.signal(:term)
  expect server.wait_for_exit(1m) == 0
  server.stderr()
}

fn with_join_code(code: Str, scenario: fn()) {
  with_server_stopped(() => {
    server = serve_with(code)
    scenario()
    _ = stop(server)
  })
}

fn has_account(name: Str) -> Bool { anonymous().post("/login", login_of(name)).status() == 200 }

fn is_turned_away(reply: Reply) -> Bool { is_refused(reply, 403, "wrong_join_code") }

test "friends sign up with the join code, and a stranger can't" with scenarios {
  with_join_code(barley, () => {
    Duel { ann, path, .. } = duel(join_code: barley)
    expect ann.get(path).text_at("status") == "marching"

    refused = join("cy")
    expect is_turned_away(refused)
    invitation = open(ann, 2).text_at("invitation")
    for code in ["", "barley-and-ry", "barley-and-rye ", "Barley-and-rye", invitation[..]] {
      expect is_turned_away(join("cy", code))
    }

    expect not has_account("cy")
    expect join("cy", barley).status() == 200

    // Only those who have the code can learn that a name is taken.
    as_ann = join("ann", "oats-and-millet")
    expect as_ann.status() == 403 and as_ann.body == refused.body
    expect is_refused(join("ann", barley), 409, "taken")
  })
}

test "quotes and spaces around a join code are part of it" with scenarios {
  code = each(`"aaaaaaaaaaaa"`, "'aaaaaaaaaaaa'", " aaaaaaaaaaaa ")
  with_join_code(code, () => {
    expect is_turned_away(join("ann", "aaaaaaaaaaaa"))
    expect join("ann", code).status() == 200
  })
}

test "a sign-up that's malformed, or has its code in the wrong place, is turned away"
    with scenarios {
  with_join_code(barley, () => {
    login = `"name":"cy","password":"cy password"`
    for code in ["null", "true", "5", `["barley-and-rye"]`, `"barley-and-rye\u0000"`] {
      expect is_turned_away(anonymous().post("/join", "\{{login},\"join_code\":{code}}"))
    }

    for body in ["", "\{", "[]", `{"name":"","password":""}`] {
      expect is_turned_away(anonymous().post("/join", body))
    }

    form = "name=cy&password=cy+password"
    expect is_turned_away(anonymous().post("/join", form, :form))
    expect is_turned_away(anonymous().post("/join", form, :text))
    expect is_turned_away(anonymous().post("/join?join_code={barley}", form, :form))
    expect not has_account("cy")
    expect anonymous().post("/join", "{form}&join_code={barley}", :form).status() == 200
  })
}

type JoinCode = Text where 12 <= it.char_count() <= 100 and not it.has('\0')

fn with_slip(code: Str, kept: Int, dropped: Int, added: Str) -> Text {
  var guess = ""
  at = kept % (code.char_count() + 1)
  for i, each in code.char_list() {
    if i == at { guess.add(added) }
    if not (at <= i < at + dropped) { guess.push_char(each) }
  }

  if at == code.char_count() { guess.add(added) }
  guess
}

// Each guess is the code with some of its characters replaced, so it may be close, or even right.
test "a sign-up makes an account exactly when it has the join code" (
  code: JoinCode,
  slips: List<(u8, u8, Text)>,
) with scenarios {
  with_join_code(code, () => {
    for i, (kept, dropped, added) in slips.first_items(5) + [(0, 0, "")] {
      guess = with_slip(code, kept, dropped, added)
      reply = join("guest{i}", guess)
      expect if guess == code { reply.status() == 200 } else { is_turned_away(reply) }
      expect has_account("guest{i}") == (guess == code)
    }
  })
}

test "changing, removing or setting the join code affects only new sign-ups" with scenarios {
  with_server_stopped(() => {
    var server = serve_with(barley)
    Duel { ann, path, .. } = duel(join_code: barley)
    send_for(ann, path, 1, [red_to_jarby])
    parts = ["", "/map", "/report", "/days/1/orders"]
    campaign = parts.map(part => ann.get("{path}{part}").body)
    var log = stop(server)

    oats = "oats-and-millet"
    server = serve_with(oats)
    expect has_account("ann") and parts.map(part => ann.get("{path}{part}").body) == campaign
    replies = [join("di", barley), join("di", oats), join("di", oats)]
    expect is_turned_away(replies[0]) and replies[1].status() == 200 and replies[2].status() == 409
    log.add(stop(server))
    expect not log.contains(open_warning)

    expect log.contains("POST /join") and count_writes_containing("War") > 0
    for code in [barley, oats] {
      expect not log.contains(code) and count_writes_containing(code) == 0
      expect not replies.any(reply => reply.contains(code))
    }

    server = serve_with(none)
    expect has_account("ann") and parts.map(part => ann.get("{path}{part}").body) == campaign
    ed = sign_up("ed")
    expect join("flo", "anything").status() == 200
    odd_code = `{"name":"gil","password":"gil password","join_code":5}`
    expect anonymous().post("/join", odd_code).status() == 200
    expect stop(server).count(open_warning) == 1

    server = serve_with(barley)
    expect has_account("ed") and ed.get("/campaigns").status() == 200
    expect is_turned_away(join("hal"))
    _ = stop(server)
  })
}

test "the server starts only with a join code of 12 to 100 characters" with scenarios {
  (letter, length) = (each("x", "é"), each(0, 11, 12, 100, 101))
  with_server_stopped(() => {
    code = letter.repeat(length)
    server = serve_with(code)
    if length is 12 | 100 {
      expect join("ann", code).status() == 200
      _ = stop(server)
    } else {
      expect server.exit_code() == 2 and server.stderr().contains("JOIN_CODE")
      expect length == 0 or not server.stderr().contains(code)
      expect main_host().edit_disk(disk => not disk.files.any((path, _) => path.contains("data")))
    }
  })
}
