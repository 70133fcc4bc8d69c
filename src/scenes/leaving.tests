// Deleting an account, and leaving a campaign that has begun.
import server/scenarios { becomes_true, day, wait }
import ../main { with_server }
import ./steps {
  Duel, delete_account, duel, duel_after, is_refused, march, men_seen, open, red_to_jarby, send_for,
  sign_up, take_seat, to_ludworth,
}

test "a member's own password deletes their account and frees their seat" with scenarios {
  with_server(() => {
    Duel { ann, bo, path } = duel()
    expect delete_account(bo, "bo").status() == 204 and bo.get("/campaigns").status() == 401
    expect ann.get(path).json_at("players") == `[{"side":"red","name":"ann"},{"side":"blue"}]`
  })
}

test "a wrong or missing password deletes nothing, even just after signing up" with scenarios {
  with_server(() => {
    Duel { ann, bo, path } = duel()
    for body in [
      `{"password":"not the password"}`,
      `{"password":"ann password"}`,
      "",
      `{"password":null}`,
    ] {
      expect is_refused(bo.call("DELETE", "/me", body), 403, "bad_password")
      expect bo.get(path).status() == 200 and ann.get(path).text_at("players.1.name") == "bo"
    }
  })
}

test "deleting an account needs the password later on too" with scenarios {
  with_server(() => {
    ann = sign_up("ann")
    wait(day)
    expect is_refused(ann.delete("/me"), 403, "bad_password")
    expect is_refused(delete_account(ann, "bo"), 403, "bad_password")
    expect delete_account(ann, "ann").status() == 204
  })
}

// Ann plays in one campaign, hosts a second that's still gathering, and is a guest in a third.
test "whatever fails, a member has all of their seats until their account goes, and then none"
    with scenarios {
  with_server(() => {
    Duel { ann, bo, .. } = duel()
    _ = take_seat(bo, open(ann, 3))
    _ = take_seat(ann, open(bo, 3))
    simulate(() => {
      deleted = delete_account(ann, "ann")
      (anns, bos) = (ann.get("/campaigns"), bo.get("/campaigns"))
      if deleted.end is :status(204) { expect anns.end is not :status(200) }
      if bos.end is not :status(200) { return }
      seen = (bos.int_at("campaigns.size"), bos.body.count(`"name":"ann"`))
      if anns.end is :status(200) { expect seen == (3, 3) }
      if anns.end is :status(401) { expect seen == (2, 0) }
    })
  })
}

test "a player who resigns or deletes their account loses their orders and the war" with scenarios {
  deletes_account = each(false, true)
  with_server(() => {
    Duel { ann, bo, path } = duel()
    send_for(ann, path, 1, [red_to_jarby])
    left = if deletes_account { delete_account(ann, "ann") } else { ann.delete("{path}/seat") }
    expect left.status() == 204
    wait(day)
    expect bo.get(path).json_at("standings")
      == `[{"side":"red","towns":1,"won":false},{"side":"blue","towns":1,"won":true}]`
    expect not bo.get(path).contains("ann")
  })
}

test "a player who deletes their account can't win, even if the disk fills just after"
    with scenarios {
  with_server(() => {
    Duel { ann, bo, path } = duel(days: 1)
    send_for(ann, path, 1, [red_to_jarby])
    wait(12h + 59m + 58s)
    simulate(replay: "disk_full(write, 2)", () => {
      expect delete_account(ann, "ann").status() == 204
      wait(3m)
    })

    expect becomes_true(15m, () => bo.get(path).text_at("status") == "over")
    expect bo.get(path).json_at("standings")
      == `[{"side":"red","towns":1,"won":false},{"side":"blue","towns":1,"won":true}]`
  })
}

test "the march of a player who leaves stands guard where it camped" with scenarios {
  with_server(() => {
    Duel { ann, bo, path } = duel_after(to_ludworth)
    send_for(bo, path, 1, [march("Hartcombe", 10, ["Langton"])])
    wait(day)
    expect ann.delete("{path}/seat").status() == 204
    wait(day)
    expect bo.get("{path}/days/2/report").int_at("battles.size") == 0
    expect men_seen(bo, path, "Jarby") == 30 and bo.get(path).text_at("status") == "over"
    expect is_refused(bo.get("{path}/plan"), 409, "too_late")
  })
}
