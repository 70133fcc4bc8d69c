# Reviews

## 2027-01-07, a second look, at c7b85cb
**One bug, in what README.md promises for a full disk.** I found none in play. This review looks where
the one below didn't, and that one's five questions still stand.

### The bug
**On a full disk, README.md's way to make room deletes old campaigns and doesn't bring play back.**
- **Input.** Ann and Bo have 45 finished campaigns of eight days, and one under way with five-second
  days. The disk has no free block, and Ann sends orders until she gets 507. Both then leave all 45.
- **The right answer.** "When it's full" says that on a full disk orders get 507 and deadlines don't
  wait. It says that leaving campaigns makes room, and to send the refused orders again afterward. So
  Ann's orders should now be accepted, and days played.
- **What it did.** No day was played after the first 507. Once that day's deadline had passed, orders
  got 409 `too_late`. All 90 requests to leave got 204, which deletes those campaigns and their reports
  for good, but the data folder was no smaller. Two minutes later no day had been played, and a restart
  didn't help. A second run, with one more restart, got one day further and then stuck in the same way.
  Both resumed within seconds of being given more disk, which README.md doesn't suggest.

The disk was simulated. I ran the built server under a tracer that refused, with ENOSPC, any write that
would take the data folder past a fixed number of blocks, and that let it reuse the blocks it freed.
The stall is like the one in question 3 below, but there the remedy works: with `STET_MEMORY=128M`,
play resumed within seconds of leaving campaigns, without a restart.

### For the owner to decide
Each of these was seen on the built server.

1. **Should a wrong password delete an account?** Just after signing up, `DELETE /me` with
   `{"password": "not the password"}` got 204, and the account was gone. NOTES.md says that no password
   is needed in a login's first ten minutes, but not that a wrong one is ignored.
2. **Should a login end before its 30 days?** After 20 more logins, a member's first token got 401.
   Rule 8 in README.md gives no such limit. A script that logs in each evening would end the login on
   that player's other device in three weeks.
3. **Should two members have names that look the same?** With `ann` taken, `Ann` gets 409, but `аnn`
   with a Cyrillic first letter gets an account. A campaign shows its players only by name and color.

### What I tried
- **Disk.** Writes that fail, syncs that fail, and syncs that take seven seconds, each across a deadline.
  The last accepted orders were played, and the report was the same after a kill. A data folder behind
  a link works. If it's moved, replaced or removed while in use, writes get 503, and no accepted order
  is lost from the moved one. `/healthz` says `ok` even while nothing can be saved.
- **Deadlines.** Twelve seats sent both kinds of orders without a pause across 25 deadlines each, and
  about 7,900 were accepted. The last accepted were always the ones played, and none was taken late or
  refused early. I also tried a body that ends after the deadline, a server that's paused for four
  deadlines, ten clean stops while busy, and `deadlines_at` in the years 1 and 9999.
- **Size.** Fifty campaigns of six players and 100 one-second days, with the same deadlines and a
  standing order of 20 stops for every town, kept time. A restart then took 0.4 s, and deleting an
  account with all 50 seats took 0.07 s.
- **Accounts.** Odd names and passwords, a `role` in a sign-up, a logout across a kill, and a 51st seat
  that would have begun a campaign. README.md's curl examples work, and give the plan that it shows.
- **The picture.** On 305 maps for two to six players, before play, no road runs through a third town,
  no circles or labels overlap, and no label is cut off. That's from the SVG's coordinates, with
  estimated widths for text. There was no browser here, so nobody has yet looked at it as drawn.

I didn't try setting the clock back, or restoring a backup.

## 2027-01-07, at 84682c7
**No bug found.**

### For the owner to decide
Each of these was seen on the built server.

1. **Should a standing order outlast a loss that nobody saw?** The ticket drops it at that deadline.
   The program waits until a report shows the loss, as the open question in NOTES.md says. It sends no
   man meanwhile. With two players on seed 7:
   - Day 1: red sends 4 from Gorbury by Bargate and Jarby back to Bargate, and sets a standing order
     from Jarby to Bargate, keeping 4. Blue sends 30 from Hartcombe to Langton.
   - Day 2: blue sends 20 from Langton to Bargate.
   - Day 3: blue sends 5 from Langton to Jarby and back, and takes Jarby. Red's plan for day 4 still
     has the order, and nothing lapsed.
   - Day 4: blue sends its 18 from Bargate to Langton, and red sends 30 from Gorbury by Bargate to
     Jarby. Red's plan for day 5 has `"lapsed": ["Jarby"]`.
2. **Should that loss also drop an order that was set after it?** Play the same days, but have red
   first set the order on day 4. It's accepted, and dropped that night as red retakes Jarby, though
   Jarby wasn't lost while the order stood. So the men stay there on day 5, and only `lapsed` tells
   red. NOTES.md has this rule, but the ticket would let the order wait for its town.
3. **Is it all right that a full server stops playing days?** README.md says that orders get 507, and
   that deadlines don't wait for them. That's so only at first. With `STET_MEMORY=128M`, two members
   sent all the long marches they could in 50 campaigns of one-second days. Orders got 507 after 27 s.
   Within ten seconds more, their days stopped being played, and so did those of two other members.
   For the minute that I watched, that campaign showed a deadline in the past, and its orders got 409
   `too_late`. Only the log said why. After a restart, and once the 50 were left, it took orders and
   played days again. README.md doesn't mention this stage.
4. **Should wrong join codes be limited?** One client tried 3,000 in 3.5 s, and each got 403. README.md
   warns of this, but a code that's a guessable phrase is still allowed.
5. **Should a deleted account's name still be shown?** Bo took a seat with an `idempotency-key`, and
   Ann deleted her account. Bo's repeat of his request still named her. NOTES.md allows this for a day.

### What I tried
- **Play.** I wrote a separate model of the rules, and played 80 random campaigns against the server,
  40 at a time, with two to six players and 31 kills and restarts. Every plan, report and result
  agreed, as did the towns' colors in the picture. That was 2,000 days, with about 15,000 battles and
  3,400 lapsed orders.
- **Input.** Misspelled, repeated and null fields, huge and negative numbers, odd days, titles and
  deadlines, and join codes at each limit or not in UTF-8. A hundred orders of 20 stops fit in a
  request, unless the JSON is indented by four spaces, which gets 413.
- **Callers.** A stranger on each of a campaign's routes, repeated and reused idempotency keys, a race
  for the last seat, 60 campaigns opened at once, leaving and rejoining, and a deleted name taken again.
- **Data.** Campaigns that a8fa67c and 8717643 saved carried on, and dropped a lost town's order. A
  second server on the same folder won't start, and nor will one whose log was emptied. With the log
  cut in half, the server starts without the later changes, and says only that it removed a torn end.

I didn't try a full disk, or look at the picture as drawn.
