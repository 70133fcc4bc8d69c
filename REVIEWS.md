# Reviews

## 2027-01-07, at 84682c7
**No bug found.**

### For the owner to decide
Each of these was seen on the built server.

1. **Should a standing order outlast a loss that nobody saw?** The ticket drops it at that deadline.
   The program waits until a report shows the loss, as the open question in NOTES.md says. It sends no
   man meanwhile. With two players on seed 7:
   - Day 1: red sends 4 from Gorbury by Bargate and Jarby back to Bargate, and sets a standing order
     from Jarby to Bargate, keeping 4. Blue sends 30 from Hartcombe to Langton.
   - Day 2: blue sends 20 from Langton to Bargate.
   - Day 3: blue sends 5 from Langton to Jarby and back, and takes Jarby. Red's plan for day 4 still
     has the order, and nothing lapsed.
   - Day 4: blue sends its 18 from Bargate to Langton, and red sends 30 from Gorbury by Bargate to
     Jarby. Red's plan for day 5 has `"lapsed": ["Jarby"]`.
2. **Should that loss also drop an order that was set after it?** Play the same days, but have red
   first set the order on day 4. It's accepted, and dropped that night as red retakes Jarby, though
   Jarby wasn't lost while the order stood. So the men stay there on day 5, and only `lapsed` tells
   red. NOTES.md has this rule, but the ticket would let the order wait for its town.
3. **Is it all right that a full server stops playing days?** README.md says that orders get 507, and
   that deadlines don't wait for them. That's so only at first. With `STET_MEMORY=128M`, two members
   sent all the long marches they could in 50 campaigns of one-second days. Orders got 507 after 27 s.
   Within ten seconds more, their days stopped being played, and so did those of two other members.
   For the minute that I watched, that campaign showed a deadline in the past, and its orders got 409
   `too_late`. Only the log said why. After a restart, and once the 50 were left, it took orders and
   played days again. README.md doesn't mention this stage.
4. **Should wrong join codes be limited?** One client tried 3,000 in 3.5 s, and each got 403. README.md
   warns of this, but a code that's a guessable phrase is still allowed.
5. **Should a deleted account's name still be shown?** Bo took a seat with an `idempotency-key`, and
   Ann deleted her account. Bo's repeat of his request still named her. NOTES.md allows this for a day.

### What I tried
- **Play.** I wrote a separate model of the rules, and played 80 random campaigns against the server,
  40 at a time, with two to six players and 31 kills and restarts. Every plan, report and result
  agreed, as did the towns' colors in the picture. That was 2,000 days, with about 15,000 battles and
  3,400 lapsed orders.
- **Input.** Misspelled, repeated and null fields, huge and negative numbers, odd days, titles and
  deadlines, and join codes at each limit or not in UTF-8. A hundred orders of 20 stops fit in a
  request, unless the JSON is indented by four spaces, which gets 413.
- **Callers.** A stranger on each of a campaign's routes, repeated and reused idempotency keys, a race
  for the last seat, 60 campaigns opened at once, leaving and rejoining, and a deleted name taken again.
- **Data.** Campaigns that a8fa67c and 8717643 saved carried on, and dropped a lost town's order. A
  second server on the same folder won't start, and nor will one whose log was emptied. With the log
  cut in half, the server starts without the later changes, and says only that it removed a torn end.

I didn't try a full disk, or look at the picture as drawn.
