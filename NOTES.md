# Notes

## Open questions
None.

## What must always hold
1. It makes no difference who sends their orders first.
2. My column is fed only if an unbroken route of my towns reaches a town with grain to spare.
3. Every one of my marchers is accounted for, as present, lost or newly recruited.
4. I learn only what my own columns could see, and nobody else sees my orders or my reports.
5. Enemy columns never slip past each other on the march, and an earlier meeting is settled before a
   later one.
6. Orders that were accepted before the deadline are carried out, once, even if the server crashes.
   Later ones are refused.
7. The same men and orders come to the same end, whichever seat and color I have.
8. Days are played once each, in turn, and each dawn finds my men where the last night left them.
9. Nobody else can take my seat, or put me out of a campaign that has begun.
10. While a join code is set, nobody gets an account without it.
11. Setting or changing the code never locks out a member, or changes a campaign.
12. The join code appears in no reply, log or saved data.
13. A day goes exactly as if I had sent the columns of my plan, as it stood at the deadline, as
    ordinary orders. No other column of mine marches, and no town sends more men than I have there.
14. Nobody else learns my plan, and neither it nor a refusal tells me anything that my columns didn't
    see.
15. Each day's part of a march is made once, even through a crash or an outage.
16. A dropped standing order never sends another man unless I set it again, even through a crash.
17. A standing order for a town that I've never lost stays until I replace it or leave.
18. My account is deleted only by a request that has my password.
19. A full server loses no accepted order, and each day is still played once, in turn.

## Other rules
- The join code is checked before the name and the password, so a sign-up without it gets the same
  403 whatever else is wrong with it. A code that isn't text, or isn't in the body, counts as missing.
- Wrong join codes aren't limited, and each gets 403. So a code has to be hard to guess.
- A join code's length is counted in Unicode code points, and spaces at its ends are part of it.
- A deadline is always at least half a day after the campaign begins or the last day is played. One
  that would come sooner is skipped.
- After an outage, the day that was open is played by the plans as they stood. Any later deadlines
  that were missed are skipped. They move no march, and don't count toward the campaign's length.
- While the open day waits to be played, orders for the day after it are still `too_early`.
- An invitation stops working when the campaign begins, and seats go by color in the order of joining.
- If the host leaves before the campaign begins, it's called off. A guest who leaves frees a seat.
- A player who leaves later can't return or win. Their name, orders, marches, standing orders, lapsed
  towns and reports are deleted, and their columns stand guard where they are. Deleting an account
  leaves all of its campaigns.
- A request that repeats an `idempotency-key` within a day gets the first reply, even if that has
  the name or orders of a player who has since left.
- A crash may forget which logins were used in the minute before it, so a 21st may end one of those.
- After five wrong passwords, an attempt to delete an account may wait or get 429. A password that
  isn't text counts as missing, and a body that can't be read gets 400 or 415.
- With the memory full, there may be no room to check a password. Deleting an account then gets 503, and
  changes nothing.
- A campaign, even a finished one, is kept until its last player leaves, and is then deleted.
- No column spends the night on a road.
- "Home" is any friendly town with grain.
- A beaten column may fall back past a town that the enemy has taken, without a fight. It has already
  lost half its men.
- A day ends only at its deadline, even if everyone has sent orders.
- Only columns see. A town with no column in it reports nothing to its holder.
- Whether a campaign is over is decided only at a deadline. Players who tie for the most towns share
  the victory, and the final standings show everyone's count of towns.
- Nobody is told that a rival has sent orders or has been wiped out.
- Each side ranks the towns for its ties: in the order of the map's list, starting from its own
  capital and going round the provinces, with the central town last.
- A column that retreats goes to the first in that ranking of the towns that are equally near.
- A side's losses in a battle are shared among its columns there by their size. Fractions carry over
  to the later column, by the ranking of the towns that they left and then by the order of the
  player's plan, with those who stayed last. A report lists columns in that order.
- A report lists battles at the same time in the order of the map's towns, with each road after the
  first of its two.
- A report's `captured_at` says when a column took each town in `captured`, in minutes after dawn.
  It's empty in reports that were stored before it was added.
- Columns that end the day in the same town merge, though each march keeps its own count of men. Men
  who arrive can't be sent on until the next day.
- Hunger and the day's orders shrink a march only when too few men are left in its town, so they fall
  on the others there first, and then on the marches that come last in the plan.
- A march that's beaten ends, even if it had already reached that day's camp. One that passes through
  its last town on the way goes on until it has made every stop.
- A long march of over 20 stops is `too_far` even if it also lacks a road.
- A standing order's route is checked when it's set. Its `wait_hours` applies to each day's new
  column, and with `long_march` each of those is a march of its own.
- A standing order is dropped when its player's report shows that its town was lost: by a battle
  there, by the night's sightings, or because they took it again. A surrender or hunger that only
  implies the loss doesn't count.
- A town that's taken and lost on the same day is lost, even if its order was still waiting for it.
- An order that's set after a loss that the player hasn't yet seen is dropped when they do see it.
  Keeping it would tell them when the town fell.
- In a campaign that was saved before orders were dropped, a loss that a report has already shown
  drops nothing. One that's first shown later does.
- A halt doesn't stop that day's own orders from the town, or a march that arrives or passes through.
- Orders are read back with every default filled in, including `long_march` and `halt`.
- A plan lists no column without men. If a day is played late, its plan is shown until then.
- Where supply lines have equally many roads, the granary that's earlier in the ranking goes first.
  Of two from one granary, it's the one with the shorter road where they fork, and then the ranking.
- Members' names that only look alike are different names.
- A town's name may be written in any case.
- A member can be in 50 campaigns, counting finished ones, and send 100 orders for a day. Marches
  and standing orders don't count toward those, so a plan can have more columns.
