# Notes

## Open questions
None.

## What must always hold
1. It makes no difference who sends their orders first.
2. My column is fed only if an unbroken route of my towns reaches a town with grain to spare.
3. Every one of my marchers is accounted for, as present, lost or newly recruited.
4. I learn only what my own columns could see, even from my plan or a refusal. Nobody else sees my
   orders, my plan or my reports.
5. Enemy columns never slip past each other on the march, and an earlier meeting is settled before a
   later one.
6. The same men and orders come to the same end, whichever seat and color I have.
7. Days are played once each, in turn, and each dawn finds my men where the last night left them.
   Orders that were accepted before the deadline are carried out once, and so is each day's part of
   a march. Later orders are refused. All of this holds through a crash, an outage or a full server.
8. A day goes exactly as if I had sent the columns of my plan, as it stood at the deadline, as
   ordinary orders. No other column of mine marches, and no town sends more men than I have there.
9. A standing order for a town that I've never lost stays until I replace it or leave. One that's
   dropped never sends another man unless I set it again, even through a crash.
10. Nobody else can take my seat, or put me out of a campaign that has begun.
11. While a join code is set, nobody gets an account without it. The code appears in no reply, log or
    saved data, and setting or changing it never locks out a member or changes a campaign.
12. My account is deleted only by a request that has my password.

## Other rules
These are the rules that neither SPEC.md nor README.md gives.

### Accounts
- The join code is checked before the name and the password, so a sign-up without it gets the same
  403 whatever else is wrong with it. A code that isn't text, or isn't in the body, counts as missing.
- A join code's length is counted in Unicode code points, and spaces at its ends are part of it.
- Members' names that only look alike are different names.
- A crash may forget which logins were used in the minute before it, so a 21st may end one of those.
- In a request to delete an account, a password that isn't text counts as missing, and a body that
  can't be read gets 400 or 415. After five wrong passwords, the request may wait or get 429. With
  the memory full, it may get 503, and then changes nothing.
- A request that repeats an `idempotency-key` within a day gets the first reply, even if that has
  the name or orders of a player who has since left.

### Seats
- A member can be in 50 campaigns, counting finished ones.
- An invitation stops working when the campaign begins, and seats go by color in the order of joining.
- If the host leaves before the campaign begins, it's called off. A guest who leaves frees a seat.
- A player who leaves later can't return or win. Their name, orders and lapsed towns are deleted
  from the campaign, along with their marches, standing orders and reports.

### Deadlines and victory
- A day ends only at its deadline, even if everyone has sent orders. Until it's played, however late,
  it's the open day: its plan is shown, and orders for the day after it are `too_early`.
- A deadline is always at least half a day after the campaign begins or the last day is played. One
  that would come sooner is skipped, as are those that an outage missed. A skipped deadline moves no
  march, and doesn't count toward the campaign's length.
- Whether a campaign is over is decided only at a deadline. Players who tie for the most towns share
  the victory, and the final standings show everyone's count of towns.
- Nobody is told that a rival has sent orders or has been wiped out.

### Orders and plans
- A player can send 100 orders for a day. Marches and standing orders don't count toward those, so a
  plan can have more columns. It lists none without men.
- A town's name may be written in any case. Orders are read back with every default filled in,
  including `long_march` and `halt`.
- Columns that end the day in the same town merge, though each march keeps its own count of men. Men
  who arrive can't be sent on until the next day.
- Hunger and the day's orders shrink a march only when too few men are left in its town, so they fall
  on the others there first, and then on the marches that come last in the plan.
- A march that's beaten ends, even if it had already reached that day's camp. One that passes through
  its last town on the way goes on until it has made every stop.
- A long march of over 20 stops is `too_far` even if it also lacks a road.
- A halt doesn't stop that day's own orders from the town, or a march that arrives or passes through.
- A standing order's route is checked when it's set. Its `wait_hours` applies to each day's new
  column, and with `long_march` each of those is a march of its own.
- A standing order is dropped on the day that its player's reports first show that its town was lost:
  by a battle there, by the night's sightings, or because they took it again. A surrender or hunger
  that only implies the loss doesn't count. A town that's taken and lost on the same day is lost,
  even if its order was still waiting for it.

### Ties and lists
- Each side ranks the towns for its ties: in the order of the map's list, starting from its own
  capital and going round the provinces, with the central town last.
- A column that retreats goes to the first in that ranking of the towns that are equally near.
- Where supply lines have equally many roads, the granary that's earlier in the ranking goes first.
  Of two from one granary, it's the one with the shorter road where they fork, and then the ranking.
- A side's columns are listed in its report, and carry over the fractions of their losses, by the
  ranking of the towns that they left. Those from one town go in the order of the player's plan, and
  the men who stayed there come last of that town's own columns.
- A report lists battles at the same time in the order of the map's towns, with each road after the
  first of its two.
- A report's `captured_at` says when a column took each town in `captured`, in minutes after dawn.
  It's empty in reports that were stored before it was added.
