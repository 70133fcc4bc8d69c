# Notes

## Open questions
SPEC.md is a short brief, so the rules of play were chosen here. These choices are the likeliest to
be wanted otherwise:
- **Can a column spend the night on a road?** No. An order has to fit in one day's march, so columns
  meet on roads by day, and all are in towns by dusk.
- **Is "home" the capital, or any town with grain?** Any friendly town with grain. Capitals have most
  of it, so a large column that's cut off from its capital still withers.
- **Does a day end early once everyone has sent orders?** No, only at the deadline.
- **Does a town with no column in it report to its holder?** No. Only columns see.

## What must always hold
1. It makes no difference who sends their orders first.
2. My column is fed only if an unbroken route of my towns reaches a town with grain to spare.
3. Every one of my marchers is accounted for, as present, lost or newly recruited.
4. I learn only what my own columns could see, and nobody else sees my orders or my reports.
5. Enemy columns never slip past each other, and an earlier meeting is settled before a later one.
6. Orders that were accepted before the deadline are carried out, once, even if the server crashes.
   Later ones are refused.
