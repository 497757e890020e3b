# Notes

## Rules that must always hold
These are in a driver's words, and hold however the driver's time off is chosen.

1. A chain that I'm offered gets me home by the promised time, on the stated road times.
2. I'm never scheduled to drive when the company's rules say that I have to rest.
3. I'm never scheduled to begin loading or unloading outside that dock's window. The one exception is a
   load that's already on my truck and is late, and then my chain says how late it is.
4. Every wait at a dock is counted in my hours and in my time home.
5. I get the whole chain that I claim or none of it, and no load is held for two drivers.
6. My loaded and empty miles add up exactly to the trip's total. When I report from a cancelled load's
   pickup or from home, the drive there is in them, once.
7. When I report a delay, the later loads that I can't reach go back on the board, and I keep the rest.
   "Can't reach" means can't both pick up and deliver by any of the choices listed below.
8. Within README.md's limit on a road's length, I never lose a load, miss an offer or get home later
   because I was given the wrong length of time off.
9. If I can still keep to my chain's loading times by the choices listed below, no cancellation or report
   takes another load from me, or gets me home later than keeping to them would. This holds within
   README.md's limit of 1,000 ways.
10. A cancellation happens whole or not at all, and changes no other driver's chain. Its load is never
    again offered, held, or counted in a chain's pay.
11. No load in my chain, picked up or not, can be deleted before that chain ends.
12. Only dispatchers change loads, roads and rest rules, and no other driver sees or changes my chain.

## Other rules

**The choices that a schedule has**
- Time off on a road comes only when a limit is reached. It may be a break, a rest or a restart: any that
  lets the driver go on.
- A driver who is early at either dock may stretch the wait into a break, a rest or a restart, within the
  window. One who would be early for a pickup may leave later if the shift hasn't begun.
- To keep to a loading time, a driver drives at once and waits at the pickup. If the shift hasn't begun,
  they may instead leave when they were to, just in time, or in time for a break there. Such a schedule
  is shown only if the other choices lose a load or are home later.
- Of schedules that are home equally soon, any may be offered, and a claim gets that same one.

**Hours**
- The four limits are the company's rules. There are no split rests, and hours never roll off the
  cycle: only a restart clears it.
- Loading and unloading count toward the shift and the cycle, never as a break, and are allowed past a
  limit. Either may end after its window has closed.
- Waiting is time off, and counts as a break, a rest or a restart if it's long enough. Two waits aren't
  added together, even if the loading or unloading between them takes no time.
- A `ready_at` that's missing or past means now. The time since then lengthens a shift that has
  begun, and doesn't count as time off.
- Times are rounded to whole minutes, whichever way leaves the driver less time. Replies are in UTC.

**Offers and chains**
- Pay per day is pay over the time from `ready_at` until home, in days of 24 hours, rounded down to a
  cent. Ties go to the chain that's home sooner, and then to the loads whose pickups close first.
- A wait at a delivery is a step of the loaded leg.
- Logging out ends only that session, and leaves the driver's chain held.

**Reports and cancellations**
- The service learns of a pickup only from a report or the end of a chain. It can't be reported
  before its window opens, or taken back.
- Each report replaces the last, so a `still_loaded` one may follow one that said the truck was empty at
  that dock. Without `still_loaded`, we take the driver's word that the truck is empty, even before the
  delivery window opens.
- A load that can be reached is never taken from a driver, even if they'll be late home, which shows
  in `minutes_late`, or no road home is stated, which leaves no `home_at`. Giving it up is their choice.
- A cancellation after a `still_loaded` report chooses the wait at that dock afresh.
- A report from a cancelled load's pickup adds no leg if that's also where the truck was last empty, and
  adds the scheduled leg if it's also the next stop.
- A report or an ending that names a cancelled load is refused as `not_last_load`.

**The board**
- A load's terms can't be edited: remove it and post it again. One with a window that has closed
  isn't offered, but stays listed until it's removed.
- Dispatchers see which driver has a load, and nobody below them does.
- A load can only be posted while its pickup window hasn't closed and its own road is stated.
- A place is 1 to 64 of a-z, 0-9 and -. A road is at most 10,000 miles and ten days, a dock takes at
  most a day, and a load pays at most $1,000,000. A rest rule is at most ten days, and a limit is at
  least an hour.
