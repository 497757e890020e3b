# Notes

## Open questions
- Is rule 14 meant to hold for any lawful way to keep to the loading times? It's taken to add just the
  choices of waiting at a pickup and of leaving later. Time off on a road still comes only at a limit, and
  README.md has a limit for chains with days of driving, which keeps a report from timing out.

## Rules that must always hold
1. A chain that I'm offered gets me home by the promised time, on the stated road times.
2. I'm never scheduled to drive when the company's rules say that I have to rest.
3. I'm never sent to pick up a load outside its window.
4. I get the whole chain that I claim or none of it, and no load is held for two drivers.
5. My loaded and empty miles add up exactly to the trip's total.
6. When I report a delay, the later loads that I can't reach go back on the board, and I keep the rest.
   The rules on time off and on loading times, below, say what "can't reach" means.
7. Only dispatchers change loads, roads and rest rules, and no other driver sees or changes my chain.
8. Within README.md's limit, I never lose a load, miss an offer or get home later because I was given
   the wrong length of time off.
9. However my time off is chosen, I never drive past a limit or load outside a window, and an offered
   chain gets me home by my promise.
10. I'm never scheduled to unload before a delivery window opens. Nor after it closes, unless that load
    is already on my truck, and then my chain says how late it is.
11. Every wait at a dock is counted in my hours and in my time home.
12. A cancelled load is never again offered, held, or counted in a chain's pay.
13. A cancellation happens whole or not at all, and changes no other driver's chain.
14. If I can still keep to my chain's loading times, no cancellation or report takes another load from
    me, or gets me home later than keeping to them would.
15. When I report from a cancelled load's pickup or from home, the drive there is in my miles, once.
16. No load in my chain, picked up or not, can be deleted before that chain ends.

## Other rules
- Only a road that's stated directly between two places is driven. Roads aren't joined into routes.
- Times are rounded to whole minutes, whichever way leaves the driver less time. Replies are in UTC.
- A promise is a time with an offset, and not a date.
- Pay per day is pay over the time from `ready_at` until home, in days of 24 hours, rounded down to a
  cent. Ties go to the chain that's home sooner, and then to the loads whose pickups close first.
- A `ready_at` that's missing or past means now. The time since then lengthens a shift that has
  begun, and doesn't count as time off.
- Loading has to begin within the pickup window, and unloading within the delivery window if the load
  has one. Either may end after it.
- The four limits are the company's rules. There are no split rests, and hours never roll off the
  cycle: only a restart clears it.
- Loading and unloading count toward the shift and the cycle, never as a break, and are allowed past a limit.
- Waiting is time off, and counts as a break, a rest or a restart if it's long enough. Two waits aren't
  added together, even if the loading or unloading between them takes no time.
- Time off on a road comes when a limit is reached. It may be a break, a rest or a restart: any that
  lets the driver go on. A driver who is early at either dock may also stretch the wait into a break, a
  rest or a restart, within the window. One who would be early for a pickup may leave later if the shift
  hasn't begun. "Can't be reached" means can't be both picked up and delivered by any of these choices.
- A wait at a delivery is a step of the loaded leg. An offer or a claim never puts off loading just to
  shorten it.
- A chain fits if some such choices meet every window of both kinds, and the promise. It's offered,
  ranked and claimed with those that get home soonest. Any schedule that ties may be shown, and a claim
  gets that same one.
- A schedule needn't be weighed if it gets to the same point no sooner than another, and with no more
  of any limit left, unless it keeps to a held chain's loading times.
- An offer reserves nothing. A claim is scheduled afresh, and is refused if it no longer fits.
- A driver holds one chain at a time. It doesn't expire, so they or a dispatcher have to end it.
- A delay report goes through the later loads in order, and keeps each if some such choices haul both
  it and those already kept. The chain then shows the soonest way home with the kept loads.
- A report also weighs loading each remaining load just when the chain shows, even if that's beaten. The
  driver waits at each pickup. If the shift hasn't begun, they may instead leave when they were to, just
  in time, or in time for a break there. If that hauls all the loads, all are kept. It's shown only if
  the other choices lose a load or are home later. Offers and claims don't have these choices.
- A `still_loaded` report also chooses the wait at that dock, along with the time off that follows. A
  truck that gets there after the window has closed is unloaded on arrival, and keeps its load.
- Such a report is refused as `not_at_delivery` if it names no load or another place, or if an earlier
  report named a later load or a later stop. One that only said the truck was empty there is replaced.
- Each report replaces the last. Without `still_loaded`, we take the driver's word that the truck is
  empty, even before the delivery window opens.
- A load that can be reached is never taken from a driver, even if they'll be late home, which shows
  in `minutes_late`, or no road home is stated, which leaves no `home_at`. Giving it up is their choice.
- Changing a road or a rest rule doesn't reschedule a held chain, since we don't know where the truck
  is. The driver's next report does, and so does cancelling one of its loads.
- A cancellation keeps or releases the chain's other loads by the rules for a delay report. After a
  `still_loaded` report, it starts from that arrival with the load on, and chooses the wait afresh.
- A cancelled load's pickup can be reported from until the next report is accepted. The drive there is the
  stated road from where the truck was last empty. If that place is also where the truck is empty, it adds
  nothing, and if it's the next stop, it adds the scheduled leg.
- A load can be cancelled until its pickup is reported. A report or an ending that names it afterwards
  is refused as `not_last_load`.
- Loads are hauled in order, so naming one as picked up marks all before it.
- The service learns of a pickup only from a report or the end of a chain. It can't be reported
  before its window opens, or taken back.
- A load's terms can't be edited: remove it and post it again. One with a window that has closed
  isn't offered, but stays listed until it's removed.
- A load can only be posted while its pickup window hasn't closed and its own road is stated. Its
  delivery window can't close before the pickup's opening, plus the loading, plus the road's stated time.
  One that passes those checks is refused as `window_closed` if its delivery window has closed.
- A dispatcher lets each new driver in.
- An admin can't be demoted.
- Logging out ends only that session, and leaves the driver's chain held.
- Only dispatchers see which driver has a load.
- A place is 1 to 64 of a-z, 0-9 and -. A road is at most 10,000 miles and ten days, a dock takes at
  most a day, and a load pays at most $1,000,000. A rest rule is at most ten days, and a limit is at
  least an hour.
