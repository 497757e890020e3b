# Notes

## Open questions
- **Should a delay also release a load that can still be reached, but now makes the driver late
  home?** The spec releases only what can't be reached, so such a load is kept, and the chain shows
  `minutes_late`. The driver can then end the chain early, which hands the later loads back.
- **Which rest rules does the company have?** The spec doesn't say. The service has the four limits
  that are usual for trucks in the US, with every number set by a dispatcher. It has no split rests,
  and hours never roll off the cycle: only a restart clears it.
- **When does a promised day end?** That depends on the driver's time zone, so the driver gives a
  time with its offset, and not a date.
- **May anyone drive?** The rest rules are one company's, so a dispatcher has to let a new member in.

## Rules that must always hold
1. A chain that I'm offered gets me home by the promised time, on the stated road times.
2. I'm never scheduled to drive when the company's rules say that I have to rest.
3. I'm never sent to pick up a load outside its window.
4. I get the whole chain that I claim or none of it, and no load is held for two drivers.
5. My loaded and empty miles add up exactly to the trip's total.
6. When I report a delay, the later loads that I can't reach go back on the board, and I keep the rest.
7. Only dispatchers change loads, roads and rest rules, and no other driver sees or changes my chain.
