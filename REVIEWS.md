# Reviews

## 2027-01-08, at 8d177dc

One bug was found. Everything below was seen in the built server.

### What was tried
- Searches, claims, reports and cancellations on some 13,000 drawn boards, under README.md's rest rules
  and drawn ones, against a separate model of NOTES.md. No schedule broke a limit or a window, and miles
  and pay added up. The model did better only by beaten schedules, which may be dropped.
- A stranger, an applicant and another driver; repeated idempotency keys, also across a kill; and odd
  ids, cursors, years and hours.
- 200 races of cancellations, a report and a rival claim, 20 of them with a kill.
- Cancelling a load in data that was saved before delivery windows.
- 50,000 loads with eight searches at once, and 3,700 boards with long roads, most under extreme rest
  rules. No search failed, and none took a second.

### The cases' setting
README.md's rest rules apply. Times are UTC, on 1 May 2040 unless the 2nd is named. Roads join a, b and c
both ways, and each is 120 miles and 120 minutes. Each load pays 90,000 cents, and takes 60 minutes at
each dock. The driver is at a, ready at 06:00 with no hours used, and is promised home at a.

| Load | Road | Pickup | Delivery |
|-|-|-|-|
| P | a to b | 12:00 to 14:00 | any time |
| Q | b to c | 06:00 to 18:00 | 19:00 to 20:00 |
| R | c to a | 20:00 to 22:00 | 23:00 to the 2nd at 01:00 |
| X | b to c | open since 2021, until the 4th | any time |
| Y | c to a | open since 2021, until the 4th | any time |

### Bug: a cancellation takes away another load that the driver could still haul
**Input.** The driver claims P, Q and R, with a promise of the 3rd at 00:00. That chain waits at a until
12:00, and is home on the 2nd at 00:00. A dispatcher cancels P. No road or rest rule has changed.

**Right answer.** `released` is empty, and the chain has Q and R, pays 180,000, and is home on the 2nd at
00:00. The ticket and README.md say that the driver keeps their other loads, and the schedule that they
already hold still hauls both lawfully, with the truck empty from a to b. The service itself accepts a
claim of Q and R that leaves at 12:00. Neither exception in NOTES.md's open question applies.

**What it did.** It released R, and another driver then claimed it. The chain has just Q and pays 90,000.
It leaves at 06:00, waits at c from 11:00 to 19:00, and is home on the 2nd at 08:00.

**It can break the promise too.** Claim just P and Q, with a promise of 23:00. That's home at 22:00.
Cancel P, and the chain is home on the 2nd at 08:00, with `minutes_late` 540. It should still be 22:00.

NOTES.md's narrow meaning of "can't be reached" allows these answers, but the owner gave that rule for
delay reports, and the ticket doesn't extend it to cancellations. On the drawn boards, 4 of some 23,700
cancellations released a load, with every road stated and nothing changed.

### For the owner to decide
1. **Should being ready sooner cost a driver loads?** Claim Q and R from 12:00, and then report being ready
   at a at 08:00: R is released. A search from 06:00 doesn't offer Q then R, and one from 12:00 does. This
   follows the rules, which let a driver leave later only if they'd be early for a pickup.
2. **Should a cancellation release a load that may be on the truck?** With no stated road to the next load
   but by way of the cancelled one, that load was released, and a second driver claimed it. The first
   driver's report that they had picked it up got `not_last_load`, and so did an ending that named it.
   NOTES.md asks this too.
3. **Should a driver be able to report from a cancelled load's pickup?** Claim X and Y, drive to b, and
   have X cancelled. A report from b gets `not_next_stop`, and the chain shows 240 miles for a trip of
   360. NOTES.md asks this too.
4. **Should a driver be able to take back a forecast?** Claim X and Y. Held up at a, report that you'll be
   at b at 13:20. X is then cancelled. The chain still goes by way of b, and a report from a gets
   `not_next_stop`, though "the next report corrects it". With X alone, a report from a at 06:40 is taken
   as the drive home, and the chain shows 240 miles for a truck that never moved.
5. **Should removing a road warn of the held loads that need it?** It's removed without a word, and the
   driver's next report releases the load, although they're in time for it.
6. **Is the cost of dropping beaten schedules acceptable, now that there are delivery windows?** Under
   README.md's rest rules, it missed an offer or a sooner way home on about 30 of 10,000 boards, and lost
   a load in 1 of some 12,000 reports.
