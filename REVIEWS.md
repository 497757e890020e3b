# Reviews

The three bugs below have been fixed, and the owner has settled all of the questions. README.md says what
holds today.

## 2027-01-08, at 8d177dc

One bug was found. Everything below was seen in the built server.

### What was tried
- Searches, claims, reports and cancellations on some 13,000 drawn boards, under README.md's rest rules
  and drawn ones, against a separate model of NOTES.md. No schedule broke a limit or a window, and miles
  and pay added up. The model did better only by beaten schedules, which may be dropped.
- A stranger, an applicant and another driver; repeated idempotency keys, also across a kill; and odd
  ids, cursors, years and hours.
- 200 races of cancellations, a report and a rival claim, 20 of them with a kill.
- Cancelling a load in data that was saved before delivery windows.
- 50,000 loads with eight searches at once, and 3,700 boards with long roads, most under extreme rest
  rules. No search failed, and none took a second.

### The cases' setting
README.md's rest rules apply. Times are UTC, on 1 May 2040 unless the 2nd is named. Roads join a, b and c
both ways, and each is 120 miles and 120 minutes. Each load pays 90,000 cents, and takes 60 minutes at
each dock. The driver is at a, ready at 06:00 with no hours used, and is promised home at a.

| Load | Road | Pickup | Delivery |
|-|-|-|-|
| P | a to b | 12:00 to 14:00 | any time |
| Q | b to c | 06:00 to 18:00 | 19:00 to 20:00 |
| R | c to a | 20:00 to 22:00 | 23:00 to the 2nd at 01:00 |
| X | b to c | open since 2021, until the 4th | any time |
| Y | c to a | open since 2021, until the 4th | any time |

### Bug: a cancellation takes away another load that the driver could still haul
**Input.** The driver claims P, Q and R, with a promise of the 3rd at 00:00. That chain waits at a until
12:00, and is home on the 2nd at 00:00. A dispatcher cancels P. No road or rest rule has changed.

**Right answer.** `released` is empty, and the chain has Q and R, pays 180,000, and is home on the 2nd at
00:00. The ticket and README.md say that the driver keeps their other loads, and the schedule that they
already hold still hauls both lawfully, with the truck empty from a to b. The service itself accepts a
claim of Q and R that leaves at 12:00. Neither exception in NOTES.md's open question applies.

**What it did.** It released R, and another driver then claimed it. The chain has just Q and pays 90,000.
It leaves at 06:00, waits at c from 11:00 to 19:00, and is home on the 2nd at 08:00.

**It can break the promise too.** Claim just P and Q, with a promise of 23:00. That's home at 22:00.
Cancel P, and the chain is home on the 2nd at 08:00, with `minutes_late` 540. It should still be 22:00.

NOTES.md's narrow meaning of "can't be reached" allows these answers, but the owner gave that rule for
delay reports, and the ticket doesn't extend it to cancellations. On the drawn boards, 4 of some 23,700
cancellations released a load, with every road stated and nothing changed.

### For the owner to decide
1. **Should being ready sooner cost a driver loads?** Claim Q and R from 12:00, and then report being ready
   at a at 08:00: R is released. A search from 06:00 doesn't offer Q then R, and one from 12:00 does. This
   follows the rules, which let a driver leave later only if they'd be early for a pickup.
2. **Should a cancellation release a load that may be on the truck?** With no stated road to the next load
   but by way of the cancelled one, that load was released, and a second driver claimed it. The first
   driver's report that they had picked it up got `not_last_load`, and so did an ending that named it.
   NOTES.md asks this too.
3. **Should a driver be able to report from a cancelled load's pickup?** Claim X and Y, drive to b, and
   have X cancelled. A report from b gets `not_next_stop`, and the chain shows 240 miles for a trip of
   360. NOTES.md asks this too.
4. **Should a driver be able to take back a forecast?** Claim X and Y. Held up at a, report that you'll be
   at b at 13:20. X is then cancelled. The chain still goes by way of b, and a report from a gets
   `not_next_stop`, though "the next report corrects it". With X alone, a report from a at 06:40 is taken
   as the drive home, and the chain shows 240 miles for a truck that never moved.
5. **Should removing a road warn of the held loads that need it?** It's removed without a word, and the
   driver's next report releases the load, although they're in time for it.
6. **Is the cost of dropping beaten schedules acceptable, now that there are delivery windows?** Under
   README.md's rest rules, it missed an offer or a sooner way home on about 30 of 10,000 boards, and lost
   a load in 1 of some 12,000 reports.

## 2027-01-08, at 1e12fbb

A second review of the same code found two more bugs, both seen in the built server. Neither loses data
or breaks a rest rule. The bug and the questions above are still open.

### What was tried
- The search's ranking, against claiming every chain in turn, on 7,200 boards of six loads, most under
  drawn rest rules. They had ties, pay of a cent, limits of 1, 3 and 50, and promises that were just met
  or a minute short. Every list and schedule matched, and none of the 1.1 million claims took 0.1 s.
- Boards of up to 20,000 loads with short roads, flat pay, repeated loads, appointments, and delivery a
  day or two after pickup. Up to 40 slow searches at once.
- Reports from home, removing a load that's on the truck, and demoting a driver who holds a chain.
- Odd names, giving oneself a role, misspelt and repeated JSON fields, and odd timestamps.
- Paging through roads, members and loads that tie, and 5,000 roads with the longest names in one post.
- Data behind a link, which opens, and a second server on the same data, which doesn't start. Nor does
  one whose journal is altered, emptied or missing. A journal that's cut short after a kill opens without
  its last changes, and the log says so.

The cases use the first review's setting, except where they give their own roads or loads.

### Bug 1: a search of 10,000 short hauls with delivery windows isn't complete, and takes 2 to 4 seconds
**Input.** There are 200 places, p0 to p199, with a road each way between every two, and as many miles as
minutes. Each window is from 07:00 to 17:00, and each dock takes 60 minutes. In Python:

```python
def minutes(a, b):
    return 5 * (abs(a % 20 - b % 20) + abs(a // 20 - b // 20))

rng = random.Random(1)
for i in range(10_000):
    origin, destination = rng.sample(range(200), 2)
    pay_cents = 10_000 + minutes(origin, destination) * rng.randrange(180, 300)
    pickup_day, delivery_day = 1 + i % 7, 2 + i % 7  # of May 2040
```

A driver at p0, ready on the 1st at 06:00 with no hours used, asks for ten offers that are home at p0 by
the 8th at 00:00.

**Right answer.** `is_complete` is true, in about a second. The ticket for delivery windows (2270ee1) says,
"A search of 10,000 loads over 200 places and a week stays complete, and within about a second, when
every load has a delivery window."

**What it did.** `is_complete` was false, after 2.2 to 3.8 s on an idle server, and also with `limit=1`.
The same loads without delivery windows give a complete search in 0.03 s.
- Eight such searches at once took up to 9 s on four cores. Of 40, seven got a 429, and the slowest took 30 s.
- It isn't only very short roads. With roads four times as long, delivery two days after pickup, and a
  driver ready at 18:00, the search was also cut short.
- On these boards, a build with ten times the budget finished and found the same ten offers. Question 7
  has a board where the best offer is lost.

### Bug 2: a driver whose chain has no `home_at` can't report from home, even once the road is stated
**Input.** State just a to b, b to c and c to a. Load W is like X, but goes from a to b. The driver claims
W and X, with a promise of the 3rd at 00:00. A dispatcher cancels X, which leaves no road home, and then
states b to a, also 120. The driver reports W picked up, and the truck empty at a at 12:00, with 240
minutes of driving and 360 of shift and work.

**Right answer.** A 200, with W picked up, 240 miles in all, and home at 12:00. README.md says that a
report's place may be "the next pickup, or home if none is left", and that a report takes up a changed road.

**What it did.** A 409, `not_next_stop`, and W stayed held. The same report gets the right answer if the
driver first sends one from b, but nothing tells them that.

### For the owner to decide
7. **Should many copies of one load be able to hide the best offer?** Add a road of 30 minutes each way
   between a and d, and 700 loads from a to d that pay 60,000, with pickup from 06:00 to 18:00. Post X, Y
   and one like them from a to b. With a promise of the 3rd at 00:00, the top offer pays 480,000 a day,
   although those three can be claimed at 540,000. `is_complete` is false, as it already is with 100 copies.
8. **Should a dispatcher's ending say which chain it means?** It names only the driver. If the driver has
   just ended that chain and claimed another, it ends the new one, and releases its loads.
9. **Should `DELETE` remove a load that's reported as still on the truck?** It does, although cancelling
   a picked-up load is refused. The chain still delivers it and counts its pay, but the driver gets a 404
   for the load, and so can't look up its delivery window.
10. **Should a member be able to change a password?** No route changes one or ends another session, and
    an admin can't be demoted. So whoever learns an admin's password can't be shut out.
11. **Should look-alike names be refused?** `Boss` is refused as taken, but `boss` with a Cyrillic o can
    join. A dispatcher has only a name and an id to go by in letting a driver in.
