# Loads That Lead Home

This is an HTTP load board for a trucking company whose drivers don't want a good load to strand them far
from home. Dispatchers post loads, road times and the company's rest rules. A driver says where they are
and when they have to be home, and is offered chains of up to three loads that get them there in time,
with the rests put in. The chains are ranked by pay per day.

Claiming a chain holds all of its loads for that driver. If they then report a delay, the loads that they
can no longer reach go back on the board. A dispatcher can cancel one load without ending its chain.

It's proved that an offered chain obeys the rest rules and is home by the promised time on the stated
roads, that a chain is claimed whole or not at all, and that its miles add up. It's only tested that the
search finds the best chains. The last three sections say exactly what's covered.

## Running it

Build the server, and start it with a name and a password for its first admin.

    stet build
    ADMIN_NAME=boss ADMIN_PASSWORD='a long password' tmp/main

It listens on 127.0.0.1:8080 and keeps its data in data/. `HOST`, `PORT` and `DATA` change those.

## A first chain

Run these steps in order in a second terminal, against a server that has no data yet. They need bash,
curl and jq. Each step that prints something is followed by what it prints.

**1. People join, and are let in.** Anyone may join, but can't use the board until they're given a role.
The admin makes Dee a dispatcher, and Dee lets Ann in as a driver.

```sh
api() { curl -s -H "Authorization: Bearer $1" -X "$2" "127.0.0.1:8080$3" --json "$4"; }
sign() { curl -s "127.0.0.1:8080$1" --json "{\"name\": \"$2\", \"password\": \"a long password\"}"; }

boss=$(sign /login boss | jq -r .token)
read -r dee dee_id <<< "$(sign /join dee | jq -r '"\(.token) \(.id)"')"
api "$boss" PUT "/members/$dee_id/role" '{"role": "dispatcher"}'
read -r ann ann_id <<< "$(sign /join ann | jq -r '"\(.token) \(.id)"')"
api "$dee" PUT "/members/$ann_id/role" '{"role": "driver"}'
```

**2. Dee fills the board** with the rest rules, four one-way roads and three loads. Every length of time
is in minutes. These rules call for a break after 8 hours of driving, a rest after 11 hours of driving
or a shift of 14, and a restart after a cycle of 70 hours of work.

```sh
api "$dee" PUT /rest-rules '{"max_driving_between_breaks": 480, "break_minutes": 30,
  "max_driving_in_shift": 660, "max_shift": 840, "rest_minutes": 600,
  "max_work_in_cycle": 4200, "restart_minutes": 2040}'
api "$dee" POST /roads '{"roads": [
  {"from": "reno", "to": "boise", "miles": 420, "minutes": 400},
  {"from": "boise", "to": "ogden", "miles": 300, "minutes": 280},
  {"from": "ogden", "to": "elko", "miles": 260, "minutes": 240},
  {"from": "elko", "to": "reno", "miles": 290, "minutes": 260}]}'

post_load() {
  api "$dee" POST /loads "{\"origin\": \"$1\", \"destination\": \"$2\", \"pay_cents\": $3,
    \"pickup_opens\": \"$4\", \"pickup_closes\": \"$5\",
    \"loading_minutes\": 60, \"unloading_minutes\": 60}" | jq -r .id
}
first=$(post_load reno boise 100000 2040-05-01T08:00:00Z 2040-05-01T12:00:00Z)
second=$(post_load boise ogden 80000 2040-05-01T16:00:00Z 2040-05-01T18:00:00Z)
third=$(post_load ogden elko 70000 2040-05-02T08:00:00Z 2040-05-02T16:00:00Z)
```

**3. Ann asks for work.** She's at home in Reno with none of her hours used, and wants to be back by six
the next evening. She gets the three best offers, and the first has all three loads.

```sh
hours='"used_minutes": {"driving_since_break": 0, "driving_in_shift": 0, "shift": 0, "work_in_cycle": 0}'
wish='"place": "reno", "ready_at": "2040-05-01T08:00:00Z", "home": "reno", "home_by": "2040-05-02T18:00:00-07:00"'
offers=$(api "$ann" POST '/offers?limit=3' "{$wish, $hours}")
jq -c '.offers[] | {loads: (.loads | length), pay_cents, cents_per_day, home_at}' <<< "$offers"
```
```text
{"loads":3,"pay_cents":250000,"cents_per_day":163636,"home_at":"2040-05-02T20:40:00Z"}
{"loads":2,"pay_cents":170000,"cents_per_day":117129,"home_at":"2040-05-02T18:50:00Z"}
{"loads":2,"pay_cents":150000,"cents_per_day":101408,"home_at":"2040-05-02T19:30:00Z"}
```

**4. She claims the best one,** by sending the same request with that offer's loads. The reply is her
chain, with a leg for each road and the steps of each leg. Its times are in UTC. She rests overnight on
the way to Ogden, and drives home empty from Elko.

```sh
chain=$(api "$ann" POST /chain "{$wish, $hours, \"loads\": $(jq '.offers[0].loads' <<< "$offers")}")
jq -c '{pay_cents, miles, home_at, minutes_late}' <<< "$chain"
jq -r '.legs[] | "\(.from) to \(.to): " + ([.steps[] | "\(.starts[11:16]) \(.activity)"] | join(", "))' <<< "$chain"
```
```text
{"pay_cents":250000,"miles":{"loaded":980,"empty":290,"total":1270},"home_at":"2040-05-02T20:40:00Z","minutes_late":0}
reno to boise: 08:00 loading, 09:00 driving, 15:40 unloading
boise to ogden: 16:40 loading, 17:40 driving, 19:00 short_break, 19:30 driving, 22:00 rest, 08:00 driving, 08:50 unloading
ogden to elko: 09:50 loading, 10:50 driving, 14:50 unloading
elko to reno: 15:50 driving, 19:00 short_break, 19:30 driving
```

**5. She reports that she'll start two hours late.** She can't get to Boise before its pickup closes, so
that load is open again. She keeps the other two, and will still be home in time.

```sh
api "$ann" POST /chain/delays \
  "{\"last_picked_up\": null, \"place\": \"reno\", \"ready_at\": \"2040-05-01T10:00:00Z\", $hours}" |
  jq -c '{released: (.released | length)} + (.chain | {pay_cents, home_at, minutes_late})'
for load in "$first" "$second" "$third"; do api "$ann" GET "/loads/$load" | jq -r .status; done
```
```text
{"released":1,"pay_cents":170000,"home_at":"2040-05-02T20:40:00Z","minutes_late":0}
held
open
held
```

**6. She ends the chain,** which frees her to claim another. After a real trip she would name the last
load that she picked up. Here she names none, so both of her loads go back on the board.

```sh
api "$ann" POST /chain/end '{"last_picked_up": null}' | jq -c '{released: (.released | length)}'
```
```text
{"released":2}
```

## Routes

Each role may do all that the ones before it may: `applicant`, `driver`, `dispatcher` and `admin`.

| Route | Who | What it does |
|-|-|-|
| `POST /join`, `POST /login` | anyone | Take a `name` and a `password`, and return a `token`. A new member is an applicant |
| `POST /logout` | applicant | Ends the session |
| `GET /members`, `PUT /members/:id/role` | dispatcher | List members, and give a lower-ranked one a `role` up to the caller's |
| `POST /roads` | dispatcher | Adds or replaces up to 5,000 one-way roads |
| `DELETE /roads/:from/:to` | dispatcher | Removes a road |
| `PUT /rest-rules` | dispatcher | Sets the rest rules. Nothing is offered until they're set |
| `POST /loads`, `DELETE /loads/:id` | dispatcher | Post a load, and remove one that isn't in a chain. A picked-up load is refused as `load_held` until its chain has ended |
| `POST /loads/:id/cancel` | dispatcher | Removes a held load for good, and reschedules its chain. It has no body, and replies as a delay report does |
| `GET /roads`, `GET /rest-rules`, `GET /loads/:id` | driver | Show those |
| `GET /loads?status=open` | driver | Lists the loads that are `open`, `held` or `picked_up` |
| `POST /offers?limit=10` | driver | Returns up to 50 chains, best first. If `is_complete` is false, the search ran out of budget and may have missed better ones |
| `POST /chain` | driver | Claims the `loads` of an offer, sent with the same request as the search |
| `GET /chain` | driver | Shows the caller's chain |
| `POST /chain/delays` | driver | Reschedules the chain, and returns it with the loads that were `released` |
| `POST /chain/end` | driver | Finishes or gives up the chain, and releases the loads after `last_picked_up` |
| `GET /chains`, `POST /chains/:id/end` | dispatcher | List all chains, and end the one of the driver with that id |

A list takes `limit`, and `from`, which is the `next` of the page before. A refusal looks like
`{"error": "load_taken", "message": "…"}`. A write that repeats an `idempotency-key` header gets the
first reply.

## For dispatchers

State a road in each direction between every two places that a truck may drive between. Only a road
that's stated directly is driven, since roads aren't joined into routes.

A load may have `delivery_opens` and `delivery_closes`, both or neither. Unloading then has to begin
in that window, and a driver who is early waits with the load on. A window that closes before the
pickup's opening, plus the loading, plus the road's stated time, is refused as `cannot_deliver`.
Otherwise, one that has already closed is refused as `window_closed`.

A cancelled load leaves its driver's chain, along with its pay. The driver keeps their other loads, in
order, and their home and promise. The chain is rescheduled on the current roads and rest rules, from
the place, time and hours of the last report, or else of the claim, even if that time has passed. The
next report corrects it. A chain with no loads left just goes home, and stays until it's ended. A load
that's open or picked up is refused as `not_held`.

Take care over these:

- **Changing a road or a rest rule doesn't reschedule a held chain.** It keeps its old schedule, and
  may show that it's on time, until its driver's next report, or until one of its loads is cancelled.
- **Removing a road gives no warning of the held loads that need it.** The next report or cancellation
  releases them.
- **Check a cancellation's `released`.** Another load goes back on the board if it can no longer be
  reached, as when no road to it is stated without the cancelled one. That's so even for one that's on
  the truck, if its pickup wasn't reported. If no road home is stated, the chain has no `home_at`.
- **A load counts as held until its pickup is reported,** so ask the driver before you cancel it.
- **`cannot_deliver` leaves out time off.** A load whose window leaves no time for a rest that's needed
  is posted, and never offered.
- **A dispatcher's ending ends whichever chain the driver then holds,** even one that's just been claimed.

## For drivers

A search or a claim has the `place` and the time, `ready_at`, at which the truck will be empty. Its
`used_minutes` say how much of each of the four limits the driver will have used by then. It also has
their `home` and the promise, `home_by`, which is a time with an offset and not a date.

An offer reserves nothing. A claim is scheduled afresh, and is refused if a load has been taken or the
chain no longer fits. A driver holds one chain at a time. It doesn't expire, so they or a dispatcher have
to end it.

A delay report has the id of the last load that was picked up, or null. Its `place`, `ready_at` and
`used_minutes` say where and when the truck will next be empty, and with what hours used. That place
is where that load ends (or where the trip starts), or else the next pickup, or home if none is left.
It may also be the pickup of a load that's been cancelled since the last report, or else the claim. A
drive that the chain doesn't show, to such a pickup or home, needs a stated road from where the truck
was last empty, and becomes a past empty leg. Any other place is refused as `not_next_stop`.

With `"still_loaded": true`, they say instead when the truck gets to that load's destination, with the
load still on. The service schedules any wait and the unloading, as the steps of that load's leg. Until
the next report, the chain shows `delivery_minutes_late`, which is the time from the window's close to
the start of unloading, or 0. The report is refused as `not_at_delivery` if nothing has been picked up,
the place isn't that destination, or an earlier report has gone on past it.

Take care over these:

- **Naming a load as `last_picked_up` marks all before it as picked up too,** for good. Loads are
  hauled in order.
- **A report's place can't be taken back,** even if it was a forecast.
- **A `still_loaded` report with a past `ready_at` means now, and may show as late,** even if
  you got to the dock in time. So send it before you arrive, or as you do.
- **Reporting fewer hours can, rarely, get a driver home later,** since time off on a road comes only at a
  limit.

## For admins

- **A password can't be changed, and names that look alike can both join.**
- **An admin can't be demoted,** even by the admin who made them one.
- **An earlier build can't open data that this one has saved.** Back it up first. Nor did one note the
  pickups of the loads that it cancelled, so those can't be reported from.

## How time off is chosen, and the limits of a search

At each limit the planner weighs a break, a rest and a restart, and picks those that serve the whole
chain, through to home. So it does for a wait at either dock. NOTES.md lists the choices.

**The limit:** under the rest rules above, that's done on roads of up to 64 hours. Under any rules, it's
done on a road that takes at most eight times the shortest of the four limits, and at most
`max_work_in_cycle`. A longer road gets the shortest time off that lets the driver go on, or a longer
one if that's due on the same road anyway. Such a schedule is lawful, but a quicker one may be missed.

A schedule is *beaten* if another gets to the same point no later, with no more of any limit used, and
isn't just its equal. A beaten one may be dropped, even if its shift would have ended later. Until a
chain's driving passes that limit, those that are at most a rest behind at a pickup or a delivery are
still weighed if their shift ends later. A report counts that driving afresh, so one that's on schedule
may find a sooner way home.

A report or a cancellation also weighs *keeping to the loading times* that the chain shows, by waiting at
each pickup, or by leaving later if the shift hasn't begun. If that hauls all the remaining loads, the
driver keeps them all, and is home no later than it gets them there, even if it's beaten. Offers and
claims don't have that choice, so even a report that's on schedule, or sent again, may find a sooner way
home. Time off on each road is chosen as above. A chain with days of driving may have over 1,000 ways to
keep to its times as far as one dock, and then a beaten one is dropped unless its shift ends later.

- **Dropping beaten schedules can miss an offer.**
- **Many copies of one load can cut a search short,** as can other ties, such as loads that all pay the
  same. Otherwise, a search of 10,000 loads over 200 places and a week should be complete in about a second.

## What's proved

The proofs run from a request that has been parsed to the record that's sent back as JSON. They take
the store's word for what its tables do, and say nothing of a call that panics.

Which loads fit, and how soon a driver is home, are proved only among the *schedules that are tried*:
the planner's own choices of time off, less any that are beaten at a pickup or a delivery. A report or a
cancellation also tries the ways that are found to keep to all the loading times. Finding those is only
tested. Another lawful schedule may do better, such as an offer that leaves later to shorten a wait at
a delivery.

**Schedules**
- Every offer, and every chain as it's claimed, starts where the driver is, has one to three
  different open loads on their posted terms, and ends at home by the time that the driver sent.
- In those, and in the chain that a delay report or a cancellation saves, each leg has just the stated
  miles and driving time, loading begins within each pickup window, and no driving passes a limit of the
  rest rules.
- Unloading begins within each delivery window. The one exception is a load that's reported as still on
  a truck that's late, which is unloaded on arrival. Every wait is a step, and each step is counted in
  the driver's hours and in the time home.
- Each of those counts from the `place`, `ready_at` and `used_minutes` that were sent, allowing for a
  `ready_at` that has passed as NOTES.md says. Each window is the whole minutes of the posted one,
  and rounding never makes a shift that has begun end later.
- A chain fits if any schedule that's tried is home in time. None of them is home sooner than the one
  that's offered or claimed.
- On a drive, time off comes only at a limit. That every useful length of it is tried is only tested.
- For a driver who is early at a dock, no other length of wait beats those that the planner works out.
  At a pickup, that's proved after the quickest drive there. At a delivery, it's only tested that the
  planner goes on to try them all.

**Claims**
- A claim holds all of its loads, and changes no other load. A claim, a report or an ending that's
  refused changes nothing.
- A driver without a chain gets just the one that they were offered, if nothing has changed since the
  search, the time included.
- No route can leave a load held for two drivers, have the board and the chains disagree about who
  holds it, or put a picked-up load back on the board. This is for data that began as an empty store,
  and that only these routes have changed.
- In such data, no route removes a load that's in a chain, picked up or not. A cancellation takes its
  load out of the chain as it removes it.

**Delays and endings**
- If a way is found to keep to the later loads' loading times, a report keeps them all, and no way that's
  found is home sooner than the one that's saved.
- Otherwise it goes through them in order, and keeps each if one of the planner's own schedules hauls both
  it and those already kept. Either way, no such schedule for the kept loads is home sooner than the one
  that's saved, but that may be after the promise.
- A load is always kept if its own road is stated, and the driver can drive straight to it in time once
  the new schedule has delivered the loads before it. If it has a delivery window, that's proved only for
  a driver who then needs no wait to load and no stop on the way, and gets there before it closes.
- After a `still_loaded` report, the wait and the unloading follow on from the reported arrival, and the
  rest of the chain from them. The three rules above take in every wait that's tried at that dock.
  `delivery_minutes_late` is the time from the window's close to the start of unloading, or 0. After
  any other report, the chain has neither it nor those steps.
- `released` lists just the loads that left the chain without being picked up, and they're open again.
- Ending a chain releases all the loads after the last that was picked up.
- A report or an ending marks the loads that were picked up, and changes no other load or chain.
- Neither is refused if the driver has a chain, and `last_picked_up` is unchanged or names a held load of
  theirs. The pickups up to that load must have opened. A report also needs rest rules, and a place that's
  where the truck is empty or the next stop, and not before the last report's. A stated road from where
  the truck is empty also allows home, once no load is left, and the pickup of a load that's been cancelled
  since the last report. With `still_loaded`, it has to be that load's destination.

**Cancellations**
- Once rest rules are set, any held load can be cancelled, and no other. A refusal changes nothing.
- The load is removed, and is no longer among its chain's held loads. `released` lists just the others
  that left the chain, and they're open again. No other load or chain changes.
- The chain's past legs, `home` and `home_by` don't change. It starts from the last report or the claim,
  with any load that was still on the truck.
- The driver keeps their other loads, and gets home, by the same rules as after a report. That includes
  the ways that are found to keep to those loads' loading times.
- No chain is left holding the load, and no route puts a load that's been removed into a chain, where it
  would count in the pay. This too is for data that only these routes have changed. That a new load never
  gets a cancelled one's id is the store's word.

**Miles and replies**
- A report adds just the scheduled legs up to the reported place to the chain's past, with their
  stated miles, even if the truck went another way. To home or a cancelled load's pickup, if no scheduled
  leg goes there next, it adds the stated road once. Only a leg that carried a load is loaded. In every
  saved chain, each leg starts where the one before it ends.
- In an offer or a driver's chain, loaded and empty miles are the sums of the legs that are shown with
  and without a load, and the total is the sum of all of them. The legs, their steps and `home_at` are
  those of the proved schedule, and so is a chain's `minutes_late`.
- The pay that's shown is the sum of the loads' pay, and an offer's pay per day is that over the time
  until home, rounded down.

**Privacy** (src/api/privacy.stet)
- Another driver's chain, and who holds or picked up a load, make no difference to a driver's reply or
  refusal from `POST /offers`, `GET /loads/:id` or any route under `/chain`, over any series of those
  requests. Whether a load is open, held or picked up is no secret. A load in `GET /loads` shows only
  that, its id and its terms. The proof trusts each handler to pass the real caller and role, and says
  nothing of how long a reply takes.

## What's checked at run time

- The store refuses a change to roads or rest rules, or a load that's posted or removed, by anyone but
  a dispatcher. It also refuses a change to a load's terms, and one to a chain by another driver, and
  checks the proved rules about who holds a load again. It refuses to remove a load that's in its
  driver's chain.
- Each search checks that the store gave it the open loads in order and once each, and that each chain
  that it picked fits when it's scheduled afresh. If not, the request fails.

## What's only tested

- The search finds the best chains, and ranks them. It isn't proved to find any. It's compared with trying
  every chain on small boards, with and without delivery windows. It's run for fresh and tired drivers on
  a board of 10,000 loads and 300 places, and on four of 200 places where every load has a delivery
  window. Two of those have short hauls that are delivered a day or two later, and its effort is bounded
  on random boards like them.
- The planner picks the right length of time off. The loads that a report keeps, and the time home, are
  compared with every choice of a break, a rest or a restart on random chains of three loads. That's done
  under the rules above with a road of up to 60 hours, and under random rules on shorter roads. It's done
  with and without delivery windows, and with a load that's still on the truck.
- The ways to keep to a chain's loading times are found. Random chains go through reports and
  cancellations, and are compared with a model that tries waiting, and leaving at each later minute.
- A driver who reports that they're on schedule keeps their loads, and is home no later. So does one
  who is ready sooner, and whose shift hasn't begun.
- Cancelling one load of a newly claimed chain gives the schedule that claiming the others would,
  unless keeping to the loading times does better.
- A driver whose shift hasn't begun may leave later.
- A refused load, report or cancellation is given the right code.
- Members can log in and out, each route admits just its roles, and JSON is read and written correctly.
- Each page of a list has the right rows. That the pages give no driver away is tested by playing a scene
  with different holders, and comparing all that another driver is sent.
- Racing claims, or a report that races with an ending or a cancellation, leave whole chains despite
  crashes and disk faults.

`stet prove` runs the proofs, and `stet test --scripts` runs the tests.
