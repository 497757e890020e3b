# Loads That Lead Home

An HTTP load board. Dispatchers post loads, road times and the company's rest rules. A driver asks
for work, and gets chains of up to three loads, with the rests put in, that end at home by a promised
time. They're ranked by pay per day. Claiming holds a chain, and a delay report releases the later
loads that can no longer be reached.

## Running it

    stet build
    ADMIN_NAME=boss ADMIN_PASSWORD='a long password' tmp/main

It listens on 127.0.0.1:8080 and keeps its data in data/. `HOST`, `PORT` and `DATA` change those.

```sh
api() { curl -s -H "Authorization: Bearer $token" -X "$1" "127.0.0.1:8080$2" ${3:+--json "$3"}; }
field() { python3 -c "import json, sys; print(json.load(sys.stdin)['$1'])"; }
token=$(curl -s 127.0.0.1:8080/login --json '{"name": "boss", "password": "a long password"}' | field token)

# As a dispatcher. Every length of time is in minutes.
api PUT /rest-rules '{"max_driving_between_breaks": 480, "break_minutes": 30,
  "max_driving_in_shift": 660, "max_shift": 840, "rest_minutes": 600,
  "max_work_in_cycle": 4200, "restart_minutes": 2040}'
api POST /roads '{"roads": [{"from": "reno", "to": "boise", "miles": 420, "minutes": 400},
  {"from": "boise", "to": "reno", "miles": 420, "minutes": 400}]}'
load=$(api POST /loads '{"origin": "reno", "destination": "boise", "pay_cents": 120000,
  "pickup_opens": "2040-05-01T08:00:00Z", "pickup_closes": "2040-05-01T12:00:00Z",
  "loading_minutes": 60, "unloading_minutes": 60}' | field id)

# As a driver.
hours='"used_minutes": {"driving_since_break": 0, "driving_in_shift": 0, "shift": 0, "work_in_cycle": 0}'
wish='"place": "reno", "ready_at": "2040-05-01T08:00:00Z", "home": "reno", "home_by": "2040-05-02T23:59:00-07:00"'
api POST /offers "{$wish, $hours}"
api POST /chain "{$wish, $hours, \"loads\": [\"$load\"]}"
api POST /chain/delays "{\"last_picked_up\": null, \"place\": \"reno\", \"ready_at\": \"2040-05-01T13:00:00Z\", $hours}"
api POST /chain/end '{"last_picked_up": null}'
```

## Routes

Each role may do all that the ones before it may: `applicant`, `driver`, `dispatcher` and `admin`.

| Route | Who | What it does |
|-|-|-|
| `POST /join`, `POST /login` | anyone | Take a `name` and a `password`, and return a `token`. A new member is an applicant |
| `POST /logout` | applicant | Ends the session |
| `GET /members`, `PUT /members/:id/role` | dispatcher | List members, and give a lower-ranked one a `role` up to the caller's |
| `POST /roads` | dispatcher | Adds or replaces up to 5,000 one-way roads |
| `DELETE /roads/:from/:to` | dispatcher | Removes a road |
| `PUT /rest-rules` | dispatcher | Sets the rest rules. Nothing is offered until they're set |
| `POST /loads`, `DELETE /loads/:id` | dispatcher | Post a load, and remove one that isn't held |
| `GET /roads`, `GET /rest-rules`, `GET /loads/:id` | driver | Show those |
| `GET /loads?status=open` | driver | Lists the loads that are `open`, `held` or `picked_up` |
| `POST /offers?limit=10` | driver | Returns up to 50 chains, best first. If `is_complete` is false, the search ran out of budget and may have missed better ones |
| `POST /chain` | driver | Claims the `loads` of an offer, sent with the same request as the search |
| `GET /chain` | driver | Shows the caller's chain |
| `POST /chain/delays` | driver | Reschedules the chain, and returns it with the loads that were `released` |
| `POST /chain/end` | driver | Finishes or gives up the chain, and releases the loads after `last_picked_up` |
| `GET /chains`, `POST /chains/:id/end` | dispatcher | List all chains, and end the one of the driver with that id |

A delay report has the id of the last load that was picked up, or null. Its `place`, `ready_at` and
`used_minutes` say where and when the truck will next be empty, and with what hours used. That place
is where that load ends (or where the trip starts), or else the next pickup, or home if none is left.

A list takes `limit`, and `from`, which is the `next` of the page before. A refusal looks like
`{"error": "load_taken", "message": "…"}`. A write that repeats an `idempotency-key` header gets the
first reply.

## What's proved

- Every offer, and every chain as it's claimed, starts where the driver is, has one to three loads,
  and ends at home by the promised time. Each leg has just the stated miles and driving time.
- In those, and in a chain after a delay, loading begins within each pickup window, and no driving
  passes a limit of the rest rules, counting from the hours that the driver gave.
- A claim holds all of its loads, each of which was open, and changes no other load. One that's
  refused changes nothing.
- Loaded and empty miles add up to the total, which is the sum over all legs, also after a delay.
- A delay report changes only loads that were held in that driver's chain, and those that it lists as
  released are open and out of the chain. When a chain is rescheduled, its next load is kept if
  driving straight there is in time and the load's own road is still stated.

## What's checked at run time

The store refuses any change after which a load's holder and the chains disagree, so no load is held
for two drivers. It also refuses one that gives a picked-up load back, and one by the wrong role or
driver.

## What's only tested

- That the search offers only open loads, finds the best chains and ranks them. It's compared with
  trying every chain on small boards, and run on one of 10,000 loads and 300 places.
- Just which loads a delay releases, beyond the next one.
- Who may see what, how requests are read and replies written, and that racing claims, crashes and
  disk faults leave one whole chain.
