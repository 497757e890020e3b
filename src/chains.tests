import random
import ./hours { Hours, fresh }
import ./loads { Window }
import ./roads { Roads }
import ./samples { described, position, roads_of, terms, us_rules }

// A ring of four places, with a short cut from b to c's neighbor d. Only d leads home to a.
fn ring() -> Roads {
  roads_of([("a", "b", 100), ("b", "c", 100), ("c", "d", 100), ("d", "a", 100), ("b", "d", 50)])
}

fn chain_of(loads: [Load], home_by: Minute = 400) -> Chain {
  wish = Wish { start: position("a", 0), home: "a", home_by }
  Chain(wish, offers.plan(Planner { roads: ring(), rules: us_rules }, wish, loads))
}

// Hauls a to b, then c to d with 30 minutes to spare, and then d to a with 60.
fn claimed() -> Chain {
  chain_of([
    Load { id: "ab", terms: terms("a", "b", 0, 10) },
    Load { id: "cd", terms: terms("c", "d", 200, 230) },
    Load { id: "da", terms: terms("d", "a", 300, 360) },
  ])
}

fn report(chain: Chain, count: Size, from: Position) -> Chain {
  chain.after_report(Planner { roads: ring(), rules: us_rules }, count, from)
}

test "a report that's on schedule changes neither the loads nor the miles" {
  (count, from) = each(
    (0, position("a", 0)),
    (1, position("b", 100)),
    (1, position("c", 200)),
    (3, position("a", 400)),
  )
  chain = report(claimed(), count, from)
  expect chain.picked_up() + chain.held() == ["ab", "cd", "da"]
  expect chain.mileage() == Mileage { loaded: 300, empty: 100, total: 400 }
  expect chain.pay_cents() == 300 and chain.homeward?.log.end.time == 400
}

test "a load is kept until the last minute at which it can be reached, even if home is then late" {
  chain = report(claimed(), 1, position("b", 130))
  expect chain.held() == ["cd", "da"] and chain.homeward?.log.end.time == 430
}

test "a load after one that's missed is kept if it can be reached without it" {
  chain = report(claimed(), 1, position("b", each(131, 310)))
  expect chain.held() == ["da"] and chain.pay_cents() == 200
  expect chain.mileage() == Mileage { loaded: 200, empty: 50, total: 250 }
}

test "the third load is kept or released on its own merits" {
  expect report(claimed(), 0, position("a", 10)).held() == ["ab", "cd", "da"]
  expect report(claimed(), 0, position("a", 10, Hours { ..fresh, shift: 600 })).held()
    == ["ab", "cd"]
}

test "the empty miles to a load that was missed still count" {
  chain = report(claimed(), 1, position("c", 231))
  expect chain.held() == ["da"]
  expect chain.mileage() == Mileage { loaded: 200, empty: 200, total: 400 }
}

test "hours that the delay used up can put loads out of reach" {
  expect report(claimed(), 1, position("b", 100, Hours { ..fresh, shift: 840 })).held() == []
}

test "a load is kept if a wait that's stretched into a break or a restart reaches it" {
  // The driver is 20 minutes early, and has 30 minutes of driving left.
  (hours, time_off) = each(
    (Hours { driving_since_break: 450, driving_in_shift: 450, shift: 450, work_in_cycle: 450 }, 30),
    (Hours { ..fresh, work_in_cycle: 4_170 }, 2_040),
  )

  chain = chain_of([
    Load { id: "ab", terms: terms("a", "b", 20, 9_000) },
    Load { id: "bd", terms: terms("b", "d", 0, time_off + 100) },
  ])

  expect report(chain, 0, position("a", 0, hours)).held() == ["ab", "bd"]
}

test "a load is kept if a rest in place of a break reaches it" {
  // With 800 minutes of the shift gone, a break leaves time for just 10 more of driving.
  shift = each(810, 800)
  hours = Hours { driving_since_break: 480, driving_in_shift: 480, shift, work_in_cycle: shift }
  chain = chain_of([Load { id: "bd", terms: terms("b", "d", 0, 700) }])
  expect report(chain, 0, position("a", 0, hours)).held() == ["bd"]
}

test "loads are released even if no road home is then stated" {
  chain = report(claimed(), 1, position("b", 311))
  expect chain.held() == [] and chain.homeward is none
  expect report(chain, 0, position("a", 500)) fails :not_next_stop
}

test "a report names the place where the truck is empty, or the next stop" {
  expect report(claimed(), 1, position(each("a", "d", "nowhere"), 100)) fails :not_next_stop
}

// The truck gets to b at minute 100, and may be unloaded there from minute 200.
fn report_at_dock(chain: Chain, hours: Hours) -> Chain {
  planner = Planner { roads: ring(), rules: us_rules }
  cargo = chain.reported_cargo("ab", "b", now: 100)
  chain.after_report(planner, chain.count_picked_up("ab", 100), position("b", 100, hours), cargo)
}

fn due_in_b(closes: Minute) -> Load {
  Load {
    id: "ab",
    terms: Terms { ..terms("a", "b", 0, 10), delivery: Window { opens: 200, closes } },
  }
}

test "a wait with the load on is stretched if that keeps a later load" {
  (closes, held, wait) = each((700, 1, "rest 600"), (699, 0, "waiting 100"))
  chain =
    chain_of([due_in_b(closes), Load { id: "cd", terms: terms("c", "d", 0, 800) }], home_by: 9_000)
  later = report_at_dock(chain, Hours { ..fresh, shift: 800 })
  steps = later.delivery?.log.steps else panic("no delivery is shown")
  expect later.held().size == held
  expect described(steps) == wait
}

test "a truck that has come back to a dock by way of another stop has gone on past it" {
  roads =
    roads_of([("a", "b", 100), ("b", "c", 100), ("c", "b", 100), ("c", "a", 100), ("b", "a", 100)])
  planner = Planner { roads, rules: us_rules }
  wish = Wish { start: position("a", 0), home: "b", home_by: 9_000 }
  loads = [due_in_b(9_000), Load { id: "ca", terms: terms("c", "a", 0, 300) }]
  back = Chain(wish, offers.plan(planner, wish, loads))
    .after_report(planner, 1, position("c", 301))
    .after_report(planner, 0, position("b", 401))
  expect report_at_dock(back, fresh) fails :not_at_delivery
}

test "a pickup can't be reported before its window opens, or taken back" {
  expect claimed().count_picked_up(none, 0) == 0
  expect claimed().count_picked_up("cd", 200) == 2
  expect claimed().count_picked_up("cd", 199) fails :not_yet_open
  expect claimed().count_picked_up("other", 200) fails :not_last_load

  later = report(claimed(), 2, position("d", 300))
  expect later.count_picked_up("cd", 300) == 0 and later.count_picked_up("da", 300) == 1
  expect later.count_picked_up("ab", 300) fails :not_last_load
  expect later.count_picked_up(none, 300) fails :not_last_load
}

fn cancel(chain: Chain, id: Str) -> Chain {
  chain.after_cancellation(Planner { roads: ring(), rules: us_rules }, id)
}

test "cancelling the middle load joins the other two by the stated road" {
  chain = cancel(claimed(), "cd")
  expect chain.held() == ["ab", "da"] and chain.pay_cents() == 200
  expect chain.mileage() == Mileage { loaded: 200, empty: 50, total: 250 }
}

test "a load with no road to it but the cancelled one's is released" {
  chain = cancel(claimed(), "ab")
  expect chain.held() == [] and chain.homeward?.log.end.time == 0
}

test "a cancellation that leaves no road home takes no other load" {
  chain = cancel(cancel(claimed(), "cd"), "da")
  expect chain.held() == ["ab"] and chain.homeward is none
}

test "a wait with the load on isn't stretched for a load that's cancelled" {
  chain =
    chain_of([due_in_b(700), Load { id: "cd", terms: terms("c", "d", 0, 800) }], home_by: 9_000)
  rested = report_at_dock(chain, Hours { ..fresh, shift: 800 })
  expect rested.delivery?.log.end.time == 700
  expect cancel(rested, "cd").delivery?.log.end.time == 200
}

test "a driver may both leave later and take a break at the pickup, to keep to a loading time" {
  roads = roads_of([("a", "b", 400), ("b", "c", 200), ("c", "a", 60)])
  planner = Planner { roads, rules: us_rules }
  wish = Wish { start: position("a", 0), home: "a", home_by: 9_000 }
  due = Terms { ..terms("b", "c", 830, 830), delivery: Window { opens: 0, closes: 1_030 } }
  loads = [Load { id: "ab", terms: terms("a", "b", 400, 400) }, Load { id: "bc", terms: due }]
  chain = Chain(wish, offers.plan(planner, wish, loads)).after_cancellation(planner, "ab")
  expect chain.held() == ["bc"] and chain.homeward?.log.end.time == 1_090
  expect described(chain.trip.hauls[0].approach.log.steps) == "waiting 400, driving 400, waiting 30"
}

const places: List<Place> = ["a", "b", "c", "d", "e"]

// No two roads are the same length.
fn miles_between(from: Place, to: Place) -> Int {
  if from == to { 0 } else { 10 * Int(from[0] - 'a') + Int(to[0] - 'a') }
}

// Each road is left out one time in `odds`, or never if that's 0.
fn any_roads(edit rng: random.Rng, odds: Size) -> Roads {
  var stated = List<(Place, Place, Int)>()
  for from in places {
    for to in places {
      if from != to and (odds == 0 or rng.below(odds) > 0) {
        stated.push((from, to, miles_between(from, to)))
      }
    }
  }

  roads_of(stated)
}

// What a driver knows, whatever their chain says. They're `turned_away` from the pickups of the
// loads that have been cancelled since they last reported.
type Truck { place: Place, loaded: Int = 0, empty: Int = 0, turned_away: List<Place> = [] }

fn Truck.after_hauling(take self, loads: [Load]) -> Truck {
  for load in loads {
    @empty += miles_between(@place, load.terms.origin)
    @loaded += miles_between(load.terms.origin, load.terms.destination)
    @place = load.terms.destination
  }

  self
}

// Whether the truck, once it has hauled `count` of the chain's loads, had reason to go to `place`.
fn Truck.may_go(self, place: Place, chain: Chain, count: Size, roads: Roads) -> Bool {
  next_stop = chain.trip.hauls.get(count)?.load.terms.origin else chain.homeward?.to
  is_going_home = count == chain.trip.hauls.size and place == chain.home
  place == @place
    or next_stop == place
    or (is_going_home or @turned_away.has(place)) and roads.has((@place, place))
}

test "a driver can report from wherever they were sent, and the past is what they drove" (
  seed: u32,
) {
  var rng = random.new(seed), loads = List<Load>()
  for id in 0..3 {
    origin = rng.below(5)
    destination = places[(origin + 1 + rng.below(4)) % 5]
    loads.push(Load { id: "{id}", terms: terms(places[origin], destination, 0, 9_000) })
  }

  wish = Wish { start: position("a", 0), home: places[rng.below(5)], home_by: 9_000 }
  var roads = any_roads(edit rng, odds: 0), truck = Truck { place: "a" }
  var chain = Chain(wish, offers.plan(Planner { roads, rules: us_rules }, wish, loads))
  for _ in 0..20 {
    if rng.below(4) == 0 { roads = any_roads(edit rng, odds: 4) }
    (planner, held) = (Planner { roads, rules: us_rules }, chain.trip.loads())
    if rng.below(3) == 0 and rng.choice(held) is some(load) {
      chain = chain.after_cancellation(planner, load.id)
      truck.turned_away.push(load.terms.origin)
      continue
    }

    (count, place) = (rng.below(2) * rng.below(held.size + 1), places[rng.below(5)])
    hauled = truck.after_hauling(held[..count])
    if not hauled.may_go(place, chain, count, roads) {
      expect chain.after_report(planner, count, position(place, 0)) fails :not_next_stop
      continue
    }

    chain = chain.after_report(planner, count, position(place, 0))
    empty = hauled.empty + miles_between(hauled.place, place)
    truck = Truck { place, loaded: hauled.loaded, empty }
    (miles, ahead) = (chain.mileage(), offers.mileage(chain.trip.hauls, chain.homeward))
    expect miles.loaded == truck.loaded + ahead.loaded and miles.empty == truck.empty + ahead.empty
  }
}
