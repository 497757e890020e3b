// Compares reports and cancellations with a model of keeping to a chain's loading times.
import random
import ./chains { Chain }
import ./hours { Hours, RestRules, fresh }
import ./loads { Load, Terms, Window }
import ./offers { Wish }
import ./roads { Place }
import ./samples { any_hours, any_rules, position, roads_to_stops, stops, terms, us_rules }
import ./time_off_model { Way, compared, every_drive, every_unloading }

// Only the time off within one road is left to the planner's usual rule, and nothing else counts as
// beaten.
fn best_drives(rules: RestRules, way: Way, minutes: Size) -> List<Way> {
  every_drive(rules, [Way { standing: way.standing }], minutes).filter(end => not end.is_beaten)
}

// Drives at once, and waits at the pickup. A driver whose shift hasn't begun also tries leaving at
// every later minute.
fn ready_at(rules: RestRules, way: Way, minutes: Size, time: Int) -> List<Way> {
  spare = time - way.standing.time - minutes
  latest = if way.standing.hours.shift == 0 { min(spare, rules.rest_minutes) } else { 0 }
  var at_once = List<Way>(), later = List<Way>()
  for delay in 0..=latest {
    edit ready = if delay == 0 { at_once } else { later }
    for arrived in best_drives(rules, way.after_time_off(rules, delay), minutes) {
      wait = Size.of(time - arrived.standing.time) else continue
      ready.push(arrived.after_time_off(rules, wait))
    }
  }

  at_once + compared(at_once + later).filter(ready => not ready.is_beaten)
}

// Returns the soonest time home of any way to load these hauls just when they were to be loaded.
fn home_by_keeping_times(planner: Planner, from: Position, shown: [Haul]) -> Int? {
  rules = planner.rules
  var ways: List<Way> = [Way { standing: from.standing }], place = from.place
  for haul in shown {
    load = haul.load.terms
    empty = minutes_between(planner, place, load.origin)
    loaded = minutes_between(planner, load.origin, load.destination)
    ready = ways.flat_map(way => ready_at(rules, way, empty, haul.carry.log.start.time))
    arrived = compared(ready)
      .flat_map(way => best_drives(rules, way.after_dock(load.loading_minutes), loaded))
    (ways, place) = (compared(every_unloading(rules, arrived, load)), load.destination)
  }

  every_drive(rules, ways, minutes_between(planner, place, "h")).map(way => way.standing.time).min()
}

fn minutes_between(planner: Planner, from: Place, to: Place) -> Size {
  planner.road(from, to)?.minutes else panic("there's a road to every stop")
}

// Claims three loads. A pickup has often long been open, so that a driver who sets out sooner
// loads sooner, and then spends their shift waiting for a delivery.
fn any_chain(edit rng: random.Rng, planner: Planner, hours: Hours) -> Chain {
  start = position("a", 0, hours)
  wish = Wish { start, home: "h", home_by: 1_000_000 }
  var held = List<Load>()
  for i in [1, 3, 5] {
    var load = Terms {
      ..terms(stops[i], stops[i + 1], -9_000, 900_000),
      loading_minutes: rng.below(120),
      unloading_minutes: rng.below(2) * rng.below(120),
    }

    trip = offers.plan(planner, wish, held + [Load { id: "{i}", terms: load }]).trip
    Log { start: loading, end, .. } = trip.hauls[held.size].carry.log
    wait = rng.below(2) * rng.below(700)
    if wait > 0 { load.pickup_opens = loading.time + wait }
    if rng.below(4) > 0 {
      opens = end.time + wait + rng.below(2) * rng.below(300) - load.unloading_minutes
      load.delivery = Window { opens, closes: opens + rng.below([60, 900][rng.below(2)]) }
    }

    held.push(Load { id: "{i}", terms: load })
    _ = offers.plan(planner, wish, held) catch offers.Refusal(_) {
      held[held.size - 1].terms.delivery = none
    }
  }

  Chain(wish, offers.plan(planner, wish, held))
}

fn expect_no_worse(planner: Planner, later: Chain, from: Position, shown: [Haul]) {
  home_at = home_by_keeping_times(planner, from, shown) else return
  expect later.trip.loads() == shown.map(haul => haul.load)
  expect later.homeward is some(leg) and leg.log.end.time <= home_at
}

// Takes a drawn chain through cancellations, and reports that are early, on time or late.
fn expect_times_are_weighed(seed: u32, has_usual_rules: Bool) {
  var rng = random.new(seed), minutes = List<Size>()
  rules = if has_usual_rules { us_rules } else { any_rules(edit rng) }
  longest = min(2 * rules.driving_allowed(fresh), rules.max_work_in_cycle)
  for _ in 0..7 {
    minutes.push(1 + rng.below([longest / 5, longest][rng.below(2)]))
  }

  roads = roads_to_stops(minutes)
  planner = Planner { roads, rules }

  hours = if rng.below(4) == 0 { any_hours(edit rng) } else { fresh }
  var chain = any_chain(edit rng, planner, hours)
  for _ in 0..4 {
    (shown, start) = (copy chain.trip.hauls, copy chain.trip.start)
    if shown.is_empty() { return }
    if rng.below(3) == 0 {
      id = shown[rng.below(shown.size)].load.id
      chain = chain.after_cancellation(planner, id)
      expect_no_worse(planner, chain, start, shown.filter(haul => haul.load.id != id))
    } else {
      count = rng.below(4) / 3
      var from = if count == 0 { start } else { shown[0].carry.end() }
      from.standing.time += rng.below(2) * (60 - rng.below(700))
      chain = chain.after_report(planner, count, from)
      expect_no_worse(planner, chain, from, shown[count..])
    }
  }
}

test "no report or cancellation does worse than keeping to the chain's loading times" (seed: u32) {
  expect_times_are_weighed(seed, has_usual_rules: each(true, false))
}

test "a driver who is ready sooner, and whose shift hasn't begun, loses nothing" (seed: u32) {
  var rng = random.new(seed), minutes = List<Size>()
  for _ in 0..7 { minutes.push(1 + rng.below(1_200)) }
  roads = roads_to_stops(minutes)
  planner = Planner { roads, rules: us_rules }
  chain = any_chain(edit rng, planner, Hours { ..fresh, work_in_cycle: rng.below(4_200) })

  var from = copy chain.trip.start
  from.standing.time -= rng.below(1_400)
  expect_as_good(chain.after_report(planner, 0, from), chain)
}

fn expect_as_good(later: Chain, before: Chain) {
  expect later.held() == before.held()
  expect later.homeward is some(leg)
    and before.homeward is some(was)
    and leg.log.end.time <= was.log.end.time
}

// Each row has a load's pickup opening, its minutes at each dock, and any delivery opening.
fn expect_no_loss_if_sooner(minutes: [Size], worked: Size, rows: [(Int, Int, Int, Int?)]) {
  roads = roads_to_stops(minutes)
  planner = Planner { roads, rules: us_rules }
  loads = List.filled_by(rows.size, i => {
    (opens, loading_minutes, unloading_minutes, due) = rows[i]
    delivery = due.map(minute => Window { opens: minute, closes: 900_000 })
    plain = terms(stops[2 * i + 1], stops[2 * i + 2], opens, 900_000)
    Load { id: "{i}", terms: Terms { ..plain, loading_minutes, unloading_minutes, delivery } }
  })

  hours = Hours { ..fresh, work_in_cycle: worked }
  var start = position("a", 0, hours)
  wish = Wish { start, home: "h", home_by: 900_000 }
  chain = Chain(wish, offers.plan(planner, wish, loads))
  start.standing.time = -450
  expect_as_good(chain.after_report(planner, 0, start), chain)
}

test "being ready sooner costs nothing where a rest at the first pickup is worse than leaving later" {
  rows: List<(Int, Int, Int, Int?)> = [
    (723, 50, 79, 2_003),
    (2_392, 64, 0, none),
    (3_946, 43, 0, none),
  ]
  expect_no_loss_if_sooner([176, 442, 231, 146, 164, 1_120, 248], worked: 587, rows)
}

test "being ready sooner costs nothing where the ways to keep to the times are too many to weigh" {
  rows: List<(Int, Int, Int, Int?)> = [
    (8_189, 89, 0, 18_858),
    (26_012, 61, 0, 31_257),
    (39_659, 98, 0, 47_869),
  ]
  expect_no_loss_if_sooner([3_591, 3_653, 3_772, 1_464, 3_576, 3_381, 3_519], worked: 2_519, rows)
}
