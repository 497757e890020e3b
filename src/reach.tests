// The proofs take "in reach" to mean by one of the planner's ways. This compares those ways with
// every choice of time off, on one road and on a whole chain.
import random
import ./hours { Hours, RestRules, fresh }
import ./loads { Terms, Window }
import ./offers { Wish }
import ./samples {
  any_hours, any_rules, position, roads_of, roads_to_stops, stops, terms, us_rules,
}
import ./time_off_model {
  Way, compared, every_approach, every_carry, every_drive, every_unloading, every_wait,
}
import ./unloading { empty_positions }

// Tries a break, a rest and a restart at each limit, and returns the least time that a drive takes.
fn least_minutes(rules: RestRules, used: Hours, minutes: Size, to_beat: Int = 1_000_000) -> Int {
  stint = rules.driving_allowed(used).clamp(0, minutes)
  if stint == minutes or minutes >= to_beat { return min(minutes, to_beat) }

  var least = to_beat
  for off in [rules.break_minutes, rules.rest_minutes, rules.restart_minutes] {
    rested = used.after_driving(stint).after_time_off(rules, off)
    if rules.driving_allowed(rested) > 0 {
      least = stint + off + least_minutes(rules, rested, minutes - stint, least - stint - off)
    }
  }

  least
}

test "no time off is wasted on the way to a load, with one, or home" (seed: u32) {
  var rng = random.new(seed)
  (used, minutes) = (any_hours(edit rng), 1 + rng.below([600, 3_600][rng.below(2)]))
  soonest = least_minutes(us_rules, used, minutes)

  roads = roads_of([("a", "b", minutes), ("b", "c", 1)])
  planner = Planner { roads, rules: us_rules }
  start = position("a", 0, used)
  first = Load { id: "ab", terms: terms("a", "b", 0, 0) }
  for closes in [soonest - 1, soonest] {
    next = Load { id: "bc", terms: terms("b", "c", 0, closes) }
    is_in_reach = closes == soonest
    expect keep_reachable(planner, [start], [next])[0].ids().has("bc") == is_in_reach
    expect keep_reachable(planner, [start], [first, next])[0].ids().has("bc") == is_in_reach
  }

  expect offers.soonest_home(planner, [Trip { start }], "b")?.home_at() == soonest
}

test "a load is kept if any of the starts reaches it" {
  planner = Planner { roads: roads_of([("a", "b", 100), ("b", "c", 1)]), rules: us_rules }
  tired = position("a", 0, Hours { ..fresh, shift: 800 })
  rested = position("a", 50)
  for (origin, destination, closes, start) in [("a", "b", 0, tired), ("b", "c", 150, rested)] {
    load = Load { id: "1", terms: terms(origin, destination, 0, closes) }
    trips = keep_reachable(planner, [tired, rested], [load])
    expect not trips.is_empty() and trips.all(trip => trip.ids() == ["1"] and trip.start == start)
  }
}

// Draws a delivery window that some of these ways to the dock, or their waits, only just meet or
// miss.
fn any_window(edit rng: random.Rng, rules: RestRules, arrived: [Way]) -> Window? {
  if arrived.is_empty() or rng.below(4) == 0 { return none }
  opens = arrived[rng.below(arrived.size)].standing.time + rng.below(1_400) - 600
  ready = compared(arrived.flat_map(way => every_wait(rules, way, opens)))
  Window { opens, closes: max(opens, ready[rng.below(ready.size)].standing.time - rng.below(2)) }
}

// Draws a load that's still on the truck at the start, and returns every way to be rid of it.
fn any_on_board(edit rng: random.Rng, rules: RestRules, start: Way) -> (Terms, List<Way>) {
  load = Terms {
    ..terms("h", "a", 0, 0),
    unloading_minutes: rng.below(120),
    delivery: any_window(edit rng, rules, [start]),
  }

  in_time = every_unloading(rules, [start], load)
  (load, if in_time.is_empty() { [start.after_dock(load.unloading_minutes)] } else { in_time })
}

// Draws three loads whose windows some choices of time off only just meet or miss.
fn expect_best_time_off(edit rng: random.Rng, rules: RestRules, minutes: [Size]) {
  roads = roads_to_stops(minutes)
  planner = Planner { roads, rules }
  has_windows = each(false, true)
  hours = if rng.below(4) == 0 { fresh } else { any_hours(edit rng) }
  start = position("a", 0, hours)

  var ways: List<Way> = [Way { standing: start.standing }], held = List<Load>()
  var on_board: Terms? = none
  if has_windows and rng.below(2) == 0 { (on_board, ways) = any_on_board(edit rng, rules, ways[0]) }
  starts = empty_positions(rules, start, on_board)

  for i in [0, 2, 4] {
    arrivals = every_drive(rules, ways[..1], minutes[i])
    opens = arrivals[rng.below(arrivals.size)].standing.time + rng.below(1_400) - 600
    ready = every_approach(rules, ways, minutes[i], opens)
    closes = max(opens, ready[rng.below(ready.size)].standing.time - rng.below(2))
    var load = Terms {
      ..terms(stops[i + 1], stops[i + 2], opens, closes),
      loading_minutes: rng.below(120),
      unloading_minutes: rng.below(120),
    }

    arrived = every_carry(rules, ready, minutes[i + 1], load)
    if has_windows { load.delivery = any_window(edit rng, rules, arrived) }
    held.push(Load { id: "{i}", terms: load })
    delivered = every_unloading(rules, arrived, load)
    if keep_reachable(planner, starts, held)[0].ids().has("{i}") {
      expect not delivered.is_empty()
      ways = delivered
    } else {
      expect delivered.all(way => way.is_beaten)
    }
  }

  shown = offers.soonest_home(planner, keep_reachable(planner, starts, held), "h")
    else panic("every place has a road home")
  at_home = every_drive(rules, ways, minutes[6])
  expect at_home.any(way => way.standing.time == shown.home_at())
  expect at_home.all(way => way.is_beaten or shown.home_at() <= way.standing.time)

  if on_board is none and not shown.trip.hauls.is_empty() {
    wish = Wish { start, home: "h", home_by: shown.home_at() }
    expect offers.plan(planner, wish, shown.trip.loads()) == shown
  }
}

test "no choice of time off keeps more loads, or is home sooner" (seed: u32) {
  var rng = random.new(seed), minutes = List<Size>()
  for _ in 0..7 { minutes.push(1 + rng.below([100, 900][rng.below(2)])) }
  minutes[rng.below(7)] = [1 + rng.below(3_600), 3_600][rng.below(8) / 7]
  expect_best_time_off(edit rng, us_rules, minutes)
}

test "under drawn rest rules, no choice of time off keeps more loads or is home sooner" (
  seed: u32,
) {
  var rng = random.new(seed), minutes = List<Size>()
  rules = any_rules(edit rng)
  longest = min(3 * rules.driving_allowed(fresh), rules.max_work_in_cycle)
  for _ in 0..7 { minutes.push(1 + rng.below(longest)) }
  expect_best_time_off(edit rng, rules, minutes)
}
