// The proofs take "in reach" to mean by one of the planner's ways. This compares those ways with
// every choice of time off, on one road and on a whole chain.
import random
import ./chains { Chain }
import ./hours { Hours, RestRules, fresh }
import ./loads { Terms, Window }
import ./logbook { Log, Standing }
import ./offers { Wish }
import ./roads { Place, Roads }
import ./samples { any_hours, any_rules, position, roads_of, terms, us_rules }
import ./trips { Haul }
import ./unloading { empty_positions }

// Tries a break, a rest and a restart at each limit, and returns the least time that a drive takes.
fn least_minutes(rules: RestRules, used: Hours, minutes: Size, to_beat: Int = 1_000_000) -> Int {
  stint = rules.driving_allowed(used).clamp(0, minutes)
  if stint == minutes or minutes >= to_beat { return min(minutes, to_beat) }

  var least = to_beat
  for off in [rules.break_minutes, rules.rest_minutes, rules.restart_minutes] {
    rested = used.after_driving(stint).after_time_off(rules, off)
    if rules.driving_allowed(rested) > 0 {
      least = stint + off + least_minutes(rules, rested, minutes - stint, least - stint - off)
    }
  }

  least
}

test "no time off is wasted on the way to a load, with one, or home" (seed: u32) {
  var rng = random.new(seed)
  (used, minutes) = (any_hours(edit rng), 1 + rng.below([600, 3_600][rng.below(2)]))
  soonest = least_minutes(us_rules, used, minutes)

  roads = roads_of([("a", "b", minutes), ("b", "c", 1)])
  planner = Planner { roads, rules: us_rules }
  start = position("a", 0, used)
  first = Load { id: "ab", terms: terms("a", "b", 0, 0) }
  for closes in [soonest - 1, soonest] {
    next = Load { id: "bc", terms: terms("b", "c", 0, closes) }
    is_in_reach = closes == soonest
    expect keep_reachable(planner, [start], [next])[0].ids().has("bc") == is_in_reach
    expect keep_reachable(planner, [start], [first, next])[0].ids().has("bc") == is_in_reach
  }

  expect offers.soonest_home(planner, [Trip { start }], "b")?.home_at() == soonest
}

test "a load is kept if any of the starts reaches it" {
  planner = Planner { roads: roads_of([("a", "b", 100), ("b", "c", 1)]), rules: us_rules }
  tired = position("a", 0, Hours { ..fresh, shift: 800 })
  rested = position("a", 50)
  for (origin, destination, closes, start) in [("a", "b", 0, tired), ("b", "c", 150, rested)] {
    load = Load { id: "1", terms: terms(origin, destination, 0, closes) }
    trips = keep_reachable(planner, [tired, rested], [load])
    expect not trips.is_empty() and trips.all(trip => trip.ids() == ["1"] and trip.start == start)
  }
}

// How one schedule stands at some point of a chain. The planner needn't weigh it once it's beaten,
// which is when another has been at the same point no later, and with no more of any limit used.
type Way { standing: Standing, is_beaten: Bool = false }

fn Way.after(self, minutes: Size, hours: Hours) -> Way {
  Way { ..self, standing: Standing { time: @standing.time + minutes, hours } }
}

fn Way.after_time_off(self, rules: RestRules, minutes: Size) -> Way {
  @after(minutes, @standing.hours.after_time_off(rules, minutes))
}

fn Way.after_dock(self, minutes: Size) -> Way {
  @after(minutes, @standing.hours.after_other_work(minutes))
}

fn Way.measures(self) -> List<Int> {
  Hours { driving_since_break, driving_in_shift, shift, work_in_cycle } = @standing.hours
  [@standing.time, driving_since_break, driving_in_shift, shift, work_in_cycle]
}

// Takes ways to one point, and marks the beaten ones. It only leaves out repeats.
fn compared(ways: [Way]) -> List<Way> {
  var distinct = List<Way>(), best = List<List<Int>>()
  for way in ways.sorted_by(each_way => (each_way.measures(), each_way.is_beaten)) {
    if distinct.last()?.standing == way.standing { continue }
    mine = way.measures()
    has_better = best.any(other => every i in 0..5 { other[i] <= mine[i] })
    distinct.push(Way { ..way, is_beaten: way.is_beaten or has_better })
    if not has_better { best.push(mine) }
  }

  distinct
}

// At each limit, tries every length of time off that lets the driver go on.
fn every_drive(rules: RestRules, ways: [Way], minutes: Size) -> List<Way> {
  var leaving = copy ways, left = minutes, stopped = Map<Size, List<Way>>()
  loop {
    for way in leaving {
      stint = rules.driving_allowed(way.standing.hours).clamp(0, left)
      driven = way.after(stint, way.standing.hours.after_driving(stint))
      stopped.get_or_insert(left - stint, []).push(driven)
    }

    left = stopped.keys().max() else return []
    here = compared(stopped.swap_remove(left) else panic("it's one of the keys"))
    if left == 0 { return here }
    leaving = [rules.break_minutes, rules.rest_minutes, rules.restart_minutes]
      .flat_map(off => here.map(way => way.after_time_off(rules, off)))
      .filter(way => rules.driving_allowed(way.standing.hours) > 0)
  }
}

// A driver who gets to a dock before it opens waits, and may stretch the wait.
fn every_wait(rules: RestRules, arrived: Way, opens: Int) -> List<Way> {
  early = max(opens - arrived.standing.time, 0)
  var ready: List<Way> = [arrived.after_time_off(rules, early)]
  for off in [rules.break_minutes, rules.rest_minutes, rules.restart_minutes] {
    if 0 < early < off { ready.push(arrived.after_time_off(rules, off)) }
  }

  ready
}

// Every way to be ready for a load whose window never closes.
fn every_approach(rules: RestRules, ways: [Way], minutes: Size, opens: Int) -> List<Way> {
  var ready = List<Way>()
  for way in ways {
    for arrived in every_drive(rules, [way], minutes) {
      ready.append(every_wait(rules, arrived, opens))
      early = max(opens - arrived.standing.time, 0)
      if 0 < early < rules.rest_minutes and way.standing.hours.shift == 0 {
        later = Way { ..way.after_time_off(rules, early), is_beaten: arrived.is_beaten }
        ready.append(every_drive(rules, [later], minutes))
      }
    }
  }

  compared(ready.filter(way => way.standing.time >= opens))
}

fn every_carry(rules: RestRules, ready: [Way], minutes: Size, load: Terms) -> List<Way> {
  loaded = ready
    .filter(way => way.standing.time <= load.pickup_closes)
    .map(way => way.after_dock(load.loading_minutes))
  every_drive(rules, loaded, minutes)
}

// Draws a delivery window that some of these ways to the dock, or their waits, only just meet or
// miss.
fn any_window(edit rng: random.Rng, rules: RestRules, arrived: [Way]) -> Window? {
  if arrived.is_empty() or rng.below(4) == 0 { return none }
  opens = arrived[rng.below(arrived.size)].standing.time + rng.below(1_400) - 600
  ready = compared(arrived.flat_map(way => every_wait(rules, way, opens)))
  Window { opens, closes: max(opens, ready[rng.below(ready.size)].standing.time - rng.below(2)) }
}

fn every_unloading(rules: RestRules, arrived: [Way], load: Terms) -> List<Way> {
  ready = if load.delivery is some(window) {
    compared(arrived.flat_map(way => every_wait(rules, way, window.opens)))
      .filter(way => way.standing.time <= window.closes)
  } else {
    copy arrived
  }

  ready.map(way => way.after_dock(load.unloading_minutes))
}

// Draws a load that's still on the truck at the start, and returns every way to be rid of it.
fn any_on_board(edit rng: random.Rng, rules: RestRules, start: Way) -> (Terms, List<Way>) {
  load = Terms {
    ..terms("h", "a", 0, 0),
    unloading_minutes: rng.below(120),
    delivery: any_window(edit rng, rules, [start]),
  }

  in_time = every_unloading(rules, [start], load)
  (load, if in_time.is_empty() { [start.after_dock(load.unloading_minutes)] } else { in_time })
}

const places: List<Place> = ["a", "b", "c", "d", "e", "f", "g", "h"]

// The road to each of the seven stops after a takes the same time from anywhere.
fn roads_to_stops(minutes: [Size]) -> Roads {
  roads_of(places.flat_map(from => List.filled_by(7, i => (from, places[i + 1], Int(minutes[i])))))
}

// Draws three loads whose windows some choices of time off only just meet or miss.
fn expect_best_time_off(edit rng: random.Rng, rules: RestRules, minutes: [Size]) {
  roads = roads_to_stops(minutes)
  planner = Planner { roads, rules }
  has_windows = each(false, true)
  hours = if rng.below(4) == 0 { fresh } else { any_hours(edit rng) }
  start = position("a", 0, hours)

  var ways: List<Way> = [Way { standing: start.standing }], held = List<Load>()
  var on_board: Terms? = none
  if has_windows and rng.below(2) == 0 { (on_board, ways) = any_on_board(edit rng, rules, ways[0]) }
  starts = empty_positions(rules, start, on_board)

  for i in [0, 2, 4] {
    arrivals = every_drive(rules, ways[..1], minutes[i])
    opens = arrivals[rng.below(arrivals.size)].standing.time + rng.below(1_400) - 600
    ready = every_approach(rules, ways, minutes[i], opens)
    closes = max(opens, ready[rng.below(ready.size)].standing.time - rng.below(2))
    var load = Terms {
      ..terms(places[i + 1], places[i + 2], opens, closes),
      loading_minutes: rng.below(120),
      unloading_minutes: rng.below(120),
    }

    arrived = every_carry(rules, ready, minutes[i + 1], load)
    if has_windows { load.delivery = any_window(edit rng, rules, arrived) }
    held.push(Load { id: "{i}", terms: load })
    delivered = every_unloading(rules, arrived, load)
    if keep_reachable(planner, starts, held)[0].ids().has("{i}") {
      expect not delivered.is_empty()
      ways = delivered
    } else {
      expect delivered.all(way => way.is_beaten)
    }
  }

  shown = offers.soonest_home(planner, keep_reachable(planner, starts, held), "h")
    else panic("every place has a road home")
  at_home = every_drive(rules, ways, minutes[6])
  expect at_home.any(way => way.standing.time == shown.home_at())
  expect at_home.all(way => way.is_beaten or shown.home_at() <= way.standing.time)

  if on_board is none and not shown.trip.hauls.is_empty() {
    wish = Wish { start, home: "h", home_by: shown.home_at() }
    expect offers.plan(planner, wish, shown.trip.loads()) == shown
  }
}

test "no choice of time off keeps more loads, or is home sooner" (seed: u32) {
  var rng = random.new(seed), minutes = List<Size>()
  for _ in 0..7 { minutes.push(1 + rng.below([100, 900][rng.below(2)])) }
  minutes[rng.below(7)] = [1 + rng.below(3_600), 3_600][rng.below(8) / 7]
  expect_best_time_off(edit rng, us_rules, minutes)
}

test "nor does any under other rest rules" (seed: u32) {
  var rng = random.new(seed), minutes = List<Size>()
  rules = any_rules(edit rng)
  longest = min(3 * rules.driving_allowed(fresh), rules.max_work_in_cycle)
  for _ in 0..7 { minutes.push(1 + rng.below(longest)) }
  expect_best_time_off(edit rng, rules, minutes)
}

// The rest of this file is about keeping to the loading times that a chain shows. Only the time off
// within one road is left to the planner's usual rule, and nothing else counts as beaten.
fn best_drives(rules: RestRules, way: Way, minutes: Size) -> List<Way> {
  every_drive(rules, [Way { standing: way.standing }], minutes).filter(end => not end.is_beaten)
}

// Drives at once, and waits at the pickup. A driver whose shift hasn't begun also tries leaving at
// every later minute.
fn ready_at(rules: RestRules, way: Way, minutes: Size, time: Int) -> List<Way> {
  spare = time - way.standing.time - minutes
  latest = if way.standing.hours.shift == 0 { min(spare, rules.rest_minutes) } else { 0 }
  var at_once = List<Way>(), later = List<Way>()
  for delay in 0..=latest {
    edit ready = if delay == 0 { at_once } else { later }
    for arrived in best_drives(rules, way.after_time_off(rules, delay), minutes) {
      wait = Size.of(time - arrived.standing.time) else continue
      ready.push(arrived.after_time_off(rules, wait))
    }
  }

  at_once + compared(at_once + later).filter(ready => not ready.is_beaten)
}

// Returns the soonest time home of any way to load these hauls just when they were to be loaded.
fn home_by_keeping_times(planner: Planner, from: Position, shown: [Haul]) -> Int? {
  rules = planner.rules
  var ways: List<Way> = [Way { standing: from.standing }], place = from.place
  for haul in shown {
    load = haul.load.terms
    (empty, loaded) = (minutes_between(planner, place, load.origin), haul.carry.miles)
    ready = ways.flat_map(way => ready_at(rules, way, empty, haul.carry.log.start.time))
    arrived = compared(ready)
      .flat_map(way => best_drives(rules, way.after_dock(load.loading_minutes), loaded))
    (ways, place) = (compared(every_unloading(rules, arrived, load)), load.destination)
  }

  every_drive(rules, ways, minutes_between(planner, place, "h")).map(way => way.standing.time).min()
}

fn minutes_between(planner: Planner, from: Place, to: Place) -> Size {
  planner.road(from, to)?.minutes else panic("there's a road to every stop")
}

// Claims three loads. A pickup has often long been open, so that a driver who sets out sooner
// loads sooner, and then spends their shift waiting for a delivery.
fn any_chain(edit rng: random.Rng, planner: Planner, hours: Hours) -> Chain {
  start = position("a", 0, hours)
  wish = Wish { start, home: "h", home_by: 1_000_000 }
  var held = List<Load>()
  for i in [1, 3, 5] {
    var load = Terms {
      ..terms(places[i], places[i + 1], -9_000, 900_000),
      loading_minutes: rng.below(120),
      unloading_minutes: rng.below(2) * rng.below(120),
    }

    trip = offers.plan(planner, wish, held + [Load { id: "{i}", terms: load }]).trip
    Log { start: loading, end, .. } = trip.hauls[held.size].carry.log
    wait = rng.below(2) * rng.below(700)
    if wait > 0 { load.pickup_opens = loading.time + wait }
    if rng.below(4) > 0 {
      opens = end.time + wait + rng.below(2) * rng.below(300) - load.unloading_minutes
      load.delivery = Window { opens, closes: opens + rng.below([60, 900][rng.below(2)]) }
    }

    held.push(Load { id: "{i}", terms: load })
    _ = offers.plan(planner, wish, held) catch offers.Refusal(_) {
      held[held.size - 1].terms.delivery = none
    }
  }

  Chain(wish, offers.plan(planner, wish, held))
}

fn expect_no_worse(planner: Planner, later: Chain, from: Position, shown: [Haul]) {
  home_at = home_by_keeping_times(planner, from, shown) else return
  expect later.trip.loads() == shown.map(haul => haul.load)
  expect later.homeward is some(leg) and leg.log.end.time <= home_at
}

// Takes a drawn chain through cancellations, and reports that are early, on time or late.
fn expect_times_are_weighed(seed: u32, has_usual_rules: Bool) {
  var rng = random.new(seed), minutes = List<Size>()
  rules = if has_usual_rules { us_rules } else { any_rules(edit rng) }
  longest = min(2 * rules.driving_allowed(fresh), rules.max_work_in_cycle)
  for _ in 0..7 {
    minutes.push(1 + rng.below([longest / 5, longest][rng.below(2)]))
  }

  roads = roads_to_stops(minutes)
  planner = Planner { roads, rules }

  hours = if rng.below(4) == 0 { any_hours(edit rng) } else { fresh }
  var chain = any_chain(edit rng, planner, hours)
  for _ in 0..4 {
    (shown, start) = (copy chain.trip.hauls, copy chain.trip.start)
    if shown.is_empty() { return }
    if rng.below(3) == 0 {
      id = shown[rng.below(shown.size)].load.id
      chain = chain.after_cancellation(planner, id)
      expect_no_worse(planner, chain, start, shown.filter(haul => haul.load.id != id))
    } else {
      count = rng.below(4) / 3
      var from = if count == 0 { start } else { shown[0].carry.end() }
      from.standing.time += rng.below(2) * (60 - rng.below(700))
      chain = chain.after_report(planner, count, from)
      expect_no_worse(planner, chain, from, shown[count..])
    }
  }
}

test "no report or cancellation does worse than keeping to the chain's loading times" (seed: u32) {
  expect_times_are_weighed(seed, has_usual_rules: each(true, false))
}

test "a driver who is ready sooner, and whose shift hasn't begun, loses nothing" (seed: u32) {
  var rng = random.new(seed), minutes = List<Size>()
  for _ in 0..7 { minutes.push(1 + rng.below(1_200)) }
  roads = roads_to_stops(minutes)
  planner = Planner { roads, rules: us_rules }
  chain = any_chain(edit rng, planner, Hours { ..fresh, work_in_cycle: rng.below(4_200) })

  var from = copy chain.trip.start
  from.standing.time -= rng.below(1_400)
  expect_as_good(chain.after_report(planner, 0, from), chain)
}

fn expect_as_good(later: Chain, before: Chain) {
  expect later.held() == before.held()
  expect later.homeward is some(leg)
    and before.homeward is some(was)
    and leg.log.end.time <= was.log.end.time
}

// Each row has a load's pickup opening, its minutes at each dock, and any delivery opening.
fn expect_no_loss_if_sooner(minutes: [Size], worked: Size, rows: [(Int, Int, Int, Int?)]) {
  roads = roads_to_stops(minutes)
  planner = Planner { roads, rules: us_rules }
  loads = List.filled_by(rows.size, i => {
    (opens, loading_minutes, unloading_minutes, due) = rows[i]
    delivery = due.map(minute => Window { opens: minute, closes: 900_000 })
    plain = terms(places[2 * i + 1], places[2 * i + 2], opens, 900_000)
    Load { id: "{i}", terms: Terms { ..plain, loading_minutes, unloading_minutes, delivery } }
  })

  hours = Hours { ..fresh, work_in_cycle: worked }
  var start = position("a", 0, hours)
  wish = Wish { start, home: "h", home_by: 900_000 }
  chain = Chain(wish, offers.plan(planner, wish, loads))
  start.standing.time = -450
  expect_as_good(chain.after_report(planner, 0, start), chain)
}

test "nor one for whom a whole rest at the first pickup would be worse than leaving later" {
  rows: List<(Int, Int, Int, Int?)> = [
    (723, 50, 79, 2_003),
    (2_392, 64, 0, none),
    (3_946, 43, 0, none),
  ]
  expect_no_loss_if_sooner([176, 442, 231, 146, 164, 1_120, 248], worked: 587, rows)
}

test "nor one with too many ways to keep to the times for all to be weighed" {
  rows: List<(Int, Int, Int, Int?)> = [
    (8_189, 89, 0, 18_858),
    (26_012, 61, 0, 31_257),
    (39_659, 98, 0, 47_869),
  ]
  expect_no_loss_if_sooner([3_591, 3_653, 3_772, 1_464, 3_576, 3_381, 3_519], worked: 2_519, rows)
}
