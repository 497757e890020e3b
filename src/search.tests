import random
import ./chains { Chain }
import ./hours { Hours, RestRules, fresh }
import ./loads { Terms, Window }
import ./roads { Place, Roads }
import ./samples { any_rules, position, roads_of, terms, us_rules }
import ./trips { Haul, Leg, Position }

// Names each chain that a fresh driver in a is offered by the positions of its loads.
fn chains(roads: Roads, home_by: Minute, all_terms: [Terms]) -> List<Text> {
  start = position("a", 0)
  loads = List.filled_by(all_terms.size, i => Load { id: "{i}", terms: all_terms[i] })
  best_offers(
    Planner { roads, rules: us_rules },
    Wish { start, home: "a", home_by },
    loads,
    10,
  ).offers.map(offer => offer.trip.loads().map(load => load.id).join(""))
}

fn there_and_back() -> Roads { roads_of([("a", "b", 100), ("b", "a", 100)]) }

test "an empty board, or a promise that has passed, gives no offers" {
  expect chains(there_and_back(), 9_000, []) == []
  expect chains(there_and_back(), -1, [terms("a", "b", 0, 60)]) == []
}

test "chains are ranked by pay per day, and not by pay" {
  board = [
    terms("a", "b", 0, 0, 100),
    terms("b", "a", 0, 100, 50),
    terms("a", "b", 5_000, 5_000, 900),
  ]
  expect chains(there_and_back(), 9_000, board) == ["01", "0", "1", "012", "02", "12", "2"]
  expect chains(there_and_back(), 200, board) == ["01", "0", "1"]
}

test "a load with no road home is offered only with another that leads there" {
  roads = roads_of([("a", "b", 60), ("b", "c", 60), ("c", "a", 60)])
  expect chains(roads, 9_000, [terms("a", "b", 0, 0), terms("b", "c", 0, 60)]) == ["01", "1"]
}

test "a chain has at most three loads, and none twice" {
  board = List.filled_by(4, i => terms("a", "b", 0, 9_000, 100 + i))
  for chain in chains(roads_of([("a", "b", 10), ("b", "a", 1)]), 9_000, board) {
    expect chain.size <= 3 and Set.of(chain.bytes).size == chain.size
  }
}

test "a chain whose last unloading passes the cycle's limit is offered with no restart" {
  hours = Hours { ..fresh, work_in_cycle: 4_100 }
  start = position("a", 0, hours)
  load = Load { id: "ab", terms: Terms { ..terms("a", "b", 0, 0), unloading_minutes: 60 } }
  planner = Planner { roads: there_and_back(), rules: us_rules }
  found = best_offers(planner, Wish { start, home: "b", home_by: 160 }, [load], 1)
  expect found.offers.map(offer => offer.home_at()) == [160]
}

// A small board on which most loads could follow one another. Some roads are missing, and a detour
// may be quicker than the direct road.
type Sample { roads: Roads, rules: RestRules, wish: Wish, loads: List<Load> }

fn sample(seed: u32) -> Sample {
  var rng = random.new(seed), stated = List<(Place, Place, Int)>(), loads = List<Load>()
  places: List<Place> = ["a", "b", "c", "d"]
  scale = [5, 200, 900][rng.below(3)]
  for from in places {
    for to in places {
      if from != to and rng.below(6) > 0 { stated.push((from, to, 1 + rng.below(scale))) }
    }
  }

  for id in 0..rng.below(9) {
    (origin, opens) = (rng.below(4), rng.below(4 * scale))
    destination = (origin + 1 + rng.below(3)) % 4
    pay = 1 + rng.below([2, 100_000][rng.below(2)])
    plain = terms(places[origin], places[destination], opens, opens + rng.below(6 * scale), pay)
    at_docks = Terms { ..plain, loading_minutes: rng.below(scale), unloading_minutes: rng.below(3) }
    loads.push(Load { id: "{id}", terms: at_docks })
  }

  rules = any_rules(edit rng)
  driven = rng.below(2) * rng.below(900)
  hours = Hours {
    driving_since_break: driven / 2,
    driving_in_shift: driven,
    shift: driven,
    work_in_cycle: driven + rng.below(2_000),
  }

  start = position(places[rng.below(4)], 0, hours)
  wish = Wish { start, home: places[rng.below(4)], home_by: rng.below(30 * scale) }
  Sample { roads: roads_of(stated), rules, wish, loads }
}

// The same board, on which most loads have a delivery window.
fn sample_with_windows(seed: u32) -> Sample {
  var rng = random.new(Int(seed) + 1), board = sample(seed)
  for edit load in board.loads {
    if rng.below(5) == 0 { continue }
    minutes = board.roads.get((load.terms.origin, load.terms.destination))?.minutes else 1
    opens = load.terms.pickup_opens + rng.below([3 * minutes, 12 * minutes, 1_500][rng.below(3)])
    soonest = load.terms.pickup_opens + load.terms.loading_minutes + minutes
    closes = max(opens, soonest) + rng.below([2 * minutes, 3_000, 6_000][rng.below(3)])
    load.terms.delivery = Window { opens, closes }
  }

  board.wish.home_by += rng.below(4_000)  // for the waits
  board
}

fn either_sample(seed: u32) -> Sample {
  if each(false, true) { sample_with_windows(seed) } else { sample(seed) }
}

// Plans every list of one, two or three different loads, and sorts them.
fn plain_search(planner: Planner, wish: Wish, loads: [Load]) -> List<Offer> {
  var orders = List<List<Load>>(), found = List<Offer>()
  for a in loads {
    orders.push([a])
    for b in loads {
      if b == a { continue }
      orders.push([a, b])
      for c in loads {
        if c != a and c != b { orders.push([a, b, c]) }
      }
    }
  }

  for order in orders {
    found.push(offers.plan(planner, wish, order) catch offers.Refusal(_) { continue })
  }

  found.sorted_by(offer => (-offer.cents_per_day(), offer.home_at()))
}

test "the search finds just what trying every chain does" (seed: u32) {
  board = either_sample(seed)
  planner = Planner { roads: board.roads, rules: board.rules }
  every_offer = plain_search(planner, board.wish, board.loads)
  for count in [1, 3, 50] {
    expect best_offers(planner, board.wish, board.loads, count)
      == Found { offers: every_offer.first_items(count), is_complete: true }
  }
}

// Follows an offer a minute at a time, as an inspector would, with nothing from the code.
fn inspect(board: Sample, offer: Offer) {
  (rules, start) = (board.rules, board.wish.start)
  Hours { driving_since_break, driving_in_shift, shift, work_in_cycle } = start.standing.hours
  var since_break = driving_since_break, driven = driving_in_shift, on_shift = shift
  var worked = work_in_cycle, off = 0, now = start.standing.time, place = start.place

  var legs = List<(Leg, Terms?)>()
  for haul in offer.trip.hauls {
    legs += [(haul.approach, none), (haul.carry, haul.load.terms)]
  }

  for (leg, load) in legs + [(offer.homeward, none)] {
    if load is some(it) {
      expect it.pickup_opens <= now <= it.pickup_closes
      expect place == it.origin and leg.to == it.destination
    }

    var road_left = if place == leg.to {
      0
    } else {
      board.roads.get((place, leg.to))?.minutes else panic("no road")
    }

    if load is some(it) and it.delivery is some(window) {
      unloads_at = now + leg.log.steps.sum(step => step.minutes) - it.unloading_minutes
      expect window.opens <= unloads_at <= window.closes
    }

    expect leg.miles == road_left
    for step in leg.log.steps {
      if step.activity is :unloading {
        expect road_left == 0 and now + step.minutes == leg.log.end.time
      }

      for _ in 0..step.minutes {
        now += 1
        if step.activity is :driving | :loading | :unloading {
          (off, on_shift, worked) = (0, on_shift + 1, worked + 1)
        } else {
          off += 1
          if on_shift > 0 { on_shift += 1 }
          if off >= rules.break_minutes { since_break = 0 }
          if off >= rules.rest_minutes { (driven, on_shift) = (0, 0) }
          if off >= rules.restart_minutes { worked = 0 }
        }

        if step.activity is :driving {
          (since_break, driven, road_left) = (since_break + 1, driven + 1, road_left - 1)
          expect since_break <= rules.max_driving_between_breaks
            and driven <= rules.max_driving_in_shift
          expect on_shift <= rules.max_shift and worked <= rules.max_work_in_cycle
        }
      }
    }

    expect road_left == 0
    place = leg.to
  }

  expect place == board.wish.home and now == offer.home_at() and now <= board.wish.home_by
}

test "an inspector finds no fault in any offer" (seed: u32) {
  board = either_sample(seed)
  planner = Planner { roads: board.roads, rules: board.rules }
  for offer in best_offers(planner, board.wish, board.loads, 10).offers { inspect(board, offer) }
}

// A report counts the chain's driving afresh, so it may weigh a beaten schedule that the offer
// dropped. That one can be home sooner, if it spends less of its shift waiting for a delivery. So
// can a beaten one that keeps to the offer's loading times.
fn expect_home_as_offered(board: Sample, reported: Chain, offer: Offer) {
  home_at = reported.homeward?.log.end.time else panic("the offer had a road home")
  has_windows = board.loads.any(load => load.terms.delivery is not none)
  times = loading_times(reported.trip.hauls)
  keeps_times = times == loading_times(offer.trip.hauls.last_items(times.size))
  expect if has_windows or not times.is_empty() and keeps_times {
    home_at <= offer.home_at()
  } else {
    home_at == offer.home_at()
  }
}

fn expect_no_loss_on_schedule(board: Sample) {
  planner = Planner { roads: board.roads, rules: board.rules }
  for offer in best_offers(planner, board.wish, board.loads, 10).offers {
    chain = Chain(board.wish, offer)
    for done, haul in offer.trip.hauls {
      later = chain.after_report(planner, done + 1, haul.carry.end())
      expect later.held() == chain.held()[done + 1..] and later.mileage() == chain.mileage()
      expect_home_as_offered(board, later, offer)
    }
  }
}

test "a driver who reports that they're on schedule loses no load" (seed: u32) {
  expect_no_loss_on_schedule(either_sample(seed))
}

test "nor does one whose loading times turn out to have a sooner way home" {
  expect_no_loss_on_schedule(sample(551_335_486))
}

// Where the truck is when the last of a leg's driving ends.
fn arrival(rules: RestRules, leg: Leg) -> Position {
  last = leg.log.steps.find_last_where(step => step.activity is :driving) else panic("no driving")
  var time = leg.log.start.time, hours = leg.log.start.hours
  for step in leg.log.steps[..=last] {
    time += step.minutes
    hours = match step.activity {
      :driving => hours.after_driving(step.minutes)
      :loading => hours.after_other_work(step.minutes)
      else => hours.after_time_off(rules, step.minutes)
    }
  }

  position(leg.to, time, hours)
}

fn expect_no_loss_at_docks(board: Sample) {
  planner = Planner { roads: board.roads, rules: board.rules }
  for offer in best_offers(planner, board.wish, board.loads, 10).offers {
    chain = Chain(board.wish, offer)
    for done, haul in offer.trip.hauls {
      at_dock = arrival(board.rules, haul.carry)
      later = chain.after_report(planner, done + 1, at_dock, still_loaded: true)
      expect later.held() == chain.held()[done + 1..] and later.mileage() == chain.mileage()
      expect later.pay_cents() == chain.pay_cents() and later.delivery?.minutes_late == 0
      expect_home_as_offered(board, later, offer)
    }
  }
}

test "nor does one who reports getting to a dock on schedule, with the load still on" (seed: u32) {
  expect_no_loss_at_docks(either_sample(seed))
}

test "nor one whose report finds a sooner way home, past README.md's limit on a chain's driving" {
  expect_no_loss_at_docks(sample_with_windows(3_587_941_520))
}

fn loading_times(hauls: [Haul]) -> List<(Text, Minute)> {
  hauls.map(haul => (haul.load.id, haul.loading_time()))
}

// Only a cancellation leaves such a place to report from, and it's no part of the schedule.
fn Chain.without_detours(self) -> Chain { Chain { ..self, cancelled_pickups: [] } }

fn ends_at(chain: Chain) -> Minute {
  chain.homeward?.log.end.time else chain.trip.end().standing.time
}

fn expect_cancellations_as_claims(take board: Sample) {
  planner = Planner { roads: board.roads, rules: board.rules }
  found = best_offers(planner, board.wish, board.loads, 10)

  board.wish.home_by = 1_000_000  // No load is given up just to be home in time.
  for offer in found.offers {
    for id in offer.trip.ids() {
      later = Chain(board.wish, offer).after_cancellation(planner, id).without_detours()
      others = offer.trip.loads().filter(load => load.id != id)
      expect later.trip.loads().all(load => others.has(load))
      if others.is_empty() { continue }

      keeps_times = loading_times(later.trip.hauls)
        == loading_times(offer.trip.hauls.filter(haul => haul.load.id != id))
      if later.homeward is some(homeward) { inspect(board, Offer { trip: later.trip, homeward }) }

      afresh = offers.plan(planner, board.wish, others) catch reason {
        expect (later.trip.loads() == others) == (reason is :no_road_home or keeps_times)
        continue
      }

      expect later == Chain(board.wish, afresh) or keeps_times and ends_at(later) < afresh.home_at()
    }
  }
}

test "a cancellation leaves what claiming the others would, unless the old times do better" (
  seed: u32,
) {
  expect_cancellations_as_claims(either_sample(seed))
}

test "as they do on this board" { expect_cancellations_as_claims(sample(1_501)) }

// The chain's new loading times are weighed in their turn, and that may find a sooner way home.
test "sending the last report again after a cancellation changes nothing else" (seed: u32) {
  (board, still_loaded) = (either_sample(seed), each(false, true))
  planner = Planner { roads: board.roads, rules: board.rules }
  for offer in best_offers(planner, board.wish, board.loads, 10).offers {
    carry = offer.trip.hauls[0].carry
    from = if still_loaded { arrival(board.rules, carry) } else { carry.end() }
    reported = Chain(board.wish, offer).after_report(planner, 1, from, still_loaded)
    for id in reported.held() {
      later = reported.after_cancellation(planner, id).without_detours()
      again = later.after_report(planner, 0, from, still_loaded)
      expect loading_times(again.trip.hauls) == loading_times(later.trip.hauls)
      expect again.past == later.past and again.mileage() == later.mileage()
      expect again == later or ends_at(again) < ends_at(later)
    }
  }
}

test "the samples often have chains of three to compare" {
  has_windows = each(false, true)
  boards = List.filled_by(100, seed => {
    if has_windows { sample_with_windows(u32(seed)) } else { sample(u32(seed)) }
  })

  with_three = boards.count(board => {
    planner = Planner { roads: board.roads, rules: board.rules }
    plain_search(planner, board.wish, board.loads).any(offer => offer.trip.hauls.size == 3)
  })

  expect with_three >= 15
}

test "a search that runs out of budget says so, and offers what it has found" (
  seed: u32,
  budget: u16,
) {
  board = either_sample(seed)
  planner = Planner { roads: board.roads, rules: board.rules }
  every_offer = plain_search(planner, board.wish, board.loads)
  found = best_offers(planner, board.wish, board.loads, 3, budget)
  expect found.offers.all(offer => every_offer.has(offer))
  if found.is_complete { expect found.offers == every_offer.first_items(3) }
}

test "loads that all tie can't be told apart by a bound, so the budget ends the search" {
  start = position("a", 0)
  loads = List.filled_by(100, i => Load { id: "{i}", terms: terms("a", "b", 0, 9_000) })
  planner = Planner { roads: there_and_back(), rules: us_rules }
  found =
    best_offers(planner, Wish { start, home: "a", home_by: 9_000 }, loads, 10, budget: 500_000)
  expect not found.is_complete and found.offers.size == 10
}

// Ten loads that tie, so that each of their 820 chains is scheduled.
fn search_ties(rules: RestRules, minutes: Int, opens: Minute, budget: Int) -> Found {
  start = position("a", 0)
  loads = List.filled_by(10, i => Load { id: "{i}", terms: terms("a", "b", opens, 900_000) })
  planner = Planner { roads: roads_of([("a", "b", minutes), ("b", "a", minutes)]), rules }
  best_offers(planner, Wish { start, home: "a", home_by: 900_000 }, loads, 1, budget)
}

test "the ways to wait that are too long to rank don't use up the budget" {
  expect search_ties(us_rules, 50, opens: each(0, 500), budget: 1_200_000).is_complete
}

test "a schedule with many stops uses more of the budget" {
  hourly_rests = RestRules { ..us_rules, max_driving_in_shift: 60 }
  expect not search_ties(hourly_rests, 10_000, opens: 0, budget: 2_400_000).is_complete
}

test "so does a road with many choices of time off to weigh" {
  start = position("a", 0)
  loads = List.filled_by(50, i => Load { id: "{i}", terms: terms("a", "b", 0, 0) })
  for (minutes_home, is_complete) in [(3_840, false), (3_841, true)] {
    roads = roads_of([("a", "b", 60), ("b", "c", minutes_home)])
    wish = Wish { start, home: "c", home_by: 900_000 }
    found = best_offers(Planner { roads, rules: us_rules }, wish, loads, 1, budget: 200_000)
    expect found.is_complete == is_complete
  }
}

// Searches 50 loads from a to b that tie, for a driver who is in a at minute 0.
fn search_due(hours: Hours, minutes: Int, delivery: Window, home_by: Minute, budget: Int) -> Found {
  start = position("a", 0, hours)
  loads =
    List.filled_by(50, i => Load { id: "{i}", terms: Terms { ..terms("a", "b", 0, 0), delivery } })
  planner = Planner { roads: roads_of([("a", "b", minutes)]), rules: us_rules }
  best_offers(planner, Wish { start, home: "b", home_by }, loads, 1, budget)
}

test "a delivery that a fresh driver just makes is offered, and one a minute sooner costs no budget" {
  (minutes, soonest) = each((480, 480), (481, 511), (660, 690), (661, 1_261), (960, 1_560))
  in_time = search_due(fresh, minutes, Window { opens: 0, closes: soonest }, 9_000, usual_budget)
  expect in_time.offers.map(offer => offer.home_at()) == [soonest]
  expect search_due(fresh, minutes, Window { opens: 0, closes: soonest - 1 }, 9_000, budget: 0)
    == Found { offers: [], is_complete: true }
}

test "nor does a delivery that opens after the promise" {
  window = Window { opens: 5_000, closes: 9_000 }
  expect search_due(fresh, 60, window, 5_000, usual_budget).offers.size == 1
  expect search_due(fresh, 60, window, 4_999, budget: 0) == Found { offers: [], is_complete: true }
}

test "a restart that's due may be taken in the wait for a delivery" {
  roads = roads_of([("a", "b", 60), ("b", "a", 60)])
  hours = Hours { ..fresh, work_in_cycle: 4_140 }
  start = position("a", 0, hours)
  due = Terms { ..terms("a", "b", 0, 0), delivery: Window { opens: 2_100, closes: 2_100 } }
  wish = Wish { start, home: "a", home_by: 2_160 }
  found = best_offers(Planner { roads, rules: us_rules }, wish, [Load { id: "ab", terms: due }], 1)
  expect found.offers.map(offer => offer.home_at()) == [2_160]
}

test "a road that's weighed uses the budget even if its delivery is then missed" {
  (tired, window) = (Hours { ..fresh, work_in_cycle: 4_000 }, Window { opens: 0, closes: 7_200 })
  expect search_due(tired, 3_840, window, 900_000, usual_budget).offers == []
  expect not search_due(tired, 3_840, window, 900_000, budget: 200_000).is_complete
}

// A week of loads between places in a row, whose docks are open from 07:00 to 17:00. Each load is
// delivered a day or two after its pickup, so most of a trip is spent waiting.
fn office_hours(seed: u32, towns: Int, load_count: Size) -> Sample {
  var rng = random.new(seed), stated = List<(Place, Place, Int)>(), loads = List<Load>()
  places: List<Place> = List.filled_by(towns, i => "p{i}")
  apart = [140, 280, 560][rng.below(3)] / towns
  for i, from in places {
    for j, to in places {
      if i != j { stated.push((from, to, apart * (i - j).abs())) }
    }
  }

  (days_to_deliver, is_flat_pay) = (1 + rng.below(2), rng.below(3) == 0)
  for id in 0..load_count {
    origin = rng.below(towns)
    destination = (origin + 1 + rng.below(towns - 1)) % towns
    by_mile = apart * (origin - destination).abs() * (180 + rng.below(120))
    pay = 10_000 + if is_flat_pay { 0 } else { by_mile }
    (pickup, due) = (id % 7 * minutes_in_day, (id % 7 + days_to_deliver) * minutes_in_day)
    load = Terms {
      ..terms(places[origin], places[destination], pickup + 420, pickup + 1_020, pay),
      loading_minutes: 60,
      unloading_minutes: 60,
      delivery: Window { opens: due + 420, closes: due + 1_020 },
    }

    loads.push(Load { id: "{id}", terms: load })
  }

  home = places[rng.below(towns)]
  start = position(home, rng.below(1_200))
  wish = Wish { start, home, home_by: 7 * minutes_in_day }
  Sample { roads: roads_of(stated), rules: us_rules, wish, loads }
}

// A search's work grows at least with the square of the loads if it can't rule pairs of them out.
// Loads that all pay the same leave it more ties to go through, and README.md has that limit.
fn expect_little_work(board: Sample) {
  planner = Planner { roads: board.roads, rules: board.rules }
  is_flat_pay = board.loads.all(load => load.terms.pay_cents == board.loads[0].terms.pay_cents)
  budget = usual_budget / if is_flat_pay { 25 } else { 100 }
  expect best_offers(planner, board.wish, board.loads, 10, budget).is_complete
}

test "a tenth of a large board takes a sliver of the budget, however long the waits" (seed: u32) {
  expect_little_work(office_hours(seed, towns: 20, load_count: 1_000))
}

test "so does one on which chains of every length pay the same per day" {
  expect_little_work(office_hours(402_234_279, towns: 20, load_count: 1_000))
}

test "on a small one, the search finds just what trying every chain does, however tired the driver" (
  seed: u32,
) {
  var board = office_hours(seed, towns: 3, load_count: 14)
  board.wish.start.standing.hours.work_in_cycle = 4_200 - Int(seed) % 1_500
  planner = Planner { roads: board.roads, rules: board.rules }
  every_offer = plain_search(planner, board.wish, board.loads)
  for count in [1, 3, 50] {
    expect best_offers(planner, board.wish, board.loads, count)
      == Found { offers: every_offer.first_items(count), is_complete: true }
  }
}
