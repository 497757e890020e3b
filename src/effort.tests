// What uses up a search's budget, and what doesn't.
import ./clock { Minute }
import ./hours { Hours, RestRules, fresh }
import ./loads { Load, Window }
import ./offers { Wish }
import ./sample_boards { Sample, office_hours }
import ./samples { position, roads_of, terms, us_rules }
import ./search { Found, best_offers }

test "loads that all tie can't be told apart by a bound, so the budget ends the search" {
  start = position("a", 0)
  loads = List.filled_by(100, i => Load { id: "{i}", terms: terms("a", "b", 0, 9_000) })
  planner = Planner { roads: roads_of([("a", "b", 100), ("b", "a", 100)]), rules: us_rules }
  found =
    best_offers(planner, Wish { start, home: "a", home_by: 9_000 }, loads, 10, budget: 500_000)
  expect not found.is_complete and found.offers.size == 10
}

// Ten loads that tie, so that each of their 820 chains is scheduled.
fn search_ties(rules: RestRules, minutes: Int, opens: Minute, budget: Int) -> Found {
  start = position("a", 0)
  loads = List.filled_by(10, i => Load { id: "{i}", terms: terms("a", "b", opens, 900_000) })
  planner = Planner { roads: roads_of([("a", "b", minutes), ("b", "a", minutes)]), rules }
  best_offers(planner, Wish { start, home: "a", home_by: 900_000 }, loads, 1, budget)
}

test "the ways to wait that are too long to rank don't use up the budget" {
  expect search_ties(us_rules, 50, opens: each(0, 500), budget: 1_200_000).is_complete
}

test "a schedule with many stops uses more of the budget" {
  hourly_rests = RestRules { ..us_rules, max_driving_in_shift: 60 }
  expect not search_ties(hourly_rests, 10_000, opens: 0, budget: 2_400_000).is_complete
}

test "a road with many choices of time off to weigh uses more of the budget" {
  start = position("a", 0)
  loads = List.filled_by(50, i => Load { id: "{i}", terms: terms("a", "b", 0, 0) })
  for (minutes_home, is_complete) in [(3_840, false), (3_841, true)] {
    roads = roads_of([("a", "b", 60), ("b", "c", minutes_home)])
    wish = Wish { start, home: "c", home_by: 900_000 }
    found = best_offers(Planner { roads, rules: us_rules }, wish, loads, 1, budget: 200_000)
    expect found.is_complete == is_complete
  }
}

// Searches 50 loads from a to b that tie, for a driver who is in a at minute 0.
fn search_due(hours: Hours, minutes: Int, delivery: Window, home_by: Minute, budget: Int) -> Found {
  start = position("a", 0, hours)
  loads =
    List.filled_by(50, i => Load { id: "{i}", terms: Terms { ..terms("a", "b", 0, 0), delivery } })
  planner = Planner { roads: roads_of([("a", "b", minutes)]), rules: us_rules }
  best_offers(planner, Wish { start, home: "b", home_by }, loads, 1, budget)
}

test "a delivery that a fresh driver just makes is offered, and one a minute sooner costs no budget" {
  (minutes, soonest) = each((480, 480), (481, 511), (660, 690), (661, 1_261), (960, 1_560))
  in_time = search_due(fresh, minutes, Window { opens: 0, closes: soonest }, 9_000, usual_budget)
  expect in_time.offers.map(offer => offer.home_at()) == [soonest]
  expect search_due(fresh, minutes, Window { opens: 0, closes: soonest - 1 }, 9_000, budget: 0)
    == Found { offers: [], is_complete: true }
}

test "a delivery that opens after the promise costs no budget" {
  window = Window { opens: 5_000, closes: 9_000 }
  expect search_due(fresh, 60, window, 5_000, usual_budget).offers.size == 1
  expect search_due(fresh, 60, window, 4_999, budget: 0) == Found { offers: [], is_complete: true }
}

test "a road that's weighed uses the budget even if its delivery is then missed" {
  (tired, window) = (Hours { ..fresh, work_in_cycle: 4_000 }, Window { opens: 0, closes: 7_200 })
  expect search_due(tired, 3_840, window, 900_000, usual_budget).offers == []
  expect not search_due(tired, 3_840, window, 900_000, budget: 200_000).is_complete
}

// A search's effort grows at least with the square of the loads if it can't rule pairs of them out.
// Loads that all pay the same leave it more ties to go through, and README.md has that limit.
fn expect_little_effort(board: Sample) {
  planner = board.planner()
  is_flat_pay = board.loads.all(load => load.terms.pay_cents == board.loads[0].terms.pay_cents)
  budget = usual_budget / if is_flat_pay { 25 } else { 100 }
  expect best_offers(planner, board.wish, board.loads, 10, budget).is_complete
}

test "a tenth of a large board takes a sliver of the budget, however long the waits" (seed: u32) {
  expect_little_effort(office_hours(seed, towns: 20, load_count: 1_000))
}

test "a board on which chains of every length pay the same per day takes a sliver of the budget" {
  expect_little_effort(office_hours(402_234_279, towns: 20, load_count: 1_000))
}
