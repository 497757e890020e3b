import ./loads { Terms }
import ./samples { position, roads_of, terms, us_rules }

// Plans for a fresh driver who lives in a, and is there at minute 0. No road leaves e.
fn plan_from_home(home_by: Minute, all_terms: [Terms]) -> Offer {
  roads = roads_of([
    ("a", "b", 60),
    ("b", "c", 100),
    ("c", "a", 200),
    ("c", "d", 300),
    ("d", "a", 30),
    ("a", "e", 10),
  ])
  start = position("a", 0)
  loads = all_terms.map(each_terms => Load { id: each_terms.origin, terms: each_terms })
  plan(Planner { roads, rules: us_rules }, Wish { start, home: "a", home_by }, loads)
}

test "the empty drive home counts toward the promise, to the minute" {
  expect plan_from_home(360, [terms("b", "c", 0, 60)]).home_at() == 360
  expect plan_from_home(359, [terms("b", "c", 0, 60)]) fails :home_too_late
}

test "a break on the way counts toward the promise" {
  chain = [terms("b", "c", 0, 60), terms("c", "d", 0, 160)]
  expect plan_from_home(520, chain).home_at() == 490 + 30
  expect plan_from_home(519, chain) fails :home_too_late
}

test "a load that strands the driver or can't be reached isn't offered" {
  expect plan_from_home(9_000, [terms("a", "e", 0, 60)]) fails :no_road_home
  expect plan_from_home(9_000, [
    terms("b", "c", 0, 60),
    terms("c", "d", 0, 159),
  ]) fails :out_of_reach
}

test "of the ways to wait, the one that's home first is offered" {
  offer = plan_from_home(9_000, [terms("b", "c", 590, 9_000)])
  expect offer.home_at() == 890
  expect offer.trip.hauls[0].approach.log.steps[0].activity == :waiting
}

test "a later start is kept, since an earlier one's shift would run out at the next pickup" {
  offer = plan_from_home(9_000, [terms("a", "b", 10, 9_000), terms("c", "d", 760, 760)])
  expect offer.trip.hauls[0].carry.log.start.time == 600
  expect offer.home_at() == 760 + 330 + 30
}

test "miles and pay are added up over the whole trip" {
  offer = plan_from_home(9_000, [terms("b", "c", 0, 60, 10_000), terms("c", "d", 0, 160, 30_000)])
  expect mileage(offer.trip.hauls, offer.homeward) == Mileage { loaded: 400, empty: 90, total: 490 }
  expect offer.cents_per_day() == 110_769  // $400 in 520 minutes
}
