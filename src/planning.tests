import ./hours { Hours, fresh }
import ./loads { Window }
import ./samples { described, position, roads_of, terms, us_rules }

// Describes each way for a driver in a, at minute 0, to haul this load.
fn ways(hours: Hours, load_terms: Terms) -> List<Text> {
  roads = roads_of([("a", "b", 60), ("b", "c", 100)])
  start = position("a", 0, hours)
  planner = Planner { roads, rules: us_rules }
  planner.extend([Trip { start }], Load { id: "1", terms: load_terms }).map(trip => {
    described(trip.hauls[0].approach.log.steps + trip.hauls[0].carry.log.steps)
  })
}

const on_shift = Hours { ..fresh, shift: 100, work_in_cycle: 100 }

test "a load is reached in the last minute of its window, and no later" {
  expect ways(fresh, terms("b", "c", 0, 60)) == ["driving 60, driving 100"]
  expect ways(fresh, terms("b", "c", 0, 59)) == []
}

test "a rest on the way can put a load out of reach" {
  tired = Hours { ..fresh, shift: 800 }
  expect ways(tired, terms("b", "c", 0, 659)) == []
  expect ways(tired, terms("b", "c", 0, 660)) == ["driving 40, rest 600, driving 20, driving 100"]
}

test "only stated roads are driven, and only in their own direction" {
  expect ways(fresh, terms("c", "b", 0, 9_000)) == []
  expect ways(fresh, terms("b", "a", 0, 9_000)) == []
}

test "a load in the driver's own town needs no road to it, and takes its time at each dock" {
  load = Terms { ..terms("a", "b", 0, 0), loading_minutes: 45, unloading_minutes: 20 }
  expect ways(fresh, load) == ["loading 45, driving 60, unloading 20"]
}

test "an early driver waits, or makes a rest of the wait if the window allows" {
  waiting = ["rest 600", "restart 2040"].map(
    off => "driving 60, waiting 590, driving 90, {off}, driving 10"
  )
  expect ways(on_shift, terms("b", "c", 650, 659)) == waiting
  expect ways(on_shift, terms("b", "c", 650, 660))
    == waiting + ["driving 60, rest 600, driving 100"]
}

test "a long wait is a rest already, and may become a restart" {
  expect ways(on_shift, terms("b", "c", 1_060, 9_000))
    == ["driving 60, rest 1000, driving 100", "driving 60, restart 2040, driving 100"]
}

test "a driver whose shift hasn't begun may leave later" {
  expect ways(fresh, terms("b", "c", 500, 500))
    == ["driving 60, waiting 440, driving 100", "waiting 440, driving 60, driving 100"]
}

// A load that's ready in a at minute 0, and gets to b at minute 60.
fn due_in_b(opens: Int, closes: Int) -> Terms {
  Terms { ..terms("a", "b", 0, 0), unloading_minutes: 20, delivery: Window { opens, closes } }
}

test "unloading begins by the last minute of a delivery window, and may end after it" {
  expect ways(fresh, due_in_b(0, 60)) == ["driving 60, unloading 20"]
  expect ways(fresh, due_in_b(0, 59)) == []
}

test "a rest on the way can cost a delivery" {
  tired = Hours { ..fresh, shift: 800 }
  expect ways(tired, due_in_b(0, 659)) == []
  expect ways(tired, due_in_b(0, 660)) == ["driving 40, rest 600, driving 20, unloading 20"]
}

test "a driver who is early for a delivery waits, and may stretch the wait within the window" {
  (closes, count) = each((61, 1), (89, 1), (90, 2), (659, 2), (660, 3), (2_099, 3), (2_100, 4))
  time_off = ["waiting 1", "waiting 30", "rest 600", "restart 2040"]
  expect ways(fresh, due_in_b(61, closes))
    == time_off[..count].map(off => "driving 60, {off}, unloading 20")
}

test "a driver who isn't early for a delivery has no wait to stretch" {
  expect ways(fresh, due_in_b(60, 9_000)) == ["driving 60, unloading 20"]
}

test "loading isn't put off to shorten a wait at the delivery" {
  load = Terms { ..due_in_b(500, 500), pickup_closes: 9_000 }
  expect ways(fresh, load) == ["driving 60, waiting 440, unloading 20"]
}

test "the ways to haul a long chain stay few, even if a restart is little more than a rest" {
  rules = RestRules {
    max_driving_between_breaks: 60,
    break_minutes: 30,
    max_driving_in_shift: 65,
    max_shift: 425,
    rest_minutes: 10_858,
    max_work_in_cycle: 457,
    restart_minutes: 10_871,
  }

  planner = Planner { roads: roads_of([("a", "b", 457), ("b", "a", 450)]), rules }
  start = position("b", 0)
  var trips: List<Trip> = [Trip { start }]
  for id in 0..3 {
    trips = planner.extend(trips, Load { id: "{id}", terms: terms("a", "b", 0, 9_000_000) })
  }

  expect 1 <= trips.size <= 300
}
