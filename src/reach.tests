// The proofs take "in reach" to mean by one of the planner's ways. This compares those ways with
// every choice of time off on a road.
import random
import ./hours { Hours, RestRules }
import ./logbook { Standing }
import ./offers
import ./samples { roads_of, terms, us_rules }

// Tries a break, a rest and a restart at each limit, and returns the least time that a drive takes.
fn least_minutes(rules: RestRules, used: Hours, minutes: Size, to_beat: Int = 1_000_000) -> Int {
  stint = rules.driving_allowed(used).clamp(0, minutes)
  if stint == minutes or minutes >= to_beat { return min(minutes, to_beat) }

  var least = to_beat
  for off in [rules.break_minutes, rules.rest_minutes, rules.restart_minutes] {
    rested = used.after_driving(stint).after_time_off(rules, off)
    if rules.driving_allowed(rested) > 0 {
      least = stint + off + least_minutes(rules, rested, minutes - stint, least - stint - off)
    }
  }

  least
}

fn any_hours(edit rng: random.Rng) -> Hours {
  driving_since_break = rng.below(500)
  driving_in_shift = driving_since_break + rng.below(2) * rng.below(200)
  Hours {
    driving_since_break,
    driving_in_shift,
    shift: driving_in_shift + rng.below(400),
    work_in_cycle: driving_in_shift + rng.below(4_200),
  }
}

test "no time off is wasted on the way to a load, with one, or home" (seed: u32) {
  var rng = random.new(seed)
  (used, minutes) = (any_hours(edit rng), 1 + rng.below([600, 3_600][rng.below(2)]))
  soonest = least_minutes(us_rules, used, minutes)

  roads = roads_of([("a", "b", minutes), ("b", "c", 1)])
  planner = Planner { roads, rules: us_rules }
  start = Position { place: "a", standing: Standing { time: 0, hours: used } }
  first = Load { id: "ab", terms: terms("a", "b", 0, 0) }
  for closes in [soonest - 1, soonest] {
    next = Load { id: "bc", terms: terms("b", "c", 0, closes) }
    is_in_reach = closes == soonest
    expect keep_reachable(planner, start, [next])[0].ids().has("bc") == is_in_reach
    expect keep_reachable(planner, start, [first, next])[0].ids().has("bc") == is_in_reach
  }

  expect offers.soonest_home(planner, [Trip { start }], "b")?.home_at() == soonest
}
