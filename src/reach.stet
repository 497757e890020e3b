// Which of a driver's later loads they keep after a delay.
import ./loads { Load, are_distinct }
import ./trips { Planner, Position, Trip, extend_misses_no_way }

// Goes through the loads in order, and skips each that can't be reached after the ones that were
// kept. Returns the best ways to haul those.
pub fn keep_reachable(planner: Planner, from: Position, loads: [Load]) -> List<Trip> {
  claim not result.is_empty()
  claim planner.are_best_ways(result, from, in_reach(planner, from, loads))
  claim every trip in result {
    trip.start == from and planner.is_trip(trip) and keeps_all_in_reach(planner, trip, loads)
  }

  var trips: List<Trip> = [Trip { start: from }]
  for done, load in loads {
    // No unbeaten way to haul the kept loads is lost.
    invariant planner.are_best_ways(trips, from, in_reach(planner, from, loads[..done]))
    invariant every trip in trips { planner.is_trip(trip) }
    invariant every trip in trips {
      every i in 0..done {
        in_reach(planner, from, loads[..i]).size <= trip.hauls.size
          and is_kept_if_in_time(planner, trip, loads[..i], loads[i])
      }
    }

    longer = planner.extend(trips, load)
    spec kept = in_reach(planner, from, loads[..done])
    proof extend_misses_no_way(planner, trips, from, kept, load, longer)
    prove planner.can_haul(from, kept + [load]) == not longer.is_empty()
    prove if planner.has_unbeaten_way(from, kept + [load]) { not longer.is_empty() }
    if not longer.is_empty() { trips = longer }
  }

  proof all_are_in_reach(planner, from, loads)
  trips
}

// `in_reach` is the rule, and the rest is what a driver would notice if that rule were wrong.
pub spec fn keeps_all_in_reach(planner: Planner, trip: Trip, loads: [Load]) -> Bool {
  kept = trip.hauls.map(haul => haul.load)
  kept == in_reach(planner, trip.start, loads)
    and (every load in kept { loads.has(load) })
    and (if planner.can_haul(trip.start, loads) { kept == loads })
    and every i in 0..loads.size { is_kept_if_in_time(planner, trip, loads[..i], loads[i]) }
}

// The loads that can be hauled after those before them that are in reach themselves.
pub spec fn in_reach(planner: Planner, from: Position, loads: [Load]) -> [Load] {
  claim result.size <= loads.size and every load in result { loads.has(load) }
  claim if are_distinct(loads) { are_distinct(result) }

  last = loads.last() else return []
  kept = in_reach(planner, from, loads[..loads.size - 1])
  if planner.can_haul(from, kept + [last]) { kept + [last] } else { kept }
}

// The load comes next in the trip, after the earlier ones that it kept, if any unbeaten way hauls
// them all, or if driving straight to it is in time from where this very trip is after those.
spec fn is_kept_if_in_time(planner: Planner, trip: Trip, earlier: [Load], load: Load) -> Bool {
  kept = in_reach(planner, trip.start, earlier)
  is_in_time = planner.arrives_in_time(trip.position_after(kept.size), load.terms)
    and planner.road(load.terms.origin, load.terms.destination) is not none
  if is_in_time or planner.has_unbeaten_way(trip.start, kept + [load]) {
    trip.hauls.get(kept.size)?.load == load
  }
}

proof fn all_are_in_reach(planner: Planner, from: Position, loads: [Load]) {
  claim if planner.can_haul(from, loads) { in_reach(planner, from, loads) == loads }

  if loads.size > 0 {
    earlier = loads[..loads.size - 1]
    all_are_in_reach(planner, from, earlier)
  }
}
