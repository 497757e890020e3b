// Which of a driver's later loads they keep after a delay.
import ./loads { Load, are_distinct }
import ./trips { Planner, Position, Trip, extend_misses_no_way }

// Goes through the loads in order, and skips each that can't be reached after the ones that were
// kept. Returns the ways to haul those.
pub fn keep_reachable(planner: Planner, from: Position, loads: [Load]) -> List<Trip> {
  claim not result.is_empty()
  claim planner.are_all_ways(result, from, in_reach(planner, from, loads))
  claim every trip in result {
    trip.start == from and planner.is_trip(trip) and keeps_all_in_reach(planner, trip, loads)
  }

  var trips: List<Trip> = [Trip { start: from }]
  for done, load in loads {
    // No way to haul the kept loads is lost, so a load that follows none of them is out of reach.
    invariant planner.are_all_ways(trips, from, in_reach(planner, from, loads[..done]))
    invariant every trip in trips { planner.is_trip(trip) }
    invariant every trip in trips {
      every i in 0..done {
        in_reach(planner, from, loads[..i]).size <= trip.hauls.size
          and is_kept_if_in_time(planner, trip, loads[..i], loads[i])
      }
    }

    longer = planner.extend(trips, load)
    spec kept = in_reach(planner, from, loads[..done])
    proof extend_misses_no_way(planner, trips, from, kept, load, longer)
    prove planner.can_haul(from, kept + [load]) == not longer.is_empty()
    if not longer.is_empty() { trips = longer }
  }

  proof all_are_in_reach(planner, from, loads)
  trips
}

// `in_reach` is the rule, and the rest is what a driver would notice if that rule were wrong.
pub spec fn keeps_all_in_reach(planner: Planner, trip: Trip, loads: [Load]) -> Bool {
  kept = trip.hauls.map(haul => haul.load)
  kept == in_reach(planner, trip.start, loads)
    and (every load in kept { loads.has(load) })
    and (if planner.can_haul(trip.start, loads) { kept == loads })
    and every i in 0..loads.size { is_kept_if_in_time(planner, trip, loads[..i], loads[i]) }
}

// The loads that can be hauled after those before them that are in reach themselves.
pub spec fn in_reach(planner: Planner, from: Position, loads: [Load]) -> [Load] {
  claim result.size <= loads.size and every load in result { loads.has(load) }
  claim if are_distinct(loads) { are_distinct(result) }

  last = loads.last() else return []
  kept = in_reach(planner, from, loads[..loads.size - 1])
  if planner.can_haul(from, kept + [last]) { kept + [last] } else { kept }
}

// If driving straight to the load is in time, from where this very trip is after the earlier loads
// that it kept, then the load comes next in it.
spec fn is_kept_if_in_time(planner: Planner, trip: Trip, earlier: [Load], load: Load) -> Bool {
  turn = in_reach(planner, trip.start, earlier).size
  if planner.arrives_in_time(trip.position_after(turn), load.terms)
      and planner.road(load.terms.origin, load.terms.destination) is not none {
    trip.hauls.get(turn)?.load == load
  }
}

proof fn all_are_in_reach(planner: Planner, from: Position, loads: [Load]) {
  claim if planner.can_haul(from, loads) { in_reach(planner, from, loads) == loads }

  if loads.size > 0 {
    earlier = loads[..loads.size - 1]
    all_are_in_reach(planner, from, earlier)
    prove every trip: Trip {
      if planner.is_way(trip, from, loads) { planner.can_haul(from, earlier) }
    } by {
      prove planner.is_way(Trip { start: from, hauls: trip.hauls[..earlier.size] }, from, earlier)
    }
  }
}
