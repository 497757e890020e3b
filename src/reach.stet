// Which of a driver's later loads they keep after a delay.
import ./loads { Load, are_distinct }
import ./planning { Planner, extend_misses_no_way, unbeaten_way_begins_with_one }
import ./timetable { ways_to_keep_times }
import ./trips { Haul, Position, Trip, trips_from }

// Returns the best ways to go on with the hauls that a chain shows. All are kept if the driver can
// keep to their loading times, and otherwise those that are in reach.
pub fn ways_to_reschedule(planner: Planner, starts: [Position], shown: [Haul]) -> List<Trip> {
  require not starts.is_empty()
  claim not result.is_empty()
  claim every trip in result {
    starts.has(trip.start)
      and planner.is_trip(trip)
      and keeps_all_it_can(planner, starts, trip, shown)
  }

  claim every trip in ways_to_keep_times(planner, starts, shown) { result.has(trip) }
  claim every kept in result {
    every way: Trip {
      if planner.is_unbeaten(way, starts, kept.loads()) {
        any trip in result { trip.end() == way.end() }
      }
    }
  }

  own = keep_reachable(planner, starts, shown.map(haul => haul.load))
  on_time = ways_to_keep_times(planner, starts, shown)
  if on_time.is_empty() { return own }

  // The planner's own come first, so that they win a tie.
  own.filter(trip => trip.hauls.size == shown.size) + on_time
}

pub spec fn keeps_all_it_can(
  planner: Planner,
  starts: [Position],
  trip: Trip,
  shown: [Haul],
) -> Bool {
  loads = shown.map(haul => haul.load)
  ways_to_keep_times(planner, starts, shown) returns _
    and if ways_to_keep_times(planner, starts, shown).is_empty() {
      keeps_all_in_reach(planner, starts, trip, loads)
    } else {
      trip.hauls.map(haul => haul.load) == loads
    }
}

// Goes through the loads in order, and skips each that can't be reached after the ones that were
// kept. Returns the best ways to haul those, from any of `starts`, which are all in one place.
pub fn keep_reachable(planner: Planner, starts: [Position], loads: [Load]) -> List<Trip> {
  require not starts.is_empty()
  claim not result.is_empty()
  claim planner.are_best_ways(result, starts, in_reach(planner, starts, loads))
  claim every trip in result {
    starts.has(trip.start)
      and planner.is_trip(trip)
      and keeps_all_in_reach(planner, starts, trip, loads)
  }

  claim if planner.has_unbeaten_way(starts, loads) { in_reach(planner, starts, loads) == loads }

  var trips = trips_from(starts)
  for done, load in loads {
    // No unbeaten way to haul the kept loads is lost.
    invariant planner.are_best_ways(trips, starts, in_reach(planner, starts, loads[..done]))
    invariant if planner.has_unbeaten_way(starts, loads[..done]) {
      in_reach(planner, starts, loads[..done]) == loads[..done]
    }

    invariant every trip in trips { planner.is_trip(trip) }
    invariant every trip in trips {
      every i in 0..done {
        in_reach(planner, starts, loads[..i]).size <= trip.hauls.size
          and is_kept_if_in_time(planner, starts, trip, loads[..i], loads[i])
      }
    }

    longer = planner.extend(trips, load)
    spec kept = in_reach(planner, starts, loads[..done])
    proof extend_misses_no_way(planner, trips, starts, kept, load, longer)
    proof unbeaten_way_begins_with_one(planner, starts, loads[..done], load)
    prove if planner.has_unbeaten_way(starts, kept + [load]) { not longer.is_empty() }
    if not longer.is_empty() { trips = longer }
  }

  proof all_are_in_reach(planner, starts, loads)
  trips
}

// `in_reach` is the rule, and the rest is what a driver would notice if that rule were wrong.
pub spec fn keeps_all_in_reach(
  planner: Planner,
  starts: [Position],
  trip: Trip,
  loads: [Load],
) -> Bool {
  kept = trip.hauls.map(haul => haul.load)
  kept == in_reach(planner, starts, loads)
    and (every load in kept { loads.has(load) })
    and (if planner.can_haul(starts, loads) { kept == loads })
    and every i in 0..loads.size {
      is_kept_if_in_time(planner, starts, trip, loads[..i], loads[i])
    }
}

// The loads that can be hauled after those before them that are in reach themselves.
pub spec fn in_reach(planner: Planner, starts: [Position], loads: [Load]) -> [Load] {
  claim result.size <= loads.size and every load in result { loads.has(load) }
  claim if are_distinct(loads) { are_distinct(result) }
  claim if result.size == loads.size { result == loads }

  last = loads.last() else return []
  kept = in_reach(planner, starts, loads[..loads.size - 1])
  if planner.can_haul(starts, kept + [last]) { kept + [last] } else { kept }
}

// The load comes next in the trip, after the earlier ones that it kept, if any unbeaten way hauls
// them all, or if it's plainly in reach from where this very trip is after those.
spec fn is_kept_if_in_time(
  planner: Planner,
  starts: [Position],
  trip: Trip,
  earlier: [Load],
  load: Load,
) -> Bool {
  kept = in_reach(planner, starts, earlier)
  is_in_time = planner.is_plainly_in_reach(trip.position_after(kept.size), load.terms)
  if is_in_time or planner.has_unbeaten_way(starts, kept + [load]) {
    trip.hauls.get(kept.size)?.load == load
  }
}

proof fn all_are_in_reach(planner: Planner, starts: [Position], loads: [Load]) {
  claim if planner.can_haul(starts, loads) { in_reach(planner, starts, loads) == loads }

  if loads.size > 0 {
    earlier = loads[..loads.size - 1]
    all_are_in_reach(planner, starts, earlier)
  }
}
