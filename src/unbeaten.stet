// What it means for loads to be in reach: some choice of how to drive and wait is in time for all,
// among those that are weighed. `are_best_ways` says which those include. The driver may set out
// from any of `starts`.
part of planning

pub spec fn Planner.can_haul(self, starts: [Position], loads: [Load]) -> Bool {
  not @weighed_ways(starts, loads).is_empty()
}

spec fn Planner.weighed_ways(self, starts: [Position], loads: [Load]) -> [Trip] {
  claim result.size <= 1 << 48

  last = loads.last() else return if trips_from(starts) returns _ { trips_from(starts) } else { [] }
  earlier = @weighed_ways(starts, loads[..loads.size - 1])
  if @extend(earlier, last) returns _ { @extend(earlier, last) } else { [] }
}

// These are the ways that are weighed, and one of them ends just as any unbeaten way does.
pub spec fn Planner.are_best_ways(self, trips: [Trip], starts: [Position], loads: [Load]) -> Bool {
  trips == @weighed_ways(starts, loads)
    and (every trip in trips { @is_way(trip, starts, loads) })
    and every way: Trip {
      if @is_unbeaten(way, starts, loads) {
        any trip in trips { trip.end() == way.end() }
      }
    }
}

// The trip is a way to haul these loads, and no other beats it to any pickup or delivery.
pub spec fn Planner.is_unbeaten(self, trip: Trip, starts: [Position], loads: [Load]) -> Bool {
  @is_way(trip, starts, loads) and every i, haul in trip.hauls {
    every rival: Trip {
      not (@is_way(rival, starts, loads[..i]) and @beats_to_pickup(rival, haul))
        and not (@is_way(rival, starts, loads[..=i])
          and beats(rival.end().standing, haul.carry.log.end))
    }
  }
}

pub spec fn Planner.has_unbeaten_way(self, starts: [Position], loads: [Load]) -> Bool {
  opaque

  any way: Trip { @is_unbeaten(way, starts, loads) }
}

spec fn Planner.beats_to_pickup(self, rival: Trip, haul: Haul) -> Bool {
  opaque

  @approaches(rival.end(), haul.load.terms) returns _
    and any leg in @approaches(rival.end(), haul.load.terms) {
      beats(leg.log.end, haul.approach.log.end)
    }
}

// The trip hauls just these loads, each in one of the ways that `approaches` and `carries` have.
pub spec fn Planner.is_way(self, trip: Trip, starts: [Position], loads: [Load]) -> Bool {
  starts.has(trip.start) and trip.hauls.size == loads.size and every i, haul in trip.hauls {
    haul.load == loads[i] and @is_choice(haul, trip.position_after(i))
  }
}

spec fn Planner.is_choice(self, haul: Haul, from: Position) -> Bool {
  opaque

  @approaches(from, haul.load.terms) returns _
    and @approaches(from, haul.load.terms).has(haul.approach)
    and @carries(haul.approach.log.end, haul.load.terms) returns _
    and @carries(haul.approach.log.end, haul.load.terms).has(haul.carry)
}

// Each way to haul the load after `trip` is beaten to the pickup, or one of `extended` is as good.
spec fn Planner.has_best_choices(
  self,
  extended: [Trip],
  rivals: [Trip],
  trip: Trip,
  load: Load,
) -> Bool {
  every haul: Haul {
    if haul.load == load and @is_choice(haul, trip.end()) {
      (any rival in rivals { @beats_to_pickup(rival, haul) })
        or any longer in extended { is_as_good(longer.end().standing, haul.carry.log.end) }
    }
  }
}

pub proof fn extend_misses_no_way(
  planner: Planner,
  trips: [Trip],
  starts: [Position],
  loads: [Load],
  load: Load,
  longer: [Trip],
) {
  require planner.are_best_ways(trips, starts, loads)
  require planner.extend(trips, load) returns _, planner.extend(trips, load) == longer
  claim planner.are_best_ways(longer, starts, loads + [load])

  all = loads + [load]
  prove longer == planner.weighed_ways(starts, all)
  prove every trip in longer { planner.is_way(trip, starts, all) }
  prove every way: Trip {
    if planner.is_unbeaten(way, starts, all) {
      any trip in longer { trip.end() == way.end() }
    }
  } by {
    shorter = Trip { start: way.start, hauls: way.hauls[..loads.size] }
    haul = way.hauls[loads.size]
    prove planner.is_unbeaten(shorter, starts, loads)
    prove planner.is_choice(haul, shorter.end())
    prove haul.carry.to == load.terms.destination
  }
}

pub proof fn unbeaten_way_begins_with_one(
  planner: Planner,
  starts: [Position],
  loads: [Load],
  load: Load,
) {
  claim if planner.has_unbeaten_way(starts, loads + [load]) {
    planner.has_unbeaten_way(starts, loads)
  }

  prove every way: Trip {
    if planner.is_unbeaten(way, starts, loads + [load]) { planner.has_unbeaten_way(starts, loads) }
  } by {
    shorter = Trip { start: way.start, hauls: way.hauls[..loads.size] }
    prove planner.is_unbeaten(shorter, starts, loads)
  }
}
