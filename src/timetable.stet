// The ways to keep to the loading times that a chain shows. A report or a cancellation weighs these
// beside the planner's own, which load as soon as they can, and so may use up a shift in waiting
// for a delivery.
import ./clock { Minute }
import ./logbook { Log }
import ./planning { Planner }
import ./trips { Haul, Leg, Position, Trip, trips_from }

// Returns the ways to haul all of `shown` from any of `starts`, with each loading at its old time.
pub fn ways_to_keep_times(planner: Planner, starts: [Position], shown: [Haul]) -> List<Trip> {
  claim every trip in result {
    starts.has(trip.start) and planner.is_trip(trip) and keeps_times(trip, shown)
  }

  var trips = trips_from(starts)
  for haul in shown { trips = extend_on_time(planner, trips, haul) }

  trips
}

pub spec fn keeps_times(trip: Trip, shown: [Haul]) -> Bool {
  trip.hauls.size == shown.size and every i, haul in trip.hauls {
    haul.load == shown[i].load and haul.loading_time() == shown[i].loading_time()
  }
}

fn extend_on_time(planner: Planner, trips: [Trip], shown: Haul) -> List<Trip> {
  claim every longer in result {
    longer.hauls.last()?.loading_time() == shown.loading_time()
      and any trip in trips { planner.adds_haul(trip, longer, shown.load) }
  }

  terms = shown.load.terms
  if not (terms.pickup_opens <= shown.loading_time() <= terms.pickup_closes) { return [] }

  approaches = trips.map(trip => approaches_on_time(planner, trip.end(), shown))
  planner.add_haul(trips, approaches, shown.load, dropping: :repeats)
}

// Returns the ways to be ready to load just when `shown` does.
fn approaches_on_time(planner: Planner, from: Position, shown: Haul) -> List<Leg> {
  claim every leg in result {
    planner.is_leg(leg, from, shown.load.terms.origin) and leg.log.end.time == shown.loading_time()
  }

  time = shown.loading_time()
  waits_before_leaving(planner, from, shown)
    .flat_map(wait => planner.drives_after(from, shown.load.terms.origin, time_off: wait))
    .filter(leg => leg.log.end.time <= time)
    .map(leg => planner.then_wait(leg, time - leg.log.end.time))
}

// A driver whose shift hasn't begun may leave when they were to, or just in time to load, or in
// time for a break first.
fn waits_before_leaving(planner: Planner, from: Position, shown: Haul) -> List<Size> {
  origin = shown.load.terms.origin
  if from.standing.hours.shift > 0 or from.place == origin { return [0] }

  var tried: List<Int> = [0, first_work(shown.approach.log) - from.standing.time]
  for direct in planner.drives_after(from, origin, time_off: 0) {
    early = shown.loading_time() - direct.log.end.time
    tried += [early, early - planner.rules.break_minutes]
  }

  Set.of(tried).keys().filter_map(wait => Size.of(wait))
}

fn first_work(log: Log) -> Minute {
  first = log.steps.find_where(step => step.activity.is_work()) else return log.end.time
  log.start.time + log.steps[..first].sum(step => step.minutes)
}
