// The ways to keep to the loading times that a chain shows. A report or a cancellation weighs these
// beside the planner's own, which load as soon as they can, and so may use up a shift in waiting
// for a delivery.
import ./clock { Minute }
import ./logbook { Log, Standing }
import ./planning { Planner, worth_weighing }
import ./trips { Haul, Leg, Position, Trip, trips_from }
import ./weighing { Choice }

// Returns the ways to haul all of `shown` from any of `starts`, with each loading at its old time.
pub fn ways_to_keep_times(planner: Planner, starts: [Position], shown: [Haul]) -> List<Trip> {
  claim every trip in result {
    starts.has(trip.start) and planner.is_trip(trip) and keeps_times(trip, shown)
  }

  var trips = trips_from(starts)
  for haul in shown { trips = extend_on_time(planner, trips, haul) }

  trips
}

pub spec fn keeps_times(trip: Trip, shown: [Haul]) -> Bool {
  trip.hauls.size == shown.size and every i, haul in trip.hauls {
    haul.load == shown[i].load and haul.loading_time() == shown[i].loading_time()
  }
}

fn extend_on_time(planner: Planner, trips: [Trip], shown: Haul) -> List<Trip> {
  claim every longer in result {
    any trip in trips {
      longer.start == trip.start
        and longer.hauls.last() is some(haul)
        and longer.hauls == trip.hauls + [haul]
        and haul.load == shown.load
        and haul.loading_time() == shown.loading_time()
        and planner.is_haul(haul, trip.end())
    }
  }

  (load, time) = (shown.load, shown.loading_time())
  if not (load.terms.pickup_opens <= time <= load.terms.pickup_closes) { return [] }

  ready = different(trips.map(trip => approaches_on_time(planner, trip.end(), shown)))
  different(ready.map(approach => planner.carries(approach.end, load.terms))).map(carry => {
    approach = ready[carry.follows]
    trip = trips[approach.follows]
    Trip { ..trip, hauls: trip.hauls + [Haul { load, approach: approach.next, carry: carry.next }] }
  })
}

// Returns the ways to be ready to load just when `shown` does.
fn approaches_on_time(planner: Planner, from: Position, shown: Haul) -> List<Leg> {
  claim every leg in result {
    planner.is_leg(leg, from, shown.load.terms.origin) and leg.log.end.time == shown.loading_time()
  }

  time = shown.loading_time()
  waits_before_leaving(planner, from, shown)
    .flat_map(wait => planner.drives_after(from, shown.load.terms.origin, time_off: wait))
    .filter(leg => leg.log.end.time <= time)
    .map(leg => planner.then_wait(leg, time - leg.log.end.time))
}

// A driver whose shift hasn't begun may leave when they were to, or just in time to load, or in
// time for a break first.
fn waits_before_leaving(planner: Planner, from: Position, shown: Haul) -> List<Size> {
  origin = shown.load.terms.origin
  if from.standing.hours.shift > 0 or from.place == origin { return [0] }

  var tried: List<Int> = [0, first_work(shown.approach.log) - from.standing.time]
  for direct in planner.drives_after(from, origin, time_off: 0) {
    early = shown.loading_time() - direct.log.end.time
    tried += [early, early - planner.rules.break_minutes]
  }

  Set.of(tried).keys().filter_map(wait => Size.of(wait))
}

fn first_work(log: Log) -> Minute {
  first = log.steps.find_where(step => step.activity.is_work()) else return log.end.time
  log.start.time + log.steps[..first].sum(step => step.minutes)
}

// Only a chain with days of driving has more ways than this to one dock. Going on with them all
// could take longer than a change to the store may.
const max_ways = 1_000

// Leaves out just the legs that end as another does. Even one with more hours used may do better,
// since its time off falls elsewhere. If too many are left, it drops those too, unless their shift
// ends later.
fn different(legs_after: [List<Leg>]) -> List<Choice<Leg>> {
  claim every choice in result {
    choice.follows < legs_after.size
      and legs_after[choice.follows].has(choice.next)
      and choice.end == choice.next.log.end
  }

  var choices = List<Choice<Leg>>(), ends = Set<Standing>()
  for follows, legs in legs_after {
    for leg in legs {
      if ends.has(leg.log.end) { continue }
      if ends.size == max_ways { return worth_weighing(legs_after, margin: Size.largest()) }
      ends.add(leg.log.end)
      choices.push(Choice { follows, next: leg, end: leg.log.end })
    }
  }

  choices
}
