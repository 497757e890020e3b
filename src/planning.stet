// Schedules a driver through loads, on the stated roads and under the rest rules.
part unbeaten

import ./hours { RestRules }
import ./loads { Load, Terms }
import ./logbook {
  Log, Standing, Step, is_lawful, longest_weighed_drive, may_drive, minutes_driven,
}
import ./roads { Place, Road, Roads }
import ./trips { Haul, Leg, Position, Trip, trips_from }
import ./unloading { ends_with_unloading, unloads_in_window, ways_to_unload }
import ./weighing { Dropping, beats, is_as_good, worth_weighing }

pub data Planner { roads: read Roads, rules: RestRules }

// Staying in one place needs no stated road.
pub fn Planner.road(self, from: Place, to: Place) -> Road? {
  if from == to { Road { miles: 0, minutes: 0 } } else { @roads.get((from, to)) }
}

// Drives empty, in the quickest way. Returns none if no road is stated.
pub fn Planner.drive(self, from: Position, to: Place) -> Leg? {
  claim (result is none) == (@road(from.place, to) is none)
  claim if result is some(leg) { @is_leg(leg, from, to) }

  @drives_after(from, to, time_off: 0).min_by(leg => leg.log.end.time)
}

pub fn Planner.drives_after(self, from: Position, to: Place, time_off: Size) -> List<Leg> {
  claim result.is_empty() == (@road(from.place, to) is none)
  claim every leg in result { @is_leg(leg, from, to) }

  road = @road(from.place, to) else return []
  var start = Log(from.standing)
  start.wait(@rules, time_off)
  start.ways_to_drive(@rules, road.minutes)
    .map(log => Leg { from: from.place, to, miles: road.miles, log })
}

// Whether driving straight to the load, with the time off that's due, beats the end of its window.
pub fn Planner.arrives_in_time(self, from: Position, terms: Terms) -> Bool {
  claim if from.place == terms.origin {
    result == (from.standing.time <= terms.pickup_closes)
  } else if @roads.row((from.place, terms.origin)) is some(road)
      and may_drive(@rules, from.standing.hours, road.minutes) {
    result == (from.standing.time + road.minutes <= terms.pickup_closes)
  }

  @drive(from, terms.origin) is some(leg) and leg.log.end.time <= terms.pickup_closes
}

// Returns the ways to be at a load's origin while its window is open. A driver who would be early
// has a choice, and which is best depends on what comes later.
fn Planner.approaches(self, from: Position, terms: Terms) -> List<Leg> {
  claim every leg in result { @is_approach(leg, from, terms) }
  claim result.is_empty() != @arrives_in_time(from, terms)
  claim if @drive(from, terms.origin) is some(way) { @covers_every_wait(result, way, terms) }
  claim if @drive(from, terms.origin) is some(way) { has_if_on_time(result, way, terms) }

  @drives_after(from, terms.origin, time_off: 0)
    .flat_map(direct => @ways_to_wait(from, direct, terms))
}

fn Planner.ways_to_wait(self, from: Position, direct: Leg, terms: Terms) -> List<Leg> {
  proved require @is_leg(direct, from, terms.origin)
  claim every leg in result { @is_approach(leg, from, terms) }
  claim result.is_empty() == (direct.log.end.time > terms.pickup_closes)
  claim @covers_every_wait(result, direct, terms)
  claim has_if_on_time(result, direct, terms)

  early = terms.pickup_opens - direct.log.end.time
  var legs = @rules.waits_worth_trying(max(early, 0)).map(wait => @then_wait(direct, wait))

  // Leave later, so that the shift doesn't run during the wait.
  if 0 < early < @rules.rest_minutes
      and from.standing.hours.shift == 0
      and from.place != terms.origin {
    legs.append(@drives_after(from, terms.origin, time_off: early))
  }

  legs.filter(leg => terms.pickup_opens <= leg.log.end.time <= terms.pickup_closes)
}

pub fn Planner.then_wait(self, take leg: Leg, minutes: Size) -> Leg {
  claim result.log.end.time == (old leg).log.end.time + minutes
  claim if minutes == 0 { result == old leg }
  claim if minutes > 0 {
    result.log.end.hours == (old leg).log.end.hours.after_time_off(@rules, minutes)
  }

  leg.log.wait(@rules, minutes)
  leg
}

// Returns the ways to load, drive and unload that are in time for any delivery window.
pub fn Planner.carries(self, standing: Standing, terms: Terms) -> List<Leg> {
  claim if @road(terms.origin, terms.destination) is none { result.is_empty() }
  claim if @is_sure_to_deliver(standing, terms) { not result.is_empty() }
  claim every leg in result {
    @is_leg(leg, Position { place: terms.origin, standing }, terms.destination)
      and has_dock_time(leg.log.steps, terms)
      and unloads_in_window(leg.log, terms)
  }

  road = @road(terms.origin, terms.destination) else return []
  var loaded = Log(standing)
  loaded.stop(@rules, :loading, terms.loading_minutes)
  loaded.ways_to_drive(@rules, road.minutes)
    .filter(driven => terms.minutes_late(driven.end.time) == 0)
    .flat_map(driven => ways_to_unload(@rules, driven, terms))
    .map(log => Leg { from: terms.origin, to: terms.destination, miles: road.miles, log })
}

// Takes ways to haul the same loads, and returns the ways to add one more that are worth weighing.
// There are none if the load can't be both picked up and delivered in time.
pub fn Planner.extend(self, trips: [Trip], load: Load) -> List<Trip> {
  claim every longer in result {
    longer.hauls.last() is some(haul) and any trip in trips {
      @adds_haul(trip, longer, load) and @is_choice(haul, trip.end())
    }
  }

  claim if not result.is_empty() {
    @road(load.terms.origin, load.terms.destination) is not none
      and any trip in trips { @arrives_in_time(trip.end(), load.terms) }
  }

  claim every trip in trips {
    if @is_plainly_in_reach(trip.end(), load.terms) { not result.is_empty() }
  }

  claim every trip in trips { @has_best_choices(result, trips, trip, load) }

  margin = @margin(trips.first() else return [], load.terms)
  approaches = trips.map(trip => @approaches(trip.end(), load.terms))
  extended = @add_haul(trips, approaches, load, dropping: :covered(margin))
  prove every i, trip in trips {
    every haul: Haul {
      if haul.load == load and @is_choice(haul, trip.end()) {
        (any rival in trips { @beats_to_pickup(rival, haul) })
          or any longer in extended { is_as_good(longer.end().standing, haul.carry.log.end) }
      }
    }
  } by {
    prove approaches[i].has(haul.approach)
    prove every j, legs in approaches {
      every leg in legs {
        if beats(leg.log.end, haul.approach.log.end) { @beats_to_pickup(trips[j], haul) }
      }
    }
  }

  extended
}

// Adds a load to these trips. `approaches` has each trip's ways to be ready to load it.
pub fn Planner.add_haul(
  self,
  trips: [Trip],
  approaches: [List<Leg>],
  load: Load,
  dropping: Dropping,
) -> List<Trip> {
  proved require approaches.size == trips.size
  proved require every i, legs in approaches {
    every leg in legs { @is_approach(leg, trips[i].end(), load.terms) }
  }

  claim every longer in result {
    longer.hauls.last() is some(haul)
      and @carries(haul.approach.log.end, load.terms).has(haul.carry)
      and any i, trip in trips {
        @adds_haul(trip, longer, load) and approaches[i].has(haul.approach)
      }
  }

  claim every legs in approaches {
    every leg in legs {
      if @is_sure_to_deliver(leg.log.end, load.terms) { not result.is_empty() }
    }
  }

  // Only a way that's beaten to the pickup, or that another is as good as, is dropped.
  claim every legs in approaches {
    every leg in legs {
      (any rivals in approaches {
        any rival in rivals { beats(rival.log.end, leg.log.end) }
      })
        or every carry in @carries(leg.log.end, load.terms) {
          any longer in result { is_as_good(longer.end().standing, carry.log.end) }
        }
    }
  }

  ready = worth_weighing(approaches, dropping)
  carries = ready.map(approach => @carries(approach.end, load.terms))
  delivered = worth_weighing(carries, dropping)
  prove every approach in ready {
    if @is_sure_to_deliver(approach.end, load.terms) { not delivered.is_empty() }
  }

  extended = delivered.map(carry => {
    approach = ready[carry.follows]
    trip = trips[approach.follows]
    haul = Haul {
      load,
      approach: approaches[approach.follows][approach.next],
      carry: carries[carry.follows][carry.next],
    }

    Trip { ..trip, hauls: trip.hauls + [haul] }
  })

  prove every i, carry in delivered { extended[i].end().standing == carry.end }

  // Without this step, the last claim takes a long search to prove.
  prove every approach in ready {
    every carry in @carries(approach.end, load.terms) {
      any longer in extended { is_as_good(longer.end().standing, carry.log.end) }
    }
  }

  extended
}

// A way that's up to a rest behind another may yet do better. Such ways pile up with each stop, so
// they're dropped once a chain has a lot of driving. This mustn't go by how many ways there are,
// since a search leaves some out, and has to get the same answer as a claim.
fn Planner.margin(self, trip: Trip, next: Terms) -> Size {
  var driving = 0, place = trip.start.place
  for terms in trip.hauls.map(haul => haul.load.terms) + [next] {
    driving += @road(place, terms.origin)?.minutes else 0
    driving += @road(terms.origin, terms.destination)?.minutes else 0
    place = terms.destination
  }

  if driving <= longest_weighed_drive(@rules) { @rules.rest_minutes } else { 0 }
}

// What it means for a schedule to be one that a driver can follow.

// The leg goes on from `from` to `to`, lawfully, with just the miles and driving that are stated.
pub spec fn Planner.is_leg(self, leg: Leg, from: Position, to: Place) -> Bool {
  driven = minutes_driven(leg.log.steps)
  is_as_stated = if from.place == to {
    leg.miles == 0 and driven == 0
  } else {
    @roads.row((from.place, to)) is some(road)
      and leg.miles == road.miles
      and driven == road.minutes
  }

  leg.from == from.place
    and leg.to == to
    and leg.log.start == from.standing
    and is_as_stated
    and is_lawful(leg.log, @rules)
}

pub spec fn Planner.is_approach(self, leg: Leg, from: Position, terms: Terms) -> Bool {
  @is_leg(leg, from, terms.origin) and terms.pickup_opens <= leg.log.end.time <= terms.pickup_closes
}

spec fn has_dock_time(steps: [Step], terms: Terms) -> Bool {
  (terms.loading_minutes == 0
      or steps.first() == Step { activity: :loading, minutes: terms.loading_minutes })
    and ends_with_unloading(steps, terms)
}

// The load's road is stated. If it has a delivery window, a driver who begins loading like this has
// the hours to get there without a stop, and before it closes.
spec fn Planner.is_sure_to_deliver(self, ready: Standing, terms: Terms) -> Bool {
  @road(terms.origin, terms.destination) is some(road)
    and if terms.delivery is some(window) {
      work = terms.loading_minutes + road.minutes
      ready.time + work <= window.closes
        and may_drive(@rules, ready.hours, road.minutes)
        and ready.hours.shift + work <= @rules.max_shift
        and ready.hours.work_in_cycle + work <= @rules.max_work_in_cycle
    }
}

// Driving straight to the load is in time for its pickup, and is then sure to deliver it. For a
// load with a delivery window, this only covers a driver who needn't wait at the pickup.
pub spec fn Planner.is_plainly_in_reach(self, from: Position, terms: Terms) -> Bool {
  @arrives_in_time(from, terms)
    and @drive(from, terms.origin) is some(leg)
    and (terms.delivery is none or terms.pickup_opens <= leg.log.end.time)
    and @is_sure_to_deliver(leg.log.end, terms)
}

pub spec fn Planner.is_haul(self, haul: Haul, from: Position) -> Bool {
  terms = haul.load.terms
  @is_leg(haul.approach, from, terms.origin)
    and @is_leg(haul.carry, haul.approach.end(), terms.destination)
    and terms.pickup_opens <= haul.carry.log.start.time <= terms.pickup_closes
    and has_dock_time(haul.carry.log.steps, terms)
    and unloads_in_window(haul.carry.log, terms)
}

// Each haul begins where and when the one before it ends, and with the hours that it left.
pub spec fn Planner.is_trip(self, trip: Trip) -> Bool {
  every i, haul in trip.hauls {
    @is_haul(haul, if i == 0 { trip.start } else { trip.hauls[i - 1].carry.end() })
  }
}

pub spec fn Planner.adds_haul(self, trip: Trip, longer: Trip, load: Load) -> Bool {
  longer.start == trip.start
    and longer.hauls.last() is some(haul)
    and longer.hauls == trip.hauls + [haul]
    and haul.load == load
    and @is_haul(haul, trip.end())
}

// However long an early driver might wait after `direct`, one of these legs is ready to load no
// later, and with no more of any limit used.
spec fn Planner.covers_every_wait(self, legs: [Leg], direct: Leg, terms: Terms) -> Bool {
  Standing { time, hours } = direct.log.end
  every wait: Size {
    if time < terms.pickup_opens <= time + wait <= terms.pickup_closes
        and hours.after_time_off(@rules, wait) returns rested {
      any leg in legs {
        is_as_good(leg.log.end, Standing { time: time + wait, hours: rested })
      }
    }
  }
}

spec fn has_if_on_time(legs: [Leg], direct: Leg, terms: Terms) -> Bool {
  if terms.pickup_opens <= direct.log.end.time <= terms.pickup_closes { legs.has(direct) }
}
