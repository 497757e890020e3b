// The chain that a driver has claimed, and what a delay or a cancellation does to it.
//
// A load that's reported as `still_loaded` is called the cargo. Its `Delivery` is the schedule for
// unloading it.
import ./clock { Minute }
import ./loads { Load, Terms, are_distinct }
import ./offers { Mileage, Offer, Wish }
import ./planning { Planner }
import ./reach { keeps_all_it_can, ways_to_reschedule }
import ./roads { Miles, Place }
import ./timetable { ways_to_keep_times }
import ./trips { Haul, Leg, Position, Trip }
import ./unloading { Delivery, empty_positions }

// A leg that comes before the driver's last report. Its schedule no longer applies.
pub data PastLeg { from: Place, to: Place, miles: Miles, load: Load? }

pub data Chain {
  past: List<PastLeg> = [],
  delivery: Delivery? = none,  // This ends the last of those legs, and comes before the trip.
  trip: Trip,
  homeward: Leg?,  // A delay can leave the driver in a place with no stated road home.
  home: Place,
  home_by: Minute,

  // Of the loads cancelled since the last report or the claim. The driver may have driven to one.
  cancelled_pickups: List<Place> = [],
}

pub fn Chain.new(wish: Wish, take offer: Offer) -> Chain {
  Chain { trip: offer.trip, homeward: offer.homeward, home: wish.home, home_by: wish.home_by }
}

// The ids of the loads that are held for the driver, and that they haven't picked up yet.
pub fn Chain.held(self) -> List<Text> { @trip.ids() }

pub fn Chain.picked_up(self) -> List<Text> { @past.filter_map(leg => leg.load?.id) }

pub fn Chain.pay_cents(self) -> Int {
  @past.sum(leg => leg.load?.terms.pay_cents else 0) + offers.pay_cents(@trip.hauls)
}

pub fn Chain.mileage(self) -> Mileage {
  claim result.loaded + result.empty == result.total
  claim result.total == @past.sum(leg => leg.miles) + offers.mileage(@trip.hauls, @homeward).total
  claim result.loaded
    == @past.filter(leg => leg.load is not none).sum(leg => leg.miles)
      + @trip.hauls.sum(haul => haul.carry.miles)

  ahead = offers.mileage(@trip.hauls, @homeward)
  loaded = ahead.loaded + @past.sum(leg => if leg.load is none { 0 } else { leg.miles })
  empty = ahead.empty + @past.sum(leg => if leg.load is none { leg.miles } else { 0 })
  Mileage { loaded, empty, total: loaded + empty }
}

// Why a report or an ending can't name a load as the last that was picked up.
pub type PickupRefusal = not_last_load | not_yet_open

// Why a report can't be from the place that it names.
pub type PlaceRefusal = not_next_stop | not_at_delivery

// Returns how many of the held loads the driver has picked up, if `last` is the last of them.
pub fn Chain.count_picked_up(self, last: Text?, now: Minute) -> Size {
  claim if succeeds { @has_picked_up(result, last, now) }
  claim every count in 0..=@trip.hauls.size {
    if @has_picked_up(count, last, now) { succeeds and result <= count }
  }

  if last == @picked_up().last() { return 0 }
  at = @trip.hauls.find_where(haul => last == haul.load.id) else fail PickupRefusal.not_last_load
  if @trip.hauls[..=at].any(haul => haul.load.terms.pickup_opens > now) {
    fail PickupRefusal.not_yet_open
  }

  at + 1
}

// With `count` more loads picked up, `last` would be the latest, and each one's window has opened.
pub spec fn Chain.has_picked_up(self, count: Int, last: Text?, now: Minute) -> Bool {
  0 <= count <= @trip.hauls.size
    and (if count == 0 {
      last == @picked_up().last()
    } else {
      last == @trip.hauls[count - 1].load.id
    })
    and every haul in @trip.hauls[..count] { haul.load.terms.pickup_opens <= now }
}

// Returns the cargo that a `still_loaded` report from `place` names as `last`.
pub fn Chain.reported_cargo(self, last: Text?, place: Place, now: Minute) -> Terms {
  claim if @count_picked_up(last, now) returns count {
    if @cargo_at(count, place) is some(cargo) { succeeds and result == cargo } else { fails }
  }

  if not @has_gone_past(last)
      and @load_ending_at(@count_picked_up(last, now), place) is some(cargo) {
    return cargo
  }

  fail PlaceRefusal.not_at_delivery
}

// Whether `last` is no load at all, or one that's no longer held and was picked up before another.
fn Chain.has_gone_past(self, last: Text?) -> Bool {
  id = last else return true
  @picked_up().has(id) and last != @picked_up().last() and not @held().has(id)
}

// The terms of the last load that's been picked up, if it ends at `place` and no report has gone on
// from there.
fn Chain.load_ending_at(self, count: Size, place: Place) -> Terms? {
  require count <= @trip.hauls.size
  claim result == @cargo_at(count, place)

  if count == 0 {
    return if place == @trip.start.place { @past.last()?.load?.terms } else { none }
  }

  haul = @trip.hauls[count - 1]
  if place == haul.carry.to { haul.load.terms } else { none }
}

// Returns the chain of a driver who has picked up `count` more loads, and whose truck will next be
// empty at `from`. That's where the last of them ends, the stop after it, or a cancelled load's
// pickup. If the truck has `cargo`, then `from` is its arrival at that load's dock.
pub fn Chain.after_report(
  self,
  planner: Planner,
  count: Size,
  from: Position,
  cargo: Terms? = none,
) -> Chain {
  require count <= @trip.hauls.size
  require cargo is none or cargo == @load_ending_at(count, from.place)
  claim if succeeds { result.is_scheduled_from(planner, from, cargo) }
  claim if succeeds { result.home == @home and result.home_by == @home_by }
  claim if succeeds {
    result.goes_on_with(@trip.hauls[count..], planner, from, cargo)
  }

  claim if succeeds {
    every haul in result.trip.hauls {
      any i in count..@trip.hauls.size { @trip.hauls[i].load == haul.load }
    }
  }

  claim if succeeds { result.past == @past + @driven(planner, count, from.place) }
  claim if succeeds { result.cancelled_pickups.is_empty() }
  claim if succeeds and cargo is not none { result.past.last()?.load?.terms == cargo }
  claim if succeeds { result.picked_up() == @picked_up() + @held()[..count] }
  claim if succeeds and @is_unbroken() {
    result.is_unbroken() and result.first_place() == @first_place()
  }

  claim if succeeds and are_distinct(@trip.loads()) { are_distinct(result.trip.loads()) }
  claim succeeds == @may_report_from(planner, count, from.place)

  // Whatever the schedule says, a driver can report from a place that they had reason to drive to.
  claim if (@cancelled_pickups.has(from.place) or count == @trip.hauls.size and from.place == @home)
      and planner.roads.row((@trip.position_after(count).place, from.place)) is not none {
    succeeds
  }

  past = @past + @legs_up_to(planner, count, from.place)
  Chain { ..@rescheduled(planner, from, cargo, @trip.hauls[count..]), past, cancelled_pickups: [] }
}

// Returns the chain without the load `id`, scheduled afresh from the last report or the claim.
pub fn Chain.after_cancellation(self, planner: Planner, id: Str) -> Chain {
  claim result.is_left_of(self, planner, id)
  claim not result.held().has(id)
  claim every haul in result.trip.hauls {
    any earlier in @trip.hauls { earlier.load == haul.load }
  }

  claim if @is_unbroken() { result.is_unbroken() }
  claim if are_distinct(@trip.loads()) { are_distinct(result.trip.loads()) }

  others = @trip.hauls.filter(haul => haul.load.id != id)
  prove if are_distinct(@trip.loads()) { are_distinct(others.map(haul => haul.load)) }
  cancelled_pickups = @cancelled_pickups + @pickups_of(id)
  Chain { ..@rescheduled(planner, @last_position(), @cargo(), others), cancelled_pickups }
}

fn Chain.pickups_of(self, id: Str) -> List<Place> {
  claim every place: Place {
    result.has(place)
      == any haul in @trip.hauls { haul.load.id == id and haul.load.terms.origin == place }
  }

  @trip.hauls.filter(haul => haul.load.id == id).map(haul => haul.load.terms.origin)
}

// The place, time and hours of the last report, or else of the claim.
pub fn Chain.last_position(self) -> Position {
  Position { ..@trip.start, standing: @delivery?.log.start else @trip.start.standing }
}

// The terms of the load that the last report said was still on the truck.
pub fn Chain.cargo(self) -> Terms? {
  if @delivery is none { none } else { @past.last()?.load?.terms }
}

// Schedules the delivery of any `cargo`, then those of `shown` that are in reach, and then the way
// home.
fn Chain.rescheduled(
  self,
  planner: Planner,
  from: Position,
  cargo: Terms?,
  shown: [Haul],
) -> Chain {
  claim result.goes_on_with(shown, planner, from, cargo)
  claim every haul in result.trip.hauls {
    any earlier in shown { earlier.load == haul.load }
  }

  claim if are_distinct(shown.map(haul => haul.load)) { are_distinct(result.trip.loads()) }

  starts = empty_positions(planner.rules, from, cargo)
  (trip, homeward) = best_way(planner, ways_to_reschedule(planner, starts, shown), @home)
  delivery = cargo.map(terms => Delivery(planner.rules, from, terms, trip.start))
  Chain { ..self, delivery, trip, homeward }
}

// The trip that's home soonest, or that ends soonest if no road home is stated.
fn best_way(planner: Planner, trips: [Trip], home: Place) -> (Trip, Leg?) {
  if offers.soonest_home(planner, trips, home) is some(way) { return (way.trip, way.homeward) }
  trip = trips.min_by(way => way.end().standing.time) else panic("there's always a trip")
  (trip, none)
}

// The legs that a report adds to the past: `count` hauls, and any empty drive on to `place`.
fn Chain.legs_up_to(self, planner: Planner, count: Size, place: Place) -> List<PastLeg> {
  require count <= @trip.hauls.size
  claim succeeds == @may_report_from(planner, count, place)
  claim if succeeds { result == @driven(planner, count, place) }
  claim if succeeds { result.filter_map(leg => leg.load?.id) == @held()[..count] }
  claim if succeeds and @is_unbroken() { leads(result, @trip.start.place, place) }

  legs = @hauled_legs(count)
  empty_at = legs.last()?.to else @trip.start.place
  if place == empty_at { return legs }
  last = @empty_leg(planner, count, empty_at, place) else fail PlaceRefusal.not_next_stop
  legs + [last]
}

fn Chain.hauled_legs(self, count: Size) -> List<PastLeg> {
  require count <= @trip.hauls.size

  var legs = List<PastLeg>()
  for done, haul in @trip.hauls[..count] {
    invariant legs == @trip.hauls[..done].flat_map(each_haul => hauled(each_haul))
    invariant legs.filter_map(leg => leg.load?.id) == @held()[..done]
    invariant (legs.last()?.to else @trip.start.place) == @trip.position_after(done).place
    invariant if @is_unbroken() {
      leads(legs, @trip.start.place, @trip.position_after(done).place)
    }

    if haul.approach.from != haul.approach.to { legs.push(past_leg(haul.approach, none)) }
    legs.push(past_leg(haul.carry, haul.load))
  }

  legs
}

// The drive that follows `count` hauls, which end at `from`, if the driver had reason to go to
// `place`. The schedule has none to a cancelled load's pickup, or home if no road was stated then.
fn Chain.empty_leg(self, planner: Planner, count: Size, from: Place, place: Place) -> PastLeg? {
  scheduled = @trip.hauls.get(count)?.approach else @homeward
  if scheduled is some(leg) and leg.to == place { return past_leg(leg, none) }

  is_going_home = count == @trip.hauls.size and place == @home
  if not (is_going_home or @cancelled_pickups.has(place)) { return none }
  road = try planner.road(from, place)
  PastLeg { from, to: place, miles: road.miles, load: none }
}

fn past_leg(leg: Leg, take load: Load?) -> PastLeg {
  PastLeg { from: leg.from, to: leg.to, miles: leg.miles, load }
}

// What's left of the chain starts at `from`, can be driven as it's written, and goes home unless no
// road there is stated. It first delivers any `cargo`.
pub spec fn Chain.is_scheduled_from(self, planner: Planner, from: Position, cargo: Terms?) -> Bool {
  end = @trip.end()
  starts_there = if cargo is some(terms) {
    @delivery is some(delivery)
      and delivery.is_from(from.standing, planner.rules, terms)
      and @trip.start == Position { place: from.place, standing: delivery.log.end }
  } else {
    @delivery is none and @trip.start == from
  }

  starts_there
    and planner.is_trip(@trip)
    and if @homeward is some(leg) {
      planner.is_leg(leg, end, @home)
    } else {
      end.place != @home and planner.roads.row((end.place, @home)) is none
    }
}

// What's left of the chain `before` once the load `id` is cancelled. A second cancellation would
// start from the same report or claim.
pub spec fn Chain.is_left_of(self, before: Chain, planner: Planner, id: Str) -> Bool {
  (from, cargo) = (before.last_position(), before.cargo())
  @is_scheduled_from(planner, from, cargo)
    and @last_position() == from
    and @cargo() == cargo
    and @past == before.past
    and @home == before.home
    and @home_by == before.home_by
    and before.pickups_of(id) returns _
    and @cancelled_pickups == before.cancelled_pickups + before.pickups_of(id)
    and @goes_on_with(before.trip.hauls.filter(haul => haul.load.id != id), planner, from, cargo)
}

// The chain is the best that can be made of `shown`, by any way to deliver the cargo first.
pub spec fn Chain.goes_on_with(
  self,
  shown: [Haul],
  planner: Planner,
  from: Position,
  cargo: Terms?,
) -> Bool {
  empty_positions(planner.rules, from, cargo) returns _
    and @is_best_from(planner, empty_positions(planner.rules, from, cargo), shown)
}

// The chain has all that it can of the hauls that were `shown`. No way to keep to their loading
// times is home sooner, and nor is any unbeaten way to haul those that it has.
spec fn Chain.is_best_from(self, planner: Planner, starts: [Position], shown: [Haul]) -> Bool {
  keeps_all_it_can(planner, starts, @trip, shown)
    and (every way in ways_to_keep_times(planner, starts, shown) { @is_home_as_soon(planner, way) })
    and every way: Trip {
      if planner.is_unbeaten(way, starts, @trip.hauls.map(haul => haul.load)) {
        @is_home_as_soon(planner, way)
      }
    }
}

// If there's a road home after that other way, the chain is home no later than by it.
spec fn Chain.is_home_as_soon(self, planner: Planner, way: Trip) -> Bool {
  if planner.drive(way.end(), @home) is some(other) {
    @homeward is some(leg) and leg.log.end.time <= other.log.end.time
  }
}

// The empty leg that follows `count` hauls.
spec fn Chain.leg_after(self, count: Int) -> Leg? {
  @trip.hauls.get(count)?.approach else @homeward
}

// The cargo that a truck may have at `place`, once `count` more loads have been picked up. The last
// leg that's been driven has to be that load's own.
pub spec fn Chain.cargo_at(self, count: Int, place: Place) -> Terms? {
  if place != @trip.position_after(count).place { return none }
  if count == 0 { @past.last()?.load?.terms } else { @trip.hauls.get(count - 1)?.load.terms }
}

pub spec fn Chain.may_report(
  self,
  planner: Planner,
  count: Int,
  place: Place,
  still_loaded: Bool,
) -> Bool {
  if still_loaded {
    @cargo_at(count, place) is not none
  } else {
    @may_report_from(planner, count, place)
  }
}

spec fn Chain.may_report_from(self, planner: Planner, count: Int, place: Place) -> Bool {
  place == @trip.position_after(count).place or @drive_to(planner, count, place) is not none
}

// The empty drive that may follow `count` hauls and end at `place`. It's the scheduled one if that
// goes there, and otherwise the stated road to a cancelled load's pickup, or home if no load is
// left.
spec fn Chain.drive_to(self, planner: Planner, count: Int, place: Place) -> PastLeg? {
  from = @trip.position_after(count).place
  is_stop = @cancelled_pickups.has(place) or count == @trip.hauls.size and place == @home
  if @leg_after(count) is some(next) and next.to == place {
    PastLeg { from: next.from, to: place, miles: next.miles, load: none }
  } else if is_stop and planner.roads.row((from, place)) is some(road) {
    PastLeg { from, to: place, miles: road.miles, load: none }
  } else {
    none
  }
}

// The legs that take a driver through `count` hauls and on to `place`.
pub spec fn Chain.driven(self, planner: Planner, count: Size, place: Place) -> [PastLeg] {
  legs = @trip.hauls.first_items(count).flat_map(haul => hauled(haul))
  if place != @trip.position_after(count).place and @drive_to(planner, count, place) is some(last) {
    legs + [last]
  } else {
    legs
  }
}

// The way to a load is empty, and only the way from its origin to its destination is loaded.
spec fn hauled(haul: Haul) -> [PastLeg] {
  Haul { load, approach, carry } = haul
  empty = PastLeg { from: approach.from, to: approach.to, miles: approach.miles, load: none }
  loaded = PastLeg { from: carry.from, to: carry.to, miles: carry.miles, load }
  if approach.from == approach.to { [loaded] } else { [empty, loaded] }
}

// No stretch of road is missing from the chain or counted twice: each leg, past or to come, starts
// where the one before it ends.
pub spec fn Chain.is_unbroken(self) -> Bool {
  leads(@past, @first_place(), @trip.start.place)
    and (every haul in @trip.hauls { haul.carry.from == haul.approach.to })
    and every count in 0..=@trip.hauls.size {
      if @leg_after(count) is some(leg) { leg.from == @trip.position_after(count).place }
    }
}

pub spec fn Chain.first_place(self) -> Place { @past.first()?.from else @trip.start.place }

spec fn leads(legs: [PastLeg], from: Place, to: Place) -> Bool {
  (legs.last()?.to else from) == to and every i, leg in legs {
    leg.from == if i == 0 { from } else { legs[i - 1].to }
  }
}
