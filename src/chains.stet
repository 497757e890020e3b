// The chain that a driver has claimed, and what a delay does to it.
import ./clock { Minute }
import ./loads { Load }
import ./offers { Mileage, Offer, Wish }
import ./reach { keep_reachable, keeps_all_in_reach }
import ./roads { Miles, Place }
import ./trips { Leg, Planner, Position, Trip }

// A leg that comes before the driver's last report. Its schedule no longer applies.
pub data PastLeg { from: Place, to: Place, miles: Miles, load: Load? }

pub data Chain {
  past: List<PastLeg> = [],
  trip: Trip,
  homeward: Leg?,  // A delay can leave the driver in a place with no stated road home.
  home: Place,
  home_by: Minute,
}

pub fn Chain.new(wish: Wish, take offer: Offer) -> Chain {
  Chain { trip: offer.trip, homeward: offer.homeward, home: wish.home, home_by: wish.home_by }
}

// The ids of the loads that are held for the driver, and that they haven't picked up yet.
pub fn Chain.held(self) -> List<Text> { @trip.hauls.map(haul => haul.load.id) }

pub fn Chain.picked_up(self) -> List<Text> { @past.filter_map(leg => leg.load?.id) }

pub fn Chain.pay_cents(self) -> Int {
  @past.sum(leg => leg.load?.terms.pay_cents else 0) + offers.pay_cents(@trip.hauls)
}

pub fn Chain.mileage(self) -> Mileage {
  claim result.loaded + result.empty == result.total
  claim result.total == @past.sum(leg => leg.miles) + offers.mileage(@trip.hauls, @homeward).total

  ahead = offers.mileage(@trip.hauls, @homeward)
  loaded = ahead.loaded + @past.sum(leg => if leg.load is none { 0 } else { leg.miles })
  empty = ahead.empty + @past.sum(leg => if leg.load is none { leg.miles } else { 0 })
  Mileage { loaded, empty, total: loaded + empty }
}

pub type ReportRefusal = not_last_load | not_yet_open | not_next_stop

// Returns how many of the held loads the driver has picked up, if `last` is the last of them.
pub fn Chain.count_picked_up(self, last: Text?, now: Minute) -> Size {
  claim if succeeds { result <= @trip.hauls.size }

  if last == @picked_up().last() { return 0 }
  at = @trip.hauls.find_where(haul => last == haul.load.id) else fail ReportRefusal.not_last_load
  if @trip.hauls[..=at].any(haul => haul.load.terms.pickup_opens > now) {
    fail ReportRefusal.not_yet_open
  }

  at + 1
}

// Returns the chain of a driver who has picked up `count` more loads, and whose truck will next be
// empty at `from`. That's where the last of them ends, or else the stop after it.
pub fn Chain.after_report(self, planner: Planner, count: Size, from: Position) -> Chain {
  require count <= @trip.hauls.size
  claim if succeeds { result.is_scheduled_from(planner, from) }
  claim if succeeds { result.home == @home and result.home_by == @home_by }
  claim if succeeds {
    keeps_all_in_reach(planner, result.trip, @trip.loads()[count..])
  }

  past = @past + @legs_up_to(count, from.place)
  trips = keep_reachable(planner, from, @trip.loads()[count..])
  if offers.soonest_home(planner, trips, @home) is some(way) {
    return Chain { ..self, past, trip: way.trip, homeward: way.homeward }
  }

  trip = trips.min_by(way => way.end().standing.time) else panic("there's always a trip")
  Chain { ..self, past, trip, homeward: none }
}

fn Chain.legs_up_to(self, count: Size, place: Place) -> List<PastLeg> {
  var legs = List<PastLeg>()
  for haul in @trip.hauls[..count] {
    legs.push(past_leg(haul.approach, none))
    legs.push(past_leg(haul.carry, haul.load))
  }

  if place != (legs.last()?.to else @trip.start.place) {
    next = @trip.hauls.get(count)?.approach else @homeward else fail ReportRefusal.not_next_stop
    if place != next.to { fail ReportRefusal.not_next_stop }
    legs.push(past_leg(next, none))
  }

  legs.filter(leg => leg.from != leg.to)
}

fn past_leg(leg: Leg, take load: Load?) -> PastLeg {
  PastLeg { from: leg.from, to: leg.to, miles: leg.miles, load }
}

// What's left of the chain starts at `from`, can be driven as it's written, and goes home unless no
// road there is stated.
pub spec fn Chain.is_scheduled_from(self, planner: Planner, from: Position) -> Bool {
  end = @trip.end()
  @trip.start == from
    and planner.is_trip(@trip)
    and if @homeward is some(leg) {
      planner.is_leg(leg, end, @home)
    } else {
      end.place != @home and planner.roads.row((end.place, @home)) is none
    }
}
