// Turns a few loads into an offer that ends at home on time, and says what an offer is worth.
import ./clock { Minute }
import ./loads { Load }
import ./planning { Planner, extend_misses_no_way }
import ./roads { Place }
import ./trips { Haul, Leg, Position, Trip }

pub const max_loads = 3
pub const minutes_in_day = 1_440

// What a driver asks for.
pub data Wish { start: Position, home: Place, home_by: Minute }

pub data Offer { trip: Trip, homeward: Leg }

pub fn Offer.home_at(self) -> Minute { @homeward.log.end.time }

pub type Refusal = out_of_reach | no_road_home | home_too_late

// The offer is for what the driver asked, and can be driven as it's written.
pub spec fn keeps_promise(planner: Planner, wish: Wish, offer: Offer) -> Bool {
  offer.trip.start == wish.start
    and 1 <= offer.trip.hauls.size <= 3
    and planner.is_trip(offer.trip)
    and planner.is_leg(offer.homeward, offer.trip.end(), wish.home)
    and offer.homeward.log.end.time <= wish.home_by
}

// Schedules these loads in this order. Both a search and a claim get their offers from here.
pub fn plan(planner: Planner, wish: Wish, loads: [Load]) -> Offer {
  require 1 <= loads.size <= max_loads
  claim if succeeds {
    keeps_promise(planner, wish, result) and result.trip.loads() == loads
  }

  // The loads are refused only if no unbeaten way is home in time, and none is home sooner.
  claim if succeeds { planner.is_way(result.trip, [wish.start], loads) }
  claim every trip: Trip {
    if planner.is_unbeaten(trip, [wish.start], loads)
        and planner.drive(trip.end(), wish.home) is some(homeward)
        and homeward.log.end.time <= wish.home_by {
      succeeds and result.home_at() <= homeward.log.end.time
    }
  }

  claim (fails :out_of_reach) != planner.can_haul([wish.start], loads)

  var trips: List<Trip> = [Trip { start: wish.start }]
  for done, load in loads {
    invariant planner.are_best_ways(trips, [wish.start], loads[..done])
    invariant every trip in trips {
      trip.start == wish.start and planner.is_trip(trip) and trip.loads() == loads[..done]
    }

    longer = planner.extend(trips, load)
    proof extend_misses_no_way(planner, trips, [wish.start], loads[..done], load, longer)
    trips = longer
  }

  if trips.is_empty() { fail Refusal.out_of_reach }
  offer = soonest_home(planner, trips, wish.home) else fail Refusal.no_road_home
  if offer.home_at() > wish.home_by { fail Refusal.home_too_late }
  offer
}

// Picks the trip after which the driver is home first, whether or not that's on time.
pub fn soonest_home(planner: Planner, trips: [Trip], home: Place) -> Offer? {
  claim if result is some(offer) {
    trips.has(offer.trip) and planner.is_leg(offer.homeward, offer.trip.end(), home)
  }

  claim every trip in trips {
    if planner.drive(trip.end(), home) is some(homeward) {
      result is some(offer) and offer.home_at() <= homeward.log.end.time
    }
  }

  ways = trips.filter_map(trip => WayHome { trip, homeward: try planner.drive(trip.end(), home) })
  best = try ways.min_by(way => way.homeward.log.end.time)
  Offer { trip: best.trip, homeward: best.homeward }
}

// Unlike an offer, this only borrows its trip, which is slow to copy.
type WayHome { trip: read Trip, homeward: Leg }

pub fn pay_cents(hauls: [Haul]) -> Int { hauls.sum(haul => haul.load.terms.pay_cents) }

// A day is 24 hours, and they're counted from when the driver is ready until they're home.
pub fn Offer.cents_per_day(self) -> Int {
  spec away = @homeward.log.end.time - @trip.start.standing.time
  claim if away > 0 {
    result * away <= pay_cents(@trip.hauls) * 24 * 60 < (result + 1) * away
  }

  pay_cents(@trip.hauls) * minutes_in_day / (@home_at() - @trip.start.standing.time)
}

pub data Mileage { loaded: Int, empty: Int, total: Int }

pub fn mileage(hauls: [Haul], homeward: Leg?) -> Mileage {
  claim result.loaded + result.empty == result.total
  claim result.loaded == hauls.sum(haul => haul.carry.miles)
  claim result.total
    == hauls.sum(haul => haul.approach.miles + haul.carry.miles) + (homeward?.miles else 0)

  loaded = hauls.sum(haul => haul.carry.miles)
  empty = hauls.sum(haul => haul.approach.miles) + (homeward?.miles else 0)
  Mileage { loaded, empty, total: loaded + empty }
}
