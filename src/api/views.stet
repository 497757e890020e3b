// How a schedule is shown to a driver.
import json { Json }
import time
import /src/chains { Chain }
import /src/clock
import /src/logbook { Activity }
import /src/offers { Mileage, Offer }
import /src/roads { Place }
import /src/trips { Haul, Leg }

data StepView { activity: Activity, starts: time.Timestamp, ends: time.Timestamp }

// An empty leg has no `load`.
pub data LegView { from: Place, to: Place, miles: Int, load: Text?, steps: List<StepView> }

fn leg_view(leg: Leg, take load: Text?) -> LegView {
  var steps = List<StepView>(), minute = leg.log.start.time
  for step in leg.log.steps {
    starts = clock.timestamp(minute)
    minute += step.minutes
    steps.push(StepView { activity: step.activity, starts, ends: clock.timestamp(minute) })
  }

  LegView { from: leg.from, to: leg.to, miles: leg.miles, load, steps }
}

// Leaves out the legs in which nothing happens, as when a load starts where the last one ended.
fn leg_views(hauls: [Haul], homeward: Leg?) -> List<LegView> {
  var legs = List<LegView>()
  for haul in hauls {
    legs.push(leg_view(haul.approach, none))
    legs.push(leg_view(haul.carry, haul.load.id))
  }

  if homeward is some(leg) { legs.push(leg_view(leg, none)) }
  legs.filter(leg => leg.from != leg.to or not leg.steps.is_empty())
}

pub data OfferView {
  loads: List<Text>,
  pay_cents: Int,
  cents_per_day: Int,
  miles: Mileage,
  home_at: time.Timestamp,
  legs: List<LegView>,
}

pub OfferView is Json

pub fn offer_view(offer: Offer) -> OfferView {
  claim result.miles.loaded + result.miles.empty == result.miles.total

  hauls = offer.trip.hauls
  OfferView {
    loads: hauls.map(haul => haul.load.id),
    pay_cents: offers.pay_cents(hauls),
    cents_per_day: offer.cents_per_day(),
    miles: offers.mileage(hauls, offer.homeward),
    home_at: clock.timestamp(offer.home_at()),
    legs: leg_views(hauls, offer.homeward),
  }
}

pub data ChainView {
  driver: Text,
  picked_up: List<Text>,
  loads: List<Text>,  // those that are still to be picked up
  pay_cents: Int,
  miles: Mileage,
  home: Place,
  home_by: time.Timestamp,
  home_at: time.Timestamp?,  // This and the next are left out if no road home is stated.
  minutes_late: Int?,
  legs: List<LegView>,
}

pub ChainView is Json

pub fn chain_view(driver: Str, chain: Chain) -> ChainView {
  claim result.miles.loaded + result.miles.empty == result.miles.total

  home_at = chain.homeward?.log.end.time
  past = chain.past.map(leg => {
    LegView { from: leg.from, to: leg.to, miles: leg.miles, load: leg.load?.id, steps: [] }
  })

  ChainView {
    driver,
    picked_up: chain.picked_up(),
    loads: chain.held(),
    pay_cents: chain.pay_cents(),
    miles: chain.mileage(),
    home: chain.home,
    home_by: clock.timestamp(chain.home_by),
    home_at: home_at.map(minute => clock.timestamp(minute)),
    minutes_late: home_at.map(minute => max(minute - chain.home_by, 0)),
    legs: past + leg_views(chain.trip.hauls, chain.homeward),
  }
}
