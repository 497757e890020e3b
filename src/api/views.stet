// How a schedule is shown to a driver.
import json { Json }
import time
import /src/chains { Chain }
import /src/clock
import /src/logbook { Activity, Log }
import /src/offers { Mileage, Offer }
import /src/roads { Place }
import /src/trips { Haul, Leg }

data StepView { activity: Activity, starts: time.Timestamp, ends: time.Timestamp }

// An empty leg has no `load`.
pub data LegView { from: Place, to: Place, miles: Int, load: Text?, steps: List<StepView> }

fn leg_view(leg: Leg, take load: Text?) -> LegView {
  claim result.shows(leg) and result.load == old load

  LegView { from: leg.from, to: leg.to, miles: leg.miles, load, steps: step_views(leg.log) }
}

fn step_views(log: Log) -> List<StepView> {
  claim show_steps(result, log)

  var steps = List<StepView>(), minute = log.start.time
  for done, step in log.steps {
    invariant minute == time_after(log, done)

    starts = clock.timestamp(minute)
    minute += step.minutes
    steps.push(StepView { activity: step.activity, starts, ends: clock.timestamp(minute) })
  }

  steps
}

// Leaves out the legs in which nothing happens, as when a load starts where the last one ended.
fn leg_views(hauls: [Haul], homeward: Leg?) -> List<LegView> {
  claim show_schedule(result, hauls, homeward)
  claim adds_up(offers.mileage(hauls, homeward), result)

  var legs = List<LegView>()
  for done, haul in hauls {
    invariant show_legs(legs, hauls[..done].flat_map(each_haul => legs_of(each_haul)))
    invariant loaded_miles(legs) == hauls[..done].sum(each_haul => each_haul.carry.miles)
    invariant empty_miles(legs) == hauls[..done].sum(each_haul => each_haul.approach.miles)

    if not is_idle(haul.approach) { legs.push(leg_view(haul.approach, none)) }
    legs.push(leg_view(haul.carry, haul.load.id))
  }

  if homeward is some(leg) and not is_idle(leg) { legs.push(leg_view(leg, none)) }
  legs
}

fn is_idle(leg: Leg) -> Bool {
  leg.from == leg.to and leg.miles == 0 and leg.log.steps.is_empty()
}

pub data OfferView {
  loads: List<Text>,
  pay_cents: Int,
  cents_per_day: Int,
  miles: Mileage,
  home_at: time.Timestamp,
  legs: List<LegView>,
}

pub OfferView is Json

pub fn offer_view(offer: Offer) -> OfferView {
  claim result.shows(offer)

  hauls = offer.trip.hauls
  OfferView {
    loads: hauls.map(haul => haul.load.id),
    pay_cents: offers.pay_cents(hauls),
    cents_per_day: offer.cents_per_day(),
    miles: offers.mileage(hauls, offer.homeward),
    home_at: clock.timestamp(offer.home_at()),
    legs: leg_views(hauls, offer.homeward),
  }
}

pub data ChainView {
  driver: Text,
  picked_up: List<Text>,
  loads: List<Text>,  // those that are still to be picked up
  pay_cents: Int,
  miles: Mileage,
  home: Place,
  home_by: time.Timestamp,
  home_at: time.Timestamp?,  // This and the next are left out if no road home is stated.
  minutes_late: Int?,
  delivery_minutes_late: Int?,  // This is only there if the last report was `still_loaded`.
  legs: List<LegView>,
}

pub ChainView is Json

pub fn chain_view(driver: Str, chain: Chain) -> ChainView {
  claim result.driver == driver and result.shows(chain)

  home_at = chain.homeward?.log.end.time
  ChainView {
    driver,
    picked_up: chain.picked_up(),
    loads: chain.held(),
    pay_cents: chain.pay_cents(),
    miles: chain.mileage(),
    home: chain.home,
    home_by: clock.timestamp(chain.home_by),
    home_at: home_at.map(minute => clock.timestamp(minute)),
    minutes_late: home_at.map(minute => max(minute - chain.home_by, 0)),
    delivery_minutes_late: chain.delivery?.minutes_late,
    legs: past_views(chain) + leg_views(chain.trip.hauls, chain.homeward),
  }
}

// A past leg has no steps, except for those of a delivery that's still to be made.
fn past_views(chain: Chain) -> List<LegView> {
  claim show_past(result, chain)
  claim loaded_miles(result) == chain.past.sum(leg => if leg.load is none { 0 } else { leg.miles })
  claim empty_miles(result) == chain.past.sum(leg => if leg.load is none { leg.miles } else { 0 })

  var legs = chain.past.map(leg => {
    LegView { from: leg.from, to: leg.to, miles: leg.miles, load: leg.load?.id, steps: [] }
  })

  if chain.delivery is some(delivery) { legs[legs.size - 1].steps = step_views(delivery.log) }
  legs
}

// What it means for a reply to show a schedule truly.

pub spec fn OfferView.shows(self, offer: Offer) -> Bool {
  hauls = offer.trip.hauls
  away = offer.homeward.log.end.time - offer.trip.start.standing.time
  @loads == hauls.map(haul => haul.load.id)
    and @pay_cents == hauls.sum(haul => haul.load.terms.pay_cents)
    and (if away > 0 {
      @cents_per_day * away <= @pay_cents * 24 * 60 < (@cents_per_day + 1) * away
    })
    and clock.shows(@home_at, offer.homeward.log.end.time)
    and show_schedule(@legs, hauls, offer.homeward)
    and adds_up(@miles, @legs)
}

pub spec fn ChainView.shows(self, chain: Chain) -> Bool {
  shows_arrival = if chain.homeward?.log.end.time is some(arrival) {
    @home_at is some(shown)
      and clock.shows(shown, arrival)
      and @minutes_late is some(late)
      and late == max(arrival - chain.home_by, 0)
  } else {
    @home_at is none and @minutes_late is none
  }

  @picked_up == chain.picked_up()
    and @loads == chain.trip.hauls.map(haul => haul.load.id)
    and @pay_cents
      == chain.past.sum(leg => leg.load?.terms.pay_cents else 0)
        + chain.trip.hauls.sum(haul => haul.load.terms.pay_cents)
    and @home == chain.home
    and clock.shows(@home_by, chain.home_by)
    and shows_arrival
    and @delivery_minutes_late == chain.delivery?.minutes_late
    and chain.past.size <= @legs.size
    and show_past(@legs[..chain.past.size], chain)
    and show_schedule(@legs[chain.past.size..], chain.trip.hauls, chain.homeward)
    and adds_up(@miles, @legs)
}

spec fn show_past(views: [LegView], chain: Chain) -> Bool {
  views.size == chain.past.size and every i, leg in chain.past {
    view = views[i]
    view.from == leg.from
      and view.to == leg.to
      and view.miles == leg.miles
      and view.load == leg.load?.id
      and if i == chain.past.size - 1 and chain.delivery is some(delivery) {
        show_steps(view.steps, delivery.log)
      } else {
        view.steps.is_empty()
      }
  }
}

// A driver who adds up the legs that they're shown gets the miles that they're shown.
spec fn adds_up(miles: Mileage, legs: [LegView]) -> Bool {
  miles.loaded == loaded_miles(legs)
    and miles.empty == empty_miles(legs)
    and miles.total == legs.sum(leg => leg.miles)
    and miles.total == miles.loaded + miles.empty
}

spec fn loaded_miles(legs: [LegView]) -> Int {
  legs.sum(leg => if leg.load is none { 0 } else { leg.miles })
}

spec fn empty_miles(legs: [LegView]) -> Int {
  legs.sum(leg => if leg.load is none { leg.miles } else { 0 })
}

spec fn show_schedule(views: [LegView], hauls: [Haul], homeward: Leg?) -> Bool {
  show_legs(views, hauls.flat_map(haul => legs_of(haul)) + empty_legs(homeward))
}

// Each leg comes with the id of the load that's on the truck.
spec fn legs_of(haul: Haul) -> [(Leg, Text?)] {
  empty_legs(haul.approach) + [(haul.carry, some(haul.load.id))]
}

spec fn empty_legs(way: Leg?) -> [(Leg, Text?)] {
  leg = way else return []
  if leg.from != leg.to or leg.miles > 0 or leg.log.steps.size > 0 { [(leg, none)] } else { [] }
}

spec fn show_legs(views: [LegView], legs: [(Leg, Text?)]) -> Bool {
  views.size == legs.size
    and every i, view in views { view.shows(legs[i].0) and view.load == legs[i].1 }
}

spec fn LegView.shows(self, leg: Leg) -> Bool {
  opaque

  @from == leg.from and @to == leg.to and @miles == leg.miles and show_steps(@steps, leg.log)
}

spec fn show_steps(views: [StepView], log: Log) -> Bool {
  opaque

  views.size == log.steps.size and every i, step in views {
    step.activity == log.steps[i].activity
      and clock.shows(step.starts, time_after(log, i))
      and clock.shows(step.ends, time_after(log, i + 1))
  }
}

spec fn time_after(log: Log, count: Int) -> Int {
  log.start.time + log.steps[..max(0, min(count, log.steps.size))].sum(step => step.minutes)
}
