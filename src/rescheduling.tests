// Takes the chains that are offered on drawn boards through reports and cancellations.
import ./chains { Chain }
import ./clock { Minute }
import ./hours { RestRules }
import ./offers { Offer }
import ./planning { Planner }
import ./sample_boards { Sample, either_sample, inspect, sample, sample_with_windows }
import ./samples { position }
import ./search { best_offers }
import ./trips { Haul, Leg, Position }

// A report counts the chain's driving afresh, so it may weigh a beaten schedule that the offer
// dropped. That one can be home sooner, if it spends less of its shift waiting for a delivery. So
// can a beaten one that keeps to the offer's loading times.
fn expect_home_as_offered(board: Sample, reported: Chain, offer: Offer) {
  home_at = reported.homeward?.log.end.time else panic("the offer had a road home")
  has_windows = board.loads.any(load => load.terms.delivery is not none)
  times = loading_times(reported.trip.hauls)
  keeps_times = times == loading_times(offer.trip.hauls.last_items(times.size))
  expect if has_windows or not times.is_empty() and keeps_times {
    home_at <= offer.home_at()
  } else {
    home_at == offer.home_at()
  }
}

fn expect_no_loss_on_schedule(board: Sample) {
  planner = board.planner()
  for offer in best_offers(planner, board.wish, board.loads, 10).offers {
    chain = Chain(board.wish, offer)
    for done, haul in offer.trip.hauls {
      later = chain.after_report(planner, done + 1, haul.carry.end())
      expect later.held() == chain.held()[done + 1..] and later.mileage() == chain.mileage()
      expect_home_as_offered(board, later, offer)
    }
  }
}

test "a driver who reports that they're on schedule loses no load" (seed: u32) {
  expect_no_loss_on_schedule(either_sample(seed))
}

test "an on-schedule report loses no load if the loading times turn out to have a sooner way home" {
  expect_no_loss_on_schedule(sample(551_335_486))
}

// Where the truck is when the last of a leg's driving ends.
fn arrival(rules: RestRules, leg: Leg) -> Position {
  last = leg.log.steps.find_last_where(step => step.activity is :driving) else panic("no driving")
  var time = leg.log.start.time, hours = leg.log.start.hours
  for step in leg.log.steps[..=last] {
    time += step.minutes
    hours = match step.activity {
      :driving => hours.after_driving(step.minutes)
      :loading => hours.after_other_work(step.minutes)
      else => hours.after_time_off(rules, step.minutes)
    }
  }

  position(leg.to, time, hours)
}

fn expect_no_loss_at_docks(board: Sample) {
  planner = board.planner()
  for offer in best_offers(planner, board.wish, board.loads, 10).offers {
    chain = Chain(board.wish, offer)
    for done, haul in offer.trip.hauls {
      at_dock = arrival(board.rules, haul.carry)
      cargo = chain.reported_cargo(haul.load.id, at_dock.place, now: at_dock.standing.time)
      later = chain.after_report(planner, done + 1, at_dock, cargo)
      expect later.held() == chain.held()[done + 1..] and later.mileage() == chain.mileage()
      expect later.pay_cents() == chain.pay_cents() and later.delivery?.minutes_late == 0
      expect_home_as_offered(board, later, offer)
    }
  }
}

test "a driver who reports getting to a dock on schedule, still loaded, loses no load" (seed: u32) {
  expect_no_loss_at_docks(either_sample(seed))
}

test "a report at a dock loses no load if it finds a sooner way home, past the limit on driving" {
  expect_no_loss_at_docks(sample_with_windows(3_587_941_520))
}

fn loading_times(hauls: [Haul]) -> List<(Text, Minute)> {
  hauls.map(haul => (haul.load.id, haul.loading_time()))
}

// Only a cancellation leaves such a place to report from, and it's no part of the schedule.
fn Chain.without_detours(self) -> Chain { Chain { ..self, cancelled_pickups: [] } }

fn ends_at(chain: Chain) -> Minute {
  chain.homeward?.log.end.time else chain.trip.end().standing.time
}

fn expect_cancellations_as_claims(take board: Sample) {
  planner = Planner { roads: board.roads, rules: board.rules }
  found = best_offers(planner, board.wish, board.loads, 10)

  board.wish.home_by = 1_000_000  // No load is given up just to be home in time.
  for offer in found.offers {
    for id in offer.trip.ids() {
      later = Chain(board.wish, offer).after_cancellation(planner, id).without_detours()
      others = offer.trip.loads().filter(load => load.id != id)
      expect later.trip.loads().all(load => others.has(load))
      if others.is_empty() { continue }

      keeps_times = loading_times(later.trip.hauls)
        == loading_times(offer.trip.hauls.filter(haul => haul.load.id != id))
      if later.homeward is some(homeward) { inspect(board, Offer { trip: later.trip, homeward }) }

      afresh = offers.plan(planner, board.wish, others) catch reason {
        expect (later.trip.loads() == others) == (reason is :no_road_home or keeps_times)
        continue
      }

      expect later == Chain(board.wish, afresh) or keeps_times and ends_at(later) < afresh.home_at()
    }
  }
}

test "a cancellation leaves what claiming the others would, unless the old times do better" (
  seed: u32,
) {
  expect_cancellations_as_claims(either_sample(seed))
}

test "a cancellation keeps the old loading times where they do better than claiming the others" {
  expect_cancellations_as_claims(sample(1_501))
}

// The chain's new loading times are weighed in their turn, and that may find a sooner way home.
test "sending the last report again after a cancellation changes nothing else" (seed: u32) {
  (board, still_loaded) = (either_sample(seed), each(false, true))
  planner = board.planner()
  for offer in best_offers(planner, board.wish, board.loads, 10).offers {
    Haul { load, carry, .. } = offer.trip.hauls[0]
    cargo = if still_loaded { load.terms } else { none }
    from = if still_loaded { arrival(board.rules, carry) } else { carry.end() }
    reported = Chain(board.wish, offer).after_report(planner, 1, from, cargo)
    for id in reported.held() {
      later = reported.after_cancellation(planner, id).without_detours()
      again = later.after_report(planner, 0, from, cargo)
      expect loading_times(again.trip.hauls) == loading_times(later.trip.hauls)
      expect again.past == later.past and again.mileage() == later.mileage()
      expect again == later or ends_at(again) < ends_at(later)
    }
  }
}
