// Drawn boards, and an inspector for the schedules that are made on them.
import random
import ./hours { Hours, RestRules }
import ./loads { Load, Terms, Window }
import ./offers { Offer, Wish, minutes_in_day }
import ./planning { Planner }
import ./roads { Place, Roads }
import ./samples { any_rules, position, roads_of, terms, us_rules }
import ./trips { Leg }

pub data Sample { roads: Roads, rules: RestRules, wish: Wish, loads: List<Load> }

pub fn Sample.planner(self) -> Planner { Planner { roads: @roads, rules: @rules } }

// A small board on which most loads could follow one another. Some roads are missing, and a detour
// may be quicker than the direct road.
pub fn sample(seed: u32) -> Sample {
  var rng = random.new(seed), stated = List<(Place, Place, Int)>(), loads = List<Load>()
  places: List<Place> = ["a", "b", "c", "d"]
  scale = [5, 200, 900][rng.below(3)]
  for from in places {
    for to in places {
      if from != to and rng.below(6) > 0 { stated.push((from, to, 1 + rng.below(scale))) }
    }
  }

  for id in 0..rng.below(9) {
    (origin, opens) = (rng.below(4), rng.below(4 * scale))
    destination = (origin + 1 + rng.below(3)) % 4
    pay = 1 + rng.below([2, 100_000][rng.below(2)])
    plain = terms(places[origin], places[destination], opens, opens + rng.below(6 * scale), pay)
    at_docks = Terms { ..plain, loading_minutes: rng.below(scale), unloading_minutes: rng.below(3) }
    loads.push(Load { id: "{id}", terms: at_docks })
  }

  rules = any_rules(edit rng)
  driven = rng.below(2) * rng.below(900)
  hours = Hours {
    driving_since_break: driven / 2,
    driving_in_shift: driven,
    shift: driven,
    work_in_cycle: driven + rng.below(2_000),
  }

  start = position(places[rng.below(4)], 0, hours)
  wish = Wish { start, home: places[rng.below(4)], home_by: rng.below(30 * scale) }
  Sample { roads: roads_of(stated), rules, wish, loads }
}

// The same board, on which most loads have a delivery window.
pub fn sample_with_windows(seed: u32) -> Sample {
  var rng = random.new(Int(seed) + 1), board = sample(seed)
  for edit load in board.loads {
    if rng.below(5) == 0 { continue }
    minutes = board.roads.get((load.terms.origin, load.terms.destination))?.minutes else 1
    opens = load.terms.pickup_opens + rng.below([3 * minutes, 12 * minutes, 1_500][rng.below(3)])
    soonest = load.terms.pickup_opens + load.terms.loading_minutes + minutes
    closes = max(opens, soonest) + rng.below([2 * minutes, 3_000, 6_000][rng.below(3)])
    load.terms.delivery = Window { opens, closes }
  }

  board.wish.home_by += rng.below(4_000)  // for the waits
  board
}

pub fn either_sample(seed: u32) -> Sample {
  if each(false, true) { sample_with_windows(seed) } else { sample(seed) }
}

// A week of loads between places in a row, whose docks are open from 07:00 to 17:00. Each load is
// delivered a day or two after its pickup, so most of a trip is spent waiting.
pub fn office_hours(seed: u32, towns: Int, load_count: Size) -> Sample {
  var rng = random.new(seed), stated = List<(Place, Place, Int)>(), loads = List<Load>()
  places: List<Place> = List.filled_by(towns, i => "p{i}")
  apart = [140, 280, 560][rng.below(3)] / towns
  for i, from in places {
    for j, to in places {
      if i != j { stated.push((from, to, apart * (i - j).abs())) }
    }
  }

  (days_to_deliver, is_flat_pay) = (1 + rng.below(2), rng.below(3) == 0)
  for id in 0..load_count {
    origin = rng.below(towns)
    destination = (origin + 1 + rng.below(towns - 1)) % towns
    by_mile = apart * (origin - destination).abs() * (180 + rng.below(120))
    pay = 10_000 + if is_flat_pay { 0 } else { by_mile }
    (pickup, due) = (id % 7 * minutes_in_day, (id % 7 + days_to_deliver) * minutes_in_day)
    load = Terms {
      ..terms(places[origin], places[destination], pickup + 420, pickup + 1_020, pay),
      loading_minutes: 60,
      unloading_minutes: 60,
      delivery: Window { opens: due + 420, closes: due + 1_020 },
    }

    loads.push(Load { id: "{id}", terms: load })
  }

  home = places[rng.below(towns)]
  start = position(home, rng.below(1_200))
  wish = Wish { start, home, home_by: 7 * minutes_in_day }
  Sample { roads: roads_of(stated), rules: us_rules, wish, loads }
}

// Follows an offer a minute at a time, as an inspector would, with nothing from the code.
pub fn inspect(board: Sample, offer: Offer) {
  (rules, start) = (board.rules, board.wish.start)
  Hours { driving_since_break, driving_in_shift, shift, work_in_cycle } = start.standing.hours
  var since_break = driving_since_break, driven = driving_in_shift, on_shift = shift
  var worked = work_in_cycle, off = 0, now = start.standing.time, place = start.place

  var legs = List<(Leg, Terms?)>()
  for haul in offer.trip.hauls {
    legs += [(haul.approach, none), (haul.carry, haul.load.terms)]
  }

  for (leg, load) in legs + [(offer.homeward, none)] {
    if load is some(it) {
      expect it.pickup_opens <= now <= it.pickup_closes
      expect place == it.origin and leg.to == it.destination
    }

    var road_left = if place == leg.to {
      0
    } else {
      board.roads.get((place, leg.to))?.minutes else panic("no road")
    }

    if load is some(it) and it.delivery is some(window) {
      unloads_at = now + leg.log.steps.sum(step => step.minutes) - it.unloading_minutes
      expect window.opens <= unloads_at <= window.closes
    }

    expect leg.miles == road_left
    for step in leg.log.steps {
      if step.activity is :unloading {
        expect road_left == 0 and now + step.minutes == leg.log.end.time
      }

      for _ in 0..step.minutes {
        now += 1
        if step.activity is :driving | :loading | :unloading {
          (off, on_shift, worked) = (0, on_shift + 1, worked + 1)
        } else {
          off += 1
          if on_shift > 0 { on_shift += 1 }
          if off >= rules.break_minutes { since_break = 0 }
          if off >= rules.rest_minutes { (driven, on_shift) = (0, 0) }
          if off >= rules.restart_minutes { worked = 0 }
        }

        if step.activity is :driving {
          (since_break, driven, road_left) = (since_break + 1, driven + 1, road_left - 1)
          expect since_break <= rules.max_driving_between_breaks
            and driven <= rules.max_driving_in_shift
          expect on_shift <= rules.max_shift and worked <= rules.max_work_in_cycle
        }
      }
    }

    expect road_left == 0
    place = leg.to
  }

  expect place == board.wish.home and now == offer.home_at() and now <= board.wish.home_by
}
