// Values that several test files use.
import random
import server/store
import ./clock { Minute }
import ./hours { Hours, RestRules, fresh }
import ./loads { Pay, Terms }
import ./logbook { Standing, Step }
import ./roads { Place, Road, Roads }
import ./trips { Position }

// A break of 30 minutes after 8 hours, 11 hours of driving in a shift of 14, and 70 in a cycle.
pub const us_rules = RestRules {
  max_driving_between_breaks: 480,
  break_minutes: 30,
  max_driving_in_shift: 660,
  max_shift: 840,
  rest_minutes: 600,
  max_work_in_cycle: 4_200,
  restart_minutes: 2_040,
}

pub fn any_rules(edit rng: random.Rng) -> RestRules {
  rest = 1 + rng.below(700)
  RestRules {
    max_driving_between_breaks: 60 + rng.below(500),
    break_minutes: 1 + rng.below(min(rest, 60)),
    max_driving_in_shift: 60 + rng.below(700),
    max_shift: 60 + rng.below(1_000),
    rest_minutes: rest,
    max_work_in_cycle: 60 + rng.below(4_000),
    restart_minutes: rest + rng.below(1_500),
  }
}

pub fn any_hours(edit rng: random.Rng) -> Hours {
  driving_since_break = rng.below(500)
  driving_in_shift = driving_since_break + rng.below(2) * rng.below(200)
  Hours {
    driving_since_break,
    driving_in_shift,
    shift: driving_in_shift + rng.below(400),
    work_in_cycle: driving_in_shift + rng.below(4_200),
  }
}

pub fn position(place: Place, time: Minute, hours: Hours = fresh) -> Position {
  Position { place, standing: Standing { time, hours } }
}

// A load that takes no time at the dock.
pub fn terms(
  origin: Place,
  destination: Place,
  opens: Int,
  closes: Int,
  pay_cents: Pay = 100,
) -> Terms {
  Terms {
    origin,
    destination,
    pickup_opens: opens,
    pickup_closes: closes,
    loading_minutes: 0,
    unloading_minutes: 0,
    pay_cents,
  }
}

// Each road is a mile long for every minute that it takes.
pub fn roads_of(stated: [(Place, Place, Int)]) -> Roads {
  var roads: Roads = store.Table()
  for (from, to, minutes) in stated { roads.put((from, to), Road { miles: minutes, minutes }) }
  roads
}

// As in "driving 480, short_break 30".
pub fn described(steps: [Step]) -> Text {
  steps.map(step => "{step.activity.name} {step.minutes}").join(", ")
}

pub const stops: List<Place> = ["a", "b", "c", "d", "e", "f", "g", "h"]

// The road to each of the seven stops after a takes the same time from anywhere.
pub fn roads_to_stops(minutes: [Size]) -> Roads {
  roads_of(stops.flat_map(from => List.filled_by(7, i => (from, stops[i + 1], Int(minutes[i])))))
}
