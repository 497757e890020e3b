// The least that a time, or a length of time, can be.
import ./clock { Minute }
import ./hours { RestRules }
import ./logbook { Standing }

// There are two lower bounds, since neither is close for every trip.
pub data Least {
  // This suits a short trip.
  without_rests: Int,

  // This charges each minute of driving its share of a rest. It's a whole rest behind the clock at
  // the start of a shift, because the last shift needs none after it.
  with_rests: Int,
}

pub fn Least.both(minutes: Int) -> Least { Least { without_rests: minutes, with_rests: minutes } }

pub fn Least.at(rules: RestRules, standing: Standing) -> Least {
  driven = min(standing.hours.driving_in_shift, rules.max_driving_in_shift)
  Least {
    without_rests: standing.time,
    with_rests: standing.time + share_of_rest(rules, driven) - rules.rest_minutes,
  }
}

// This holds whatever hours the driver has used by then.
pub fn Least.no_sooner_than(rules: RestRules, time: Minute) -> Least {
  Least { without_rests: time, with_rests: time - rules.rest_minutes }
}

pub fn Least.to_drive(rules: RestRules, minutes: Int) -> Least {
  Least { without_rests: minutes, with_rests: minutes + share_of_rest(rules, minutes) }
}

// A restart takes the place of a rest, which `with_rests` has charged for already.
pub fn Least.to_restart(rules: RestRules) -> Least {
  Least {
    without_rests: rules.restart_minutes,
    with_rests: rules.restart_minutes - rules.rest_minutes,
  }
}

fn share_of_rest(rules: RestRules, driving: Int) -> Int {
  driving * rules.rest_minutes / rules.max_driving_in_shift
}

pub fn Least.plus(self, other: Least) -> Least {
  Least {
    without_rests: @without_rests + other.without_rests,
    with_rests: @with_rests + other.with_rests,
  }
}

pub fn Least.minus(self, other: Least) -> Least {
  Least {
    without_rests: @without_rests - other.without_rests,
    with_rests: @with_rests - other.with_rests,
  }
}

pub fn Least.later(self, other: Least) -> Least {
  Least {
    without_rests: max(@without_rests, other.without_rests),
    with_rests: max(@with_rests, other.with_rests),
  }
}

pub fn Least.sooner(self, other: Least) -> Least {
  Least {
    without_rests: min(@without_rests, other.without_rests),
    with_rests: min(@with_rests, other.with_rests),
  }
}

// The closer of the two bounds.
pub fn Least.soonest(self) -> Minute { max(@without_rests, @with_rests) }
