// The company's rest rules. All lengths of time are in minutes.
import json { Json }

// A limit is at least an hour, which keeps the number of stops on a road small.
pub type Limit = Int where 60 <= it <= 14_400
pub type TimeOff = Int where 1 <= it <= 14_400

// Time off comes in three lengths, and a longer one counts as a shorter one too. The limits only
// forbid driving, so a driver who has reached one may still load and unload.
pub data RestRules {
  // A break has to come before this much driving is passed.
  max_driving_between_breaks: Limit,
  break_minutes: TimeOff,

  // A shift begins with the first work after a rest. Breaks and waiting count toward its length.
  max_driving_in_shift: Limit,
  max_shift: Limit,
  rest_minutes: TimeOff,

  // A cycle begins after a restart. Work is driving, loading and unloading.
  max_work_in_cycle: Limit,
  restart_minutes: TimeOff,
}
  where break_minutes <= rest_minutes <= restart_minutes,
    "a rest must be at least as long as a break, and a restart as long as a rest"

pub RestRules is Json
