// The company's rest rules, and the hours that they count. All lengths of time are in minutes.
import json { Json }

// A limit is at least an hour, which keeps the number of stops on a road small.
pub type Limit = Int where 60 <= it <= 14_400
pub type TimeOff = Int where 1 <= it <= 14_400

// Time off comes in three lengths, and a longer one counts as a shorter one too. The limits only
// forbid driving, so a driver who has reached one may still load and unload.
pub data RestRules {
  // A break has to come before this much driving is passed.
  max_driving_between_breaks: Limit,
  break_minutes: TimeOff,

  // A shift begins with the first work after a rest. Breaks and waiting count toward its length.
  max_driving_in_shift: Limit,
  max_shift: Limit,
  rest_minutes: TimeOff,

  // A cycle begins after a restart. Work is driving, loading and unloading.
  max_work_in_cycle: Limit,
  restart_minutes: TimeOff,
}
  where break_minutes <= rest_minutes <= restart_minutes,
    "a rest must be at least as long as a break, and a restart as long as a rest"

pub RestRules is Json

// How much of each limit a driver has used.
pub data Hours {
  driving_since_break: Size,
  driving_in_shift: Size,
  shift: Size,
  work_in_cycle: Size,
}

pub const fresh = Hours { driving_since_break: 0, driving_in_shift: 0, shift: 0, work_in_cycle: 0 }

pub fn Hours.is_within(self, other: Hours) -> Bool {
  @driving_since_break <= other.driving_since_break
    and @driving_in_shift <= other.driving_in_shift
    and @shift <= other.shift
    and @work_in_cycle <= other.work_in_cycle
}

// How long the driver may go on driving. It's negative for one who is already over a limit.
pub fn RestRules.driving_allowed(self, hours: Hours) -> Int {
  min(
    min(
      @max_driving_between_breaks - hours.driving_since_break,
      @max_driving_in_shift - hours.driving_in_shift,
    ),
    min(@max_shift - hours.shift, @max_work_in_cycle - hours.work_in_cycle),
  )
}

// A driver who has to wait may stay on until that's long enough to be a break, a rest or a restart.
pub fn RestRules.waits_worth_trying(self, least: Size) -> List<Size> {
  var waits: List<Size> = [least]
  if 0 < least < @break_minutes { waits.push(@break_minutes) }
  if 0 < least < @rest_minutes { waits.push(@rest_minutes) }
  if 0 < least < @restart_minutes { waits.push(@restart_minutes) }
  waits
}

pub fn Hours.after_driving(self, minutes: Size) -> Hours {
  Hours {
    ..@after_other_work(minutes),
    driving_since_break: @driving_since_break + minutes,
    driving_in_shift: @driving_in_shift + minutes,
  }
}

pub fn Hours.after_other_work(self, minutes: Size) -> Hours {
  Hours { ..self, shift: @shift + minutes, work_in_cycle: @work_in_cycle + minutes }
}

pub fn Hours.after_time_off(self, rules: RestRules, minutes: Size) -> Hours {
  if minutes >= rules.restart_minutes { return fresh }
  if minutes >= rules.rest_minutes { return Hours { ..fresh, work_in_cycle: @work_in_cycle } }
  Hours {
    ..self,
    driving_since_break: if minutes >= rules.break_minutes { 0 } else { @driving_since_break },
    shift: if @shift == 0 { 0 } else { @shift + minutes },
  }
}
