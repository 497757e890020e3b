// What drivers send about where they are and what they want.
import format
import json { Json }
import /src/clock { SentTime }
import /src/hours { Hours }
import /src/logbook { Standing }
import /src/offers { Wish }
import /src/roads { Place }
import /src/trips { Position }

type UsedMinutes = Int where 0 <= it <= 100_000

// None of these has a default, since that would schedule a tired driver as a fresh one.
data SentHours {
  driving_since_break: UsedMinutes,
  driving_in_shift: UsedMinutes,
  shift: UsedMinutes,
  work_in_cycle: UsedMinutes,
}
  where driving_since_break <= driving_in_shift <= min(shift, work_in_cycle),
    "must have driving_since_break within driving_in_shift, and that within shift and work_in_cycle"

SentHours is Json

fn SentHours.hours(self) -> Hours {
  Hours {
    driving_since_break: @driving_since_break,
    driving_in_shift: @driving_in_shift,
    shift: @shift,
    work_in_cycle: @work_in_cycle,
  }
}

// Where and when the truck will next be empty, and the hours that the driver will have used.
pub data SentPosition { place: Place, ready_at: SentTime?, used_minutes: SentHours }
pub SentPosition is Json

// A trip can't begin in the past. Time that has gone by since `ready_at` lengthens a shift that has
// begun, and never counts as time off, since nobody has said how it was spent.
pub fn SentPosition.position(self, now: Moment) -> Position {
  claim result.place == @place and result.standing.time * 60_000_000 >= now.micros()
  claim if @ready_at is some(sent) { result.standing.time * 60_000_000 >= sent.moment().micros() }

  ready = clock.round_up(@ready_at?.moment() else now)
  time = max(ready, clock.round_up(now))
  var used = @used_minutes.hours()
  if used.shift > 0 { used.shift += time - ready }
  Position { place: @place, standing: Standing { time, hours: used } }
}

pub data SentWish { start: format.Flat<SentPosition>, home: Place, home_by: SentTime }
pub SentWish is Json

pub fn SentWish.wish(self, now: Moment) -> Wish {
  claim result.home == @home and result.home_by * 60_000_000 <= @home_by.moment().micros()

  Wish {
    start: @start.value.position(now),
    home: @home,
    home_by: clock.round_down(@home_by.moment()),
  }
}
