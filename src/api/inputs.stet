// What drivers send about where they are and what they want.
import format
import json { Json }
import /src/clock { SentTime }
import /src/hours { Hours }
import /src/logbook { Standing }
import /src/offers { Wish }
import /src/roads { Place }
import /src/trips { Position }

type UsedMinutes = Int where 0 <= it <= 100_000

// None of these has a default, since that would schedule a tired driver as a fresh one.
data SentHours {
  driving_since_break: UsedMinutes,
  driving_in_shift: UsedMinutes,
  shift: UsedMinutes,
  work_in_cycle: UsedMinutes,
}
  where driving_since_break <= driving_in_shift <= min(shift, work_in_cycle),
    "must have driving_since_break within driving_in_shift, and that within shift and work_in_cycle"

SentHours is Json

fn SentHours.hours(self) -> Hours {
  Hours {
    driving_since_break: @driving_since_break,
    driving_in_shift: @driving_in_shift,
    shift: @shift,
    work_in_cycle: @work_in_cycle,
  }
}

// Where and when the truck will next be empty, and the hours that the driver will have used. In a
// `still_loaded` report, it's the truck's arrival at the dock instead.
pub data SentPosition { place: Place, ready_at: SentTime?, used_minutes: SentHours }
pub SentPosition is Json

// A trip can't begin in the past. Time that has gone by since `ready_at` lengthens a shift that has
// begun, and never counts as time off, since nobody has said how it was spent.
pub fn SentPosition.position(self, now: Moment) -> Position {
  claim @is_read_as(result, now)

  // However the times are rounded, a shift that has begun never ends later than it really does.
  claim if @used_minutes.shift > 0 {
    began = (@ready_at?.moment() else now).micros() - @used_minutes.shift * 60_000_000
    (result.standing.time - result.standing.hours.shift) * 60_000_000 <= began
  }

  ready = @ready_at?.moment() else now
  time = max(clock.round_up(ready), clock.round_up(now))
  var used = @used_minutes.hours()
  if used.shift > 0 { used.shift += time - clock.round_down(ready) }
  Position { place: @place, standing: Standing { time, hours: used } }
}

// The position has the place and the hours that were sent. Its time is the first whole minute that
// is neither past nor before `ready_at`.
pub spec fn SentPosition.is_read_as(self, position: Position, now: Moment) -> Bool {
  ready = (@ready_at?.moment() else now).micros()
  earliest = max(ready, now.micros())
  (time, hours, sent) = (position.standing.time, position.standing.hours, @used_minutes)
  position.place == @place
    and (time - 1) * 60_000_000 < earliest <= time * 60_000_000
    and hours.driving_since_break == sent.driving_since_break
    and hours.driving_in_shift == sent.driving_in_shift
    and hours.work_in_cycle == sent.work_in_cycle
    and hours.shift
      == if sent.shift == 0 { 0 } else { sent.shift + time - ready.floor_div(60_000_000) }
}

pub data SentWish { start: format.Flat<SentPosition>, home: Place, home_by: SentTime }
pub SentWish is Json

pub fn SentWish.wish(self, now: Moment) -> Wish {
  claim @is_read_as(result, now)

  Wish {
    start: @start.value.position(now),
    home: @home,
    home_by: clock.round_down(@home_by.moment()),
  }
}

// The promise is the last whole minute that isn't after the one that was sent.
pub spec fn SentWish.is_read_as(self, wish: Wish, now: Moment) -> Bool {
  @start.value.is_read_as(wish.start, now)
    and wish.home == @home
    and wish.home_by * 60_000_000 <= @home_by.moment().micros() < (wish.home_by + 1) * 60_000_000
}
