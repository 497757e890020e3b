// Schedules are worked out in whole minutes. A time from outside is rounded whichever way leaves
// the driver less time, so a schedule that fits the rounded times fits the real ones.
import time

// Counted from the start of 1970, in UTC.
pub type Minute = Int

// A time in a request. It stops well short of the year 9999, so that a schedule that starts then
// can still be written out.
pub type SentTime = time.Timestamp
  where 1970 <= time.date(it.moment()).year < 9000, "must be in the years 1970 to 8999"

pub fn round_down(moment: Moment) -> Minute {
  claim result * 60_000_000 <= moment.micros() < (result + 1) * 60_000_000

  moment.micros().floor_div(60_000_000)
}

pub fn round_up(moment: Moment) -> Minute {
  claim (result - 1) * 60_000_000 < moment.micros() <= result * 60_000_000

  moment.micros().ceil_div(60_000_000)
}

pub fn timestamp(minute: Minute) -> time.Timestamp {
  claim shows(result, minute)

  time.Timestamp.of(Moment.from_seconds(minute * 60))
}

// A timestamp ends at the years 0 and 9999, so a minute outside those is shown as the nearest time.
pub spec fn shows(stamp: time.Timestamp, minute: Int) -> Bool {
  (year_0, year_10_000) = (-62_167_219_200_000_000, 253_402_300_800_000_000)
  stamp.moment().micros() == max(year_0, min(minute * 60_000_000, year_10_000 - 1))
}
