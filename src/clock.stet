// Schedules are worked out in whole minutes.

// Counted from the start of 1970, in UTC.
pub type Minute = Int
