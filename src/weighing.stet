// Which schedules are worth going on with. Without this, each stop would multiply their number.
import ./logbook { Standing }

// One way to go on from the schedule at position `follows` in some list. After `next`, the driver
// stands at `end`, with `left` minutes of the road still to drive.
pub data Choice<T> { follows: Size, next: T, end: Standing, left: Size = 0 }

// Adds a choice unless one of these covers it, and drops those that it covers.
pub fn weigh<T>(edit choices: List<Choice<T>>, take new: Choice<T>, margin: Size) {
  if choices.any(other => other.left == new.left and covers(other.end, new.end, margin)) { return }
  choices.retain(other => not (other.left == new.left and covers(new.end, other.end, margin)))
  choices.push(new)
}

// Being sooner with no more hours used isn't always better, since a shift that began sooner runs on
// through a wait at a pickup. So a lead within the margin counts only if the shift ends no sooner.
fn covers(first: Standing, second: Standing, margin: Size) -> Bool {
  lead = second.time - first.time
  lead >= 0
    and first.hours.is_within(second.hours)
    and (lead > margin or first.hours.shift + lead <= second.hours.shift)
}

// At the same point, the first is no later than the second, and has used no more of any limit.
pub spec fn is_as_good(first: Standing, second: Standing) -> Bool {
  first.time <= second.time
    and first.hours.driving_since_break <= second.hours.driving_since_break
    and first.hours.driving_in_shift <= second.hours.driving_in_shift
    and first.hours.shift <= second.hours.shift
    and first.hours.work_in_cycle <= second.hours.work_in_cycle
}

pub spec fn beats(first: Standing, second: Standing) -> Bool {
  is_as_good(first, second) and first != second
}
