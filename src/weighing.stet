// Which schedules are worth going on with. Without this, each stop would multiply their number.
import ./logbook { Standing }

// One way to go on from the schedule at position `follows` in some list. After `next`, the driver
// stands at `end`, with `left` minutes of the road still to drive.
pub data Choice<T> { follows: Size, next: T, end: Standing, left: Size = 0 }

// Adds a choice unless one of these covers it, and drops those that it covers.
pub fn weigh<T>(edit choices: List<Choice<T>>, take new: Choice<T>, margin: Size) {
  if choices.any(other => other.left == new.left and covers(other.end, new.end, margin)) { return }
  choices.retain(other => not (other.left == new.left and covers(new.end, other.end, margin)))
  choices.push(new)
}

// Being sooner with no more hours used isn't always better, since a shift that began sooner runs on
// through a wait at a pickup. So a lead within the margin counts only if the shift ends no sooner.
fn covers(first: Standing, second: Standing, margin: Size) -> Bool {
  lead = second.time - first.time
  lead >= 0
    and first.hours.is_within(second.hours)
    and (lead > margin or first.hours.shift + lead <= second.hours.shift)
}
