// Which schedules are worth going on with. Without this, each stop would multiply their number.
import ./hours { RestRules }
import ./logbook { Standing }

// One way to go on from the schedule at position `follows` in some list. After `next`, the driver
// stands at `end`, with `left` minutes of the road still to drive.
pub data Choice<T> { follows: Size, next: T, end: Standing, left: Size = 0 }

// Adds a choice unless one of these covers it, and drops those that it covers.
pub fn weigh<T>(rules: RestRules, edit choices: List<Choice<T>>, take new: Choice<T>) {
  if choices.any(other => other.left == new.left and covers(rules, other.end, new.end)) { return }
  choices.retain(other => not (other.left == new.left and covers(rules, new.end, other.end)))
  choices.push(new)
}

// Being sooner with no more hours used isn't always better, since a shift that began sooner runs on
// through a wait at a pickup. So a lead of up to a rest counts only if the shift ends no sooner.
fn covers(rules: RestRules, first: Standing, second: Standing) -> Bool {
  lead = second.time - first.time
  lead >= 0
    and first.hours.is_within(second.hours)
    and (lead > rules.rest_minutes or first.hours.shift + lead <= second.hours.shift)
}
