// Which schedules are worth going on with. Without this, each stop would multiply their number.
import ./logbook { Standing }
import ./trips { Leg }

// One way to go on from the schedule at position `follows` in some list. After `next`, the driver
// stands at `end`, with `left` minutes of the road still to drive.
pub data Choice<T> { follows: Size, next: T, end: Standing, left: Size = 0 }

// Which of the ways to one dock are dropped.
pub type Dropping =
  // Those that another covers, with this margin.
  | covered(Size)
  // Just those that end as another does. Even one with more hours used may do better, since its
  // time off falls elsewhere. If more than `max_ways` are left, they're thinned out.
  | repeats

// Only a chain with days of driving has more ways than this to one dock. Going on with them all
// could take longer than a change to the store may.
const max_ways = 1_000

// Every lead is within this margin, so it drops a beaten way only if its shift ends no later.
const any_lead = Size.largest()

// `legs_after` has the legs that could follow each of some ways. They all end in one place. A
// leg is slow to copy, so each choice stands for `legs_after[follows][next]`.
pub fn worth_weighing(legs_after: [List<Leg>], dropping: Dropping) -> List<Choice<Size>> {
  claim every choice in result { is_one_of(choice, legs_after) }
  claim every legs in legs_after {
    every leg in legs {
      any choice in result { is_as_good(choice.end, leg.log.end) }
    }
  }

  claim result.is_empty() == every legs in legs_after { legs.is_empty() }

  choices = choices_of(legs_after)
  match dropping {
    :covered(margin) => without_covered(choices, margin)
    :repeats => {
      distinct = without_repeats(choices)
      if distinct.size <= max_ways { distinct } else { without_covered(distinct, any_lead) }
    }
  }
}

fn choices_of(legs_after: [List<Leg>]) -> List<Choice<Size>> {
  claim every choice in result { is_one_of(choice, legs_after) }
  claim every legs in legs_after { has_ends_of(result, legs) }

  var choices = List<Choice<Size>>()
  for follows, legs in legs_after {
    invariant every earlier in legs_after[..follows] { has_ends_of(choices, earlier) }

    for next, leg in legs {
      invariant every choice in choices { is_one_of(choice, legs_after) }
      invariant has_ends_of(choices, legs[..next])

      choices.push(Choice { follows, next, end: leg.log.end })
    }
  }

  choices
}

fn without_covered(choices: [Choice<Size>], margin: Size) -> List<Choice<Size>> {
  claim has_the_best(result, choices)

  var kept = List<Choice<Size>>()
  for choice in choices { weigh(edit kept, choice, margin) }

  kept
}

fn without_repeats(choices: [Choice<Size>]) -> List<Choice<Size>> {
  claim has_the_best(result, choices)

  var kept = List<Choice<Size>>(), ends = Set<Standing>()
  for choice in choices {
    invariant every end in ends {
      any other in kept { other.end == end }
    }

    if ends.has(choice.end) { continue }
    ends.add(choice.end)
    kept.push(choice)
  }

  kept
}

// Adds a choice unless one of these covers it, and drops those that it covers.
pub fn weigh<T>(edit choices: List<Choice<T>>, take new: Choice<T>, margin: Size) {
  if choices.any(other => other.left == new.left and covers(other.end, new.end, margin)) { return }
  choices.retain(other => not (other.left == new.left and covers(new.end, other.end, margin)))
  choices.push(new)
}

// Being sooner with no more hours used isn't always better, since a shift that began sooner runs on
// through a wait at a pickup. So a lead within the margin counts only if the shift ends no sooner.
fn covers(first: Standing, second: Standing, margin: Size) -> Bool {
  lead = second.time - first.time
  lead >= 0
    and first.hours.is_within(second.hours)
    and (lead > margin or first.hours.shift + lead <= second.hours.shift)
}

// At the same point, the first is no later than the second, and has used no more of any limit.
pub spec fn is_as_good(first: Standing, second: Standing) -> Bool {
  first.time <= second.time
    and first.hours.driving_since_break <= second.hours.driving_since_break
    and first.hours.driving_in_shift <= second.hours.driving_in_shift
    and first.hours.shift <= second.hours.shift
    and first.hours.work_in_cycle <= second.hours.work_in_cycle
}

pub spec fn beats(first: Standing, second: Standing) -> Bool {
  is_as_good(first, second) and first != second
}

// These are some of the choices, and for each that's left out, one of them is as good.
spec fn has_the_best(kept: [Choice<Size>], choices: [Choice<Size>]) -> Bool {
  (every choice in kept { choices.has(choice) }) and every choice in choices {
    any other in kept { is_as_good(other.end, choice.end) }
  }
}

spec fn is_one_of(choice: Choice<Size>, legs_after: [List<Leg>]) -> Bool {
  choice.follows < legs_after.size
    and choice.next < legs_after[choice.follows].size
    and choice.end == legs_after[choice.follows][choice.next].log.end
}

spec fn has_ends_of(choices: [Choice<Size>], legs: [Leg]) -> Bool {
  every leg in legs {
    any choice in choices { choice.end == leg.log.end }
  }
}
