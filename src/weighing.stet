// Which schedules are worth going on with. Without this, each stop would multiply their number.
import ./logbook { Standing }
import ./trips { Leg }

// One way to go on from the schedule at position `follows` in some list. After `next`, the driver
// stands at `end`, with `left` minutes of the road still to drive.
pub data Choice<T> { follows: Size, next: T, end: Standing, left: Size = 0 }

// Which of the ways to one dock are dropped.
pub type Dropping =
  // Those that another covers, with this margin.
  | covered(Size)
  // Just those that end as another does. Even one with more hours used may do better, since its
  // time off falls elsewhere. If more than `max_ways` are left, they're thinned out.
  | repeats

// Only a chain with days of driving has more ways than this to one dock. Going on with them all
// could take longer than a change to the store may.
const max_ways = 1_000

// Every lead is within this margin, so it drops a beaten way only if its shift ends no later.
const any_lead = Size.largest()

// `legs_after` has the legs that could follow each of some ways. They all end in one place.
pub fn worth_weighing(take legs_after: List<List<Leg>>, dropping: Dropping) -> List<Choice<Leg>> {
  claim every choice in result { is_one_of(choice, old legs_after) }
  claim every legs in old legs_after {
    every leg in legs {
      any choice in result { is_as_good(choice.end, leg.log.end) }
    }
  }

  claim result.is_empty() == every legs in old legs_after { legs.is_empty() }

  choices = choices_of(legs_after)
  match dropping {
    :covered(margin) => without_covered(choices, margin)
    :repeats => {
      distinct = without_repeats(choices)
      if distinct.size <= max_ways { distinct } else { without_covered(distinct, any_lead) }
    }
  }
}

fn choices_of(take legs_after: List<List<Leg>>) -> List<Choice<Leg>> {
  claim every choice in result { is_one_of(choice, old legs_after) }
  claim every legs in old legs_after { has_ends_of(result, legs) }

  var choices = List<Choice<Leg>>()
  for follows, legs in take legs_after {
    invariant every earlier in (old legs_after)[..follows] { has_ends_of(choices, earlier) }

    for done, leg in take legs {
      invariant every choice in choices { is_one_of(choice, old legs_after) }
      invariant has_ends_of(choices, (old legs_after)[follows][..done])

      choices.push(Choice { follows, end: leg.log.end, next: leg })
    }
  }

  choices
}

fn without_covered(take choices: List<Choice<Leg>>, margin: Size) -> List<Choice<Leg>> {
  claim has_the_best(result, old choices)

  var kept = List<Choice<Leg>>()
  for choice in take choices { weigh(edit kept, choice, margin) }

  kept
}

fn without_repeats(take choices: List<Choice<Leg>>) -> List<Choice<Leg>> {
  claim has_the_best(result, old choices)

  var kept = List<Choice<Leg>>(), ends = Set<Standing>()
  for choice in take choices {
    invariant every end in ends {
      any other in kept { other.end == end }
    }

    if ends.has(choice.end) { continue }
    ends.add(choice.end)
    kept.push(choice)
  }

  kept
}

// Adds a choice unless one of these covers it, and drops those that it covers.
pub fn weigh<T>(edit choices: List<Choice<T>>, take new: Choice<T>, margin: Size) {
  if choices.any(other => other.left == new.left and covers(other.end, new.end, margin)) { return }
  choices.retain(other => not (other.left == new.left and covers(new.end, other.end, margin)))
  choices.push(new)
}

// Being sooner with no more hours used isn't always better, since a shift that began sooner runs on
// through a wait at a pickup. So a lead within the margin counts only if the shift ends no sooner.
fn covers(first: Standing, second: Standing, margin: Size) -> Bool {
  lead = second.time - first.time
  lead >= 0
    and first.hours.is_within(second.hours)
    and (lead > margin or first.hours.shift + lead <= second.hours.shift)
}

// At the same point, the first is no later than the second, and has used no more of any limit.
pub spec fn is_as_good(first: Standing, second: Standing) -> Bool {
  first.time <= second.time
    and first.hours.driving_since_break <= second.hours.driving_since_break
    and first.hours.driving_in_shift <= second.hours.driving_in_shift
    and first.hours.shift <= second.hours.shift
    and first.hours.work_in_cycle <= second.hours.work_in_cycle
}

pub spec fn beats(first: Standing, second: Standing) -> Bool {
  is_as_good(first, second) and first != second
}

// These are some of the choices, and for each that's left out, one of them is as good.
spec fn has_the_best(kept: [Choice<Leg>], choices: [Choice<Leg>]) -> Bool {
  (every choice in kept { choices.has(choice) }) and every choice in choices {
    any other in kept { is_as_good(other.end, choice.end) }
  }
}

spec fn is_one_of(choice: Choice<Leg>, legs_after: [List<Leg>]) -> Bool {
  choice.follows < legs_after.size
    and legs_after[choice.follows].has(choice.next)
    and choice.end == choice.next.log.end
}

spec fn has_ends_of(choices: [Choice<Leg>], legs: [Leg]) -> Bool {
  every leg in legs {
    any choice in choices { choice.end == leg.log.end }
  }
}
