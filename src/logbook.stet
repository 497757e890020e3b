// A driver's log, which puts in the time off that the rest rules call for.
import ./clock { Minute }
import ./hours { Hours, RestRules, fresh }
import ./weighing { Choice, weigh }

pub type Activity = driving | loading | unloading | waiting | short_break | rest | restart

pub table Activity.is_work(self) -> Bool {
  :driving or :loading or :unloading            => true
  :waiting or :short_break or :rest or :restart => false
}

pub data Step { activity: Activity, minutes: Size }

// A time, and the hours that the driver has used by then.
pub data Standing { time: Minute, hours: Hours }

// The steps follow one another without a gap.
pub data Log { start: Standing, steps: List<Step>, end: Standing }

pub fn Log.new(start: Standing) -> Log { Log { start, steps: [], end: start } }

// Adds a step that the rules always allow.
pub fn Log.stop(edit self, rules: RestRules, activity: Activity, minutes: Size) {
  require activity is not :driving

  if minutes > 0 { @add(rules, Step { activity, minutes }) }
}

// Adds time off of any length, under the name of the most that it counts as.
pub fn Log.wait(edit self, rules: RestRules, minutes: Size) {
  activity: Activity = if minutes >= rules.restart_minutes {
    :restart
  } else if minutes >= rules.rest_minutes {
    :rest
  } else {
    :waiting
  }

  @stop(rules, activity, minutes)
}

// The longest road on which every choice of time off is weighed. Their number grows steeply with
// the stops and the restarts that a road needs. Any longer road is called overlong.
pub fn longest_weighed_drive(rules: RestRules) -> Int {
  min(8 * rules.driving_allowed(fresh), rules.max_work_in_cycle)
}

// Roughly how many choices `ways_to_drive` weighs.
pub fn choices_to_weigh(rules: RestRules, minutes: Size) -> Int {
  if minutes > longest_weighed_drive(rules) { return 0 }
  (minutes / rules.driving_allowed(fresh)).pow(3)
}

// Returns the ways to go on with a drive. Which is best depends on what follows it.
pub fn Log.ways_to_drive(self, rules: RestRules, minutes: Size) -> List<Log> {
  claim not result.is_empty()
  claim every way in result { adds_drive(self, way, rules, minutes) }

  // The driver stops only at a limit.
  claim before Log.add(log, _, step) {
    step.activity is :driving or not may_drive(rules, log.end.hours, 1)
  }

  if minutes > longest_weighed_drive(rules) { return @ways_on_overlong_road(rules, minutes) }

  var arrived = List<Log>(), drives: List<Drive> = [Drive { log: self, left: minutes }]
  while not drives.is_empty() {
    invariant not (arrived.is_empty() and drives.is_empty())
    invariant every drive in drives { drive.is_part_of(self, rules, minutes) }

    var stopped = List<Drive>()
    for done, drive in take drives {
      invariant if done > 0 { not (arrived.is_empty() and stopped.is_empty()) }
      invariant every each_drive in stopped {
        each_drive.is_part_of(self, rules, minutes) and each_drive.is_stopped(rules)
      }

      further = drive.until_limit(rules)
      if further.left == 0 { arrived.push(further.log) } else { stopped.push(further) }
    }

    drives = ways_to_take_time_off(rules, stopped)
  }

  arrived
}

// A drive with `left` minutes to go.
type Drive { log: Log, left: Size }

fn Drive.until_limit(take self, rules: RestRules) -> Drive {
  stint = min(rules.driving_allowed(@log.end.hours), @left)
  if stint > 0 {
    @log.add(rules, Step { activity: :driving, minutes: stint })
    @left -= stint
  }

  self
}

// Gives these drives each kind of time off that lets them go on, and is worth weighing.
fn ways_to_take_time_off(rules: RestRules, stopped: [Drive]) -> List<Drive> {
  claim result.is_empty() == stopped.is_empty()
  claim before Log.add(log, _, _) {
    any drive in stopped { log == drive.log }
  }

  claim every rested in result {
    any drive in stopped {
      rested.left == drive.left and adds_driving(drive.log, rested.log, rules, 0)
    }
  }

  var choices = List<Choice<Step>>()
  for follows, drive in stopped {
    invariant every choice in choices { choice.next.activity is not :driving }

    for step in [
      Step { activity: :short_break, minutes: rules.break_minutes },
      Step { activity: :rest, minutes: rules.rest_minutes },
      Step { activity: :restart, minutes: rules.restart_minutes },
    ] {
      invariant every choice in choices { choice.next.activity is not :driving }

      end = drive.log.end.after(rules, step)
      if rules.driving_allowed(end.hours) > 0 {
        weigh(edit choices, Choice { follows, next: step, end, left: drive.left }, margin: 0)
      }
    }
  }

  choices.map(choice => stopped[choice.follows].after_time_off(rules, choice.next))
}

fn Drive.after_time_off(self, rules: RestRules, step: Step) -> Drive {
  claim result.left == @left
  claim if step.activity is not :driving { adds_driving(@log, result.log, rules, 0) }

  var log = @log
  log.add(rules, step)
  Drive { log, left: @left }
}

// Usual rest rules gain nothing from more. Under odd ones, each further try would redo a long
// drive.
const max_skipped_breaks = 4

// Returns the usual way to drive an overlong road, and then a quicker one if resting in
// place of its first breaks adds no rest. That one leaves fewer hours for what follows.
fn Log.ways_on_overlong_road(self, rules: RestRules, minutes: Size) -> List<Log> {
  claim not result.is_empty()
  claim every way in result { adds_drive(self, way, rules, minutes) }

  var ways: List<Log> = [@after_overlong_road(rules, minutes, skipped_breaks: 0)]
  breaks = ways[0].steps.count(step => step.activity is :short_break)
  for skipped_breaks in 1..=min(breaks, max_skipped_breaks) {
    quicker = @after_overlong_road(rules, minutes, skipped_breaks)
    if ways.any(way => way.end.time <= quicker.end.time) { break }
    ways.truncate(1)
    ways.push(quicker)
  }

  ways
}

fn Log.after_overlong_road(self, rules: RestRules, minutes: Size, skipped_breaks: Size) -> Log {
  claim adds_drive(self, result, rules, minutes)

  var log = self
  log.drive_overlong_road(rules, minutes, skipped_breaks)
  log
}

// Drives as far as the rules allow, takes the time off that they then call for, and so on. The
// driver takes longer time off in place of the first `skipped_breaks` breaks.
fn Log.drive_overlong_road(edit self, rules: RestRules, minutes: Size, skipped_breaks: Size = 0) {
  claim if is_lawful(old self, rules) { is_lawful(self, rules) }
  claim @start == old @start
  claim if (old @steps).size > 0 { @steps.first() == (old @steps).first() }
  claim minutes_driven(@steps) == minutes_driven(old @steps) + minutes

  // The driver stops only at a limit, so a drive that fits the hours takes just its own time.
  claim before Log.add(log, _, step) {
    step.activity is :driving or not may_drive(rules, log.end.hours, 1)
  }

  claim if may_drive(rules, old @end.hours, minutes) { @end.time == old @end.time + minutes }

  var left = minutes, skips_left = skipped_breaks
  while left > 0 {
    invariant minutes_driven(@steps) + left == minutes_driven(old @steps) + minutes

    stint = min(rules.driving_allowed(@end.hours), left)
    if stint > 0 {
      @add(rules, Step { activity: :driving, minutes: stint })
      left -= stint
    } else if not break_is_enough(rules, @end.hours) {
      @add(rules, rest_or_restart(rules, @end.hours, left))
    } else if skips_left > 0 {
      @add(rules, rest_or_restart(rules, @end.hours, left))
      skips_left -= 1
    } else {
      @add(rules, Step { activity: :short_break, minutes: rules.break_minutes })
    }
  }
}

fn Log.add(edit self, rules: RestRules, step: Step) {
  claim @start == old @start and @steps == old @steps + [step]
  claim @end.time == old @end.time + step.minutes
  claim if is_lawful(old self, rules) {
    step.activity is :driving and step.minutes > rules.driving_allowed(old @end.hours)
      or is_lawful(self, rules)
  }

  @steps.push(step)
  @end = @end.after(rules, step)
}

fn Standing.after(self, rules: RestRules, step: Step) -> Standing {
  hours = if step.activity is :driving {
    @hours.after_driving(step.minutes)
  } else if step.activity.is_work() {
    @hours.after_other_work(step.minutes)
  } else {
    @hours.after_time_off(rules, step.minutes)
  }

  Standing { time: @time + step.minutes, hours }
}

fn break_is_enough(rules: RestRules, hours: Hours) -> Bool {
  rules.driving_allowed(hours.after_time_off(rules, rules.break_minutes)) > 0
}

// Chooses the time off for a driver who ends their shift with `left` minutes still to drive.
fn rest_or_restart(rules: RestRules, hours: Hours, left: Size) -> Step {
  claim result.activity is not :driving

  // A rest would be wasted if the cycle ran out during the next shift.
  if hours.work_in_cycle + min(left, rules.max_driving_in_shift) <= rules.max_work_in_cycle {
    return Step { activity: :rest, minutes: rules.rest_minutes }
  }

  Step { activity: :restart, minutes: rules.restart_minutes }
}

// What it means for a log to follow the rules. This reads the steps afresh, and shares nothing with
// the running totals in hours.stet.

// The log's end is what its steps lead to, and it has no driving that the rules forbid.
pub spec fn is_lawful(log: Log, rules: RestRules) -> Bool {
  (before, after, steps) = (log.start.hours, log.end.hours, log.steps)
  log.end.time == log.start.time + steps.sum(step => step.minutes)
    and after.driving_since_break
      == driven_since(before.driving_since_break, steps, rules.break_minutes)
    and after.driving_in_shift == driven_since(before.driving_in_shift, steps, rules.rest_minutes)
    and after.shift == shift_length(before.shift, steps, rules.rest_minutes)
    and after.work_in_cycle == worked_since(before.work_in_cycle, steps, rules.restart_minutes)
    and drives_within_limits(before, steps, rules)
}

spec fn adds_drive(log: Log, longer: Log, rules: RestRules, minutes: Int) -> Bool {
  adds_driving(log, longer, rules, minutes)
    and if minutes == 0 or may_drive(rules, log.end.hours, minutes) {
      longer.end.time == log.end.time + minutes
    }
}

pub spec fn adds_driving(log: Log, longer: Log, rules: RestRules, minutes: Int) -> Bool {
  longer.start == log.start
    and minutes_driven(longer.steps) == minutes_driven(log.steps) + minutes
    and (if log.steps.size > 0 { longer.steps.first() == log.steps.first() })
    and if is_lawful(log, rules) { is_lawful(longer, rules) }
}

// This is on its way to adding that drive to the log. One that fits the hours is made in one go.
spec fn Drive.is_part_of(self, log: Log, rules: RestRules, minutes: Int) -> Bool {
  adds_driving(log, @log, rules, minutes - @left)
    and if minutes == 0 or may_drive(rules, log.end.hours, minutes) {
      @log == log and @left == minutes
    }
}

spec fn Drive.is_stopped(self, rules: RestRules) -> Bool {
  @left > 0 and not may_drive(rules, @log.end.hours, 1)
}

pub spec fn may_drive(rules: RestRules, used: Hours, minutes: Int) -> Bool {
  used.driving_since_break + minutes <= rules.max_driving_between_breaks
    and used.driving_in_shift + minutes <= rules.max_driving_in_shift
    and used.shift + minutes <= rules.max_shift
    and used.work_in_cycle + minutes <= rules.max_work_in_cycle
}

pub spec fn minutes_driven(steps: [Step]) -> Int {
  steps.sum(step => if step.activity is :driving { step.minutes } else { 0 })
}

// No limit has been passed when any stretch of driving ends.
spec fn drives_within_limits(before: Hours, steps: [Step], rules: RestRules) -> Bool {
  last = steps.last() else return true
  drives_within_limits(before, steps[..steps.size - 1], rules)
    and if last.activity is :driving {
      driven_since(before.driving_since_break, steps, rules.break_minutes)
          <= rules.max_driving_between_breaks
        and driven_since(before.driving_in_shift, steps, rules.rest_minutes)
          <= rules.max_driving_in_shift
        and shift_length(before.shift, steps, rules.rest_minutes) <= rules.max_shift
        and worked_since(before.work_in_cycle, steps, rules.restart_minutes)
          <= rules.max_work_in_cycle
    }
}

spec fn is_off_for(step: Step, minutes: Int) -> Bool {
  step.activity is not :driving | :loading | :unloading and step.minutes >= minutes
}

// The driving since the last time off that was at least `off` minutes long.
spec fn driven_since(before: Int, steps: [Step], off: Int) -> Int {
  claim if before >= 0 { result >= 0 }

  last = steps.last() else return before
  if is_off_for(last, off) { return 0 }
  earlier = driven_since(before, steps[..steps.size - 1], off)
  if last.activity is :driving { earlier + last.minutes } else { earlier }
}

spec fn worked_since(before: Int, steps: [Step], off: Int) -> Int {
  last = steps.last() else return before
  if is_off_for(last, off) { return 0 }
  earlier = worked_since(before, steps[..steps.size - 1], off)
  if is_off_for(last, 0) { earlier } else { earlier + last.minutes }
}

// The time since the first work after the last rest.
spec fn shift_length(before: Int, steps: [Step], rest: Int) -> Int {
  last = steps.last() else return before
  if is_off_for(last, rest) { return 0 }
  earlier = shift_length(before, steps[..steps.size - 1], rest)
  if earlier == 0 and is_off_for(last, 0) { 0 } else { earlier + last.minutes }
}

// The harm that the rules are there to prevent, said without their counting: pick any part of a log
// that has no rest in it, and it has no more driving than one shift allows.
pub proof fn never_drives_on_without_a_rest(log: Log, rules: RestRules, from: Size, to: Size) {
  require is_lawful(log, rules), from <= to <= log.steps.size
  require every i in from..to { not is_off_for(log.steps[i], rules.rest_minutes) }
  claim minutes_driven(log.steps[from..to]) <= rules.max_driving_in_shift

  part_is_within_limit(log.start.hours, log.steps, rules, from, to)
}

proof fn part_is_within_limit(before: Hours, steps: [Step], rules: RestRules, from: Int, to: Int) {
  require drives_within_limits(before, steps, rules), 0 <= from <= to <= steps.size
  require every i in from..to { not is_off_for(steps[i], rules.rest_minutes) }
  claim minutes_driven(steps[from..to]) <= rules.max_driving_in_shift
  claim if to == steps.size {
    minutes_driven(steps[from..to])
      <= driven_since(before.driving_in_shift, steps, rules.rest_minutes)
  }

  if from < to {
    part_is_within_limit(before, steps[..steps.size - 1], rules, from, min(to, steps.size - 1))
  }
}
