import ./hours { fresh }
import ./samples { described, us_rules }

// The usual way to drive an overlong road. Its rule is easier to see on short ones.
fn usual_way(hours: Hours, minutes: Size) -> Text {
  var log = Log(Standing { time: 0, hours })
  log.drive_overlong_road(us_rules, minutes)
  described(log.steps)
}

test "a drive that ends just at a limit needs no time off" {
  expect usual_way(fresh, 0) == ""
  expect usual_way(fresh, 480) == "driving 480"
  expect usual_way(fresh, 660) == "driving 480, short_break 30, driving 180"
}

test "a minute more needs a break or a rest" {
  expect usual_way(fresh, 481) == "driving 480, short_break 30, driving 1"
  expect usual_way(fresh, 661) == "driving 480, short_break 30, driving 180, rest 600, driving 1"
}

fn ways_from(hours: Hours, minutes: Size) -> List<Text> {
  Log(Standing { time: 0, hours }).ways_to_drive(us_rules, minutes).map(way => described(way.steps))
}

test "at a limit, each kind of time off that lets the driver go on is tried" {
  (short_break, rest, restart) = (
    "driving 10, short_break 30, driving 50",
    "driving 10, rest 600, driving 50",
    "driving 10, restart 2040, driving 50",
  )

  hours = Hours { driving_since_break: 470, driving_in_shift: 470, shift: 470, work_in_cycle: 470 }
  expect ways_from(hours, 10) == ["driving 10"]
  expect ways_from(hours, 60) == [short_break, rest, restart]
  expect ways_from(Hours { ..hours, shift: 800 }, 60) == [rest, restart]
  expect ways_from(Hours { ..hours, work_in_cycle: 4_190 }, 60) == [restart]
}

test "a road that's past README.md's limit has just the usual ways" {
  (rules, longest) = each(
    (us_rules, 3_840),
    (RestRules { ..us_rules, max_driving_between_breaks: 60 }, 480),
    (RestRules { ..us_rules, max_work_in_cycle: 1_000 }, 1_000),
  )

  log = Log(Standing { time: 0, hours: fresh })
  expect log.ways_to_drive(rules, longest).size > 2
  expect log.ways_to_drive(rules, longest + 1) == log.ways_on_overlong_road(rules, longest + 1)
}

test "a drive has a second usual way only if resting in place of a break is quicker" {
  (minutes, ends) = each((660, "690"), (960, "1590 1560"), (961, "1591"), (1_440, "2700 2640"))
  ways = Log(Standing { time: 0, hours: fresh }).ways_on_overlong_road(us_rules, minutes)
  expect ways.map(way => "{way.end.time}").join(" ") == ends
}

test "a long shift ends the driving, and no break is taken that would use up the rest of it" {
  expect usual_way(Hours { ..fresh, shift: 800 }, 60) == "driving 40, rest 600, driving 20"
  hours = Hours { driving_since_break: 480, driving_in_shift: 480, shift: 810, work_in_cycle: 810 }
  expect usual_way(hours, 60) == "rest 600, driving 60"
}

test "a full cycle needs a restart, which replaces a rest that would be wasted" {
  expect usual_way(Hours { ..fresh, work_in_cycle: 4_190 }, 60)
    == "driving 10, restart 2040, driving 50"

  tired = Hours { ..fresh, shift: 840, work_in_cycle: 4_140 }
  expect usual_way(tired, 60) == "rest 600, driving 60"
  expect usual_way(tired, 61) == "restart 2040, driving 61"
}

test "a driver who is already over a limit rests first" {
  hours = Hours { driving_since_break: 0, driving_in_shift: 700, shift: 900, work_in_cycle: 900 }
  expect usual_way(hours, 5) == "rest 600, driving 5"
}

test "a wait counts as whatever time off it's long enough for" {
  hours = Hours { driving_since_break: 60, driving_in_shift: 90, shift: 120, work_in_cycle: 150 }
  expect hours.after_time_off(us_rules, 29) == Hours { ..hours, shift: 149 }
  expect hours.after_time_off(us_rules, 599)
    == Hours { ..hours, driving_since_break: 0, shift: 719 }
  expect hours.after_time_off(us_rules, 600) == Hours { ..fresh, work_in_cycle: 150 }
  expect hours.after_time_off(us_rules, 2_040) == fresh
  expect fresh.after_time_off(us_rules, 100) == fresh
}

test "under any rules a drive ends, and never takes time off twice in a row" (
  rules: RestRules,
  used: [u16; 4],
  minutes: u16,
  skipped_breaks: u8,
) {
  hours = Hours {
    driving_since_break: used[0],
    driving_in_shift: used[1],
    shift: used[2],
    work_in_cycle: used[3],
  }

  var log = Log(Standing { time: 0, hours })
  weighed = log.ways_to_drive(rules, minutes % longest_weighed_drive(rules))
  log.drive_overlong_road(rules, minutes, skipped_breaks)
  for way in weighed + [log] {
    for i in 1..way.steps.size {
      expect (way.steps[i].activity is :driving) != (way.steps[i - 1].activity is :driving)
    }
  }
}
