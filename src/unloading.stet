// What a driver does at a load's destination: any wait for its delivery window, and the unloading.
import ./clock { Minute }
import ./hours { RestRules }
import ./loads { Terms }
import ./logbook { Log, Standing, Step, adds_driving, is_lawful, minutes_driven }
import ./trips { Position }

// Returns the ways to go on once a truck has got to the dock. A driver who is early has a choice,
// and which is best depends on what comes later. One who is late is unloaded at once.
pub fn ways_to_unload(rules: RestRules, arrived: Log, terms: Terms) -> List<Log> {
  claim not result.is_empty()
  claim every log in result { adds_unloading(arrived, log, rules, terms) }
  claim covers_every_wait(result, rules, arrived.end, terms)

  waits_at_dock(rules, arrived.end.time, terms).map(wait => unloaded(rules, arrived, wait, terms))
}

fn waits_at_dock(rules: RestRules, arrival: Minute, terms: Terms) -> List<Size> {
  window = terms.delivery else return [0]
  if arrival >= window.opens { return [0] }
  rules.waits_worth_trying(window.opens - arrival).filter(wait => arrival + wait <= window.closes)
}

fn unloaded(rules: RestRules, arrived: Log, wait: Size, terms: Terms) -> Log {
  claim adds_driving(arrived, result, rules, 0) and ends_with_unloading(result.steps, terms)
  claim unloading_begins(result, terms) == arrived.end.time + wait
  claim if wait > 0 {
    result.end.hours
      == arrived.end.hours.after_time_off(rules, wait).after_other_work(terms.unloading_minutes)
  }

  var log = arrived
  log.wait(rules, wait)
  log.stop(rules, :unloading, terms.unloading_minutes)
  log
}

// The wait and the unloading of a load that was reported as still on the truck.
pub data Delivery { log: Log, minutes_late: Size }

// Returns where and when a truck that's at `from` could be empty. `cargo` has the terms of any
// load that it has to deliver there first.
pub fn empty_positions(rules: RestRules, from: Position, cargo: Terms?) -> List<Position> {
  claim not result.is_empty() and every position in result { position.place == from.place }
  claim if cargo is some(load) {
    every log in ways_to_unload(rules, Log(from.standing), load) {
      any position in result { position.standing == log.end }
    }
  } else {
    result == [from]
  }

  terms = cargo else return [from]
  ways_to_unload(rules, Log(from.standing), terms)
    .map(log => Position { place: from.place, standing: log.end })
}

// Returns the delivery that leads to one of those positions.
pub fn Delivery.new(rules: RestRules, from: Position, terms: Terms, empty: Position) -> Delivery {
  claim result.is_from(from.standing, rules, terms) and result.log.end == empty.standing

  logs = ways_to_unload(rules, Log(from.standing), terms)
  log = logs.first_where(way => way.end == empty.standing) else panic("no delivery leads there")
  Delivery { log, minutes_late: terms.minutes_late(from.standing.time) }
}

// What it means to deliver a load.

pub spec fn ends_with_unloading(steps: [Step], terms: Terms) -> Bool {
  terms.unloading_minutes == 0
    or steps.last() == Step { activity: :unloading, minutes: terms.unloading_minutes }
}

pub spec fn unloading_begins(log: Log, terms: Terms) -> Int {
  log.end.time - terms.unloading_minutes
}

pub spec fn unloads_in_window(log: Log, terms: Terms) -> Bool {
  if terms.delivery is some(window) {
    window.opens <= unloading_begins(log, terms) <= window.closes
  }
}

// A truck that's early is unloaded within the window, and any other as soon as it arrives.
spec fn unloads_when_due(log: Log, arrival: Int, terms: Terms) -> Bool {
  ends_with_unloading(log.steps, terms)
    and if terms.delivery is some(window) and arrival < window.opens {
      unloads_in_window(log, terms)
    } else {
      unloading_begins(log, terms) == arrival
    }
}

spec fn adds_unloading(arrived: Log, longer: Log, rules: RestRules, terms: Terms) -> Bool {
  adds_driving(arrived, longer, rules, 0) and unloads_when_due(longer, arrived.end.time, terms)
}

// It follows on from the truck's arrival, counts its wait and its work, and says how late it is.
pub spec fn Delivery.is_from(self, arrival: Standing, rules: RestRules, terms: Terms) -> Bool {
  @log.start == arrival
    and is_lawful(@log, rules)
    and minutes_driven(@log.steps) == 0
    and unloads_when_due(@log, arrival.time, terms)
    and @minutes_late
      == if terms.delivery is some(window) {
        max(unloading_begins(@log, terms) - window.closes, 0)
      } else {
        0
      }
}

// However long an early driver might wait, one of these logs has them empty no later, and with no
// more of any limit used.
spec fn covers_every_wait(logs: [Log], rules: RestRules, arrival: Standing, terms: Terms) -> Bool {
  every wait: Size {
    if terms.delivery is some(window)
        and arrival.time < window.opens <= arrival.time + wait <= window.closes
        and arrival.hours.after_time_off(rules, wait) returns rested
        and rested.after_other_work(terms.unloading_minutes) returns hours {
      any log in logs {
        log.end.time <= arrival.time + wait + terms.unloading_minutes
          and log.end.hours.is_within(hours)
      }
    }
  }
}
