// What a driver does at a load's destination: any wait for its delivery window, and the unloading.
import ./clock { Minute }
import ./hours { RestRules }
import ./loads { Terms }
import ./logbook { Log }
import ./trips { Position }

// The wait and the unloading of a load that was reported as still on the truck.
pub data Delivery { log: Log, minutes_late: Size }

// Returns where and when a truck that's at `from` could be empty. `on_board` has the terms of any
// load that it has to deliver there first.
pub fn empty_positions(rules: RestRules, from: Position, on_board: Terms?) -> List<Position> {
  terms = on_board else return [from]
  ways_to_unload(rules, Log(from.standing), terms)
    .map(log => Position { place: from.place, standing: log.end })
}

// Returns the delivery that leads to one of those positions.
pub fn Delivery.new(rules: RestRules, from: Position, terms: Terms, empty: Position) -> Delivery {
  logs = ways_to_unload(rules, Log(from.standing), terms)
  log = logs.first_where(way => way.end == empty.standing) else panic("no delivery leads there")
  Delivery { log, minutes_late: terms.minutes_late(from.standing.time) }
}

// Returns the ways to go on once a truck has got to the dock. A driver who is early has a choice,
// and which is best depends on what comes later. One who is late is unloaded at once.
pub fn ways_to_unload(rules: RestRules, arrived: Log, terms: Terms) -> List<Log> {
  waits_at_dock(rules, arrived.end.time, terms).map(wait => {
    var log = arrived
    log.wait(rules, wait)
    log.stop(rules, :unloading, terms.unloading_minutes)
    log
  })
}

fn waits_at_dock(rules: RestRules, arrival: Minute, terms: Terms) -> List<Size> {
  window = terms.delivery else return [0]
  if arrival >= window.opens { return [0] }
  rules.waits_worth_trying(window.opens - arrival).filter(wait => arrival + wait <= window.closes)
}
