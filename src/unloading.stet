// What a driver does at a load's destination: any wait for its delivery window, and the unloading.
import ./clock { Minute }
import ./hours { RestRules }
import ./loads { Terms }
import ./logbook { Log }

// Returns the ways to go on once a truck has got to the dock. A driver who is early has a choice,
// and which is best depends on what comes later. One who is late is unloaded at once.
pub fn ways_to_unload(rules: RestRules, arrived: Log, terms: Terms) -> List<Log> {
  waits_at_dock(rules, arrived.end.time, terms).map(wait => {
    var log = arrived
    log.wait(rules, wait)
    log.stop(rules, :unloading, terms.unloading_minutes)
    log
  })
}

fn waits_at_dock(rules: RestRules, arrival: Minute, terms: Terms) -> List<Size> {
  window = terms.delivery else return [0]
  if arrival >= window.opens { return [0] }
  rules.waits_worth_trying(window.opens - arrival).filter(wait => arrival + wait <= window.closes)
}
