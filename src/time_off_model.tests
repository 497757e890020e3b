// A slow model that tries every choice of time off. It shares only the counting of hours with the
// planner.
import ./hours { Hours, RestRules }
import ./loads { Terms }
import ./logbook { Standing }

// How one schedule stands at some point of a chain. The planner needn't weigh it once it's beaten,
// which is when another has been at the same point no later, and with no more of any limit used.
pub data Way { standing: Standing, is_beaten: Bool = false }

fn Way.after(self, minutes: Size, hours: Hours) -> Way {
  Way { ..self, standing: Standing { time: @standing.time + minutes, hours } }
}

pub fn Way.after_time_off(self, rules: RestRules, minutes: Size) -> Way {
  @after(minutes, @standing.hours.after_time_off(rules, minutes))
}

pub fn Way.after_dock(self, minutes: Size) -> Way {
  @after(minutes, @standing.hours.after_other_work(minutes))
}

fn Way.measures(self) -> List<Int> {
  Hours { driving_since_break, driving_in_shift, shift, work_in_cycle } = @standing.hours
  [@standing.time, driving_since_break, driving_in_shift, shift, work_in_cycle]
}

// Takes ways to one point, and marks the beaten ones. It only leaves out repeats.
pub fn compared(ways: [Way]) -> List<Way> {
  var distinct = List<Way>(), best = List<List<Int>>()
  for way in ways.sorted_by(each_way => (each_way.measures(), each_way.is_beaten)) {
    if distinct.last()?.standing == way.standing { continue }
    mine = way.measures()
    has_better = best.any(other => every i in 0..5 { other[i] <= mine[i] })
    distinct.push(Way { ..way, is_beaten: way.is_beaten or has_better })
    if not has_better { best.push(mine) }
  }

  distinct
}

// At each limit, tries every length of time off that lets the driver go on.
pub fn every_drive(rules: RestRules, ways: [Way], minutes: Size) -> List<Way> {
  var leaving = copy ways, left = minutes, stopped = Map<Size, List<Way>>()
  loop {
    for way in leaving {
      stint = rules.driving_allowed(way.standing.hours).clamp(0, left)
      driven = way.after(stint, way.standing.hours.after_driving(stint))
      stopped.get_or_insert(left - stint, []).push(driven)
    }

    left = stopped.keys().max() else return []
    here = compared(stopped.swap_remove(left) else panic("it's one of the keys"))
    if left == 0 { return here }
    leaving = [rules.break_minutes, rules.rest_minutes, rules.restart_minutes]
      .flat_map(off => here.map(way => way.after_time_off(rules, off)))
      .filter(way => rules.driving_allowed(way.standing.hours) > 0)
  }
}

// A driver who gets to a dock before it opens waits, and may stretch the wait.
pub fn every_wait(rules: RestRules, arrived: Way, opens: Int) -> List<Way> {
  early = max(opens - arrived.standing.time, 0)
  var ready: List<Way> = [arrived.after_time_off(rules, early)]
  for off in [rules.break_minutes, rules.rest_minutes, rules.restart_minutes] {
    if 0 < early < off { ready.push(arrived.after_time_off(rules, off)) }
  }

  ready
}

// Every way to be ready for a load whose window never closes.
pub fn every_approach(rules: RestRules, ways: [Way], minutes: Size, opens: Int) -> List<Way> {
  var ready = List<Way>()
  for way in ways {
    for arrived in every_drive(rules, [way], minutes) {
      ready.append(every_wait(rules, arrived, opens))
      early = max(opens - arrived.standing.time, 0)
      if 0 < early < rules.rest_minutes and way.standing.hours.shift == 0 {
        later = Way { ..way.after_time_off(rules, early), is_beaten: arrived.is_beaten }
        ready.append(every_drive(rules, [later], minutes))
      }
    }
  }

  compared(ready.filter(way => way.standing.time >= opens))
}

pub fn every_carry(rules: RestRules, ready: [Way], minutes: Size, load: Terms) -> List<Way> {
  loaded = ready
    .filter(way => way.standing.time <= load.pickup_closes)
    .map(way => way.after_dock(load.loading_minutes))
  every_drive(rules, loaded, minutes)
}

pub fn every_unloading(rules: RestRules, arrived: [Way], load: Terms) -> List<Way> {
  ready = if load.delivery is some(window) {
    compared(arrived.flat_map(way => every_wait(rules, way, window.opens)))
      .filter(way => way.standing.time <= window.closes)
  } else {
    copy arrived
  }

  ready.map(way => way.after_dock(load.unloading_minutes))
}
