// The roads and loads that one search can use, with places numbered and with the least time that
// each can take.
import ./clock { Minute }
import ./hours { RestRules, fresh }
import ./loads { Load, Terms }
import ./logbook { Standing }
import ./offers { Wish }
import ./planning { Planner }
import ./roads { Place }

// Two lower bounds on a time, since neither is close for every trip. The first leaves out rests,
// which suits a short trip. The second charges each minute of driving its share of a rest, and is
// a whole rest behind the clock at the start of a shift, because the last shift needs none after
// it.
pub type Least = [Int; 2]

pub fn plus(a: Least, b: Least) -> Least { [a[0] + b[0], a[1] + b[1]] }

pub fn later(a: Least, b: Least) -> Least { [max(a[0], b[0]), max(a[1], b[1])] }

// The closer of the two bounds.
pub fn soonest(time: Least) -> Minute { max(time[0], time[1]) }

fn least_to_drive(rules: RestRules, minutes: Int) -> Least {
  [minutes, minutes + minutes * rules.rest_minutes / rules.max_driving_in_shift]
}

// A restart takes the place of a rest, which the second bound has charged for already.
pub fn least_to_restart(rules: RestRules) -> Least {
  [rules.restart_minutes, rules.restart_minutes - rules.rest_minutes]
}

pub fn least_time(rules: RestRules, standing: Standing) -> Least {
  driven = min(standing.hours.driving_in_shift, rules.max_driving_in_shift)
  rest_earned = driven * rules.rest_minutes / rules.max_driving_in_shift
  [standing.time, standing.time + rest_earned - rules.rest_minutes]
}

pub data Link { to: Size, takes: Least }

// `pick` is the load's position in the search's list. Loading has to begin by `closes`, and
// beginning before `opens` would get the load delivered no sooner.
pub data Job { pick: Size, to: Size, opens: Least, closes: Minute, takes: Least, pay_cents: Int }

// A wait for a delivery window is counted here, as a later start. It can't be part of `takes`,
// since the search reads that as work, and adds any restart on top of it.
fn first_loading(rules: RestRules, terms: Terms, takes: Least) -> Least {
  opens: Least = [terms.pickup_opens, terms.pickup_opens - rules.rest_minutes]
  window = terms.delivery else return opens
  unloaded = window.opens + terms.unloading_minutes
  later(opens, [unloaded - takes[0], unloaded - rules.rest_minutes - takes[1]])
}

// After this, not even a fresh driver could load and deliver in time.
fn last_loading(rules: RestRules, terms: Terms, minutes: Int) -> Minute {
  window = terms.delivery else return terms.pickup_closes
  on_road = minutes + least_time_off(rules, minutes)
  min(terms.pickup_closes, window.closes - on_road - terms.loading_minutes)
}

// A restart counts as a rest too, and a rest as a break.
fn least_time_off(rules: RestRules, minutes: Int) -> Int {
  before_last = max(minutes - 1, 0)
  breaks = before_last / rules.driving_allowed(fresh)
  rests = before_last / min(rules.max_driving_in_shift, rules.max_shift)
  restarts = before_last / rules.max_work_in_cycle
  breaks * rules.break_minutes
    + rests * (rules.rest_minutes - rules.break_minutes)
    + restarts * (rules.restart_minutes - rules.rest_minutes)
}

// `links` lead to the places that have jobs, which may include this one.
pub data Town { links: List<Link> = [], jobs: List<Job> = [], way_home: Least? = none }

// The driver starts in the first town.
pub fn towns(planner: Planner, wish: Wish, loads: [Load]) -> List<Town> {
  var numbers = Map<Place, Size>.of_pairs([(wish.start.place, 0)])
  for load in loads {
    for place in [load.terms.origin, load.terms.destination] {
      if not numbers.has(place) { numbers[place] = numbers.size }
    }
  }

  rules = planner.rules
  var all = List.filled(numbers.size, Town {})
  for pick, load in loads {
    terms = load.terms
    road = planner.road(terms.origin, terms.destination) else continue
    closes = last_loading(rules, terms, road.minutes)
    if closes < max(terms.pickup_opens, wish.start.standing.time) { continue }

    at_docks = terms.loading_minutes + terms.unloading_minutes
    takes = plus(least_to_drive(rules, road.minutes), [at_docks, at_docks])
    all[numbers[terms.origin]].jobs.push(Job {
      pick,
      to: numbers[terms.destination],
      opens: first_loading(rules, terms, takes),
      closes,
      takes,
      pay_cents: terms.pay_cents,
    })
  }

  for place, from in numbers {
    var links: List<Link> = [Link { to: from, takes: [0, 0] }]
    for row in planner.roads.all().under(place) {
      to = numbers.get(row.key().1) else continue
      links.push(Link { to, takes: least_to_drive(rules, row.value().minutes) })
    }

    links.retain(link => not all[link.to].jobs.is_empty())
    all[from].links = links
    all[from].way_home =
      planner.road(place, wish.home).map(road => least_to_drive(rules, road.minutes))
  }

  all
}
