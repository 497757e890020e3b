// The roads and loads that one search can use, with places numbered and with the least time that
// each can take.
import ./clock { Minute }
import ./hours { RestRules, fresh }
import ./least { Least }
import ./loads { Load, Terms }
import ./offers { Wish }
import ./planning { Planner }
import ./roads { Place }

pub data Link { to: Size, takes: Least }

// `pick` is the load's position in the search's list. Loading has to begin by `closes`, and
// beginning before `opens` would get the load delivered no sooner.
pub data Job { pick: Size, to: Size, opens: Least, closes: Minute, takes: Least, pay_cents: Int }

// A load that might come next, with the empty drive to it, and the chain's pay once it's delivered.
pub data Lead { approach: Least, job: Job, pay_cents: Int }

pub fn Lead.delivered(self, leaving: Least) -> Least {
  leaving.plus(@approach).later(@job.opens).plus(@job.takes)
}

// The driving to the load and with it, and the time at its docks. Neither a link nor a job has a
// wait in it, so they're all work but for their rests.
pub fn Lead.work_minutes(self) -> Int { @approach.without_rests + @job.takes.without_rests }

// A wait for a delivery window is counted here, as a later start. It can't be part of `takes`,
// since `Lead.work_minutes` reads that as work, and any restart is added on top of it.
fn first_loading(rules: RestRules, terms: Terms, takes: Least) -> Least {
  opens = Least.no_sooner_than(rules, terms.pickup_opens)
  window = terms.delivery else return opens
  unloaded = Least.no_sooner_than(rules, window.opens + terms.unloading_minutes)
  opens.later(unloaded.minus(takes))
}

// After this, not even a fresh driver could load and deliver in time.
fn last_loading(rules: RestRules, terms: Terms, minutes: Int) -> Minute {
  window = terms.delivery else return terms.pickup_closes
  on_road = minutes + least_time_off(rules, minutes)
  min(terms.pickup_closes, window.closes - on_road - terms.loading_minutes)
}

// A restart counts as a rest too, and a rest as a break.
fn least_time_off(rules: RestRules, minutes: Int) -> Int {
  before_last = max(minutes - 1, 0)
  breaks = before_last / rules.driving_allowed(fresh)
  rests = before_last / min(rules.max_driving_in_shift, rules.max_shift)
  restarts = before_last / rules.max_work_in_cycle
  breaks * rules.break_minutes
    + rests * (rules.rest_minutes - rules.break_minutes)
    + restarts * (rules.restart_minutes - rules.rest_minutes)
}

// `links` lead to the places that have jobs, which may include this one.
pub data Town { links: List<Link> = [], jobs: List<Job> = [], way_home: Least? = none }

// The driver starts in the first town.
pub fn towns(planner: Planner, wish: Wish, loads: [Load]) -> List<Town> {
  var numbers = Map<Place, Size>.of_pairs([(wish.start.place, 0)])
  for load in loads {
    for place in [load.terms.origin, load.terms.destination] {
      if not numbers.has(place) { numbers[place] = numbers.size }
    }
  }

  rules = planner.rules
  var all = List.filled(numbers.size, Town {})
  for pick, load in loads {
    terms = load.terms
    road = planner.road(terms.origin, terms.destination) else continue
    closes = last_loading(rules, terms, road.minutes)
    if closes < max(terms.pickup_opens, wish.start.standing.time) { continue }

    at_docks = terms.loading_minutes + terms.unloading_minutes
    takes = Least.to_drive(rules, road.minutes).plus(Least.both(at_docks))
    all[numbers[terms.origin]].jobs.push(Job {
      pick,
      to: numbers[terms.destination],
      opens: first_loading(rules, terms, takes),
      closes,
      takes,
      pay_cents: terms.pay_cents,
    })
  }

  for place, from in numbers {
    var links: List<Link> = [Link { to: from, takes: Least.both(0) }]
    for row in planner.roads.all().under(place) {
      to = numbers.get(row.key().1) else continue
      links.push(Link { to, takes: Least.to_drive(rules, row.value().minutes) })
    }

    links.retain(link => not all[link.to].jobs.is_empty())
    all[from].links = links
    all[from].way_home =
      planner.road(place, wish.home).map(road => Least.to_drive(rules, road.minutes))
  }

  all
}
