// Finds the chains that pay the most per day. It walks through those that bounds.stet can't rule
// out, the likeliest first, until it has seen them all or its budget is spent.
import ./bounds { Bounds }
import ./clock { Minute }
import ./effort { Budget, usual_budget }
import ./hours { RestRules }
import ./least { Least }
import ./loads { Load, are_distinct }
import ./network { Lead, Town }
import ./offers { Offer, Wish, keeps_promise, max_loads }
import ./planning { Planner }
import ./trips { Trip }

// If `is_complete` is false, the budget ran out, and there may be better chains than these.
pub data Found { offers: List<Offer>, is_complete: Bool }

// Returns up to `count` offers, best first. Of two that pay the same per day, the one that's home
// sooner comes first, and then the one whose loads come first in `loads`.
pub fn best_offers(
  planner: Planner,
  wish: Wish,
  loads: [Load],
  count: Size,
  budget: Int = usual_budget,
) -> Found {
  require count > 0
  claim every offer in result.offers { keeps_promise(planner, wish, offer) }
  claim every offer in result.offers {
    hauled = offer.trip.loads()
    (every load in hauled { loads.has(load) }) and if are_distinct(loads) { are_distinct(hauled) }
  }

  // A claim schedules an offer's loads again, and this says that it gets the same offer.
  claim every offer in result.offers { offers.plan(planner, wish, offer.trip.loads()) == offer }

  (chains, is_complete) = best_chains(planner, wish, loads, count, budget)

  // The search only proposes chains, so no slip in it can lead to an offer that breaks a rule.
  var found = List<Offer>()
  for chain in chains {
    // Without this, the last claim takes a long search to prove.
    invariant every offer in found {
      offers.plan(planner, wish, offer.trip.loads()) returns planned and planned == offer
    }

    offer = offers.plan(planner, wish, chain.picks.map(pick => loads[pick])) catch _ {
      panic("the search proposed a chain that doesn't fit")
    }

    found.push(offer)
  }

  Found { offers: found, is_complete }
}

// `picks` are positions in the list of loads.
type Ranked { cents_per_day: Int, home_at: Minute, picks: List<Size> }
  claim has_no_repeat(@picks)

spec fn has_no_repeat(picks: [Size]) -> Bool {
  every j in 0..picks.size {
    every i in 0..j { picks[i] != picks[j] }
  }
}

fn best_chains(
  planner: Planner,
  wish: Wish,
  loads: [Load],
  count: Size,
  budget: Int,
) -> (List<Ranked>, Bool) {
  towns = network.towns(planner, wish, loads)
  var search = Search {
    planner,
    wish,
    loads,
    count,
    budget: Budget(budget, towns),
    towns,
    bounds: Bounds(planner.rules, wish, loads, towns),
  }

  // Short chains go first. They're few, and they raise the bar for the long ones.
  start = Partial { picks: [], town: 0, pay_cents: 0, trips: [Trip { start: wish.start }] }
  for length in 1..=max_loads { search.complete(start, length) }
  (search.best, not search.is_cut_short)
}

type Search {
  planner: read Planner,
  wish: read Wish,
  loads: [Load],
  count: Size,
  budget: Budget,
  towns: [Town],
  bounds: Bounds,
  is_cut_short: Bool = false,
  best: List<Ranked> = [],
}

// The first loads of a chain, and each way to haul them.
type Partial { picks: List<Size>, town: Size, pay_cents: Int, trips: List<Trip> }
  claim has_no_repeat(@picks)

fn Partial.least_time(self, rules: RestRules) -> Least {
  var now = Least.both(Int.max_value())
  for trip in @trips { now = now.sooner(Least.at(rules, trip.end().standing)) }

  now
}

// Ranks the chains that add just `more` loads to this one.
fn Search.complete(edit self, partial: Partial, more: Size) {
  if more == 0 { return @rank(partial) }

  now = partial.least_time(@planner.rules)
  for (_, lead) in @leads(partial, now, more - 1) {
    if not @could_rank(partial, lead, now, more - 1) { continue }
    hopeful =
      partial.trips.filter(trip => @bounds.allows_setting_out(lead, trip.end().standing, more - 1))
    @budget.charge_leads(partial.trips.size)
    if hopeful.is_empty() { continue }
    if @budget.is_spent() {
      @is_cut_short = true
      return
    }

    load = @loads[lead.job.pick]
    var trips = @planner.extend(hopeful, load)
    @budget.charge_haul(@planner, hopeful, load.terms, trips)
    trips.retain(trip => @bounds.allows_going_on(lead, trip.end().standing, more - 1))
    if trips.is_empty() { continue }

    picks = partial.picks + [lead.job.pick]

    // allow(may-not-terminate): each call has one load fewer to add.
    @complete(Partial { picks, town: lead.job.to, pay_cents: lead.pay_cents, trips }, more - 1)
    @raise_bar()
  }
}

// Returns the loads that are worth trying next, with the highest score first.
fn Search.leads(edit self, partial: Partial, now: Least, more: Size) -> List<(i128, Lead)> {
  claim every (_, lead) in result { not partial.picks.has(lead.job.pick) }

  var found = List<(i128, Lead)>()
  for link in @towns[partial.town].links {
    arrival = now.plus(link.takes)
    @budget.charge_glances(1)
    if not @bounds.allows_town(link.to, partial.pay_cents, arrival, more) { continue }

    jobs = @towns[link.to].jobs[..]
    @budget.charge_glances(jobs.size)
    for job in jobs {
      if arrival.soonest() > job.closes or partial.picks.has(job.pick) { continue }
      lead = Lead { approach: link.takes, job, pay_cents: partial.pay_cents + job.pay_cents }
      score = @bounds.best_score(lead, lead.delivered(now), more) else continue
      found.push((score, lead))
    }
  }

  @budget.charge_leads(found.size)
  found.sort_by(((score, _)) => -score)
  found
}

// Whether the windows of the `more` loads after the lead leave its chain a place in the list.
fn Search.could_rank(self, partial: Partial, lead: Lead, now: Least, more: Size) -> Bool {
  if more == 0 { return true }
  at_best = @bounds.best_in_windows(lead, now, more) else return false

  // Where windows set the time home, a great many chains can tie with the last in the list. To
  // pass it, one has to pay a cent more a day, or be home sooner, or have loads that come first.
  last = @best.get(@count - 1) else return true
  @bounds.could_pay(at_best, last.cents_per_day + 1)
    or at_best.home_at < last.home_at
    or at_best.home_at == last.home_at and partial.picks + [lead.job.pick] < last.picks
}

fn Search.rank(edit self, chain: Partial) {
  offer = offers.soonest_home(@planner, chain.trips, @wish.home) else return
  @budget.charge_drives(@planner, offer.homeward.from, offer.homeward.to, chain.trips.size)
  if offer.home_at() > @wish.home_by { return }

  @best.push(Ranked {
    cents_per_day: offer.cents_per_day(),
    home_at: offer.home_at(),
    picks: chain.picks,
  })

  @best.sort_by(ranked => (-ranked.cents_per_day, ranked.home_at, ranked.picks[..]))
  @best.truncate(@count)
}

// Once the list is full, a chain has to pay as much as the last one.
fn Search.raise_bar(edit self) {
  if @best.size < @count or not @budget.may_reprice() { return }
  bar = @best[@count - 1].cents_per_day
  if bar == @bounds.bar() { return }

  @bounds.reprice(bar)
  @budget.charge_repricing()
}
