// Finds the chains that pay the most per day. It schedules a chain only if a bound on its time says
// that it might be home on time, and might pay enough to rank.
import ./calendar { Calendar, Slot }
import ./clock { Minute }
import ./effort { Budget, usual_budget }
import ./hours { RestRules }
import ./least { Least }
import ./loads { Load, are_distinct }
import ./logbook { Standing }
import ./network { Job, Town }
import ./offers { Offer, Wish, keeps_promise, max_loads, minutes_in_day }
import ./outlook { Outlook, Prices, time_alone }
import ./planning { Planner }
import ./trips { Trip }

// If `is_complete` is false, the budget ran out, and there may be better chains than these.
pub data Found { offers: List<Offer>, is_complete: Bool }

// Returns up to `count` offers, best first. Of two that pay the same per day, the one that's home
// sooner comes first, and then the one whose loads come first in `loads`.
pub fn best_offers(
  planner: Planner,
  wish: Wish,
  loads: [Load],
  count: Size,
  budget: Int = usual_budget,
) -> Found {
  require count > 0
  claim every offer in result.offers { keeps_promise(planner, wish, offer) }
  claim every offer in result.offers {
    hauled = offer.trip.loads()
    (every load in hauled { loads.has(load) }) and if are_distinct(loads) { are_distinct(hauled) }
  }

  // A claim schedules an offer's loads again, and this says that it gets the same offer.
  claim every offer in result.offers { offers.plan(planner, wish, offer.trip.loads()) == offer }

  (chains, is_complete) = best_chains(planner, wish, loads, count, budget)

  // The search only proposes chains, so no slip in it can lead to an offer that breaks a rule.
  var found = List<Offer>()
  for chain in chains {
    // Without this, the last claim takes a long search to prove.
    invariant every offer in found {
      offers.plan(planner, wish, offer.trip.loads()) returns planned and planned == offer
    }

    offer = offers.plan(planner, wish, chain.picks.map(pick => loads[pick])) catch _ {
      panic("the search proposed a chain that doesn't fit")
    }

    found.push(offer)
  }

  Found { offers: found, is_complete }
}

// `picks` are positions in the list of loads.
type Ranked { cents_per_day: Int, home_at: Minute, picks: List<Size> }
  claim has_no_repeat(@picks)

spec fn has_no_repeat(picks: [Size]) -> Bool {
  every j in 0..picks.size {
    every i in 0..j { picks[i] != picks[j] }
  }
}

fn best_chains(
  planner: Planner,
  wish: Wish,
  loads: [Load],
  count: Size,
  budget: Int,
) -> (List<Ranked>, Bool) {
  towns = network.towns(planner, wish, loads)
  slots = calendar.slots(towns, wish)
  unloadings_at_home = loads.filter_map(load => {
    if load.terms.destination == wish.home { load.terms.unloading_minutes } else { none }
  })

  var search = Search {
    planner,
    wish,
    loads,
    count,
    budget: Budget(budget, towns),
    towns,
    slots,
    quickest: Outlook(towns, time_alone),
    richest: Outlook(towns, prices_at(0)),
    quickest_in_windows: Calendar(slots, time_alone),
    richest_in_windows: Calendar(slots, prices_at(0)),
    last_unloading: unloadings_at_home.max() else 0,
  }

  // Short chains go first. They're few, and they raise the bar for the long ones.
  start = Partial { picks: [], town: 0, pay_cents: 0, trips: [Trip { start: wish.start }] }
  for length in 1..=max_loads { search.complete(start, length) }
  (search.best, not search.is_cut_short)
}

// At these prices, a chain scores at least 0 just when it pays at least this much per day.
fn prices_at(cents_per_day: Int) -> Prices {
  Prices { per_cent: minutes_in_day, per_minute: cents_per_day }
}

type Search {
  planner: read Planner,
  wish: read Wish,
  loads: [Load],
  count: Size,
  budget: Budget,
  towns: [Town],
  slots: [Slot],
  quickest: Outlook,
  richest: Outlook,  // at a rate that's no more than a chain needs to rank
  quickest_in_windows: Calendar,
  richest_in_windows: Calendar,  // at the same rate as `richest`
  last_unloading: Int,           // the longest that a chain could end with
  is_cut_short: Bool = false,
  best: List<Ranked> = [],
}

// The first loads of a chain, and each way to haul them.
type Partial { picks: List<Size>, town: Size, pay_cents: Int, trips: List<Trip> }
  claim has_no_repeat(@picks)

fn Partial.least_time(self, rules: RestRules) -> Least {
  var now = Least.both(Int.max_value())
  for trip in @trips { now = now.sooner(Least.at(rules, trip.end().standing)) }

  now
}

// A load that might come next, with the empty drive to it, and the chain's pay once it's delivered.
type Lead { approach: Least, job: Job, pay_cents: Int }

fn Lead.delivered(self, leaving: Least) -> Least {
  leaving.plus(@approach).later(@job.opens).plus(@job.takes)
}

// The driving to the load and with it, and the time at its docks. Neither a link nor a job has a
// wait in it, so they're all work but for their rests.
fn Lead.work_minutes(self) -> Int { @approach.without_rests + @job.takes.without_rests }

// Ranks the chains that add just `more` loads to this one.
fn Search.complete(edit self, partial: Partial, more: Size) {
  if more == 0 { return @rank(partial) }

  now = partial.least_time(@planner.rules)
  for (_, lead) in @leads(partial, now, more - 1) {
    if not @could_rank_in_windows(partial, lead, now, more - 1) { continue }
    hopeful = partial.trips.filter(trip => @could_rank_before(lead, trip, more - 1))
    @budget.charge_leads(partial.trips.size)
    if hopeful.is_empty() { continue }
    if @budget.is_spent() {
      @is_cut_short = true
      return
    }

    load = @loads[lead.job.pick]
    var trips = @planner.extend(hopeful, load)
    @budget.charge_haul(@planner, hopeful, load.terms, trips)
    trips.retain(trip => @could_rank_after(lead, trip, more - 1))
    if trips.is_empty() { continue }

    picks = partial.picks + [lead.job.pick]

    // allow(may-not-terminate): each call has one load fewer to add.
    @complete(Partial { picks, town: lead.job.to, pay_cents: lead.pay_cents, trips }, more - 1)
    @raise_bar()
  }
}

// Returns the loads that are worth trying next, with the most promising first.
fn Search.leads(edit self, partial: Partial, now: Least, more: Size) -> List<(i128, Lead)> {
  claim every (_, lead) in result { not partial.picks.has(lead.job.pick) }

  var found = List<(i128, Lead)>()
  for link in @towns[partial.town].links {
    arrival = now.plus(link.takes)
    @budget.charge_glances(1)
    at_best =
      @richest.highest_with_job(partial.pay_cents, @taken(arrival), link.to, more) else continue
    if at_best < 0 { continue }

    jobs = @towns[link.to].jobs[..]
    @budget.charge_glances(jobs.size)
    for job in jobs {
      if arrival.soonest() > job.closes or partial.picks.has(job.pick) { continue }
      lead = Lead { approach: link.takes, job, pay_cents: partial.pay_cents + job.pay_cents }
      if @promise(lead, lead.delivered(now), more) is some(score) { found.push((score, lead)) }
    }
  }

  @budget.charge_leads(found.size)
  found.sort_by(((score, _)) => -score)
  found
}

fn Search.taken(self, until: Least) -> Least { until.minus(Least.both(@wish.start.standing.time)) }

// Says how far a chain with this lead could pass the bar. Returns none if it couldn't reach the
// bar, or be home on time.
fn Search.promise(self, lead: Lead, delivered: Least, more: Size) -> i128? {
  taken = @taken(delivered)
  score = try @richest.highest(lead.pay_cents, taken, lead.job.to, more)
  if score < 0 { return none }
  minutes = -(try @quickest.highest(0, taken, lead.job.to, more))
  if @wish.start.standing.time + minutes > @wish.home_by { none } else { score }
}

// Asks the same of one way to haul the loads before the lead.
fn Search.could_rank_before(self, lead: Lead, trip: Trip, more: Size) -> Bool {
  to_home = @quickest.least_work(lead.job.to, more) else return false
  if @restart_misses_delivery(lead, trip.end().standing) { return false }
  leaving = @with_due_restart(trip.end().standing, to_home + lead.work_minutes())
  @promise(lead, lead.delivered(leaving), more) is not none
}

// Asks the same of one way to haul the lead, whose time is now known.
fn Search.could_rank_after(self, lead: Lead, trip: Trip, more: Size) -> Bool {
  to_home = @quickest.least_work(lead.job.to, more) else return false
  @promise(lead, @with_due_restart(trip.end().standing, to_home), more) is not none
}

// Asks the same of the windows of the loads after the lead. `now` mustn't have a restart added,
// since one that's due may come after those loads.
fn Search.could_rank_in_windows(
  self,
  partial: Partial,
  lead: Lead,
  now: Least,
  more: Size,
) -> Bool {
  if more == 0 { return true }
  delivered = lead.delivered(now).soonest()
  score = @richest_in_windows.highest(lead.pay_cents, delivered, more) else return false
  if score < 0 { return false }

  // Where windows set the time home, a great many chains can tie with the last in the list. To
  // pass it, one has to pay a cent more a day, or be home sooner, or have loads that come first.
  last = @best.get(@count - 1) else return true
  minutes = -(@quickest_in_windows.highest(0, delivered, more) else return false)
  home_at = @wish.start.standing.time + minutes
  score >= minutes * (last.cents_per_day + 1 - @richest.prices.per_minute)
    or home_at < last.home_at
    or home_at == last.home_at and partial.picks + [lead.job.pick] < last.picks
}

// Whether a restart is due before the lead's dock, and leaves no time to deliver it.
fn Search.restart_misses_delivery(self, lead: Lead, leaving: Standing) -> Bool {
  (rules, terms) = (@planner.rules, @loads[lead.job.pick].terms)
  work = lead.work_minutes() - terms.unloading_minutes
  leaving.hours.work_in_cycle + work > rules.max_work_in_cycle
    and terms.minutes_late(leaving.time + work + rules.restart_minutes) > 0
}

// The time so far, with a restart added if the work ahead can't fit in the cycle. An unloading that
// ends the chain may pass the limit, since no driving follows it.
fn Search.with_due_restart(self, standing: Standing, work_ahead: i128) -> Least {
  rules = @planner.rules
  now = Least.at(rules, standing)
  fits = standing.hours.work_in_cycle + work_ahead - @last_unloading <= rules.max_work_in_cycle
  if fits { now } else { now.plus(Least.to_restart(rules)) }
}

fn Search.rank(edit self, chain: Partial) {
  offer = offers.soonest_home(@planner, chain.trips, @wish.home) else return
  @budget.charge_drives(@planner, offer.homeward.from, offer.homeward.to, chain.trips.size)
  if offer.home_at() > @wish.home_by { return }

  @best.push(Ranked {
    cents_per_day: offer.cents_per_day(),
    home_at: offer.home_at(),
    picks: chain.picks,
  })

  @best.sort_by(ranked => (-ranked.cents_per_day, ranked.home_at, ranked.picks[..]))
  @best.truncate(@count)
}

// Once the list is full, a chain has to pay as much as the last one.
fn Search.raise_bar(edit self) {
  if @best.size < @count or not @budget.may_reprice() { return }
  prices = prices_at(@best[@count - 1].cents_per_day)
  if prices == @richest.prices { return }

  @richest = Outlook(@towns, prices)
  @richest_in_windows = Calendar(@slots, prices)
  @budget.charge_repricing()
}
