// Rules chains out without scheduling them. A chain is worth going on with only if it might be home
// on time, and might reach the bar, which is the pay per day that it needs to rank.
//
// Throughout, `more` is the number of loads that are to follow the lead.
import ./calendar { Calendar, Slot }
import ./clock { Minute }
import ./hours { RestRules }
import ./least { Least }
import ./loads { Load }
import ./logbook { Standing }
import ./network { Lead, Town }
import ./offers { Wish, minutes_in_day }
import ./outlook { Outlook, Prices, time_alone }

pub type Bounds {
  rules: RestRules,
  start: Minute,
  home_by: Minute,
  loads: [Load],
  towns: [Town],
  slots: List<Slot>,
  last_unloading: Int,  // the longest that a chain could end with
  quickest: Outlook,
  quickest_in_windows: Calendar,

  // These two are priced at the bar.
  richest: Outlook,
  richest_in_windows: Calendar,
}

// The bar starts at 0.
pub fn Bounds.new(rules: RestRules, wish: Wish, loads: [Load], towns: [Town]) -> Bounds {
  slots = calendar.slots(towns, wish)
  unloadings_at_home = loads.filter_map(load => {
    if load.terms.destination == wish.home { load.terms.unloading_minutes } else { none }
  })

  Bounds {
    rules,
    start: wish.start.standing.time,
    home_by: wish.home_by,
    loads,
    towns,
    last_unloading: unloadings_at_home.max() else 0,
    quickest: Outlook(towns, time_alone),
    quickest_in_windows: Calendar(slots, time_alone),
    richest: Outlook(towns, prices_at(0)),
    richest_in_windows: Calendar(slots, prices_at(0)),
    slots,
  }
}

// At these prices, a chain scores at least 0 just when it pays at least this much per day.
fn prices_at(cents_per_day: Int) -> Prices {
  Prices { per_cent: minutes_in_day, per_minute: cents_per_day }
}

pub fn Bounds.bar(self) -> Int { @richest.prices.per_minute }

pub fn Bounds.reprice(edit self, bar: Int) {
  @richest = Outlook(@towns, prices_at(bar))
  @richest_in_windows = Calendar(@slots, prices_at(bar))
}

// By the roads

// Whether any of a town's loads is worth trying as the lead, after earning this much on the way.
pub fn Bounds.allows_town(self, town: Size, pay_cents: Int, arrival: Least, more: Size) -> Bool {
  @richest.highest_with_job(pay_cents, @taken(arrival), town, more) is some(score) and score >= 0
}

// Says how far a chain with this lead could pass the bar. Returns none if it couldn't reach the
// bar, or be home on time.
pub fn Bounds.best_score(self, lead: Lead, delivered: Least, more: Size) -> i128? {
  taken = @taken(delivered)
  score = try @richest.highest(lead.pay_cents, taken, lead.job.to, more)
  if score < 0 { return none }
  minutes = -(try @quickest.highest(0, taken, lead.job.to, more))
  if @start + minutes > @home_by { none } else { score }
}

fn Bounds.taken(self, until: Least) -> Least { until.minus(Least.both(@start)) }

// By the driver's hours

// Whether it's worth scheduling the lead for a driver who sets out for it like this.
pub fn Bounds.allows_setting_out(self, lead: Lead, leaving: Standing, more: Size) -> Bool {
  to_home = @quickest.least_work(lead.job.to, more) else return false

  // A restart that's due before the lead's dock has to leave time to deliver it.
  terms = @loads[lead.job.pick].terms
  to_dock = lead.work_minutes() - terms.unloading_minutes
  if @needs_restart(leaving, to_dock)
      and terms.minutes_late(leaving.time + to_dock + @rules.restart_minutes) > 0 {
    return false
  }

  now = @with_due_restart(leaving, lead.work_minutes() + to_home)
  @best_score(lead, lead.delivered(now), more) is not none
}

// Whether it's worth going on from one way to haul the lead, which ends like this.
pub fn Bounds.allows_going_on(self, lead: Lead, delivered: Standing, more: Size) -> Bool {
  to_home = @quickest.least_work(lead.job.to, more) else return false
  @best_score(lead, @with_due_restart(delivered, to_home), more) is not none
}

// The time so far, with a restart added if one is due on the way home. An unloading that ends the
// chain may pass the limit, since no driving follows it.
fn Bounds.with_due_restart(self, standing: Standing, work_to_home: i128) -> Least {
  now = Least.at(@rules, standing)
  is_due = @needs_restart(standing, work_to_home - @last_unloading)
  if is_due { now.plus(Least.to_restart(@rules)) } else { now }
}

// Whether this much more work, which ends with driving, would pass the cycle's limit.
fn Bounds.needs_restart(self, standing: Standing, work: i128) -> Bool {
  standing.hours.work_in_cycle + work > @rules.max_work_in_cycle
}

// By the later loads' windows

// The highest score of any chain with some lead, and the soonest time home of any.
pub data BestCase { score: i128, home_at: i128 }

// Returns none if the windows of the loads after the lead rule it out. `leaving` mustn't have a
// restart added, since one that's due may come after those loads.
pub fn Bounds.best_in_windows(self, lead: Lead, leaving: Least, more: Size) -> BestCase? {
  require more > 0

  delivered = lead.delivered(leaving).soonest()
  score = try @richest_in_windows.highest(lead.pay_cents, delivered, more)
  if score < 0 { return none }
  minutes = -(try @quickest_in_windows.highest(0, delivered, more))
  BestCase { score, home_at: @start + minutes }
}

// Whether such a chain might pay this much per day, which may be more than the bar.
pub fn Bounds.could_pay(self, best: BestCase, cents_per_day: Int) -> Bool {
  best.score >= (best.home_at - @start) * (cents_per_day - @bar())
}
