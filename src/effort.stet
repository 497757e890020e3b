// How much a search may do, and what each part of it costs. Effort is counted in glances at a load
// or a road, and not by the clock, so a search always gets the same answer.
import ./loads { Terms }
import ./logbook { choices_to_weigh }
import ./network { Town }
import ./offers { max_loads }
import ./planning { Planner }
import ./roads { Place }
import ./trips { Trip }

// This many glances take a second or less.
pub const usual_budget = 500_000_000

const cost_per_lead = 50
const cost_per_schedule = 500
const cost_per_step = 4
const cost_per_choice = 20

pub type Budget {
  limit: Int,
  cost_of_repricing: Int,  // A new outlook and a new calendar visit every road and load.
  spent: Int = 0,
  next_repricing: Int = 0,
}

pub fn Budget.new(limit: Int, towns: [Town]) -> Budget {
  Budget {
    limit,
    cost_of_repricing: max_loads * towns.sum(town => town.links.size + 2 * town.jobs.size),
  }
}

pub fn Budget.is_spent(self) -> Bool { @spent > @limit }

pub fn Budget.charge_glances(edit self, count: Size) { @spent += count }

pub fn Budget.charge_leads(edit self, count: Size) { @spent += cost_per_lead * count }

// Charges for adding a load to `trips`, which gave the `longer` ones.
pub fn Budget.charge_haul(
  edit self,
  planner: Planner,
  trips: [Trip],
  terms: Terms,
  longer: [Trip],
) {
  @spent += cost_per_schedule * (trips.size + longer.size)
    + cost_per_step * longer.sum(trip => trip.step_count())
  @charge_drives(planner, trips[0].end().place, terms.origin, trips.size)

  // A load's road is weighed even if every way then misses the delivery.
  carried = if terms.delivery is none { longer.size } else { max(longer.size, trips.size) }
  @charge_drives(planner, terms.origin, terms.destination, carried)
}

pub fn Budget.charge_drives(edit self, planner: Planner, from: Place, to: Place, count: Size) {
  road = planner.road(from, to) else panic("the search follows only stated roads")
  @spent += count * cost_per_choice * choices_to_weigh(planner.rules, road.minutes)
}

// Repricings are spaced to take at most a third of what's spent.
pub fn Budget.may_reprice(self) -> Bool { @spent >= @next_repricing }

pub fn Budget.charge_repricing(edit self) {
  @spent += @cost_of_repricing
  @next_repricing = @spent + 2 * @cost_of_repricing
}
