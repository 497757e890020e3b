// Finds the chains that pay the most per day.
import ./clock { Minute }
import ./loads { Load }
import ./offers { Offer, Wish, keeps_promise, max_loads }
import ./trips { Planner, Trip }

// Returns up to `count` offers, best first. Of two that pay the same per day, the one that's home
// sooner comes first, and then the one whose loads come first in `loads`.
pub fn best_offers(planner: Planner, wish: Wish, loads: [Load], count: Size) -> List<Offer> {
  claim every offer in result { keeps_promise(planner, wish, offer) }

  var search = Search { planner, wish, loads, count }
  search.add_to([], [Trip { start: wish.start }])

  // The search only proposes chains, so no slip in it can lead to an offer that breaks a rule.
  var found = List<Offer>()
  for chain in search.best {
    offer = offers.plan(planner, wish, chain.picks.map(pick => loads[pick])) catch _ {
      panic("the search proposed a chain that doesn't fit")
    }

    found.push(offer)
  }

  found
}

// `picks` are positions in the list of loads.
type Ranked { cents_per_day: Int, home_at: Minute, picks: List<Size> }

type Search {
  planner: read Planner,
  wish: read Wish,
  loads: [Load],
  count: Size,
  best: List<Ranked> = [],
}

// Tries each load after `picks`, which can be hauled in any of the ways in `trips`.
fn Search.add_to(edit self, picks: [Size], trips: [Trip]) {
  for pick in 0..@loads.size {
    if picks.has(pick) { continue }
    longer = @planner.extend(trips, @loads[pick])
    if longer.is_empty() { continue }

    chain = picks + [pick]
    @rank(chain, longer)
    if chain.size < max_loads { @add_to(chain, longer) }
  }
}

fn Search.rank(edit self, picks: [Size], trips: [Trip]) {
  offer = offers.soonest_home(@planner, trips, @wish.home) else return
  if offer.home_at() > @wish.home_by { return }

  @best.push(Ranked { cents_per_day: offer.cents_per_day(), home_at: offer.home_at(), picks })
  @best.sort_by(chain => (-chain.cents_per_day, chain.home_at, chain.picks[..]))
  @best.truncate(@count)
}
