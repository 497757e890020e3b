// The changes that move loads between the board and drivers' chains.
import ./chains { Chain }
import ./clock { Minute }
import ./loads { Listing, Load, Postings, Status, are_distinct }
import ./offers { Offer, Wish, keeps_promise, max_loads }
import ./planning { Planner }
import ./search { Found }
import ./state { State, stays_valid }
import ./trips { Position }

// The best chains of the loads that are on the board.
pub fn find_offers(state: State, wish: Wish, count: Size) -> Found {
  require count > 0
  claim succeeds == (state.rest_rules is not none)
  claim if succeeds {
    every offer in result.offers {
      is_on_offer(state, wish, offer) and keeps_promise(state.planner(), wish, offer)
    }
  }

  search.best_offers(state.planner(), wish, state.open_loads(wish.start.standing.time), count)
}

// The offer has different open loads, on their posted terms, and is what `plan` makes of them.
pub spec fn is_on_offer(state: State, wish: Wish, offer: Offer) -> Bool {
  hauled = offer.trip.loads()
  1 <= hauled.size <= max_loads
    and are_distinct(hauled)
    and (every load in hauled { state.is_open(load) })
    and state.planner() returns planner
    and offers.plan(planner, wish, hauled) returns planned
    and planned == offer
}

pub type ClaimRefusal = has_chain | load_repeated | load_missing | load_taken

// Holds these loads for the driver. They're scheduled afresh, since roads, rules and the time may
// have moved on since they were offered.
pub fn claim_chain(edit state: State, driver: Str, wish: Wish, ids: [Text]) -> Chain {
  require 1 <= ids.size <= max_loads

  // The chain is claimed whole or not at all, and only from loads that nobody had.
  claim if fails { identical(state, old state) }
  claim if succeeds {
    every id in ids {
      status(old state.loads, id) == :open and is_held_for(state.loads, id, driver)
    }
  }

  claim every id: Text {
    if not ids.has(id) { state.loads.row(id) == (old state.loads).row(id) }
  }

  claim if succeeds {
    result.held() == ids
      and state.chains.row(driver) == result
      and (old state.chains).row(driver) is none
  }

  claim if succeeds {
    result.homeward is some(homeward)
      and keeps_promise((old state).planner(), wish, Offer { trip: result.trip, homeward })
      and result.past.is_empty()
      and result.delivery is none
      and result.cancelled_pickups.is_empty()
      and result.last_position() == wish.start
      and result.home == wish.home
      and result.home_by == wish.home_by
  }

  claim if succeeds {
    every haul in result.trip.hauls {
      (old state.loads).row(haul.load.id)?.terms == haul.load.terms
    }
  }

  claim leaves_the_rest(old state, state, driver)
  claim stays_valid(old state, state)

  // An offer is accepted for as long as its loads are open and it still fits.
  claim every offered: Offer {
    if (old state.chains).row(driver) is none
        and is_on_offer(old state, wish, offered)
        and offered.trip.ids() == ids {
      succeeds and result == Chain(wish, offered)
    }
  }

  offer = offer_of(state, driver, wish, ids)
  chain = Chain(wish, offer)
  set_status(edit state.loads, ids, :held(driver))
  state.chains.insert(driver, chain)
  chain
}

fn offer_of(state: State, driver: Str, wish: Wish, ids: [Text]) -> Offer {
  require 1 <= ids.size <= max_loads
  claim if succeeds { keeps_promise(state.planner(), wish, result) }
  claim if succeeds { result.trip.ids() == ids }
  claim if succeeds { are_distinct(result.trip.loads()) }
  claim if succeeds {
    state.chains.row(driver) is none and every id in ids { status(state.loads, id) == :open }
  }

  claim if succeeds {
    every haul in result.trip.hauls { state.loads.row(haul.load.id)?.terms == haul.load.terms }
  }

  claim every offered: Offer {
    if state.chains.row(driver) is none
        and is_on_offer(state, wish, offered)
        and offered.trip.ids() == ids {
      succeeds and result == offered
    }
  }

  if state.chains.has(driver) { fail ClaimRefusal.has_chain }
  wanted = wanted_loads(ids, ids.map(id => state.listing(id)))
  offers.plan(state.planner(), wish, wanted)
}

// This isn't told who has a load, so its refusals can't give that away.
fn wanted_loads(ids: [Text], listings: [Listing?]) -> List<Load> {
  require listings.size == ids.size

  var wanted = List<Load>()
  for i, id in ids {
    invariant wanted.map(load => load.id) == ids[..i] and are_distinct(wanted)

    if ids[..i].has(id) { fail ClaimRefusal.load_repeated }
    listing = listings[i] else fail ClaimRefusal.load_missing
    if listing.stage is not :open { fail ClaimRefusal.load_taken }
    wanted.push(Load { id, terms: listing.terms })
  }

  wanted
}

// Nothing calls this. It proves that a driver without a chain gets just the one that they were
// offered, if nothing has changed since the search.
pub fn offer_is_accepted(
  edit state: State,
  driver: Str,
  wish: Wish,
  count: Size,
  choice: Size,
) -> Bool fails nothing {
  claim result

  if count == 0 or state.chains.has(driver) { return true }
  found = find_offers(state, wish, count) catch _ { return true }
  offer = found.offers.get(choice) else return true
  chain = claim_chain(edit state, driver, wish, offer.trip.ids()) catch _ { return false }
  chain.trip == offer.trip and chain.homeward == offer.homeward
}

pub data NoChain {}

// A driver's chain after a report or a cancellation, and the loads that went back on the board.
pub data Rescheduled { chain: Chain, released: List<Text> }

// Records what the driver has picked up, and reschedules their other loads from `from`. A truck
// that's `still_loaded` is unloaded there first.
pub fn report_delay(
  edit state: State,
  driver: Str,
  last_picked_up: Text?,
  from: Position,
  still_loaded: Bool,
  now: Minute,
) -> Rescheduled {
  claim if fails { identical(state, old state) }

  claim if succeeds {
    (old state.chains).row(driver) is some(before)
      and state.chains.row(driver) == result.chain
      and is_rescheduled(
        result,
        before,
        (old state).planner(),
        before.count_picked_up(last_picked_up, now),
        from,
        still_loaded,
      )
  }

  claim if succeeds and (old state.chains).row(driver) is some(before) {
    picked_up = before.held()[..before.count_picked_up(last_picked_up, now)]
    moves_just(old state.loads, state.loads, driver, picked_up, result.released)
  }

  claim leaves_the_rest(old state, state, driver)
  claim stays_valid(old state, state)

  // However late the driver is, a report that makes sense is accepted.
  claim if (old state.chains).row(driver) is some(before) and old state.rest_rules is not none {
    if before.count_picked_up(last_picked_up, now) returns count {
      succeeds == before.may_report((old state).planner(), count, from.place, still_loaded)
    }
  }

  chain = state.chains.get(driver) else fail NoChain {}
  cargo = if still_loaded { chain.reported_cargo(last_picked_up, from.place, now) } else { none }
  count = chain.count_picked_up(last_picked_up, now)
  later = chain.after_report(state.planner(), count, from, cargo)
  released = replace_chain(edit state, driver, chain, count, later)
  Rescheduled { chain: later, released }
}

// Puts `later` in place of the driver's `chain`, of which `count` more loads have been picked up.
// Returns the loads that are released. Its proof doesn't have to look at a schedule.
fn replace_chain(
  edit state: State,
  driver: Str,
  chain: Chain,
  count: Size,
  later: Chain,
) -> List<Text> {
  proved require state.chains.row(driver) == chain and count <= chain.trip.hauls.size
  proved require later.picked_up() == chain.picked_up() + chain.held()[..count]
  proved require every haul in later.trip.hauls {
    any i in count..chain.trip.hauls.size { chain.trip.hauls[i].load == haul.load }
  }

  proved require if chain.is_unbroken() { later.is_unbroken() }
  proved require if are_distinct(chain.trip.loads()) { are_distinct(later.trip.loads()) }
  claim result == chain.held()[count..].filter(id => not later.held().has(id))
  claim state.chains.row(driver) == later
  claim moves_just(old state.loads, state.loads, driver, chain.held()[..count], result)
  claim leaves_the_rest(old state, state, driver)
  claim stays_valid(old state, state)

  // No held load is lost track of, and only one that has left this chain is released.
  claim every id in chain.held() {
    later.picked_up().has(id) or later.held().has(id) or result.has(id)
  }

  claim every id in result { chain.held().has(id) and not later.held().has(id) }

  held = chain.held()
  released = held[count..].filter(id => not later.held().has(id))
  set_status(edit state.loads, held[..count], :picked_up(driver))
  set_status(edit state.loads, released, :open)
  state.chains.put(driver, later)
  prove every haul in later.trip.hauls { not released.has(haul.load.id) }
  prove if are_distinct(chain.trip.loads()) {
    every haul in later.trip.hauls { not held[..count].has(haul.load.id) }
  }

  prove every id in held {
    held[..count].has(id) or released.has(id) or later.held().has(id)
  }

  prove if (old state).is_valid() {
    (every id in held { is_held_for(old state.loads, id, driver) })
      and every id in held[..count] { not released.has(id) }
  }

  released
}

// What a report makes of the chain `before`, when `count` more of its loads have been picked up.
spec fn is_rescheduled(
  reported: Rescheduled,
  before: Chain,
  planner: Planner,
  count: Size,
  from: Position,
  still_loaded: Bool,
) -> Bool {
  Rescheduled { chain, released } = reported
  cargo = if still_loaded { before.cargo_at(count, from.place) } else { none }
  count <= before.trip.hauls.size
    and still_loaded == (cargo is not none)
    and chain.is_scheduled_from(planner, from, cargo)
    and chain.last_position() == from
    and chain.cargo() == cargo
    and chain.home == before.home
    and chain.home_by == before.home_by
    and chain.past == before.past + before.driven(planner, count, from.place)
    and chain.cancelled_pickups.is_empty()
    and chain.picked_up() == before.picked_up() + before.held()[..count]
    and chain.goes_on_with(before.trip.hauls[count..], planner, from, cargo)
    and released == before.held()[count..].filter(id => not chain.held().has(id))
}

pub type CancelRefusal = no_such_load | not_held

// Removes a held load for good, and reschedules its chain. Returns its driver's id too.
pub fn cancel_load(edit state: State, id: Str) -> (Text, Rescheduled) {
  claim if fails { identical(state, old state) }
  claim succeeds
    == (status(old state.loads, id) is some(:held(_)) and old state.rest_rules is not none)

  claim if succeeds {
    (driver, left) = result
    is_held_for(old state.loads, id, driver)
      and (old state.chains).row(driver) is some(before)
      and state.chains.row(driver) == left.chain
      and left.chain.is_left_of(before, (old state).planner(), id)
      and left.released
        == before.held().filter(other => other != id and not left.chain.held().has(other))
  }

  // The load is gone, and nobody is still sent to pick it up.
  claim if succeeds { state.loads.row(id) is none }
  claim if succeeds and (old state).is_valid() {
    every driver: Text {
      if state.chains.row(driver) is some(chain) { not chain.held().has(id) }
    }
  }

  // The released loads are open again, and nothing else changes.
  claim if succeeds {
    every other: Text {
      if result.1.released.has(other) {
        status(state.loads, other) == :open
          and state.loads.row(other)?.terms == (old state.loads).row(other)?.terms
      } else {
        other == id or state.loads.row(other) == (old state.loads).row(other)
      }
    }
  }

  claim if succeeds {
    every other: Text {
      other == result.0 or state.chains.row(other) == (old state.chains).row(other)
    }
  }

  claim identical(state, State { ..old state, loads: state.loads, chains: state.chains })
  claim stays_valid(old state, state)

  posting = state.loads.get(id) else fail CancelRefusal.no_such_load
  :held(driver) = posting.status else fail CancelRefusal.not_held
  chain = state.chains.get(driver) else panic("a held load is in its driver's chain")
  later = chain.after_cancellation(state.planner(), id)

  // The load is released along with any others that leave the chain, and is then removed.
  dropped = replace_chain(edit state, driver, chain, 0, later)
  state.loads.remove(id)
  released = dropped.filter(other => other != id)
  proof two_filters_make_one(chain.held(), later.held(), id)
  (driver, Rescheduled { chain: later, released })
}

proof fn two_filters_make_one(held: [Text], kept: [Text], id: Str) {
  claim held.filter(other => not kept.has(other)).filter(other => other != id)
    == held.filter(other => other != id and not kept.has(other))

  if held.size > 0 { two_filters_make_one(held[..held.size - 1], kept, id) }
}

// Closes a chain, whether it's finished or given up. Returns the loads that went back on the board,
// which are those after the last that was picked up.
pub fn end_chain(edit state: State, driver: Str, last_picked_up: Text?, now: Minute) -> List<Text> {
  claim if fails { identical(state, old state) }
  claim succeeds
    == ((old state.chains).row(driver) is some(before)
      and before.count_picked_up(last_picked_up, now) succeeds)
  claim if succeeds and (old state.chains).row(driver) is some(before) {
    count = before.count_picked_up(last_picked_up, now)
    state.chains.row(driver) is none
      and result == before.held()[count..]
      and moves_just(old state.loads, state.loads, driver, before.held()[..count], result)
  }

  claim leaves_the_rest(old state, state, driver)
  claim stays_valid(old state, state)

  chain = state.chains.get(driver) else fail NoChain {}
  count = chain.count_picked_up(last_picked_up, now)

  held = chain.held()
  set_status(edit state.loads, held[..count], :picked_up(driver))
  set_status(edit state.loads, held[count..], :open)
  state.chains.remove(driver)
  copy held[count..]
}

fn set_status(edit postings: Postings, ids: [Text], new_status: Status) {
  claim every id in ids { status(postings, id) == new_status }
  claim every id: Text { postings.row(id)?.terms == (old postings).row(id)?.terms }
  claim every id: Text {
    if not ids.has(id) { postings.row(id) == (old postings).row(id) }
  }

  for id in ids {
    if not postings.update(id, posting => { posting.status = new_status }) {
      panic("a load can't be removed while it's held")
    }
  }
}

spec fn status(postings: Postings, id: Str) -> Status? { postings.row(id)?.status }

spec fn is_held_for(postings: Postings, id: Str, driver: Str) -> Bool {
  status(postings, id) is some(:held(holder)) and holder == driver
}

spec fn moves_just(
  before: Postings,
  after: Postings,
  driver: Str,
  picked_up: [Text],
  released: [Text],
) -> Bool {
  every id: Text {
    if released.has(id) {
      status(after, id) == :open
    } else if picked_up.has(id) {
      status(after, id) is some(:picked_up(carrier)) and carrier == driver
    } else {
      after.row(id) == before.row(id)
    }
  }
}

// Roads, rest rules, the loads' terms and other drivers' chains are as they were.
spec fn leaves_the_rest(before: State, after: State, driver: Str) -> Bool {
  identical(after, State { ..before, loads: after.loads, chains: after.chains })
    and (every id: Text { after.loads.row(id)?.terms == before.loads.row(id)?.terms })
    and every other: Text {
      other == driver or after.chains.row(other) == before.chains.row(other)
    }
}
