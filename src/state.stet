// The stored data, and the rules that every change to it has to pass.
import error
import server/saved_state { Tx }
import server/store
import ./access
import ./chains { Chain }
import ./clock { Minute }
import ./hours { RestRules }
import ./loads { Listing, Load, Posting, Postings, Stage, are_distinct, are_in_order }
import ./planning { Planner }
import ./roads { Roads }

pub type State {
  pub roads: Roads = store.Table(),
  pub rest_rules: RestRules? = none,  // Nothing is offered until a dispatcher has supplied them.
  pub loads: Postings = store.Table(),
  pub chains: store.Table<Text, Chain> = store.Table(),  // by the driver's id
}

pub State is store.Tables

pub const database = saved_state.Database<State>.new()

pub fn State.planner(self) -> Planner {
  rules = @rest_rules
    else fail error.conflict("a dispatcher has to supply the rest rules", code: "no_rest_rules")
  Planner { roads: @roads, rules }
}

pub fn State.listing(self, id: Str) -> Listing? {
  posting = try @loads.get(id)
  Listing { terms: posting.terms, stage: posting.status.stage() }
}

// A load can't be removed while it's in its driver's chain. One that's been picked up stays in that
// chain until it ends.
pub fn State.may_remove(self, id: Str, posting: Posting) -> Bool {
  chain = @chains.get(posting.status.driver() else return true) else return true
  not chain.held().has(id) and not chain.picked_up().has(id)
}

// The loads that nobody holds, and whose windows haven't closed before `earliest`.
pub fn State.open_loads(self, earliest: Minute) -> List<Load> {
  claim are_in_order(result) and are_distinct(result)
  claim every load: Load {
    result.has(load) == (@is_open(load) and load.terms.pickup_closes >= earliest)
  }

  open = Stage.open.name
  rows = @loads.all_by(it => it.stage).under(open).from((open, earliest)).to_list()
  spec ids = rows.map(row => row.0)
  prove every (id, posting) in rows { @loads.row(id) == posting }
  prove every (_, posting) in rows { posting.status is :open }
  prove every (_, posting) in rows { posting.terms.pickup_closes >= earliest }
  prove every id: Text {
    if @loads.row(id) is some(p) and p.status is :open and p.terms.pickup_closes >= earliest {
      ids.has(id)
    }
  }

  found = rows.map(((id, posting)) => Load { id, terms: posting.terms })

  // The store promises this order, but its claims don't say that no row comes twice.
  loads.check_order(found)
  found
}

pub spec fn State.is_open(self, load: Load) -> Bool {
  @loads.row(load.id) == Posting { terms: load.terms, status: :open }
}

pub State is saved_state.Stored {
  keeps_members = true

  // If a rule is broken, nothing is saved. Routes refuse such a request themselves, so these are
  // for the day that one has a bug.
  fn rules(before: State, after: State, edit tx: Tx) {
    // A new table won't compile until it's listed here.
    State { roads, rest_rules, loads, chains } = after
    is_dispatcher = access.is_dispatcher(tx)

    tx.guard_rule(
      "only a dispatcher changes roads",
      roads.all_changes(before.roads, (_, _, _) => is_dispatcher),
    )

    tx.guard_rule(
      "only a dispatcher changes the rest rules",
      is_dispatcher or rest_rules == before.rest_rules,
    )

    tx.guard_rule(
      "only a dispatcher posts or removes a load, and its terms never change",
      loads.all_changes(before.loads, (_, was, now) => match (was, now) {
        (some(earlier), some(later)) => earlier.terms == later.terms
        else => is_dispatcher
      }),
    )

    is_own_chain = tx.keeps_rule(
      "only its driver or a dispatcher changes a chain",
      chains.all_changes(before.chains, (driver, _, _) => is_dispatcher or driver == tx.user_id),
    )

    proved require is_own_chain

    // A load names one driver, so no two chains can hold it. An edit of either table could break
    // this.
    chains_agree = chains.all_changes(before.chains, (driver, was, now) => {
      after.agrees_with_chain(driver, was) and after.agrees_with_chain(driver, now)
    })

    loads_agree = loads.all_changes(before.loads, (id, was, now) => {
      after.agrees_with_load(id, was) and after.agrees_with_load(id, now)
    })

    tx.guard_rule(
      "a load is held just when it's in its driver's chain",
      chains_agree and loads_agree,
    )

    pickups_stand = loads.all_changes(before.loads, (_, was, now) => pickup_stands(was, now))
    tx.guard_rule("a load is picked up only by its holder, and then stays theirs", pickups_stand)

    tx.guard_rule(
      "a load isn't removed while it's in a chain",
      loads.all_changes(before.loads, (id, was, now) => {
        if now is none and was is some(posting) { after.may_remove(id, posting) } else { true }
      }),
    )

    // Every route is proved to keep these, starting from any state that the routes can lead to.
    if not tx.skips_proof {
      proved require if before.is_valid() { after.is_valid() }
      proved require if before.is_valid() { chains_agree and loads_agree }
      proved require if before.is_valid() { pickups_stand }
      proved require if before.is_valid() { revives_no_load(before, after) }
      proved require if before.is_valid() and before.has_every_picked_up_load() {
        after.has_every_picked_up_load()
      }
    }
  }
}

fn pickup_stands(was: Posting?, now: Posting?) -> Bool {
  match (was?.status, now?.status) {
    (some(:picked_up(_)), some(_)) => was == now
    (earlier, some(:picked_up(driver))) => earlier == :held(driver)
    else => true
  }
}

// What a change to the chains has to claim, for the rules above to be proved.
pub spec fn stays_valid(before: State, after: State) -> Bool {
  if before.is_valid() {
    after.is_valid()
      and revives_no_load(before, after)
      and (if before.has_every_picked_up_load() { after.has_every_picked_up_load() })
      and every id: Text { pickup_stands(before.loads.row(id), after.loads.row(id)) }
  }
}

// A load that's been cancelled or removed never joins a chain, and so never adds to its pay.
spec fn revives_no_load(before: State, after: State) -> Bool {
  every driver: Text {
    every id: Text {
      if before.loads.row(id) is none and after.chain_has(driver, id) {
        before.chain_has(driver, id)
      }
    }
  }
}

// No load that a chain has picked up has been removed from the board. This isn't part of
// `is_valid`, since an earlier build could remove one, and its saved data still opens.
pub spec fn State.has_every_picked_up_load(self) -> Bool {
  every driver: Text {
    every id: Text {
      if @chains.row(driver) is some(chain) and chain.picked_up().has(id) {
        @loads.row(id)?.status == :picked_up(driver)
      }
    }
  }
}

spec fn State.chain_has(self, driver: Text, id: Text) -> Bool {
  @chains.row(driver) is some(chain) and (chain.held().has(id) or chain.picked_up().has(id))
}

// The board and the chains say the same about who holds each load, and on what terms.
pub spec fn State.is_valid(self) -> Bool {
  (every driver: Text {
    if @chains.row(driver) is some(chain) { @is_valid_chain(driver, chain) }
  })
    and every id: Text {
      if @loads.row(id)?.status is some(:held(driver)) {
        @chains.row(driver) is some(chain) and chain.held().has(id)
      }
    }
}

spec fn State.is_valid_chain(self, driver: Text, chain: Chain) -> Bool {
  chain.is_unbroken() and are_distinct(chain.trip.loads()) and every haul in chain.trip.hauls {
    @loads.row(haul.load.id) == Posting { terms: haul.load.terms, status: :held(driver) }
  }
}

pub proof fn new_state_is_valid() {
  claim State {}.is_valid() and State {}.has_every_picked_up_load()
}

pub proof fn no_load_is_held_for_two_drivers(state: State, id: Text, one: Text, other: Text) {
  require state.is_valid()
  require state.chains.row(one) is some(chain) and chain.held().has(id)
  require state.chains.row(other) is some(rival) and rival.held().has(id)
  claim one == other
}

fn State.agrees_with_chain(self, driver: Str, chain: Chain?) -> Bool {
  if chain is some(row) { row.held().all(id => @agrees_on(id, driver)) } else { true }
}

fn State.agrees_with_load(self, id: Str, posting: Posting?) -> Bool {
  if posting?.status is some(:held(driver)) { @agrees_on(id, driver) } else { true }
}

// Whether the load and the driver's chain say the same about whether it's held for them.
fn State.agrees_on(self, id: Str, driver: Str) -> Bool {
  load_says = @loads.get(id)?.status is some(:held(holder)) and holder == driver
  chain_says = @chains.get(driver) is some(chain) and chain.held().has(id)
  load_says == chain_says
}
