// The stored data, and the rules that every change to it has to pass.
import error
import server/saved_state { Tx }
import server/store
import ./access { Role }
import ./chains { Chain }
import ./clock { Minute }
import ./hours { RestRules }
import ./loads { Load, Posting, Postings, Stage }
import ./roads { Roads }
import ./trips { Planner }

pub type State {
  pub roads: Roads = store.Table(),
  pub rest_rules: RestRules? = none,  // Nothing is offered until a dispatcher has supplied them.
  pub loads: Postings = store.Table(),
  pub chains: store.Table<Text, Chain> = store.Table(),  // by the driver's id
}

pub State is store.Tables

pub const database = saved_state.Database<State>.new()

pub fn State.planner(self) -> Planner {
  rules = @rest_rules
    else fail error.conflict("a dispatcher has to supply the rest rules", code: "no_rest_rules")
  Planner { roads: @roads, rules }
}

// The loads that nobody holds, and whose windows haven't closed before `earliest`.
pub fn State.open_loads(self, earliest: Minute) -> List<Load> {
  open = Stage.open.name
  var found = List<Load>()
  for row in @loads.all_by(it => it.stage).under(open).from((open, earliest)) {
    found.push(Load { id: row.key(), terms: row.value().terms })
  }

  found
}

pub State is saved_state.Stored {
  keeps_members = true

  // If a rule is broken, nothing is saved. Routes refuse such a request themselves, so these are
  // for the day that one has a bug.
  fn rules(before: State, after: State, edit tx: Tx) {
    // A new table won't compile until it's listed here.
    State { roads, rest_rules, loads, chains } = after
    is_dispatcher = access.is_dispatcher(tx)

    tx.guard_rule(
      "only a dispatcher changes roads",
      roads.all_changes(before.roads, (_, _, _) => is_dispatcher),
    )

    tx.guard_rule(
      "only a dispatcher changes the rest rules",
      is_dispatcher or rest_rules == before.rest_rules,
    )

    tx.guard_rule(
      "only a dispatcher posts or removes a load, and its terms never change",
      loads.all_changes(before.loads, (_, was, now) => match (was, now) {
        (some(earlier), some(later)) => earlier.terms == later.terms
        else => is_dispatcher
      }),
    )

    tx.guard_rule(
      "only its driver or a dispatcher changes a chain",
      chains.all_changes(before.chains, (driver, _, _) => is_dispatcher or driver == tx.user_id),
    )

    // A load names one driver, so no two chains can hold it. An edit of either table could break
    // this.
    chains_agree = chains.all_changes(before.chains, (driver, was, now) => {
      after.agrees_with_chain(driver, was) and after.agrees_with_chain(driver, now)
    })

    loads_agree = loads.all_changes(before.loads, (id, was, now) => {
      after.agrees_with_load(id, was) and after.agrees_with_load(id, now)
    })

    tx.guard_rule(
      "a load is held just when it's in its driver's chain",
      chains_agree and loads_agree,
    )

    tx.guard_rule(
      "a load is picked up only by its holder, and then stays theirs",
      loads.all_changes(before.loads, (_, was, now) => match (was?.status, now?.status) {
        (some(:picked_up(_)), some(_)) => was == now
        (earlier, some(:picked_up(driver))) => earlier == :held(driver)
        else => true
      }),
    )
  }
}

fn State.agrees_with_chain(self, driver: Str, chain: Chain?) -> Bool {
  if chain is some(row) { row.held().all(id => @agrees_on(id, driver)) } else { true }
}

fn State.agrees_with_load(self, id: Str, posting: Posting?) -> Bool {
  if posting?.status is some(:held(driver)) { @agrees_on(id, driver) } else { true }
}

// Whether the load and the driver's chain say the same about whether it's held for them.
fn State.agrees_on(self, id: Str, driver: Str) -> Bool {
  load_says = @loads.get(id)?.status is some(:held(holder)) and holder == driver
  chain_says = @chains.get(driver) is some(chain) and chain.held().has(id)
  load_says == chain_says
}
