// The routes for the chain that a driver holds.
import error
import format
import json { Json }
import server/http { Created, Reply, Request, Response }
import server/verbs { Verbs }
import /src/access { Dispatcher, Driver }
import /src/chains { PickupRefusal, PlaceRefusal }
import /src/clock
import /src/holding { CancelRefusal, ClaimRefusal, NoChain }
import /src/offers { Refusal, max_loads }
import /src/state { State, database, stays_valid }
import ./inputs { SentPosition, SentWish }
import ./paging { PageQuery }
import ./views { ChainView, chain_view }

pub fn add_routes(edit router: http.Router<Text>) {
  router.write("POST /chain", claim_chain)
  router.read("GET /chain", show)
  router.write("POST /chain/delays", report_delay)
  router.write("POST /chain/end", end_own)
  router.read("GET /chains", list)
  router.write("POST /chains/:id/end", end_for_driver)
  router.write("POST /loads/:id/cancel", cancel_load)
}

pub type LoadIds = List<Text> where 1 <= it.size <= max_loads, "must have 1 to 3 loads"
pub data NewChain is Json { wish: format.Flat<SentWish>, loads: LoadIds }

fn claim_chain(driver: Driver, request: Request, new: NewChain) -> Response {
  database.write(request, driver.caller, (state, tx) => {
    Created(answer_claim(edit state, tx.user_id, new, tx.now)).respond()
  })
}

pub fn answer_claim(edit state: State, driver: Str, new: NewChain, now: Moment) -> ChainView {
  claim before holding.claim_chain(_, claimer, wish, ids) {
    claimer == driver and new.wish.value.is_read_as(wish, now) and ids == new.loads
  }

  claim stays_valid(old state, state)
  claim succeeds == holding.claim_chain returned _
  claim if succeeds {
    last holding.claim_chain returned saved
      and state.chains.row(driver) == saved
      and result.shows(saved)
  }

  claim if succeeds {
    result.loads == new.loads
      and result.minutes_late == 0
      and result.home_at is some(home_at)
      and home_at.moment() <= new.wish.value.home_by.moment()
  }

  chain = holding.claim_chain(edit state, driver, new.wish.value.wish(now), new.loads) catch e {
    match e {
      ClaimRefusal(reason) => fail claim_error(reason)
      Refusal(reason) => fail plan_error(reason)
      error.Error(other) => fail other
    }
  }

  chain_view(driver, chain)
}

table claim_error(reason: ClaimRefusal) -> error.Error {
  :has_chain     => error.conflict("you already hold a chain", code: "has_chain")
  :load_repeated => error.bad_request("a load is listed twice", code: "load_repeated")
  :load_missing  => error.conflict("a load isn't on the board", code: "load_missing")
  :load_taken    => error.conflict("a load has been taken", code: "load_taken")
}

table plan_error(reason: Refusal) -> error.Error {
  :out_of_reach  => error.conflict("a load can't be reached in its window", code: "out_of_reach")
  :no_road_home  => error.conflict("no road home is stated", code: "no_road_home")
  :home_too_late => error.conflict("you wouldn't be home in time", code: "home_too_late")
}

fn show(driver: Driver) -> ChainView { answer_show(database.state(), driver.caller.id) }

pub fn answer_show(state: State, driver: Str) -> ChainView {
  claim if state.chains.row(driver) is some(saved) {
    succeeds and result.shows(saved)
  } else {
    fails
  }

  chain_view(driver, error.found(state.chains.get(driver)))
}

// A null says that nothing has been picked up. It can't be left out, because forgetting it would
// release a load that's on the truck.
fn required(last_picked_up: Text??) -> Text? {
  error.check_field("last_picked_up", last_picked_up, "is needed")
}

pub data Delay is Json {
  last_picked_up: Text??,
  still_loaded: Bool = false,
  position: format.Flat<SentPosition>,
}

// The reply to a delay report or a cancellation.
pub data RescheduledReply is Json { released: List<Text>, chain: ChainView }

fn report_delay(driver: Driver, request: Request, delay: Delay) -> Response {
  database.write(request, driver.caller, (state, tx) => {
    http.json_of(200, answer_delay(edit state, tx.user_id, delay, tx.now))
  })
}

pub fn answer_delay(edit state: State, driver: Str, delay: Delay, now: Moment) -> RescheduledReply {
  claim before holding.report_delay(_, reporter, last, from, still_loaded, minute) {
    reporter == driver
      and delay.last_picked_up == some(last)
      and delay.position.value.is_read_as(from, now)
      and still_loaded == delay.still_loaded
      and minute == clock.round_down(now)
  }

  claim stays_valid(old state, state)
  claim succeeds == holding.report_delay returned _
  claim if succeeds {
    last holding.report_delay returned done
      and state.chains.row(driver) == done.chain
      and result.chain.shows(done.chain)
      and result.released == done.released
  }

  claim if succeeds {
    (result.chain.delivery_minutes_late is not none) == delay.still_loaded
  }

  last = required(delay.last_picked_up)
  from = delay.position.value.position(now)
  (still_loaded, minute) = (delay.still_loaded, clock.round_down(now))
  reported = holding.report_delay(edit state, driver, last, from, still_loaded, minute) catch e {
    match e {
      NoChain(_) => fail error.not_found()
      PickupRefusal(reason) => fail pickup_error(reason)
      PlaceRefusal(reason) => fail place_error(reason)
      error.Error(other) => fail other
    }
  }

  RescheduledReply { released: reported.released, chain: chain_view(driver, reported.chain) }
}

table pickup_error(reason: PickupRefusal) -> error.Error {
  :not_last_load => error.conflict("that load isn't in the chain, or a later one was picked up", code: "not_last_load")
  :not_yet_open  => error.conflict("a load's pickup window hasn't opened", code: "not_yet_open")
}

table place_error(reason: PlaceRefusal) -> error.Error {
  :not_next_stop   => error.conflict("the place isn't where the truck is empty, or the next stop", code: "not_next_stop")
  :not_at_delivery => error.conflict("the truck has no load to deliver at that place", code: "not_at_delivery")
}

fn cancel_load(caller: Dispatcher, request: Request, id: Str) -> Response {
  database.write(request, caller, (state, tx) => {
    // The router has checked this, but the proof of who changes a chain can't see that.
    if not access.is_dispatcher(tx) { fail error.forbidden() }
    http.json_of(200, answer_cancellation(edit state, id))
  })
}

fn answer_cancellation(edit state: State, id: Str) -> RescheduledReply {
  claim before holding.cancel_load(_, cancelled) { cancelled == id }
  claim stays_valid(old state, state)
  claim succeeds == holding.cancel_load returned _
  claim if succeeds {
    last holding.cancel_load returned (holder, done)
      and state.chains.row(holder) == done.chain
      and result.chain.driver == holder
      and result.chain.shows(done.chain)
      and result.released == done.released
  }

  (driver, left) = holding.cancel_load(edit state, id) catch e {
    match e {
      CancelRefusal(reason) => fail cancel_error(reason)
      error.Error(other) => fail other
    }
  }

  RescheduledReply { released: left.released, chain: chain_view(driver, left.chain) }
}

table cancel_error(reason: CancelRefusal) -> error.Error {
  :no_such_load => error.not_found()
  :not_held     => error.conflict("the load is open, or has been picked up", code: "not_held")
}

pub data Ending is Json { last_picked_up: Text?? }
pub data EndingReply is Json { released: List<Text> }

fn end_own(driver: Driver, request: Request, ending: Ending) -> Response {
  database.write(request, driver.caller, (state, tx) => {
    http.json_of(200, answer_ending(edit state, tx.user_id, ending, tx.now))
  })
}

// `id` is the driver's.
fn end_for_driver(caller: Dispatcher, request: Request, id: Str, ending: Ending) -> Response {
  database.write(request, caller, (state, tx) => {
    // The router has checked this, but the proof of who changes a chain can't see that.
    if not access.is_dispatcher(tx) { fail error.forbidden() }
    http.json_of(200, answer_ending(edit state, id, ending, tx.now))
  })
}

pub fn answer_ending(edit state: State, driver: Str, ending: Ending, now: Moment) -> EndingReply {
  claim before holding.end_chain(_, holder, last, minute) {
    holder == driver and ending.last_picked_up == some(last) and minute == clock.round_down(now)
  }

  claim stays_valid(old state, state)
  claim succeeds == holding.end_chain returned _
  claim if succeeds {
    last holding.end_chain returned ids and result.released == ids
  }

  last = required(ending.last_picked_up)
  released = holding.end_chain(edit state, driver, last, clock.round_down(now)) catch e {
    match e {
      NoChain(_) => fail error.not_found()
      PickupRefusal(reason) => fail pickup_error(reason)
    }
  }

  EndingReply { released }
}

data ChainPage { chains: List<ChainView>, next: Text? }
ChainPage is Json { writes_null = true }

fn list(_: Dispatcher, request: Request, query: PageQuery) -> ChainPage {
  database.read(request, state => {
    page =
      state.chains.all().page(query.from, query.limit, (driver, chain) => chain_view(driver, chain))
    ChainPage { chains: page.items, next: page.next }
  })
}
