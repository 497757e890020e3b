// These tests break each rule in `State.rules` on purpose. The routes never do, so nothing else
// would notice if a rule were weakened.
import ./access { Role }
import ./holding
import ./loads { Posting }
import ./offers { Wish }
import ./roads { Road }
import ./samples { position, roads_of, terms, us_rules }

fn is_allowed(before: State, member: Str, role: Role, make_edit: fn(edit State)) -> Bool {
  var after = copy before, tx = saved_state.fake_tx(member, Moment.epoch(), role.rank)
  make_edit(edit after)
  saved_state.run_rules(before, after, edit tx)
  tx.broken_rule is none
}

test "only a dispatcher changes roads" {
  role = each(Role.all)
  road = Road { miles: 1, minutes: 1 }
  expect is_allowed(State {}, "ann", role, state => state.roads.put(("a", "b"), road))
    == (role is :dispatcher | :admin)
}

test "only a dispatcher changes the rest rules" {
  role = each(Role.all)
  expect is_allowed(State {}, "ann", role, state => state.rest_rules = us_rules)
    == (role is :dispatcher | :admin)
}

test "only a dispatcher posts or removes a load, and its terms never change" {
  posting = Posting { terms: terms("a", "b", 0, 60), status: :open }
  var board = State {}
  board.loads.put("1", posting)

  role = each(Role.driver, Role.dispatcher)
  is_dispatcher = role is :dispatcher
  expect is_allowed(board, "ann", role, state => state.loads.put("2", posting)) == is_dispatcher
  expect is_allowed(board, "ann", role, state => state.loads.remove("1")) == is_dispatcher
  expect not is_allowed(board, "ann", role, state => {
    _ = state.loads.update("1", row => { row.terms.pay_cents = 1 })
  })
}

// Ann holds load 1, and load 2 is open.
fn board_with_chain() -> State {
  var state = State { roads: roads_of([("a", "b", 10)]), rest_rules: us_rules }
  for id in ["1", "2"] {
    state.loads.put(id, Posting { terms: terms("a", "b", 0, 60), status: :open })
  }

  start = position("a", 0)
  _ = holding.claim_chain(edit state, "ann", Wish { start, home: "b", home_by: 60 }, ["1"])
  state
}

fn mark(edit state: State, id: Str, status: loads.Status) {
  expect state.loads.update(id, posting => { posting.status = status })
}

fn release_ann(edit state: State) {
  state.chains.remove("ann")
  mark(edit state, "1", :open)
}

test "only its driver or a dispatcher changes a chain" {
  expect is_allowed(board_with_chain(), "ann", :driver, release_ann)
  expect is_allowed(board_with_chain(), "dee", :dispatcher, release_ann)
  expect not is_allowed(board_with_chain(), "bo", :driver, release_ann)
}

test "a load is held just when it's in its driver's chain" {
  expect not is_allowed(board_with_chain(), "dee", :dispatcher, state => match each(0..6) {
    0 => state.chains.remove("ann")
    1 => state.chains.put("bo", state.chains.get("ann") else panic("Ann has a chain"))
    2 => state.loads.remove("1")
    3 => mark(edit state, "1", :open)
    4 => mark(edit state, "1", :held("bo"))
    else => mark(edit state, "2", :held("ann"))
  })
}

test "a load is picked up only by its holder, and then stays theirs" {
  (id, driver) = each(("1", "ann"), ("1", "bo"), ("2", "ann"))
  expect (id == "1" and driver == "ann")
    == is_allowed(board_with_chain(), "ann", :driver, state => {
      release_ann(edit state)
      mark(edit state, id, :picked_up(driver))
    })

  var board = board_with_chain()
  mark(edit board, "2", :picked_up("ann"))
  expect not is_allowed(board, "dee", :dispatcher, state => mark(edit state, "2", :open))
}

fn board_with_pickup() -> State {
  var state = board_with_chain()
  at_dock = position("b", 10)
  _ = holding.report_delay(edit state, "ann", "1", at_dock, still_loaded: true, now: 10)
  state
}

test "a load isn't removed while it's in a chain" {
  var state = board_with_pickup()
  expect not is_allowed(state, "dee", :dispatcher, board => board.loads.remove("1"))
  _ = holding.end_chain(edit state, "ann", "1", 10)
  expect is_allowed(state, "dee", :dispatcher, board => board.loads.remove("1"))
}

test "a saved chain whose picked-up load was removed still goes on, and ends" {
  var state = board_with_pickup()
  state.loads.remove("1")
  empty = position("b", 20)
  expect is_allowed(state, "ann", :driver, board => {
    expect holding.report_delay(edit board, "ann", "1", empty, false, 20).chain.pay_cents() == 100
  })

  expect is_allowed(state, "ann", :driver, board => {
    expect holding.end_chain(edit board, "ann", "1", 20) == []
  })
}

test "open loads come by when their windows close, and then by id" {
  var state = board_with_chain()
  for (id, closes) in [("b", 70), ("a", 70), ("ab", 70), ("z", 59), ("y", 58)] {
    state.loads.put(id, Posting { terms: terms("a", "b", 0, closes), status: :open })
  }

  expect state.open_loads(59).map(load => load.id) == ["z", "2", "a", "ab", "b"]
}
