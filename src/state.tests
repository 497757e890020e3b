// These tests break each rule in `State.rules` on purpose. The routes never do, so nothing else
// would notice if a rule were weakened.
import ./access { Role }
import ./loads { Posting }
import ./roads { Road }
import ./samples { terms, us_rules }

fn is_allowed(before: State, member: Str, role: Role, make_edit: fn(edit State)) -> Bool {
  var after = copy before, tx = saved_state.fake_tx(member, Moment.epoch(), role.rank)
  make_edit(edit after)
  saved_state.run_rules(before, after, edit tx)
  tx.broken_rule is none
}

test "only a dispatcher changes roads" {
  role = each(Role.all)
  road = Road { miles: 1, minutes: 1 }
  expect is_allowed(State {}, "ann", role, state => state.roads.put(("a", "b"), road))
    == (role is :dispatcher | :admin)
}

test "only a dispatcher changes the rest rules" {
  role = each(Role.all)
  expect is_allowed(State {}, "ann", role, state => state.rest_rules = us_rules)
    == (role is :dispatcher | :admin)
}

test "only a dispatcher posts or removes a load, and its terms never change" {
  posting = Posting { terms: terms("a", "b", 0, 60), status: :open }
  var board = State {}
  board.loads.put("1", posting)

  role = each(Role.driver, Role.dispatcher)
  is_dispatcher = role is :dispatcher
  expect is_allowed(board, "ann", role, state => state.loads.put("2", posting)) == is_dispatcher
  expect is_allowed(board, "ann", role, state => state.loads.remove("1")) == is_dispatcher
  expect not is_allowed(board, "ann", role, state => {
    _ = state.loads.update("1", row => { row.terms.pay_cents = 1 })
  })
}
