// These tests break each rule in `State.rules` on purpose. The routes never do, so nothing else
// would notice if a rule were weakened.
import ./access { Role }
import ./roads { Road }
import ./samples { us_rules }

fn is_allowed(before: State, member: Str, role: Role, make_edit: fn(edit State)) -> Bool {
  var after = copy before, tx = saved_state.fake_tx(member, Moment.epoch(), role.rank)
  make_edit(edit after)
  saved_state.run_rules(before, after, edit tx)
  tx.broken_rule is none
}

test "only a dispatcher changes roads" {
  role = each(Role.all)
  road = Road { miles: 1, minutes: 1 }
  expect is_allowed(State {}, "ann", role, state => state.roads.put(("a", "b"), road))
    == (role is :dispatcher | :admin)
}

test "only a dispatcher changes the rest rules" {
  role = each(Role.all)
  expect is_allowed(State {}, "ann", role, state => state.rest_rules = us_rules)
    == (role is :dispatcher | :admin)
}
