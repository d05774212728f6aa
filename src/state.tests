// These break each rule in `State.rules` on purpose, which the routes never do.
import ./samples { definition }
import ./units { Unit }

// Returns whether the rules let `user_id` make this edit to a State that has a pint.
fn is_allowed(user_id: Str, make_edit: fn(edit State)) -> Bool {
  var before = State {}
  add_unit(edit before, "pint")
  var after = copy before, tx = saved_state.fake_tx(user_id, Moment.epoch())
  make_edit(edit after)
  saved_state.run_rules(before, after, edit tx)
  tx.broken_rule is none
}

fn add_unit(edit state: State, id: Str) {
  state.units.insert(id, Unit { name: "A unit", region: "Kent" })
}

test "only editors change units" {
  expect is_allowed("ann", state => add_unit(edit state, "bushel"))
  expect not is_allowed("", state => add_unit(edit state, "bushel"))
}

test "no unit is removed" {
  expect not is_allowed("ann", state => state.units.remove("pint"))
}

fn define_pint(edit state: State, in_unit: Str) {
  _ = state.units.update("pint", pint => {
    pint.history = pint.history.with_definition(definition("1826-01-01", "0.568", in_unit))
  })
}

test "a definition refers to a stored unit" {
  expect not is_allowed("ann", state => define_pint(edit state, "litre"))
  expect is_allowed("ann", state => {
    add_unit(edit state, "litre")
    define_pint(edit state, "litre")
  })
}

test "a redefined unit gets a higher revision" {
  var before = State {}, tx = saved_state.fake_tx("ann", Moment.epoch())
  for id in ["pint", "litre", "gill"] { add_unit(edit before, id) }
  var after = copy before
  define_pint(edit before, "litre")
  define_pint(edit after, "gill")
  saved_state.run_rules(before, after, edit tx)
  expect tx.broken_rule?.text() == "a redefined unit gets a higher revision"
}
