// These tests break each rule in `State.rules` on purpose. The routes never do, so nothing else
// would notice if a rule were weakened or removed.

fn sample() -> State {
  var state = State {}
  state.members.insert("ann's id", "ann")
  state.members.insert("bo's id", "bo")
  state
}

// Returns whether the rules let this member make this edit to the sample.
fn is_allowed(name: Str, make_edit: fn(edit State)) -> Bool {
  before = sample()
  var after = copy before, tx = saved_state.fake_tx("{name}'s id", Moment.epoch())
  make_edit(edit after)
  saved_state.run_rules(before, after, edit tx)
  tx.broken_rule is none
}

test "a member chooses their own name, once" {
  expect is_allowed("cy", state => state.members.insert("cy's id", "cy"))
  expect not is_allowed("ann", state => state.members.insert("cy's id", "cy"))
  expect not is_allowed("ann", state => state.members.put("ann's id", "anna"))
  expect not is_allowed("ann", state => state.members.remove("ann's id"))
}
