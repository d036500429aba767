// These tests break each rule in `State.rules` on purpose. The routes never do, so nothing else
// would notice if a rule were weakened or removed.

fn sample_state() -> State {
  var state = State {}
  state.roles.put("ann", :customer)
  state.roles.put("bo", :customer)
  state.roles.put("station", :station)
  state.roles.put("quality", :quality)
  state
}

// Returns whether the rules let `user_id` make this edit to the sample.
fn is_allowed(user_id: Str, make_edit: fn(edit State)) -> Bool {
  before = sample_state()
  role = if user_id == "admin" { admin_role } else { 0 }
  var after = copy before, tx = saved_state.fake_tx(user_id, Moment.epoch(), role)
  make_edit(edit after)
  saved_state.run_rules(before, after, edit tx)
  tx.broken_rule is none
}

test "only an admin gives roles" {
  expect is_allowed("admin", state => state.roles.put("ann", :quality))
  expect is_allowed("ann", state => state.roles.remove("ann"))
  expect not is_allowed("ann", state => state.roles.put("ann", :quality))
  expect not is_allowed("ann", state => state.roles.remove("bo"))
}
