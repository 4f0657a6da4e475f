// These tests break each rule in `State.rules` on purpose. The routes never do, so nothing else
// would notice if a rule were weakened or removed.

// Returns the rule that this edit breaks, if any.
fn broken_rule(user_id: Str, make_edit: fn(edit State)) -> Text? {
  before = State {}
  role = if user_id == "clerk" { clerk_role } else { 0 }
  var after = copy before, tx = saved_state.fake_tx(user_id, Moment.epoch(), role)
  make_edit(edit after)
  saved_state.run_rules(before, after, edit tx)
  tx.broken_rule.map(rule => "{rule}")
}

test "only the clerk changes the clerk's data" {
  rule = "only the clerk changes the clerk's data"
  expect broken_rule("clerk", state => state.technicians.put("cy", "Cy")) is none
  expect broken_rule("ann", state => state.technicians.put("cy", "Cy")) == rule
}
