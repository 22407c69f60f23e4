// These tests break each rule in `State.rules` on purpose. The routes never do, so nothing else
// would notice if a rule were weakened or removed.

// Returns whether the rules let `user_id` make this edit to a State in which Ann has the audit "a".
fn is_allowed(user_id: Str, make_edit: fn(edit State)) -> Bool {
  var before = State {}
  add_audit(edit before, "a", "ann")
  var after = copy before, tx = saved_state.fake_tx(user_id, Moment.epoch())
  make_edit(edit after)
  saved_state.run_rules(before, after, edit tx)
  tx.broken_rule is none
}

fn add_audit(edit state: State, id: Str, creator: Str) {
  state.audits.put(id, Private(id, Audit { name: "Shop", creator }))
}

test "an audit is never replaced or removed" {
  expect not is_allowed("ann", state => state.audits.remove("a"))
  expect not is_allowed("bo", state => add_audit(edit state, "a", "bo"))
}

test "a member creates at most 1,000 audits" {
  expect is_allowed("ann", state => for i in 1..1_000 { add_audit(edit state, "{i}", "ann") })
  expect not is_allowed("ann", state => for i in 1..1_001 { add_audit(edit state, "{i}", "ann") })
}
