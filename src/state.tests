// These tests break each rule in `State.rules` on purpose. The mutations never do, so nothing else
// would notice if a rule were weakened or removed.

// Returns whether the rules let `user_id` make this edit, starting from an empty State.
fn is_allowed(user_id: Str, role: Int = 0, make_edit: fn(edit State)) -> Bool {
  before = State {}
  var after = copy before, tx = saved_state.fake_tx(user_id, Moment.epoch(), role)
  make_edit(edit after)
  saved_state.run_rules(before, after, edit tx)
  tx.broken_rule is none  // It's an Error, whose text() is the rule's message, or else its name.
}

test "only a clerk names another clerk" {
  expect is_allowed("ann", current => current.clerks.put("ann", "Ann"))
  expect not is_allowed("bo", current => current.clerks.put("ann", "Ann"))
  expect is_allowed("bo", Role.clerk.rank(), current => current.clerks.put("ann", "Ann"))
}

test "only a clerk changes the list of affiliations" {
  expect not is_allowed("bo", current => current.parties.put("green", "Green"))
  expect is_allowed("bo", Role.clerk.rank(), current => current.parties.put("green", "Green"))
}
