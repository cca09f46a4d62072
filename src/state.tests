// These tests break each rule in `State.rules` on purpose. The routes never do, so nothing else
// would notice if a rule were weakened or removed.

// Returns whether the rules let someone in this role make the edit.
fn is_allowed(role: Role, make_edit: fn(edit State)) -> Bool {
  var before = State {}
  before.types.put("order", RecordType {})
  var after = copy before, tx = saved_state.fake_tx("ann", Moment.epoch(), role: role.rank)
  make_edit(edit after)
  saved_state.run_rules(before, after, edit tx)
  tx.broken_rule is none
}

test "only administrators change types" {
  expect is_allowed(:administrator, state => state.types.remove("order"))
  expect not is_allowed(:editor, state => state.types.remove("order"))
}

test "there are at most 200 types" {
  count = each(200, 201)
  expect (count == 200) == is_allowed(:administrator, state => {
    for i in 1..count { state.types.put("t{i}", RecordType {}) }
  })
}
