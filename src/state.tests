// These tests break each rule in `State.rules` on purpose. The routes never do, so nothing else
// would notice if a rule were weakened or removed.

// Returns the name or message of the rule that this edit breaks, or "" if it's allowed.
fn broken_rule(before: State, role: Int, make_edit: fn(edit State)) -> Text {
  var after = copy before, tx = saved_state.fake_tx("someone", Moment.epoch(), role: role)
  make_edit(edit after)
  saved_state.run_rules(before, after, edit tx)
  if tx.broken_rule is some(rule) { "{rule.text()}" } else { "" }
}

test "only a manager can add a tree" {
  expect broken_rule(State {}, manager_role, state => state.trees.put("ops", Tree {})) == ""
  expect broken_rule(State {}, 0, state => state.trees.put("ops", Tree {}))
    == "only a manager can add a tree"
}
