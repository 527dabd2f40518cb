// These tests break each rule in `State.rules` on purpose. The routes never do, so nothing else
// would notice if a rule were weakened or removed.

// Returns the name of the rule that `user_id` breaks by this edit, or "" if it's allowed.
fn broken_rule(before: State, user_id: Str, make_edit: fn(edit State)) -> Text {
  rank = if user_id == "boss" { manager_rank } else { 0 }
  var after = copy before, tx = saved_state.fake_tx(user_id, Moment.epoch(), rank)
  make_edit(edit after)
  saved_state.run_rules(before, after, edit tx)
  tx.broken_rule.map(rule => "{rule.text()}") else ""
}

test "only a manager gives roles" {
  expect broken_rule(State {}, "boss", state => state.roles.put("tom", :metallurgist)) == ""
  expect broken_rule(State {}, "tom", state => state.roles.put("tom", :metallurgist))
    == "only a manager gives roles"
}

const tube = Furnace { min_celsius: 100, max_celsius: 900, atmospheres: [:argon], capacity: 2 }

test "only a manager changes a furnace" {
  expect broken_rule(State {}, "boss", state => state.furnaces.put("tube", tube)) == ""
  expect broken_rule(State {}, "tom", state => state.furnaces.put("tube", tube))
    == "only a manager changes a furnace"
}
