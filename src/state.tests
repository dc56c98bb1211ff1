// These tests break each rule in `State.rules` on purpose. The routes never do, so nothing else
// would notice if a rule were weakened or removed.

fn is_allowed(user_id: Str, make_edit: fn(edit State)) -> Bool {
  before = State {}
  var after = copy before, tx = saved_state.fake_tx(user_id, Moment.epoch())
  make_edit(edit after)
  saved_state.run_rules(before, after, edit tx)
  tx.broken_rule is none
}

test "a row stays under its own project" {
  project = Project { name: "Tower", allowance: 0 }
  expect is_allowed("lea", state => state.projects.put("p", Private("p", project)))
  expect not is_allowed("lea", state => state.projects.put("p", Private("q", project)))
}
