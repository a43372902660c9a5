// These tests break each rule on purpose. The mutations never do, so nothing else would notice if
// one were weakened or removed.

fn sample_state() -> State {
  var sample = State {}
  sample.nests.insert("a1", Nest { code: "A1", area: "Cove" })
  sample
}

// Returns the name of the rule that refuses this edit of the sample, if one does.
fn broken_by(role: Role, user_id: Str = "someone", make_edit: fn(edit State)) -> Text? {
  before = sample_state()
  var after = copy before, tx = saved_state.fake_tx(user_id, Moment.epoch(), role.rank)
  make_edit(edit after)
  saved_state.run_rules(before, after, edit tx)
  tx.broken_rule.map(rule => "{rule.text()}")
}

test "only an admin names people" {
  expect broken_by(:admin, db => db.names.put("ann", "Ann")) is none
  expect broken_by(each(Role.field, Role.supporter), db => db.names.put("ann", "Ann"))
    == "only an admin names people"
}

test "only field staff and admins change the nest log" {
  (nest, rule) =
    (Nest { code: "B2", area: "Cove" }, "only field staff and admins change the nest log")
  expect broken_by(each(Role.field, Role.admin), db => db.nests.put("b2", nest)) is none
  expect broken_by(:supporter, db => db.nests.put(each("a1", "b2"), nest)) == rule
  expect broken_by(:field, user_id: "", db => db.nests.put("b2", nest)) == rule
}
