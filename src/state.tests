// These tests break each rule in `State.rules` on purpose, which the commands never do.

// Returns whether the rules allow this edit to a State that has one incident, db.
fn is_allowed(make_edit: fn(edit State) fails Rejection) -> Bool {
  var before = State {}
  _ = before.apply("db", "ann", :open("Down"), Moment.epoch())

  var after = copy before, tx = saved_state.fake_tx("", Moment.epoch())
  make_edit(edit after)
  saved_state.run_rules(before, after, edit tx)
  tx.broken_rule is none
}

test "the record can't be rewritten" {
  expect not is_allowed(state => state.record.remove(("db", 1)))
  expect not is_allowed(state => {
    _ = state.record.update(("db", 1), entry => { entry.by = "bob" })
  })
}

test "an incident can't change without an entry" {
  expect is_allowed(state => { _ = state.apply("db", "bob", :join, Moment.epoch()) })
  expect not is_allowed(state => {
    _ = state.incidents.update("db", row => { _ = row.edit_value(db => db.apply("bob", :join)) })
  })

  expect is_allowed(state => state.acknowledge("db", "ann", 1))
  expect not is_allowed(state => state.incidents.remove("db"))
}
