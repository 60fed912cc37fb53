// These tests break each rule in `State.rules` on purpose, which the commands never do.

const at: Moment = Moment.epoch()

// Returns the name of the rule that this edit breaks, or "". It starts with one incident, db, in
// which bob has joined (#2) and has read ann's finding (#3).
fn broken_rule(make_edit: fn(edit State) fails Rejection) -> Text {
  var before = with_finding()
  before.acknowledge("db", "bob", 3)

  var after = copy before, tx = saved_state.fake_tx("", at)
  make_edit(edit after)
  saved_state.run_rules(before, after, edit tx)
  "{(tx.broken_rule else return "").text()}"
}

fn with_finding() -> State {
  var state = State {}
  _ = state.apply("db", "ann", :open("Down"), at)
  _ = state.apply("db", "bob", :join, at)
  _ = state.apply("db", "ann", :add_finding("Disk is full"), at)
  state
}

test "the record can't be rewritten" {
  expect broken_rule(state => state.record.remove(("db", 1))).contains("never changed")
  expect broken_rule(state => {
    _ = state.record.update(("db", 1), entry => { entry.by = "bob" })
  }).contains("never changed")
}

test "an incident can't change without an entry" {
  expect broken_rule(state => { _ = state.apply("db", "cy", :join, at) }) == ""
  expect broken_rule(state => {
    _ = state.incidents.update("db", row => { _ = row.edit_value(db => db.apply("cy", :join)) })
  }).contains("is in its record")

  expect broken_rule(state => state.incidents.remove("db")).contains("is in its record")
  expect broken_rule(state => {
    var retitled = Incident("Up", "ann")
    _ = retitled.apply("bob", :join)
    _ = retitled.apply("ann", :add_finding("Disk is full"))
    retitled.acknowledge("bob", 3)
    state.incidents.put("db", Frozen.of(retitled))
  }).contains("is in its record")
}

test "the record can't say that something happened when it didn't" {
  keys: List<(Name, EntryNumber)> = [("db", 0), ("db", 4), ("db", 9), ("dns", 1)]
  for key in keys {
    expect broken_rule(state => state.record.insert(key, Entry { at, by: "ann", change: :close }))
      .contains("next change")
  }
}

test "a change can't alter what anybody has read, unless it's one reader's acknowledgment" {
  expect broken_rule(state => state.acknowledge("db", "ann", 3)) == ""
  expect broken_rule(state => state.acknowledge("db", "bob", 1)) == ""

  // A retraction marks itself as read.
  expect broken_rule(state => {
    state.acknowledge("db", "bob", state.apply("db", "ann", :retract(3, "wrong host"), at))
  }).contains("as read")

  // An acknowledgment covers somebody else too.
  expect broken_rule(state => {
    state.acknowledge("db", "ann", 3)
    state.acknowledge("db", "cy", 3)
  }).contains("as read")

  // Bob's acknowledgment is lost.
  expect broken_rule(state => state.incidents.put("db", with_finding().incident("db")))
    .contains("as read")

  // A change forgets that bob was ever there, so he'd never be reminded of a retraction.
  expect broken_rule(state => {
    var without_bob = Incident("Down", "ann")
    for _ in 2..=4 { _ = without_bob.apply("ann", :add_finding("x")) }
    _ = state.save("db", without_bob, Entry { at, by: "ann", change: :add_finding("x") })
  }).contains("as read")

  // A new incident starts with something read.
  expect broken_rule(state => {
    state.acknowledge("dns", "bob", state.apply("dns", "ann", :open("Down too"), at))
  }).contains("as read")
}
