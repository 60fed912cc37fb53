// What a console is told of its person's other incidents.
import server/scenarios
import ./console { ask, outcome, receive, reconnect, run, send, token, with_incident }

with scenarios

// Returns each line that has arrived, with TIME in place of an entry's time.
fn heard(connection: Str) -> List<Text> {
  receive(connection).lines().map(line => without_time(line))
}

fn without_time(line: Str) -> Text {
  line.words()
    .map(word => if word.size == 20 and word.ends_with("Z") { "TIME" } else { word })
    .join(" ")
}

// Bob has read ann's finding on db (#4), and then opened cdn.
fn with_bob_elsewhere(scenario: fn()) {
  with_incident(() => {
    run("ann", ["finding Disk is full on db-1"])
    run("bob", ["brief", "ack 4", "open cdn Images are slow"])
    _ = receive("cy")
    scenario()
  })
}

fn hears_of_a_retraction() {
  run("ann", ["retract 4 that was a staging host"])
  entry = "#5 TIME ann RETRACTED finding #4 (that was a staging host): Disk is full on db-1"
  expect heard("bob") == ["* db {entry}"]
  expect heard("cy") == ["* {entry}"]
  expect send("bob", "status").starts_with("  cdn (open): Images are slow\n")
  expect outcome("bob", "ack 5") == "not_shown"
  expect send("bob", "incidents").contains("db (open, commander ann, 1 unread retraction)")
}

fn hears_of_his_items() {
  run("ann", ["finding Replica lags", "action cy Page the vendor"])
  run("ann", ["action bob Fail over to db-2", "assign 7 bob"])
  expect heard("bob") == [
    "* db #8 TIME ann recorded an action for bob: Fail over to db-2",
    "* db #9 TIME ann assigned #7 to bob: Page the vendor",
  ]
}

fn hears_of_handovers() {
  run("ann", ["handover commander bob"])
  run("cy", ["cancel commander"])
  expect heard("bob") == [
    "* db #10 TIME ann began to hand over commander to bob",
    "* db #11 TIME cy canceled the handover of commander, and nothing changed hands",
  ]

  run("ann", ["fix Order cache is off", "handover commander cy"])
  run("cy", ["ack 13", "reassign 12 bob", "confirm commander"])
  expect heard("bob") == ["* db #15 TIME cy took over commander from ann: #12 to bob"]
}

fn hears_on_every_console() {
  run("bob-2", ["login {token("bob")}", "join db", "take ops", "finding Bad deploy"])
  run("bob-2", ["retract 17 there was none", "quit"])
  expect heard("bob") == []
  expect not send("bob-3", "login {token("bob")}").contains("#")
  expect heard("bob-3") == []

  run("ann", ["takeover ops"])
  for console in ["bob", "bob-3"] {
    expect heard(console) == ["* db #19 TIME ann began to take over ops, without an offer"]
  }
}

fn hears_nothing_after_leaving() {
  run("dee", ["login {token("dee")}", "join db", "leave"])
  run("cy", ["retract 6 an old graph"])
  for console in ["bob", "bob-3"] {
    expect heard(console) == ["* db #22 TIME cy RETRACTED finding #6 (an old graph): Replica lags"]
  }

  expect heard("dee") == []
  expect reconnect("dee").contains("3 unread retractions")
}

// Records and retracts long findings, the first of them as entry `first`. Returns the number of
// each retraction, as it's printed.
fn retract_many(connection: Str, first: Int, count: Int) -> List<Text> {
  findings = List.filled_by(count, at => first + 2 * at)
  lines = findings.map(id => "finding {"x".repeat(1_000)}\nretract {id} wrong\n")
  retractions = findings.map(id => "#{id + 1}")
  for batch in lines.chunks(20) {
    reply = scenarios.write_bytes(connection, batch.join(""), 10s)
    expect reply.body.lines().count(line => line.starts_with("ok #")) == 2 * batch.size
  }

  retractions
}

fn catches_up_after_a_stall() {
  retractions = retract_many("cy", 23, 500)
  lines =
    "{send("bob", "open dns Lookups fail")}\n{receive("bob")}".trim().lines().map(line => "{line}")
  expect lines.filter(line => not line.starts_with("* db #"))
    == ["ok #1 bob opened dns as commander: Lookups fail"]
  expect lines.filter_map(line => "{(try line.strip_prefix("* db ")).cut(' ').0}") == retractions
}

test "somebody whose console is on another incident hears of just what concerns them" {
  set_time_limit(120s)
  with_bob_elsewhere(() => {
    hears_of_a_retraction()
    hears_of_his_items()
    hears_of_handovers()
    hears_on_every_console()
    hears_nothing_after_leaving()
    catches_up_after_a_stall()
  })
}
