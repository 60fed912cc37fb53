// Notices, which are what a console is told of its person's other incidents.
import random
import server/scenarios
import ./console {
  ask, heard, join_db, login, outcome, receive, reconnect, run, send, with_incident, with_work,
}
import ./model { pick }

with scenarios

// Bob has read ann's finding on db (#4), and then opened cdn.
fn with_bob_elsewhere(scenario: fn()) {
  with_incident(() => {
    run("ann", ["finding Disk is full on db-1"])
    run("bob", ["brief", "ack 4", "open cdn Images are slow"])
    _ = receive("cy")
    scenario()
  })
}

fn hears_of_a_retraction() {
  run("ann", ["retract 4 that was a staging host"])
  entry = "#5 TIME ann RETRACTED finding #4 (that was a staging host): Disk is full on db-1"
  expect heard("bob") == ["* db {entry}"]
  expect heard("cy") == ["* {entry}"]
  expect send("bob", "status").starts_with("  cdn (open): Images are slow\n")
  expect outcome("bob", "ack 5") == "not_shown"
  expect send("bob", "incidents").contains("db (open, commander ann, 1 unread retraction)")
}

fn hears_of_his_items() {
  run("ann", ["finding Replica lags", "action cy Page the vendor"])
  run("ann", ["action bob Fail over to db-2", "assign 7 bob"])
  expect heard("bob") == [
    "* db #8 TIME ann recorded an action for bob: Fail over to db-2",
    "* db #9 TIME ann assigned #7 to bob: Page the vendor",
  ]
}

fn hears_of_handovers() {
  run("ann", ["handover commander bob"])
  run("cy", ["cancel commander"])
  expect heard("bob") == [
    "* db #10 TIME ann began to hand over commander to bob",
    "* db #11 TIME cy canceled the handover of commander, and nothing changed hands",
  ]

  run("ann", ["fix Order cache is off", "handover commander cy"])
  run("cy", ["ack 13", "reassign 12 bob", "confirm commander"])
  expect heard("bob") == ["* db #15 TIME cy took over commander from ann: #12 to bob"]
}

fn hears_on_every_console() {
  join_db("bob-2")
  run("bob-2", ["take ops", "finding Bad deploy"])
  run("bob-2", ["retract 17 there was none", "quit"])
  expect heard("bob") == []
  expect not send("bob-3", login("bob-3")).contains("#")
  expect heard("bob-3") == []

  run("ann", ["takeover ops"])
  for console in ["bob", "bob-3"] {
    expect heard(console) == ["* db #19 TIME ann began to take over ops, without an offer"]
  }
}

fn hears_nothing_after_leaving() {
  join_db("dee")
  run("dee", ["leave"])
  run("cy", ["retract 6 an old graph"])
  for console in ["bob", "bob-3"] {
    expect heard(console) == ["* db #22 TIME cy RETRACTED finding #6 (an old graph): Replica lags"]
  }

  expect heard("dee") == []
  expect reconnect("dee").contains("3 unread retractions")
}

// Like `run`, but it doesn't wait for each reply.
fn run_at_once(connection: Str, lines: [Text]) {
  for batch in lines.chunks(40) {
    typed = "{batch.join("\n")}\n"
    reply = scenarios.write_bytes_until(connection, typed, 10s, so_far => {
      count_confirmed(so_far.body) == batch.size
    })

    expect count_confirmed(reply.body) == batch.size
  }
}

fn count_confirmed(output: Str) -> Int { output.lines().count(line => line.starts_with("ok #")) }

fn catches_up_after_a_stall() {
  var changes = List<Text>(), retractions = List<Text>()
  for id in 23..1_023 by 2 {
    changes += ["finding {"x".repeat(1_000)}", "retract {id} wrong"]
    retractions.push("#{id + 1}")
  }

  run_at_once("cy", changes)
  lines =
    "{send("bob", "open dns Lookups fail")}\n{receive("bob")}".trim().lines().map(line => "{line}")
  expect lines.filter(line => not line.starts_with("* db #"))
    == ["ok #1 bob opened dns as commander: Lookups fail"]
  expect lines.filter_map(line => "{(try line.strip_prefix("* db ")).cut(' ').0}") == retractions
}

test "somebody whose console is on another incident hears of just what concerns them" {
  set_time_limit(120s)
  with_bob_elsewhere(() => {
    hears_of_a_retraction()
    hears_of_his_items()
    hears_of_handovers()
    hears_on_every_console()
    hears_nothing_after_leaving()
    catches_up_after_a_stall()
  })
}

fn an_owner_hears_of_lost_work() {
  run("cy", ["open cdn Images are slow"])
  run("bob", ["drop 6 it would lose data", "assign 8 bob", "done 8"])
  expect heard("cy") == [
    "* db #10 TIME bob dropped action #6 (it would lose data): Delete old WAL files",
    "* db #11 TIME bob assigned #8 to bob: Fail over to db-2",
  ]
  expect outcome("cy", "ack 11") == "not_shown"
}

fn an_owner_hears_of_each_ending_but_their_own() {
  run("ann", ["assign 7 cy"])
  run("bob", ["adopt 7 fine", "reopen 7 too hasty", "remove 7", "reopen 6 needed after all"])
  expect heard("cy") == [
    "* db #13 TIME ann assigned #7 to cy: Backups are paused",
    "* db #14 TIME bob adopted fix #7 (fine): Backups are paused",
    "* db #15 TIME bob reopened fix #7 for cy (too hasty): Backups are paused",
    "* db #16 TIME bob removed fix #7: Backups are paused",
    "* db #17 TIME bob reopened action #6 for cy (needed after all): Delete old WAL files",
  ]

  join_db("cy-2")
  run("cy-2", ["done 6"])
  expect heard("cy") == []
}

test "an owner on another incident hears when somebody else ends or takes their work" {
  with_work(() => {
    run("ann", ["action cy Fail over to db-2", "link 6 4"])
    an_owner_hears_of_lost_work()
    an_owner_hears_of_each_ending_but_their_own()
  })
}

// ## Moving while others act

const findings_each = 120
const writers: List<(Text, Text)> = [("ann", "db"), ("cy", "cdn")]

// Returns the finding that a line says was retracted on this incident, which is also the reason.
fn retracted_in(line: Str, incident: Str) -> Int? {
  words = line.words().list()
  if not words.has("({incident}):") { return none }
  at = try words.find("RETRACTED")
  (if words[at + 1] == "finding" { words[at + 2] } else { words[0] }).trim_prefix("#").to_int()
}

// Returns the findings that the record says were retracted while bob was on the incident.
fn retractions_due(connection: Str, incident: Str) -> List<Int> {
  var due = List<Int>(), is_on = false, command = "log"
  loop {
    reply = ask(connection, command)
    for line in reply.lines() {
      if line.ends_with(" bob joined") { is_on = true }
      if line.ends_with(" bob left") { is_on = false }
      if is_on and retracted_in(line, incident) is some(id) { due.push(id) }
    }

    command = reply.cut_text("ok there's more: ").1 else return due
  }
}

// Checks all that bob's console has printed since it joined db. Findings are retracted in order.
fn expect_each_once(output: Str, incident: Str, due: [Int]) {
  var own: Text? = "db", announced = List<Int>(), shown_by_join = Set<Int>()
  for line in output.lines() {
    words = line.words().list()
    if line.starts_with("ok joined ") { own = words[2].trim_suffix(",") }
    if line.starts_with("ok #1 bob opened ") { own = words[4] }
    if line.starts_with("ok #") and line.ends_with(" bob left") { own = none }

    id = retracted_in(line, incident) else continue
    if line.starts_with("  #") {
      shown_by_join.add(id)
      continue
    }

    expect id > (announced.last() else 0)
    if own == incident {
      expect line.starts_with("* #")
    } else {
      expect line.starts_with("* {incident} #") and due.has(id)
    }

    announced.push(id)
  }

  expect due.filter(id => not announced.has(id) and not shown_by_join.has(id)) == []
}

// Nobody waits for a reply, and the disk is slow, so bob moves while retractions are being saved.
// He doesn't read during a long burst of them, which is more than his connection holds.
test "a console that moves and stalls hears of each retraction once, in order" (seed: u64) {
  set_time_limit(120s)
  with_incident(() => {
    run("cy", ["open cdn Images are slow"])
    for name in ["ann", "bob"] { run(name, ["join cdn", "join db"]) }
    for (writer, _) in writers {
      run_at_once(writer, List.filled(findings_each, "finding {"x".repeat(1_000)}"))
    }

    var rng = random.new(seed), output = "", next_finding = [4, 4]
    scenarios.set_disk_fault(:slow(10ms))
    for step in 1..=18 {
      at = rng.below(2)
      (writer, incident) = writers[at]
      count = min(pick(edit rng, [1, 1, 2, 3, 5, 80]), 4 + findings_each - next_finding[at])
      lines = List.filled_by(count, offset => "retract {next_finding[at] + offset} {incident}\n")
      next_finding[at] += count
      _ = scenarios.write_bytes(writer, lines.join(""), 1ms)
      if count > 5 { scenarios.wait(3s) }

      moves: List<Text> = ["join db", "join cdn", "join no", "open db X", "open i{step} X", "leave"]
      output.add(scenarios.write_bytes("bob", "{pick(edit rng, moves)}\n", 1ms).body)

      // It's checked as it goes, or a later join would make up for anything.
      if step % 3 == 0 { expect_all_heard(edit output) }
    }
  })
}

fn expect_all_heard(edit output: Text) {
  for _ in 0..2 {
    for (writer, _) in writers { _ = receive(writer) }
    scenarios.wait(3s)
  }

  output.add(scenarios.write_bytes("bob", "", 1s).body)
  for (writer, incident) in writers {
    expect_each_once(output, incident, retractions_due(writer, incident))
  }
}
