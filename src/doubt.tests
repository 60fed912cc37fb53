// Links from open work to findings, and the doubt that a retraction puts that work in.
import tasks
import server/scenarios
import ./console {
  ask, heard, join_db, lose_power, outcome, prompt, receive, reconnect, record, run, send,
  with_work,
}

with scenarios

// Returns the items that a reply lists.
fn listed(connection: Str, line: Str) -> List<Text> {
  ask(connection, line).lines().filter_map(each => "#{try each.strip_prefix("  #")}")
}

fn briefed_on(connection: Str) -> List<Text> {
  listed(connection, "brief").map(line => "{line.cut(' ').0}")
}

fn links_work_to_findings() {
  expect ask("ann", "link 6 5") == "ok #8 ann linked #6 to finding #5: Delete old WAL files"
  run("ann", ["link 6 4", "link 7 4"])
  expect listed("ann", "status") == [
    "#6 open action, owner cy (rests on #4, #5): Delete old WAL files",
    "#7 temporary fix, owner ann (rests on #4): Backups are paused",
  ]

  for (line, code) in [
    ("link 6 4", "already_linked"),
    ("link 4 5", "not_open"),
    ("link 6 7", "not_a_finding"),
    ("unlink 7 5 no", "not_linked"),
    ("drop 7 no", "not_an_action"),
  ] {
    expect outcome("ann", line) == code
  }
}

fn retraction_reaches_everyone() {
  for name in ["bob", "cy"] { run(name, ["brief", "ack 10"]) }
  run("cy", ["open cdn Images are slow"])

  event = "bob RETRACTED finding #4 (that was a staging host), putting #6, #7 in doubt: "
    + "Disk is full on db-1"
  expect ask("bob", "retract 4 that was a staging host") == "ok #11 {event}"
  expect heard("cy") == ["* db #11 TIME {event}"]
  expect ask("cy", "incidents")
    .contains("db (open, commander ann, you own 1 item, 1 in doubt, 1 unread retraction)")

  run("cy", ["join db"])
  expect briefed_on("cy") == ["#4", "#6", "#7"]
  expect briefed_on("bob") == ["#6", "#7"]
}

fn read_back_shows_doubt() {
  expect outcome("ann", "adopt 7 fine") == "in_doubt"
  expect outcome("cy", "done 6") == "in_doubt"

  run("ann", ["handover commander bob"])
  _ = receive("bob")
  expect prompt(send("bob", "ack 12")) == """
    read-back of commander from ann
    #7 temporary fix IN DOUBT, owner ann (rests on #4 RETRACTED): Backups are paused
    1 item left to decide: accept 7, or reassign 7 OWNER
    """
  expect outcome("bob", "unlink 7 4 no") == "in_read_back"
  expect prompt(send("bob", "accept 7")) == """
    read-back of commander from ann
    #6 open action IN DOUBT, staying with cy (rests on #4 RETRACTED, #5): Delete old WAL files
    #7 temporary fix IN DOUBT, going to bob (rests on #4 RETRACTED): Backups are paused
    nothing else is open: confirm commander, or cancel commander
    """
}

fn doubt_outlasts_a_handover_and_a_restart() {
  expect ask("ann", "retract 5 an old graph")
    == "ok #14 ann RETRACTED finding #5 (an old graph), putting #6 in doubt: Replica lags"

  action = "#6 open action IN DOUBT, owner cy (rests on #4 RETRACTED, #5 RETRACTED): "
    + "Delete old WAL files"
  _ = receive("bob")
  reply = send("bob", "confirm commander")
  expect reply.starts_with("error unread")
  expect prompt(reply).lines()[1..3]
    == ["#5 RETRACTED finding, by ann (an old graph): Replica lags", action]

  run("bob", ["ack 14"])
  expect ask("bob", "confirm commander")
    == "ok #15 bob took over commander from ann: #7 (IN DOUBT) to bob"

  lose_power(rejoining: ["ann", "bob", "cy"])
  expect listed("ann", "status")
    == [action, "#7 temporary fix IN DOUBT, owner bob (rests on #4 RETRACTED): Backups are paused"]
}

fn dropping_leaves_the_record_alone() {
  expect ask("cy", "unlink 6 4 we need the space anyway").starts_with("ok #16 ")
  expect listed("cy", "status")[0]
    == "#6 open action IN DOUBT, owner cy (rests on #5 RETRACTED): Delete old WAL files"

  expect ask("cy", "drop 6 not needed").starts_with("ok #17 ")
  expect not ask("cy", "status").contains("#6")
  expect listed("bob", "brief") == ["#6 dropped action, by cy (not needed): Delete old WAL files"]

  entries = record("ann")
  expect entries[10].contains(", putting #6, #7 in doubt: ")
  expect entries[8] == "ann linked #6 to finding #4: Delete old WAL files"
}

fn late_link_reaches_the_owner() {
  run("bob", ["unlink 7 4 backups slow the failover"])
  expect listed("bob", "status") == ["#7 temporary fix, owner bob: Backups are paused"]
  run("bob", ["adopt 7 moved to the replica", "action cy Resize the disk", "close"])

  run("cy", ["join cdn"])
  run("bob", ["link 20 4"])
  expect heard("cy") == ["* db #22 TIME bob linked #20 to RETRACTED finding #4: Resize the disk"]

  run("cy", ["join db"])
  expect outcome("cy", "done 20") == "in_doubt"
  run("cy", ["done 20 it was done already"])
}

fn retraction_names_ten_items() {
  run("ann", ["open big Everything is down"])
  for _ in 2..=7 { run("ann", ["finding Something"]) }
  for _ in 8..=19 { run("ann", ["action ann Mend it"]) }
  for id in 8..=19 { run("ann", ["link {id} 2"]) }
  for finding in 3..=6 { run("ann", ["link 8 {finding}"]) }
  expect outcome("ann", "link 8 7") == "too_many_links"
  run("ann", ["done 9"])

  ten = "#8, #10, #11, #12, #13, #14, #15, #16, #17, #18"
  expect ask("ann", "retract 2 wrong")
    == "ok #37 ann RETRACTED finding #2 (wrong), putting {ten} and 1 more in doubt: Something"
  expect briefed_on("ann").join(", ") == "{ten}, #19"
  expect ask("ann", "retract 7 wrong") == "ok #38 ann RETRACTED finding #7 (wrong): Something"
}

test "work stays in doubt from a retraction until it's ended or unlinked" {
  with_work(() => {
    links_work_to_findings()
    retraction_reaches_everyone()
    read_back_shows_doubt()
    doubt_outlasts_a_handover_and_a_restart()
    dropping_leaves_the_record_alone()
    late_link_reaches_the_owner()
    retraction_names_ten_items()
  })
}

test "doubt that comes after a newcomer's decision has to be read, and leaves the decision" {
  with_work(() => {
    run("ann", ["link 7 4", "handover commander bob"])
    run("bob", ["brief", "ack 9", "reassign 7 cy"])
    run("cy", ["retract 4 wrong host"])
    expect outcome("bob", "confirm commander") == "unread"

    run("bob", ["ack 11"])
    expect ask("bob", "confirm commander").ends_with(": #7 (IN DOUBT) to cy")
  })
}

test "unlinking takes a reason and just one link, and others have to read the item again" {
  with_work(() => {
    run("ann", ["link 6 4", "link #6 #5"])
    run("bob", ["brief", "ack 9"])
    for line in ["link 6", "link 6 4 why", "unlink 6 4"] {
      expect outcome("cy", line) == "bad_arguments"
    }

    expect outcome("cy", "unlink 4 5 no") == "not_open"
    expect ask("cy", "unlink 6 4 we need the space anyway")
      == "ok #10 cy unlinked #6 from finding #4 (we need the space anyway): Delete old WAL files"
    expect listed("bob", "brief")
      == ["#6 open action, owner cy (rests on #5): Delete old WAL files"]
  })
}

test "an item rests on five findings at once, and any other refusal comes before that limit" {
  with_work(() => {
    for _ in 8..=11 { run("ann", ["finding More"]) }
    for finding in [4, 5, 8, 9, 10] { run("ann", ["link 6 {finding}"]) }
    for (finding, code) in [(11, "too_many_links"), (10, "already_linked"), (7, "not_a_finding")] {
      expect outcome("ann", "link 6 {finding}") == code
    }

    run("ann", ["unlink 6 8 unrelated", "link 6 11"])
  })
}

test "a link's entry says whether its finding had been retracted by then" {
  with_work(() => {
    run("ann", ["link 6 4", "retract 4 wrong host", "link 7 4"])
    expect record("bob")[7] == "ann linked #6 to finding #4: Delete old WAL files"
    expect record("bob")[9] == "ann linked #7 to RETRACTED finding #4: Backups are paused"
  })
}

// Cy's action (#6) and ann's fix (#7) rest on a finding that bob has retracted (#10).
fn with_doubt(scenario: fn()) {
  with_work(() => {
    run("ann", ["link 6 4", "link 7 4"])
    run("bob", ["retract 4 wrong host"])
    scenario()
  })
}

test "work in doubt is marked in every list, whoever it's assigned to" {
  with_doubt(() => {
    action = "#6 open action IN DOUBT, owner bob (rests on #4 RETRACTED): Delete old WAL files"
    fix = "#7 temporary fix IN DOUBT, owner ann (rests on #4 RETRACTED): Backups are paused"
    run("cy", ["assign 6 bob"])
    expect reconnect("bob").contains("db (open, commander ann, you own 1 item, 1 in doubt)")
    expect listed("bob", "join db") == [action, fix]
    expect listed("bob", "leave") == [action]
    expect listed("ann", "close") == [fix]

    run("ann", ["remove 7"])
    expect listed("ann", "close") == [action]
    expect listed("cy", "brief").last() == "#7 removed fix, by ann: Backups are paused"
  })
}

test "work in doubt can't be adopted or finished without a note, and is told what it can be" {
  with_doubt(() => {
    for line in ["adopt 7 fine", "done 6"] {
      reply = ask("ann", line)
      expect reply.starts_with("error in_doubt: ")
      for way_out in ["unlink", "remove", "drop", "note"] { expect reply.contains(way_out) }
    }

    expect outcome("ann", "done 7") == "not_an_action"
    expect outcome("ann", "adopt 6 fine") == "not_a_fix"
    run("ann", [each("done 6 it was done already", "drop 6 not needed", "remove 7")])
  })
}

test "a fix that's adopted just as its finding is retracted is adopted first, or not at all" {
  with_work(() => {
    run("ann", ["link 7 4"])
    (adoption, _) = simulate(only: [], () => {
      tasks.all(() => outcome("ann", "adopt 7 fine"), () => run("bob", ["retract 4 wrong host"]))
    })

    is_first = record("cy")[8].starts_with("ann adopted")
    expect adoption == if is_first { "ok" } else { "in_doubt" }
  })
}

test "no other link or unlink reaches somebody on another incident, but a drop does" {
  with_doubt(() => {
    run("cy", ["open cdn Images are slow"])
    run("ann", ["link 6 5", "unlink 6 4 unrelated", "unlink 7 4 unrelated", "link 7 4"])
    join_db("cy-2")
    run("cy-2", ["link 6 4"])
    expect heard("cy") == []

    run("ann", ["drop 6 not needed"])
    expect heard("cy") == ["* db #16 TIME ann dropped action #6 (not needed): Delete old WAL files"]
  })
}
