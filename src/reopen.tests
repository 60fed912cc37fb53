// Reopening an action or a fix that was ended by mistake, and entries that give an item in doubt.
import tasks
import server/scenarios
import ./console { ask, heard, holdings, join_db, lose_power, outcome, record, run, with_work }

with scenarios

// Cy's action (#6) rests on one finding (#4), and ann's fix (#7) on another (#5).
fn with_linked_work(scenario: fn()) {
  with_work(() => {
    run("ann", ["link 6 4", "link 7 5"])
    scenario()
  })
}

fn reopening_reaches_the_owner() {
  run("bob", ["done 6"])
  run("cy", ["brief", "ack 10", "open cdn Images are slow"])

  event = "bob reopened action #6 for cy (wrong number): Delete old WAL files"
  expect ask("bob", "reopen 6 wrong number") == "ok #11 {event}"
  expect heard("cy") == ["* db #11 TIME {event}"]

  run("cy", ["join db"])
  expect ask("cy", "brief") == """
      #6 open action, owner cy (rests on #4): Delete old WAL files
    ok 1 of 1 unread; once you've read this: ack 11
    """

  for id in [6, 4, 99] { expect outcome("cy", "reopen {id} no") == "not_ended" }
  expect outcome("cy", "reopen 6") == "bad_arguments"
}

fn a_fix_comes_back_in_doubt() {
  run("bob", ["adopt 7 fine"])
  expect ask("ann", "retract 5 an old graph")
    == "ok #13 ann RETRACTED finding #5 (an old graph): Replica lags"
  expect ask("bob", "reopen 7 too hasty")
    == "ok #14 bob reopened fix #7 (IN DOUBT) for ann (too hasty): Backups are paused"
  expect ask("bob", "status")
    .contains("#7 temporary fix IN DOUBT, owner ann (rests on #5 RETRACTED): Backups are paused")
  expect outcome("bob", "adopt 7 fine") == "in_doubt"
  expect outcome("ann", "close") == "fixes_remain"
}

fn an_ending_outlasts_a_restart() {
  expect ask("ann", "assign 7 cy") == "ok #15 ann assigned #7 (IN DOUBT) to cy: Backups are paused"
  expect ask("ann", "assign 6 ann") == "ok #16 ann assigned #6 to ann: Delete old WAL files"
  run("cy", ["remove 7", "drop 6 not needed"])

  lose_power(rejoining: ["ann", "bob", "cy"])
  expect ask("cy", "reopen 7 still in place")
    == "ok #19 cy reopened fix #7 (IN DOUBT) for cy (still in place): Backups are paused"
}

fn a_read_back_takes_in_a_reopened_item() {
  run("ann", ["handover commander bob"])
  run("bob", ["brief", "ack 20"])
  expect outcome("bob", "reopen 6 no") == "in_read_back"
  expect ask("cy", "reopen 6 needed after all")
    == "ok #21 cy reopened action #6 for ann (needed after all): Delete old WAL files"
  expect ask("cy", "retract 4 that was a staging host").contains(", putting #6 in doubt: ")

  run("bob", ["brief", "ack 22"])
  expect outcome("bob", "confirm commander") == "undecided"
  run("bob", ["accept 6"])
  expect ask("bob", "confirm commander")
    == "ok #24 bob took over commander from ann: #6 (IN DOUBT) to bob"
}

fn an_action_is_reopened_on_a_closed_incident() {
  run("bob", ["unlink 6 4 we need the space anyway", "remove 7", "done 6", "close"])
  expect ask("ann", "reopen 6 the files are still there")
    == "ok #29 ann reopened action #6 for bob (the files are still there): Delete old WAL files"
  expect ask("ann", "status").starts_with("  db (closed)")
  expect ask("ann", "status").contains("#6 open action, owner bob: Delete old WAL files")

  entries = record("ann")
  expect [10, 11, 14, 15, 16, 21, 24].map(number => entries[number - 1]) == [
    "bob finished action #6: Delete old WAL files",
    "bob reopened action #6 for cy (wrong number): Delete old WAL files",
    "bob reopened fix #7 (IN DOUBT) for ann (too hasty): Backups are paused",
    "ann assigned #7 (IN DOUBT) to cy: Backups are paused",
    "ann assigned #6 to ann: Delete old WAL files",
    "cy reopened action #6 for ann (needed after all): Delete old WAL files",
    "bob took over commander from ann: #6 (IN DOUBT) to bob",
  ]
}

test "a reopened item goes back to its owner with its links, and the record says if it's in doubt" {
  with_linked_work(() => {
    reopening_reaches_the_owner()
    a_fix_comes_back_in_doubt()
    an_ending_outlasts_a_restart()
    a_read_back_takes_in_a_reopened_item()
    an_action_is_reopened_on_a_closed_incident()
  })
}

test "somebody on another incident is told which of the items that they're given are in doubt" {
  with_linked_work(() => {
    run("ann", ["action ann Page the vendor", "assign 6 ann", "link 10 4", "retract 4 wrong host"])
    run("cy", ["open cdn Images are slow"])
    run("ann", ["handover commander bob"])
    run("bob", ["brief", "ack 14", "reassign 10 ann", "reassign 7 cy", "reassign 6 cy"])
    run("bob", ["confirm commander", "assign 10 cy", "drop 10 oops", "reopen 10 wrong number"])
    expect heard("cy") == [
      "* db #18 TIME bob took over commander from ann: "
        + "#6 (IN DOUBT) to cy, #7 to cy, #10 (IN DOUBT) to ann",
      "* db #19 TIME bob assigned #10 (IN DOUBT) to cy: Page the vendor",
      "* db #20 TIME bob dropped action #10 (oops): Page the vendor",
      "* db #21 TIME bob reopened action #10 (IN DOUBT) for cy (wrong number): Page the vendor",
    ]
  })
}

test "an item can be ended and reopened again and again, and goes to whoever had it last" {
  (id, ending, label, finding) = each(
    (6, "done", "open action", 4),
    (6, "drop", "open action", 4),
    (7, "remove", "temporary fix", 5),
    (7, "adopt", "temporary fix", 5),
  )
  with_linked_work(() => {
    for owner in ["bob", "ann", "cy"] {
      run("ann", ["assign {id} {owner}", "{ending} {id} oops"])
      expect ask("bob", "reopen {id} wrong number").contains(" #{id} for {owner} (wrong number): ")
      expect holdings("ann").has("#{id} {label}, owner {owner} (rests on #{finding})")
    }
  })
}

test "a retraction passes over an ended item, which is in doubt once it's reopened" {
  with_linked_work(() => {
    run("cy", ["done 6", "brief", "ack 10"])
    expect ask("cy", "retract 4 wrong host")
      == "ok #11 cy RETRACTED finding #4 (wrong host): Disk is full on db-1"
    expect ask("cy", "brief") == "ok nothing unread"
    expect ask("bob", "brief").contains("\n  #6 done action, by cy: Delete old WAL files\n")
    expect outcome("cy", "unlink 6 4 unrelated") == "not_open"

    run("cy", ["reopen 6 wrong number"])
    expect holdings("cy").has("#6 open action IN DOUBT, owner cy (rests on #4 RETRACTED)")
    expect outcome("cy", "done 6") == "in_doubt"
  })
}

test "a fix can't be reopened on a closed incident" {
  with_linked_work(() => {
    run("ann", [each("remove 7", "adopt 7 fine"), "close"])
    expect outcome("ann", "reopen 7 still in place") == "closed"
    expect not ask("ann", "status").contains("#7")
  })
}

test "an item goes to whoever reopens it, only while its last owner is off the incident" {
  with_linked_work(() => {
    run("ann", ["assign 7 cy"])
    run("cy", ["done 6", "remove 7", "leave"])
    expect ask("bob", "reopen 6 wrong number").starts_with("ok #14 bob reopened action #6 for bob ")

    run("cy", ["join db"])
    expect ask("bob", "reopen 7 wrong number").starts_with("ok #16 bob reopened fix #7 for cy ")

    // Bob is now its last owner, and the record still says who got it each time.
    run("ann", ["done 6"])
    expect ask("ann", "reopen 6 not yet").starts_with("ok #18 ann reopened action #6 for bob ")
    expect record("ann")[13]
      == "bob reopened action #6 for bob (wrong number): Delete old WAL files"
  })
}

test "work whose owner has left comes back with its doubt, and they aren't told" {
  with_linked_work(() => {
    run("ann", ["assign 7 cy"])
    run("cy", ["done 6", "remove 7", "open cdn Images are slow"])
    join_db("cy-2")
    run("cy-2", ["leave"])
    run("ann", ["retract 4 that was a staging host"])
    expect ask("bob", "reopen 6 the files are still there")
      == "ok #15 bob reopened action #6 (IN DOUBT) for bob (the files are still there): "
        + "Delete old WAL files"
    expect heard("cy") == [] and heard("cy-2") == []
    expect ask("bob", "status")
      .contains("#6 open action IN DOUBT, owner bob (rests on #4 RETRACTED): Delete old WAL files")

    run("cy", ["join db"])
    expect ask("ann", "reopen 7 still in place")
      == "ok #17 ann reopened fix #7 for cy (still in place): Backups are paused"
  })
}

test "a newcomer has to read a reopened item again, and their decision on it stands" {
  with_linked_work(() => {
    run("ann", ["handover commander bob"])
    run("bob", ["brief", "ack 10", "reassign 7 cy"])
    run("ann", ["remove 7", "reopen 7 still in place"])
    expect outcome("bob", "confirm commander") == "unread"

    run("bob", ["ack 13"])
    expect ask("bob", "confirm commander").ends_with(": #7 to cy")
  })
}

test "of a reopen and a close or another reopen at the same time, just one works" {
  (rival, line, id) = each(("ann", "close", 7), ("cy", "reopen 6 mine", 6))
  with_linked_work(() => {
    run("ann", ["done 6", "remove 7"])
    (first, second) = simulate(only: [], () => {
      tasks.all(() => outcome("bob", "reopen {id} wrong number"), () => outcome(rival, line))
    })

    expect (first == "ok") != (second == "ok")
    expect record("bob").size == 12
  })
}

test "of a reopen and its owner's leaving at the same time, the item ends up with a responder" {
  with_linked_work(() => {
    run("ann", ["done 6"])
    (_, leaving) = simulate(only: [], () => {
      tasks.all(() => run("bob", ["reopen 6 wrong number"]), () => outcome("cy", "leave"))
    })

    expect leaving == "ok" or leaving == "owns_items"
    owner = if leaving == "ok" { "bob" } else { "cy" }
    expect holdings("ann").has("#6 open action, owner {owner} (rests on #4)")
  })
}

test "of a reopen and a retraction at the same time, the later entry tells of the doubt" {
  with_linked_work(() => {
    run("cy", ["done 6"])
    _ = simulate(only: [], () => {
      tasks.all(() => run("ann", ["reopen 6 oops"]), () => run("bob", ["retract 4 wrong host"]))
    })

    entries = record("cy")
    expect not entries[10].lower_ascii().contains("in doubt")
    expect entries[11].contains("#6 (IN DOUBT)") or entries[11].contains("putting #6 in doubt")
  })
}
