// Reopening an action or a fix that was ended by mistake.
import tasks
import server/scenarios
import ./console { ask, heard, holdings, outcome, record, run, with_incident }

with scenarios

// Cy's action (#6) rests on one finding (#4), and ann's fix (#7) on another (#5).
fn with_linked_work(scenario: fn()) {
  with_incident(() => {
    run("ann", ["finding Disk is full on db-1", "finding Replica lags"])
    run("ann", ["action cy Delete old WAL files", "fix Backups are paused", "link 6 4", "link 7 5"])
    scenario()
  })
}

fn reopening_reaches_the_owner() {
  run("bob", ["done 6"])
  run("cy", ["brief", "ack 10", "open cdn Images are slow"])

  event = "bob reopened action #6 for cy (wrong number): Delete old WAL files"
  expect ask("bob", "reopen 6 wrong number") == "ok #11 {event}"
  expect heard("cy") == ["* db #11 TIME {event}"]

  run("cy", ["join db"])
  expect ask("cy", "brief") == """
      #6 open action, owner cy (rests on #4): Delete old WAL files
    ok 1 of 1 unread; once you've read this: ack 11
    """

  for id in [6, 4, 99] { expect outcome("cy", "reopen {id} no") == "not_ended" }
  expect outcome("cy", "reopen 6") == "bad_arguments"
}

test "a reopened item goes back to its owner, with its links" {
  with_linked_work(() => { reopening_reaches_the_owner() })
}

test "an item can be ended and reopened again and again, and goes to whoever had it last" {
  (id, ending, label, finding) = each(
    (6, "done", "open action", 4),
    (6, "drop", "open action", 4),
    (7, "remove", "temporary fix", 5),
    (7, "adopt", "temporary fix", 5),
  )
  with_linked_work(() => {
    for owner in ["bob", "ann", "cy"] {
      run("ann", ["assign {id} {owner}", "{ending} {id} oops"])
      expect ask("bob", "reopen {id} wrong number").contains(" #{id} for {owner} (wrong number): ")
      expect holdings("ann").has("#{id} {label}, owner {owner} (rests on #{finding})")
    }
  })
}

test "a retraction passes over an ended item, which is in doubt once it's reopened" {
  with_linked_work(() => {
    run("cy", ["done 6", "brief", "ack 10"])
    expect ask("cy", "retract 4 wrong host")
      == "ok #11 cy RETRACTED finding #4 (wrong host): Disk is full on db-1"
    expect ask("cy", "brief") == "ok nothing unread"
    expect ask("bob", "brief").contains("\n  #6 done action, by cy: Delete old WAL files\n")
    expect outcome("cy", "unlink 6 4 unrelated") == "not_open"

    run("cy", ["reopen 6 wrong number"])
    expect holdings("cy").has("#6 open action IN DOUBT, owner cy (rests on #4 RETRACTED)")
    expect outcome("cy", "done 6") == "in_doubt"
  })
}

test "a fix can't be reopened on a closed incident" {
  with_linked_work(() => {
    run("ann", [each("remove 7", "adopt 7 fine"), "close"])
    expect outcome("ann", "reopen 7 still in place") == "closed"
    expect not ask("ann", "status").contains("#7")
  })
}

test "an item can't be reopened while its last owner is off the incident" {
  with_linked_work(() => {
    run("cy", ["done 6", "leave"])
    expect outcome("ann", "reopen 6 wrong number") == "not_a_responder"

    run("cy", ["join db"])
    expect ask("ann", "reopen 6 wrong number").starts_with("ok #13 ann reopened action #6 for cy ")
  })
}

test "a newcomer has to read a reopened item again, and their decision on it stands" {
  with_linked_work(() => {
    run("ann", ["handover commander bob"])
    run("bob", ["brief", "ack 10", "reassign 7 cy"])
    run("ann", ["remove 7", "reopen 7 still in place"])
    expect outcome("bob", "confirm commander") == "unread"

    run("bob", ["ack 13"])
    expect ask("bob", "confirm commander").ends_with(": #7 to cy")
  })
}

test "of a reopen and a close, a leave or another reopen at the same time, just one works" {
  (rival, line, id) = each(("ann", "close", 7), ("cy", "leave", 6), ("cy", "reopen 6 mine", 6))
  with_linked_work(() => {
    run("ann", ["done 6", "remove 7"])
    (first, second) = simulate(only: [], () => {
      tasks.all(() => outcome("bob", "reopen {id} wrong number"), () => outcome(rival, line))
    })

    expect (first == "ok") != (second == "ok")
    expect record("bob").size == 12
  })
}

test "help lists reopen" {
  with_incident(() => { expect ask("ann", "help").contains("\n  reopen N REASON ") })
}
