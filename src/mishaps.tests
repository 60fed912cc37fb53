// One outage in which things go wrong, a step after another on the same server.
import server/scenarios
import ./console { ask, heard, outcome, receive, record, run, send, token, with_incident }

with scenarios

// Cy owns two actions (#6 and #8), and the first rests on a finding (#4). Ann owns a fix (#7).
fn with_work(scenario: fn()) {
  with_incident(() => {
    run("ann", ["finding Disk is full on db-1", "finding Replica lags"])
    run("ann", ["action cy Delete old WAL files", "fix Backups are paused"])
    run("ann", ["action cy Fail over to db-2", "link 6 4"])
    _ = receive("cy")
    scenario()
  })
}

fn an_owner_hears_of_lost_work() {
  run("cy", ["open cdn Images are slow"])
  run("bob", ["drop 6 it would lose data", "assign 8 bob", "done 8"])
  expect heard("cy") == [
    "* db #10 TIME bob dropped action #6 (it would lose data): Delete old WAL files",
    "* db #11 TIME bob assigned #8 to bob: Fail over to db-2",
  ]
  expect outcome("cy", "ack 11") == "not_shown"
}

fn an_owner_hears_of_each_ending_but_their_own() {
  run("ann", ["assign 7 cy"])
  run("bob", ["adopt 7 fine", "reopen 7 too hasty", "remove 7", "reopen 6 needed after all"])
  expect heard("cy") == [
    "* db #13 TIME ann assigned #7 to cy: Backups are paused",
    "* db #14 TIME bob adopted fix #7 (fine): Backups are paused",
    "* db #15 TIME bob reopened fix #7 for cy (too hasty): Backups are paused",
    "* db #16 TIME bob removed fix #7: Backups are paused",
    "* db #17 TIME bob reopened action #6 for cy (needed after all): Delete old WAL files",
  ]

  run("cy-2", ["login {token("cy")}", "join db", "done 6"])
  expect heard("cy") == []
}

fn work_outlives_its_owner() {
  run("cy-2", ["leave"])
  run("ann", ["retract 4 that was a staging host"])
  expect ask("bob", "reopen 6 the files are still there")
    == "ok #21 bob reopened action #6 (IN DOUBT) for bob (the files are still there): "
      + "Delete old WAL files"
  expect heard("cy") == [] and heard("cy-2") == []
  expect ask("bob", "status")
    .contains("#6 open action IN DOUBT, owner bob (rests on #4 RETRACTED): Delete old WAL files")

  run("cy", ["join db"])
  expect ask("ann", "reopen 7 still in place")
    == "ok #23 ann reopened fix #7 for cy (still in place): Backups are paused"
}

fn numbers_are_no_note() {
  run("ann", ["action bob Resize the disk"])
  for line in [
    "done 6 24",
    "done 6 #24, #8",
    "drop 6 24",
    "remove 7 24",
    "adopt 7 24",
    "retract 5 4",
    "unlink 6 4 5",
    "reopen 8 6",
    "done 99 6",
  ] {
    expect ask("bob", line)
      == "error bad_arguments: that command takes one item at a time, "
        + "and a note or reason needs words"
  }

  expect ask("bob", "done 6 24 files deleted")
    == "ok #25 bob finished action #6 (24 files deleted): Delete old WAL files"
  expect ask("bob", "finding 503") == "ok #26 bob recorded a finding: 503"
}

fn a_long_paste_holds_back_nothing() {
  _ = scenarios.write_bytes("bob", "finding {"x".repeat(5_000)}", 1s)
  run("ann", ["retract 5 an old graph", "handover commander bob"])
  lines = heard("bob")
  expect lines.first_items(3) == [
    "* #27 TIME ann RETRACTED finding #5 (an old graph): Replica lags",
    "* #28 TIME ann began to hand over commander to bob",
    "> read-back of commander from ann",
  ]
  expect lines[lines.size - 1].ends_with("once you've read this: ack 28")

  expect send("bob", "cancel commander") == "error too_long: a line is at most 4,096 bytes"
  expect heard("bob") == []
  expect record("bob").size == 28
}

test "each mishap in an outage is heard of, refused or put right" {
  with_work(() => {
    an_owner_hears_of_lost_work()
    an_owner_hears_of_each_ending_but_their_own()
    work_outlives_its_owner()
    numbers_are_no_note()
    a_long_paste_holds_back_nothing()
  })
}
