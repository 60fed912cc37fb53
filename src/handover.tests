// The rules of a handover.
import tasks
import server/scenarios
import ./console { ask, holdings, join_db, outcome, record, run, with_incident }

with scenarios

const at_first: List<Text> = [
  "role commander: ann",
  "#4 open action, owner ann",
  "#5 temporary fix, owner ann",
  "#6 open action, owner cy",
]

// Ann has offered command to bob (#7), who has read his briefing.
fn with_briefed_newcomer(scenario: fn()) {
  with_incident(() => {
    run("ann", ["action ann Fail over", "fix Cache is off", "action cy Tell customers"])
    run("ann", ["handover commander bob"])
    run("bob", ["brief", "ack 7"])
    scenario()
  })
}

test "nothing changes hands until each open item is decided and the newcomer confirms" {
  with_briefed_newcomer(() => {
    run("bob", ["accept 4"])
    expect outcome("bob", "confirm commander") == "undecided"
    run("bob", ["accept 5", "reassign 5 cy"])
    expect holdings("cy") == at_first

    run("bob", ["confirm commander"])
    expect holdings("cy") == [
      "role commander: bob",
      "#4 open action, owner bob",
      "#5 temporary fix, owner cy",
      "#6 open action, owner cy",
    ]
    expect record("cy").last() == "bob took over commander from ann: #4 to bob, #5 to cy"
    run("ann", ["leave"])
    expect outcome("bob", "close") == "fixes_remain"
  })
}

test "a canceled handover moves nothing, and its decisions don't carry over to the next" {
  with_briefed_newcomer(() => {
    run("bob", ["accept 4", "accept 5"])
    run("cy", ["cancel commander"])
    expect outcome("bob", "confirm commander") == "no_handover"
    expect holdings("cy") == at_first

    run("ann", ["handover commander bob"])
    expect outcome("bob", "confirm commander") == "undecided"
  })
}

test "a handover and its decisions outlast another role's cancel and confirm" {
  with_briefed_newcomer(() => {
    run("bob", ["accept 4", "reassign 5 cy"])
    join_db("dee")
    run("cy", ["take comms", "handover comms dee", "cancel comms", "handover comms dee"])
    run("dee", ["ack 12", "accept 6", "confirm comms"])
    run("bob", ["brief", "ack 16", "confirm commander"])
    expect record("cy").last() == "bob took over commander from ann: #4 to bob, #5 to cy"
  })
}

test "the status has each handover that's under way, between the roles and the items" {
  with_briefed_newcomer(() => {
    run("bob", ["accept 4", "accept 5"])
    run("cy", ["take ops"])
    join_db("dee")
    run("dee", ["takeover ops"])
    expect ask("ann", "status") == """
        db (open): Orders database is down
        responders: ann, bob, cy, dee
        role commander: ann
        role ops: cy
        handover of commander: ann to bob, 0 undecided
        handover of ops: cy to dee, 1 undecided
        #4 open action, owner ann: Fail over
        #5 temporary fix, owner ann: Cache is off
        #6 open action, owner cy: Tell customers
      ok status as of #12
      """
  })
}

test "a handover takes in what happens while it's under way" {
  with_briefed_newcomer(() => {
    run("bob", ["accept 4", "accept 5"])
    run("ann", ["done 4", "assign 5 cy", "action ann Check backups"])
    expect outcome("bob", "accept 12") == "unread"
    expect outcome("bob", "confirm commander") == "unread"
    run("bob", ["brief", "ack 12"])
    expect outcome("bob", "confirm commander") == "undecided"

    run("bob", ["accept 12", "confirm commander"])
    expect record("cy").last() == "bob took over commander from ann: #12 to bob"
    expect holdings("cy")[1] == "#5 temporary fix, owner cy"
  })
}

test "an item that was reassigned to somebody who then leaves has to be decided again" {
  with_briefed_newcomer(() => {
    run("cy", ["done 6"])
    run("bob", ["brief", "ack 8", "accept 4", "reassign 5 cy"])
    run("cy", ["leave"])
    expect outcome("bob", "confirm commander") == "undecided"
    expect outcome("bob", "reassign 5 cy") == "not_a_responder"
    run("bob", ["reassign 5 ann", "confirm commander"])
  })
}

test "a handover's commands are refused from the wrong person or at the wrong time" {
  with_briefed_newcomer(() => {
    run("cy", ["take comms"])
    run("ann", ["take ops"])
    for (name, line, code) in [
      ("cy", "handover commander ann", "not_holder"),
      ("cy", "handover comms cy", "already_holder"),
      ("cy", "handover comms nobody", "not_a_responder"),
      ("cy", "handover comms bob", "in_handover"),
      ("ann", "handover ops cy", "in_handover"),
      ("cy", "accept 4", "no_handover"),
      ("ann", "confirm commander", "no_handover"),
      ("bob", "confirm ops", "no_handover"),
      ("bob", "cancel ops", "no_handover"),
      ("bob", "accept 6", "not_in_handover"),
      ("bob", "accept 99", "not_in_handover"),
      ("bob", "leave", "in_read_back"),
      ("bob", "done 4", "in_read_back"),
    ] {
      expect (line, outcome(name, line)) == (line, code)
    }

    run("ann", ["cancel commander", "handover ops cy"])
    expect outcome("ann", "release ops") == "in_handover"
  })
}

test "if both people vanish, somebody else can take over, by the same read-back" {
  with_briefed_newcomer(() => {
    for name in ["ann", "bob"] { scenarios.close(name) }
    expect outcome("cy", "takeover commander") == "in_handover"
    expect outcome("cy", "takeover comms") == "role_vacant"
    run("cy", ["cancel commander", "takeover commander"])
    expect outcome("cy", "confirm commander") == "unread"
    expect holdings("cy") == at_first

    run("cy", ["ack 9", "accept 4", "accept 5", "confirm commander"])
    expect record("cy")[8] == "cy began to take over commander, without an offer"
    expect record("cy").last() == "cy took over commander from ann: #4 to cy, #5 to cy"
    expect outcome("cy", "takeover commander") == "already_holder"
  })
}

test "when a confirm races with a cancel, just one of them happens" {
  with_briefed_newcomer(() => {
    run("bob", ["accept 4", "accept 5"])
    outcomes = simulate(only: [], () => {
      tasks.all(() => outcome("bob", "confirm commander"), () => outcome("ann", "cancel commander"))
    })

    expect outcomes is ("ok", "no_handover") | ("no_handover", "ok")
    expect (holdings("cy") == at_first) == (outcomes.1 == "ok")
  })
}
