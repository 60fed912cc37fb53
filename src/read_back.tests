// How the console walks a newcomer through a handover.
import server/scenarios
import ./console {
  heard, holdings, join_db, lose_power, prompt, receive, reconnect, record, run, send,
  with_incident,
}

with scenarios

// Ann has offered command to bob (#8), who has read only the first finding (#4).
fn with_unread_briefing(scenario: fn()) {
  with_incident(() => {
    run("ann", ["finding Disk is full"])
    run("bob", ["brief", "ack 4"])
    run("ann", ["action ann Fail over", "fix Cache is off", "action cy Tell customers"])
    run("ann", ["handover commander bob"])
    scenario()
  })
}

test "the newcomer is briefed on what they haven't seen, and then walked through each open item" {
  with_unread_briefing(() => {
    expect prompt(receive("bob")) == """
      read-back of commander from ann
      #5 open action, owner ann: Fail over
      #6 temporary fix, owner ann: Cache is off
      #7 open action, owner cy: Tell customers
      3 of 3 unread; once you've read this: ack 8
      """
    expect prompt(send("bob", "ack 8")) == """
      read-back of commander from ann
      #5 open action, owner ann: Fail over
      2 items left to decide: accept 5, or reassign 5 OWNER
      """
    expect prompt(send("bob", "accept 5"))
      .ends_with("1 item left to decide: accept 6, or reassign 6 OWNER")
    expect prompt(send("bob", "reassign 6 cy")) == """
      read-back of commander from ann
      #5 open action, going to bob: Fail over
      #6 temporary fix, going to cy: Cache is off
      #7 open action, staying with cy: Tell customers
      nothing else is open: confirm commander, or cancel commander
      """
    expect send("bob", "confirm commander")
      == "ok #11 bob took over commander from ann: #5 to bob, #6 to cy"

    heard = receive("ann")
    expect heard.contains("bob will accept #5: Fail over\n") and prompt(heard) == ""
    expect heard.contains("bob will reassign #6 to cy: Cache is off\n")
  })
}

test "with nothing open, a read-back has just its last step, and the confirm says so" {
  with_incident(() => {
    run("cy", ["take comms", "handover comms bob", "open cdn Images are slow"])
    expect prompt(receive("bob")) == """
      read-back of comms from cy
      nothing else is open: confirm comms, or cancel comms
      """

    _ = receive("ann")
    event = "bob took over comms from cy: no open items"
    expect send("bob", "confirm comms") == "ok #6 {event}"
    expect heard("ann") == ["* #6 TIME {event}"]
    expect heard("cy") == ["* db #6 TIME {event}"]
    expect record("ann")[4..] == ["cy began to hand over comms to bob", event]
    expect send("ann", "findings") == "ok 0 findings"
  })
}

test "a finding that's retracted at the last moment is shown again before the newcomer can confirm" {
  with_unread_briefing(() => {
    run("bob", ["ack 8", "accept 5", "accept 6"])
    run("cy", ["retract 4 wrong host"])
    retraction = "#4 RETRACTED finding, by cy (wrong host): Disk is full\n1 of 1 unread"
    expect prompt(receive("bob")).contains(retraction)

    reply = send("bob", "confirm commander")
    expect reply.starts_with("error unread") and prompt(reply).contains(retraction)
    run("bob", ["ack 11", "confirm commander"])
  })
}

test "a read-back that's cut off moves nothing, and goes on from where it was" {
  with_unread_briefing(() => {
    before = holdings("cy")
    run("bob", ["ack 8", "accept 5"])
    lose_power()

    expect reconnect("bob").contains("your read-back of commander is waiting")
    reply = send("bob", "join db")
    expect reply.contains("\n  handover of commander: ann to bob, 1 undecided\n")
    expect prompt(reply).contains("accept 6") and holdings("bob") == before
    run("bob", ["accept 6", "confirm commander"])
  })
}

test "a confirm whose line is cut off isn't carried out" {
  with_unread_briefing(() => {
    before = holdings("cy")
    run("bob", ["ack 8", "accept 5", "accept 6"])
    _ = scenarios.write_bytes("bob", "confirm commander", 1s)
    _ = reconnect("bob")
    expect prompt(send("bob", "join db")).ends_with("confirm commander, or cancel commander")
    expect holdings("cy") == before
  })
}

test "the prompt is repeated when it's asked for, but not for every look or piece of news" {
  with_unread_briefing(() => {
    first = prompt(receive("bob"))
    expect prompt(send("bob", "brief")) == first
    expect prompt(send("bob", "status")) == ""
    run("cy", ["take comms"])
    expect prompt(receive("bob")) == ""
  })
}

test "the prompt is repeated after a refused change, but not after a mistyped line" {
  with_unread_briefing(() => {
    first = prompt(receive("bob"))
    mistyped = send("bob", "done 5 6")
    expect mistyped.starts_with("error bad_arguments: ") and prompt(mistyped) == ""

    refused = send("bob", "done 5")
    expect refused.starts_with("error in_read_back: ") and prompt(refused) == first
  })
}

test "a newcomer has no prompt on another incident, and gets it again on coming back" {
  with_incident(() => {
    run("ann", ["action cy Fail over", "handover commander bob"])
    _ = receive("bob")
    last_step = """
      > read-back of commander from ann
      > #4 open action, staying with cy: Fail over
      > nothing else is open: confirm commander, or cancel commander
      """
    expect send("bob", "ack 5") == "ok your read-back goes on\n{last_step}"
    expect send("bob", "open dns Lookups fail") == "ok #1 bob opened dns as commander: Lookups fail"
    expect send("bob", "join db").ends_with("\nok joined db\n{last_step}")

    run("cy", ["join dns", "action bob Check the resolver", "drop 3 not needed"])
    expect heard("bob") == [
      "* dns #3 TIME cy recorded an action for bob: Check the resolver",
      "* dns #4 TIME cy dropped action #3 (not needed): Check the resolver",
    ]
  })
}

test "a handover that's replaced by another starts a new read-back" {
  with_unread_briefing(() => {
    run("cy", ["take comms"])
    _ = receive("bob")
    _ = send("cy", "cancel commander\nhandover comms bob")
    expect prompt(receive("bob")).starts_with("read-back of comms from cy")
  })
}

test "when a newcomer acknowledges on one console, their other one moves on too" {
  with_unread_briefing(() => {
    join_db("bob-phone")
    next = prompt(send("bob", "ack 8"))
    expect next.ends_with("accept 5, or reassign 5 OWNER")
    expect prompt(receive("bob-phone")).ends_with("accept 5, or reassign 5 OWNER")
  })
}

test "when a newcomer changes a decision, no console still offers to confirm the old one" {
  with_unread_briefing(() => {
    run("bob", ["ack 8", "accept 5", "accept 6"])
    join_db("bob-phone")
    run("bob", ["reassign 5 cy"])
    expect prompt(receive("bob-phone")).contains("#5 open action, going to cy")
  })
}

test "the last step isn't repeated for news or a decision that leaves it the same" {
  with_unread_briefing(() => {
    run("bob", ["ack 8", "accept 5", "accept 6"])
    join_db("bob-phone")
    run("cy", ["take comms", "brief", "ack 11"])
    run("bob", ["accept 5"])
    expect prompt(receive("bob-phone")) == ""
  })
}
