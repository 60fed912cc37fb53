// What a responder is shown, and when it counts as read.
import tasks
import server/scenarios
import ./console { ask, outcome, reconnect, run, with_incident }

with scenarios

test "a briefing has what others have changed, as it stands now, until it's acknowledged" {
  with_incident(() => {
    run("ann", ["finding Disk is full", "action ann Fail over", "done 5"])
    run("bob", ["finding Began at 02:10"])
    for _ in 0..2 {
      expect ask("bob", "brief") == """
          #4 finding, by ann: Disk is full
          #5 done action, by ann: Fail over
        ok 2 of 2 unread; once you've read this: ack 7
        """
    }

    expect ask("bob", "ack 7") == "ok nothing unread"
    expect ask("bob", "ack 1") == "ok nothing unread"
    expect ask("cy", "brief").contains("ok 3 of 3 unread")
  })
}

test "a finding that's retracted after it was read is shown again, until that's acknowledged" {
  with_incident(() => {
    run("ann", ["finding Disk is full"])
    run("bob", ["brief", "ack 4", "leave"])
    run("ann", ["retract 4 wrong host", "close"])

    retraction = "  #4 RETRACTED finding, by ann (wrong host): Disk is full\n"
    for _ in 0..2 {
      expect reconnect("bob").starts_with("  db (closed, commander ann, 1 unread retraction)")
      expect ask("bob", "join db").ends_with("{retraction}ok joined db, 1 unread: brief")
      expect ask("bob", "brief").starts_with(retraction)
    }

    run("bob", ["ack 8"])
    expect reconnect("bob") == "ok signed in as bob"
  })
}

test "a retraction that races with an acknowledgment stays unread" {
  with_incident(() => {
    run("ann", ["finding Disk is full"])
    run("bob", ["brief"])
    _ = simulate(only: [], () => {
      tasks.all(() => run("bob", ["ack 4"]), () => run("ann", ["retract 4 wrong host"]))
    })

    expect ask("bob", "brief").starts_with("  #4 RETRACTED")
  })
}

test "only what this console has shown of this incident can be acknowledged" {
  with_incident(() => {
    run("ann", ["finding Disk is full"])
    expect outcome("bob", "ack 4") == "not_shown"

    run("bob", ["brief"])
    run("ann", ["retract 4 wrong host"])
    expect outcome("bob", "ack 5") == "not_shown"

    run("bob", ["open dns Lookups fail"])
    expect outcome("bob", "ack 1") == "not_shown"
  })
}

test "a long briefing comes in pages, and an item that changes meanwhile comes again" {
  with_incident(() => {
    for number in 4..34 { run("ann", ["finding Number {number}"]) }
    expect ask("bob", "brief")
      .ends_with("Number 28\nok 25 of 30 unread; once you've read this: ack 28")
    expect outcome("bob", "ack 33") == "not_shown"

    run("ann", ["retract 10 miscounted"])
    page = ask("bob", "ack 28")
    expect page.starts_with(
      "  #10 RETRACTED finding, by ann (miscounted): Number 10\n  #29 finding"
    )
    expect page.ends_with("ok 6 of 6 unread; once you've read this: ack 34")
  })
}

test "a page runs long to keep a handover's items together, and the next change waits" {
  var incident = Incident("Down", "ann")
  _ = incident.apply("bob", :join)
  for _ in 0..30 { _ = incident.apply("ann", :add_action("ann", "x")) }
  _ = incident.apply("ann", :offer("commander", "bob"))
  incident.acknowledge("bob", incident.latest)
  for id in incident.items.keys() { _ = incident.apply("bob", :decide(id, "bob")) }
  _ = incident.apply("bob", :confirm("commander"))
  confirmed = incident.latest
  _ = incident.apply("bob", :add_finding("x"))

  page = next_page(incident, "ann")
  expect (page.items.size, page.through, page.unread) == (30, confirmed, 31)
}

test "a page runs long to keep a retraction's items together, and the next change waits" {
  var incident = Incident("Down", "ann")
  _ = incident.apply("ann", :add_finding("x"))
  for _ in 0..30 {
    _ = incident.apply("ann", :add_fix("x"))
    _ = incident.apply("ann", :link(incident.latest, 2))
  }

  _ = incident.apply("ann", :retract(2, "x"))
  retracted = incident.latest
  _ = incident.apply("ann", :add_finding("x"))

  for (reader, shown, unread) in [("ann", 30, 30), ("bob", 31, 32)] {
    page = next_page(incident, reader)
    expect (page.items.size, page.through, page.unread) == (shown, retracted, unread)
  }
}
