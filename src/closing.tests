// Closing an incident.
import tasks
import server/scenarios
import ./console { ask, outcome, reconnect, run, with_incident }

with scenarios

test "an incident can't close until each temporary fix is removed or adopted" {
  with_incident(() => {
    run("bob", ["fix Cache is off", "fix Pool is doubled", "remove 4"])
    expect ask("ann", "close") == """
        #5 temporary fix, owner bob: Pool is doubled
      error fixes_remain: remove or adopt each temporary fix first
      """

    run("cy", ["assign 5 cy"])
    expect outcome("ann", "close") == "fixes_remain"
    run("cy", ["adopt 5 see OPS-12"])
    expect outcome("cy", "close") == "not_commander"
    expect ask("ann", "close") == "ok #9 ann closed db"
    expect ask("ann", "incidents").starts_with("  db (closed, commander ann)")
  })
}

test "a closed incident takes nothing new, and its open actions keep their owners" {
  with_incident(() => {
    run("ann", ["action bob Write the review"])
    expect ask("ann", "close") == """
        #4 open action, owner bob: Write the review
      ok #5 ann closed db
      """
    for line in ["close", "fix Cache is off", "action ann More"] {
      expect outcome("ann", line) == "closed"
    }

    expect ask("bob", "leave").starts_with("  #4 open action, owner bob: Write the review\nerror")
    run("bob", ["assign 4 cy", "leave"])
    run("cy", ["done 4"])
  })
}

test "a fix that's recorded just as the incident closes either stops it or is refused" {
  with_incident(() => {
    outcomes = simulate(only: [], () => {
      tasks.all(() => outcome("ann", "close"), () => outcome("bob", "fix Cache is off"))
    })

    expect outcomes is ("ok", "closed") | ("fixes_remain", "ok")
  })
}

test "signing in passes over a closed incident that needs nothing, and lists those after it" {
  with_incident(() => {
    run("ann", ["open cdn Slow", "close", "open dns Down", "close", "open web Down"])
    run("ann", ["open mail Late", "action ann Write the review", "close"])
    expect reconnect("ann") == """
        db (open, commander ann): Orders database is down
        mail (closed, commander ann, you own 1 item): Late
        web (open, commander ann): Down
      ok signed in as ann
      """
    expect ask("ann", "incidents").ends_with("web (open, commander ann): Down\nok 5 incidents")
  })
}
