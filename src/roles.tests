// Joining and leaving an incident, its roles and its record.
import tasks
import server/scenarios
import ./console { ask, outcome, record, run, sign_in, with_incident, with_server }

with scenarios

test "a role has one holder, who can't leave with it" {
  with_incident(() => {
    expect ask("bob", "take comms") == "ok #4 bob took role comms"
    expect outcome("cy", "take comms") == "role_held"
    expect outcome("cy", "release comms") == "not_holder"
    expect outcome("bob", "leave") == "holds_role"
    expect outcome("ann", "release commander") == "needs_commander"
    expect ask("cy", "status") == """
        db (open): Orders database is down
        responders: ann, bob, cy
        role commander: ann
        role comms: bob
      ok status as of #4
      """

    run("bob", ["release comms", "leave"])
    expect outcome("bob", "take comms") == "not_joined"
    expect record("ann") == [
      "ann opened db as commander: Orders database is down",
      "bob joined",
      "cy joined",
      "bob took role comms",
      "bob released role comms",
      "bob left",
    ]
  })
}

test "commands need an incident, and joining it twice is recorded once" {
  with_server(() => {
    sign_in("ann")
    for line in ["status", "log", "take ops", "leave"] {
      expect outcome("ann", line) == "not_joined"
    }

    expect outcome("ann", "join db") == "no_incident"
    run("ann", ["open db Down", "open dns Down too", "take ops", "join db"])
    expect record("ann") == ["ann opened db as commander: Down"]
  })
}

test "the record comes in pages, and an incident has room for 100 roles" {
  with_incident(() => {
    for role in 1..100 { run("bob", ["take role-{role}"]) }
    expect outcome("bob", "take another") == "too_many_roles"

    expect ask("bob", "log").ends_with("bob took role role-97\nok there's more: log 100")
    expect ask("bob", "log 100").lines().size == 3
    expect ask("bob", "log #102") == "ok end of the record"
    expect ask("bob", "log {1 << 56}") == "ok end of the record"
    expect outcome("bob", "log {Int.max_value()}") == "bad_arguments"
  })
}

test "when several take a role at once, one gets it" {
  with_incident(() => {
    names: List<Text> = ["ann", "bob", "cy"]
    outcomes = simulate(only: [], () => tasks.map(names, name => outcome(name, "take ops")))
    expect outcomes.sorted() == ["ok", "role_held", "role_held"]
  })
}

test "whoever opens an incident that exists is told so, even if they aren't on it" {
  with_incident(() => {
    sign_in("dee")
    run("ann", ["handover commander bob"])
    for name in ["dee", "bob", "cy"] {
      expect (name, outcome(name, "open db Orders are failing")) == (name, "incident_exists")
    }
  })
}
