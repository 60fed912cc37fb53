// Actions and temporary fixes.
import tasks
import server/scenarios
import ./console { ask, outcome, record, run, with_incident }

with scenarios

test "an action has one owner until it's done" {
  with_incident(() => {
    expect ask("ann", "action bob Fail over") == "ok #4 ann recorded an action for bob: Fail over"
    expect outcome("bob", "leave") == "owns_items"
    expect outcome("ann", "assign 4 bob") == "already_owner"
    expect ask("bob", "assign #4 cy") == "ok #5 bob assigned #4 to cy: Fail over"
    expect ask("ann", "status").contains("\n  #4 open action, owner cy: Fail over\n")

    expect ask("cy", "done 4 now on db-2") == "ok #6 cy finished action #4 (now on db-2): Fail over"
    expect outcome("cy", "done 4") == "not_an_action"
    expect outcome("cy", "assign 4 bob") == "not_open"
    expect not ask("ann", "status").contains("Fail over")
  })
}

test "an action that won't be carried out can be dropped with a reason, even after closing" {
  with_incident(() => {
    run("ann", ["action bob Fail over", "finding Disk is full", "fix Cache is off"])
    for id in [1, 5, 6, 99] { expect outcome("cy", "drop {id} no") == "not_an_action" }
    expect outcome("cy", "drop 4") == "bad_arguments"

    run("ann", ["remove 6", "close"])
    expect ask("cy", "drop 4 not needed") == "ok #9 cy dropped action #4 (not needed): Fail over"
    expect ask("bob", "brief").starts_with("  #4 dropped action, by cy (not needed): Fail over\n")
    expect not ask("ann", "status").contains("Fail over")
    for line in ["drop 4 again", "done 4"] { expect outcome("cy", line) == "not_an_action" }
    run("bob", ["leave"])
  })
}

test "nothing can be given to somebody who isn't on the incident" {
  with_incident(() => {
    run("cy", ["leave"])
    run("ann", ["action ann Fail over"])
    for line in ["action cy Call them", "action nobody Call them", "assign 5 cy"] {
      expect outcome("ann", line) == "not_a_responder"
    }
  })
}

test "a fix ends only by being removed or adopted" {
  with_incident(() => {
    run("bob", ["fix Cache is off", "fix Pool is doubled", "action bob Fail over"])
    expect ask("ann", "status").contains("\n  #4 temporary fix, owner bob: Cache is off\n")
    expect outcome("bob", "done 4") == "not_an_action"
    expect outcome("bob", "remove 6") == "not_a_fix"
    expect outcome("cy", "adopt 5") == "bad_arguments"

    run("bob", ["remove 4"])
    run("cy", ["adopt 5 see OPS-12"])
    expect outcome("cy", "adopt 4 too late") == "not_a_fix"
    expect record("ann")[6..]
      == ["bob removed fix #4: Cache is off", "cy adopted fix #5 (see OPS-12): Pool is doubled"]
  })
}

test "somebody who leaves just as they're given an action doesn't take it with them" {
  with_incident(() => {
    outcomes = simulate(only: [], () => {
      tasks.all(() => outcome("ann", "action bob Fail over"), () => outcome("bob", "leave"))
    })

    expect outcomes is ("ok", "owns_items") | ("not_a_responder", "ok")
  })
}
