// What a console is told without asking.
import tasks
import server/scenarios
import ./console { receive, run, send, with_incident }

with scenarios

// Returns the number of each entry that's announced or confirmed in this output.
fn entry_numbers(output: Str) -> List<Int> {
  output.lines().filter_map(line => (try line.words().get(1)).trim_prefix("#").to_int())
}

test "a console hears of others' changes to its incident, until it leaves or moves on" {
  with_incident(() => {
    expect send("bob", "take ops") == "ok #4 bob took role ops"
    notice = receive("ann")
    expect notice.starts_with("* #4 ") and notice.ends_with("Z bob took role ops")
    expect receive("bob") == ""

    run("ann", ["open dns Lookups fail"])
    run("cy", ["leave"])
    run("bob", ["release ops"])
    expect receive("ann") == "" and receive("cy") == ""
  })
}

test "when several act at once, each console gets every entry once and in order" {
  with_incident(() => {
    names: List<Text> = ["ann", "bob", "cy"]
    outputs = simulate(only: [], () => tasks.map(names, name => send(name, "take {name}-role")))
    for at, name in names {
      expect entry_numbers("{outputs[at]}\n{receive(name)}") == [4, 5, 6]
    }
  })
}

test "a notice doesn't disturb a line that's half typed" {
  with_incident(() => {
    _ = scenarios.write_bytes("ann", "take co", 1s)
    run("bob", ["take ops"])
    expect entry_numbers(receive("ann")) == [4]
    expect send("ann", "mms") == "ok #5 ann took role comms"
  })
}

test "somebody who is called away in the middle of a line still hears of a retraction" {
  with_incident(() => {
    run("bob", ["finding Disk is full"])
    _ = scenarios.write_bytes("ann", "take co", 1s)
    scenarios.wait(6m)
    run("bob", ["retract 4 wrong host"])
    expect receive("ann").contains("RETRACTED finding #4")
  })
}
