// News of a console's own incident, which it's told without asking.
import tasks
import server/scenarios
import ./console { heard, prompt, receive, record, run, send, with_incident, with_work }

with scenarios

// Returns the number of each entry that's announced or confirmed in this output.
fn entry_numbers(output: Str) -> List<Int> {
  output.lines().filter_map(line => (try line.words().get(1)).trim_prefix("#").to_int())
}

test "a console hears of others' changes to its incident, until it leaves or moves on" {
  with_incident(() => {
    expect send("bob", "take ops") == "ok #4 bob took role ops"
    news = receive("ann")
    expect news.starts_with("* #4 ") and news.ends_with("Z bob took role ops")
    expect receive("bob") == ""

    run("ann", ["open dns Lookups fail"])
    run("cy", ["leave"])
    run("bob", ["release ops"])
    expect receive("ann") == "" and receive("cy") == ""
  })
}

test "when several act at once, each console gets every entry once and in order" {
  with_incident(() => {
    names: List<Text> = ["ann", "bob", "cy"]
    outputs = simulate(only: [], () => tasks.map(names, name => send(name, "take {name}-role")))
    for at, name in names {
      expect entry_numbers("{outputs[at]}\n{receive(name)}") == [4, 5, 6]
    }
  })
}

test "news doesn't disturb a line that's half typed" {
  with_incident(() => {
    _ = scenarios.write_bytes("ann", "take co", 1s)
    run("bob", ["take ops"])
    expect entry_numbers(receive("ann")) == [4]
    expect send("ann", "mms") == "ok #5 ann took role comms"
  })
}

test "somebody who is called away in the middle of a line still hears of a retraction" {
  with_incident(() => {
    run("bob", ["finding Disk is full"])
    _ = scenarios.write_bytes("ann", "take co", 1s)
    scenarios.wait(6m)
    run("bob", ["retract 4 wrong host"])
    expect receive("ann").contains("RETRACTED finding #4")
  })
}

test "a long paste holds back no news or prompt, and no part of it is run" {
  with_work(() => {
    _ = receive("bob")
    _ = scenarios.write_bytes("bob", "finding {"x".repeat(5_000)}", 1s)
    run("ann", ["retract 5 an old graph", "handover commander bob"])
    lines = heard("bob")
    expect lines.first_items(3) == [
      "* #8 TIME ann RETRACTED finding #5 (an old graph): Replica lags",
      "* #9 TIME ann began to hand over commander to bob",
      "> read-back of commander from ann",
    ]
    expect lines[lines.size - 1].ends_with("once you've read this: ack 9")

    expect send("bob", "cancel commander") == "error too_long: a line is at most 4,096 bytes"
    expect heard("bob") == []
    expect record("bob").size == 9
  })
}

// How much of a line arrives at once. Sums of these fall on each side of the limit, and of its
// multiples.
table Burst  | bytes: Size {
  key        | 1
  word       | 8
  nearly_all | 4_087
  limit      | 4_096
  paste      | 5_000
  file       | 70_000
}

type Bursts = List<Burst> where it.size <= 4

// Sends a burst of a line, and checks that news and a prompt arrive with no more typing.
fn hears_while_typing(burst: Str) {
  expect scenarios.write_bytes("bob", burst, 1s).body == ""
  run("ann", ["handover commander bob"])
  output = receive("bob")
  expect entry_numbers(output).size == 1 and prompt(output).ends_with("or cancel commander")

  run("ann", ["cancel commander"])
  expect entry_numbers(receive("bob")).size == 1
}

// Spaces fill the line, so whatever part of it is left would run as the command that ends it.
test "nothing that's half typed holds back news, and a line runs whole or not at all" (
  bursts: Bursts,
  has_command: Bool,
  has_return: Bool,
) {
  set_time_limit(120s)
  with_incident(() => {
    for burst in bursts { hears_while_typing(" ".repeat(burst.bytes)) }

    command = if has_command { "take ops" } else { "" }
    hears_while_typing("{command}{if has_return { "\r" } else { "" }}")

    replies = scenarios.write_bytes("bob", "\nrelease ops\n", 1s).body + receive("bob")
    codes = replies.lines().map(line => "{line.cut(':').0.cut_text(" #").0}")
    expected: List<Text> = if bursts.sum(burst => burst.bytes) + command.size > 4_096 {
      ["error too_long", "error not_holder"]
    } else if has_command {
      ["ok", "ok"]
    } else {
      ["error not_holder"]
    }

    expect codes == expected
  })
}
