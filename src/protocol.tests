// What help lists, and what counts as a note or a reason.
import server/scenarios
import ./console { ask, outcome, run, sign_in, with_incident, with_work }

with scenarios

test "help lists every command with its arguments" {
  with_incident(() => {
    lines = ask("ann", "help").lines().map(line => "{line}")
    usages = lines.filter_map(line => "{(try line.strip_prefix("  ")).cut_text("  ").0}")
    expect usages == [
      "incidents",
      "open INCIDENT TITLE",
      "join INCIDENT",
      "leave",
      "status",
      "brief",
      "ack N",
      "log [AFTER]",
      "take ROLE",
      "release ROLE",
      "finding TEXT",
      "retract N REASON",
      "findings",
      "action OWNER TEXT",
      "fix TEXT",
      "assign N OWNER",
      "link N FINDING",
      "unlink N FINDING REASON",
      "done N [NOTE]",
      "drop N REASON",
      "remove N [NOTE]",
      "adopt N NOTE",
      "reopen N REASON",
      "handover ROLE NEWCOMER",
      "takeover ROLE",
      "accept N",
      "reassign N OWNER",
      "confirm ROLE",
      "cancel ROLE",
      "close",
      "help, quit",
    ]
  })
}

// ## Notes and reasons

// One key that somebody may press. Most are those that a list of items is made of.
table Key    | typed: Str | is_wordy: Bool {
  zero       | "0"        | false
  six        | "6"        | false
  nine       | "9"        | false
  hash       | "#"        | false
  comma      | ","        | false
  space      | " "        | false
  letter     | "a"        | true
  dash       | "-"        | true
  dot        | "."        | true
  slash      | "/"        | true
  colon      | ":"        | true
  other_five | "٥"        | true
}

// Returns each command that ends with one of these words in help, with 6 for its other arguments.
fn commands_ending_with(placeholders: [Str]) -> List<Text> {
  help.lines().filter_map(line => {
    usage = line.cut_text("  ").0.words().list()
    if not placeholders.has(usage[usage.size - 1]) { return none }
    "{usage[0]}{" 6".repeat(usage.size - 2)}"
  })
}

fn commands_with_reasons() -> List<Text> { commands_ending_with(["NOTE", "[NOTE]", "REASON"]) }

fn commands_with_text() -> List<Text> { commands_ending_with(["TEXT", "TITLE"]) }

expect commands_with_reasons().size == 7 and commands_with_text().size == 4

fn is_accepted(line: Str) -> Bool {
  _ = parse(line) catch _ { return false }
  true
}

test "a note or reason is accepted exactly when it's more than numbers" (keys: List<Key>) {
  for size in 1..=min(keys.size, 20) {
    pressed = keys[..size]
    text = pressed.map(key => key.typed).join("")
    if text.is_blank() { continue }

    for command in commands_with_reasons() {
      line = "{command} {text}"
      expect (line, is_accepted(line)) == (line, pressed.any(key => key.is_wordy))
    }

    for command in commands_with_text() { expect is_accepted("{command} {text}") }
  }
}

test "numbers alone are refused as that, even if they're too long for a note" {
  expect parse("done 6 {"10, ".repeat(300)}") fails :only_numbers
}

test "a list with a word in it is a note" {
  expect parse("done 6 and 10") == :change(:finish_action(6, "and 10"))
}

test "a second number isn't taken for a note, even by work in doubt that needs one" {
  with_work(() => {
    run("ann", ["action bob Resize the disk", "action cy Fail over to db-2", "done 9"])
    run("ann", ["link 6 4", "retract 4 that was a staging host"])
    for line in [
      "done 6 8",
      "done 6 #8, #9",
      "drop 6 8",
      "remove 7 8",
      "adopt 7 8",
      "retract 5 4",
      "unlink 6 4 5",
      "reopen 9 6",
      "done 99 6",
    ] {
      expect ask("bob", line)
        == "error bad_arguments: that command takes one item at a time, "
          + "and a note or reason needs words"
    }

    expect ask("bob", "done 6 8 files deleted")
      == "ok #13 bob finished action #6 (8 files deleted): Delete old WAL files"
    expect ask("bob", "finding 503") == "ok #14 bob recorded a finding: 503"
  })
}

test "numbers alone are refused before anything else is looked at" {
  with_incident(() => {
    sign_in("dee")
    expect outcome("dee", "done 7 8") == "bad_arguments"
    expect outcome("dee", "done 7") == "not_joined"
  })
}
