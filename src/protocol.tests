// What counts as a note or a reason, for drawn text and for every command that help lists.

// One key that somebody may press. Most are those that a list of items is made of.
table Key    | typed: Str | is_wordy: Bool {
  zero       | "0"        | false
  six        | "6"        | false
  nine       | "9"        | false
  hash       | "#"        | false
  comma      | ","        | false
  space      | " "        | false
  letter     | "a"        | true
  dash       | "-"        | true
  dot        | "."        | true
  slash      | "/"        | true
  colon      | ":"        | true
  other_five | "٥"        | true
}

// Returns each command that ends with one of these words in help, with 6 for its other arguments.
fn commands_ending_with(placeholders: [Str]) -> List<Text> {
  help.lines().filter_map(line => {
    usage = line.cut_text("  ").0.words().list()
    if not placeholders.has(usage[usage.size - 1]) { return none }
    "{usage[0]}{" 6".repeat(usage.size - 2)}"
  })
}

fn commands_with_reasons() -> List<Text> { commands_ending_with(["NOTE", "[NOTE]", "REASON"]) }

fn commands_with_text() -> List<Text> { commands_ending_with(["TEXT", "TITLE"]) }

expect commands_with_reasons().size == 7 and commands_with_text().size == 4

fn is_accepted(line: Str) -> Bool {
  _ = parse(line) catch _ { return false }
  true
}

test "a note or reason is accepted exactly when it's more than numbers" (keys: List<Key>) {
  for size in 1..=min(keys.size, 20) {
    pressed = keys[..size]
    text = pressed.map(key => key.typed).join("")
    if text.is_blank() { continue }

    for command in commands_with_reasons() {
      line = "{command} {text}"
      expect (line, is_accepted(line)) == (line, pressed.any(key => key.is_wordy))
    }

    for command in commands_with_text() { expect is_accepted("{command} {text}") }
  }
}

test "numbers alone are refused as that, even if they're too long for a note" {
  expect parse("done 6 {"10, ".repeat(300)}") fails :only_numbers
}

test "a list with a word in it is a note" {
  expect parse("done 6 and 10") == :change(:finish_action(6, "and 10"))
}
