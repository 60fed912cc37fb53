// The names and the free text that responders type. Each is checked once, where it's read.

pub const max_name_size = 32
pub const max_note_size = 1_000

// A responder, a role or an incident.
pub type Name = Text where is_name(it)

// A title, a finding or other free text. It has no control characters, so it can't pass for a line
// from the server or take over a reader's terminal.
pub type Note = Text where is_note(it)

fn is_name(text: Str) -> Bool {
  1 <= text.size <= max_name_size
    and text.bytes.all(c => c is 'a'..='z' | '0'..='9' | '-' | '_' | '.')
}

fn is_note(text: Str) -> Bool {
  1 <= text.size <= max_note_size and not text.chars.any(c => c.is_unsafe_to_print())
}
