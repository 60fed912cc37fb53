// The names and the free text that responders type. Each is checked once, where it's read.

pub const max_name_size = 32
pub const max_text_size = 1_000

// A responder, a role or an incident.
pub type Name = Text where is_name(it)

// What help calls a TITLE, TEXT, NOTE or REASON. It has no control characters, so it can't pass for
// a line from the server or take over a reader's terminal.
pub type FreeText = Text where is_free_text(it)

fn is_name(text: Str) -> Bool {
  1 <= text.size <= max_name_size
    and text.bytes.all(c => c is 'a'..='z' | '0'..='9' | '-' | '_' | '.')
}

fn is_free_text(text: Str) -> Bool {
  1 <= text.size <= max_text_size and not text.chars.any(c => c.is_unsafe_to_print())
}
