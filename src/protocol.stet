// Parses a line into a request.
import ./rejection { Rejection }
import ./words { Name, Note }

pub type Request = help | quit | incidents | open(incident: Name, title: Note)

pub const help = """
  incidents                 list the incidents
  open INCIDENT TITLE       open one, with you as its commander
  help, quit
  """

// Returns the token in a `login TOKEN` line.
pub fn parse_login(line: [u8]) -> Text? {
  var arguments = Arguments { rest: (try line.utf8()).trim() }
  if arguments.word().lower_ascii() == "login" { arguments.rest } else { none }
}

pub fn parse(line: [u8]) -> Request {
  var arguments = Arguments { rest: (line.utf8() else fail Rejection.bad_text).trim() }
  request: Request = match arguments.word().lower_ascii() {
    "help" => :help
    "quit" => :quit
    "incidents" => :incidents
    "open" => :open(arguments.name(), arguments.note())
    else => fail Rejection.unknown_command
  }

  if not arguments.rest.is_empty() { fail Rejection.bad_arguments }
  request
}

// The part of a line that hasn't been read yet.
type Arguments { rest: Text }

// Returns an empty text at the end of the line.
fn Arguments.word(edit self) -> Text {
  line = replace(edit @rest, "")
  (word, rest) = line.cut(' ')
  @rest = (rest else "").trim_start()
  word
}

fn Arguments.name(edit self) -> Name {
  if @rest.is_empty() { fail Rejection.bad_arguments }
  Name.of(@word().lower_ascii()) else fail Rejection.bad_name
}

// Takes the rest of the line.
fn Arguments.note(edit self) -> Note {
  if @rest.is_empty() { fail Rejection.bad_arguments }
  Note.of(replace(edit @rest, "")) else fail Rejection.bad_text
}
