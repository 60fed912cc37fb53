// One signed-in responder's console. It carries out each request, and writes what they should see.
// A change is confirmed only once it's on disk, and a view shows only what's on disk.
import error
import server/rules
import ./protocol { Request }
import ./rejection { Rejection }
import ./state { database }
import ./views
import ./words { Name }

pub type Session {
  name: Name,
  output: Text = "",  // What has yet to be sent.
  pub readonly has_quit: Bool = false,
}

pub fn Session.new(name: Name) -> Session {
  var session = Session { name }
  session.show(views.incidents(database.state()))
  session.output.add("ok signed in as {name}\n")
  session
}

pub fn Session.take_output(edit self) -> Text { replace(edit @output, "") }

// A reply is any number of indented lines, and then one that begins with "ok" or "error".
pub fn Session.respond(edit self, line: [u8]) {
  last_line: Text = "ok {@run(protocol.parse(line))}" catch e {
    match e {
      Rejection(reason) => "error {reason.name}: {reason.message}"
      error.Error(failure) => describe_failed_save(failure)
    }
  }

  @output.add("{last_line}\n")
}

fn describe_failed_save(failure: error.Error) -> Text {
  Log.line("can't save a change: {failure}")
  if failure.had_no_effect() { return "error not_saved: nothing changed; try again" }
  "error maybe_saved: that may have been saved; check before you repeat it"
}

fn Session.show(edit self, lines: [Text]) {
  for line in lines { @output.add("  {line}\n") }
}

// Returns what follows "ok".
fn Session.run(edit self, request: Request) -> Text {
  match request {
    :help => {
      @show(protocol.help.lines().map(line => "{line}"))
      "help"
    }
    :quit => {
      @has_quit = true
      "bye"
    }
    :incidents => {
      lines = views.incidents(database.state())
      @show(lines)
      lines.size.with_noun("incident", "incidents")
    }
    :open(incident, title) => {
      database.change(rules.no_caller(), (state, _) => state.open(incident, title, @name))
      "opened {incident}"
    }
  }
}
