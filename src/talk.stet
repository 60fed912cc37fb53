// Handles one connection: it signs the client in, and then passes lines to and from its session.
import net
import server/auth_throttle
import server/config
import server/listener
import server/saved_state
import ./protocol
import ./session { Session }
import ./words { Name }

const max_line_size = 4_096

pub const options: listener.Options = listener.Options {
  files_per_connection: 0,
  memory_per_connection: 512 << 10,  // The longest listing's ids, and a chunk of its text.
  shutdown_timeout: 4s,
}

pub fn handle_connection(edit connection: listener.Connection, tokens: config.Tokens) {
  // A session begins only after a valid token, and in the name of that token's owner.
  claim before Session.new(name) {
    any auth_throttle.verify_token_text(_, _, _) returned outcome {
      outcome is :valid(owner) and owner == name
    }
  }

  connection.send("* incident console; sign in with: login TOKEN\n")
  var session = Session(sign_in(edit connection, tokens) else return)

  // A responder may only watch for hours, even in mid-line. TCP keepalive drops a dead connection.
  connection.idle_timeout = forever
  var reader = LineReader {}
  loop {
    session.announce()
    while session.next_output() is some(chunk) { connection.send(chunk) }
    if session.has_quit { return }

    news = session.watch() catch _ { fail listener.EndReason.aborted }
    match reader.next(edit connection, news) {
      :command(line) => session.respond(line)
      :too_long =>
        connection.send("error too_long: a line is at most {max_line_size.with_commas()} bytes\n")
      :blank_line | :news => {}
    }
  }
}

// What ended a console's wait.
type Input = command(List<u8>) | blank_line | too_long | news

// A line that's too long is thrown away as it arrives, so that news can interrupt it too.
type LineReader { is_discarding: Bool = false }

// Waits until a line ends, or until there's news.
fn LineReader.next(
  edit self,
  edit connection: listener.Connection,
  news: saved_state.Watch,
) -> Input {
  loop {
    connection.mark_idle()  // A shutdown doesn't wait for a connection that is between requests.
    received = connection.read_line_or(
      max_line_size,
      news.key,
      () => news.is_due(),
    ) catch :too_long {
      connection.skip(max_line_size)
      @is_discarding = true
      if news.is_due() { return :news }
      continue
    }

    line = received else return :news
    if replace(edit @is_discarding, false) { return :too_long }
    return if line.trim().is_empty() { :blank_line } else { :command(line) }
  }
}

// A client gets one try, since anything but a good token may be another protocol or a guess.
fn sign_in(edit connection: listener.Connection, tokens: config.Tokens) -> Name? {
  // So a client that hasn't signed in can't be told anything about an incident.
  claim never uses saved_state.Store

  connection.mark_idle()
  token = protocol.parse_login(connection.read_line(max_line_size)) else {
    connection.send("error not_signed_in: begin with login TOKEN\n")
    return none
  }

  match auth_throttle.verify_token_text(connection.socket, token, tokens) {
    :valid(name) => return Name.of(name) else panic("main has checked the names")
    :invalid => connection.send("error bad_token: that token isn't known\n")
    :try_later => connection.send("error try_later: too many wrong tokens\n")
  }

  none
}

pub fn send_goodbye(socket: net.Conn, reason: listener.EndReason) {
  match reason {
    :full => _ = Net.write(socket, "* the server is full; try again\n")
    :draining => _ = Net.write(socket, "* the server is shutting down\n")
    :idle | :too_long | :stopped(_) | :closed | :aborted => {}
  }
}
