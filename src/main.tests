// Signing in, the shape of the protocol, and starting and stopping.
import server/scenarios { checkpoint, send_sigterm, wait, write_bytes }
import ./console {
  lose_power, outcome, receive, rejoin, run, send, sign_in, token, with_incident, with_server,
}

with scenarios

const greeting = "* incident console; sign in with: login TOKEN\n"

test "a responder signs in, opens an incident and finds it after a power failure" {
  with_server(() => {
    expect send("ann", "login {token("ann")}").ends_with("ok signed in as ann")
    run("ann", ["open db Orders database is down"])
    expect outcome("ann", "open db Again") == "incident_exists"

    lose_power()
    sign_in("bob")
    expect send("bob", "incidents")
      == "  db (open, commander ann): Orders database is down\nok 1 incident"
  })
}

test "anything but a good token closes the connection, and the lines after it aren't run" {
  with_server(() => {
    for (line, code) in [
      ("login wrong", "bad_token"),
      ("login", "bad_token"),
      ("incidents", "not_signed_in"),
    ] {
      reply = write_bytes(line, "{line}\nlogin {token("ann")}\nopen db Down\n", 1s)
      expect reply.contains("error {code}:") and reply.is_closed()
    }

    sign_in("ann")
    expect send("ann", "incidents") == "ok 0 incidents"
  })
}

test "somebody without a token learns nothing about the incidents, the responders or their tokens" {
  with_server(() => {
    for round in 0..2 {
      for line in [
        "login {token("eve")}",
        "login {token("ann")}x",
        "login token-of-ann-012345678",
      ] {
        expect write_bytes("{line} {round}", "{line}\n", 1s).bytes().utf8_lossy()
          == "{greeting}error bad_token: that token isn't known\n"
      }

      for line in ["join db", "join dns", "incidents"] {
        expect write_bytes("{line} {round}", "{line}\n", 1s).bytes().utf8_lossy()
          == "{greeting}error not_signed_in: begin with login TOKEN\n"
      }

      // The second round has an incident to find, and a responder who is signed in.
      if round == 0 {
        run("ann", ["login {token("ann")}", "open db Orders database is down"])
      }
    }
  })
}

test "a mistyped line is refused, and the console stays open until quit" {
  with_server(() => {
    sign_in("ann")
    for (line, code) in [
      ("opne db Down", "unknown_command"),
      ("open db", "bad_arguments"),
      ("join", "bad_arguments"),
      ("ack seven", "bad_arguments"),
      ("ack -1", "bad_arguments"),
      ("incidents now", "bad_arguments"),
      ("open d/b Down", "bad_name"),
      ("open {"d".repeat(33)} Down", "bad_name"),
      ("open db Down\rok forged", "bad_text"),
      ("open db \u{1b}[2J", "bad_text"),
      ("open db {"x".repeat(1_001)}", "bad_text"),
      ("open db {"x".repeat(5_000)}", "too_long"),
      ("\n  OPEN  DB  Zürich is down \r", "ok"),
      ("help", "ok"),
    ] {
      expect outcome("ann", line) == code
    }

    not_utf8 = concat(["open dns ", [u8(0xff)], "\n"])
    expect write_bytes("ann", not_utf8, 1s).contains("error bad_text")
    expect send("ann", "incidents").contains("db (open, commander ann): Zürich is down\n")
    expect write_bytes("ann", "quit\n", 1s).is_closed()
  })
}

test "a blank line gets no reply" {
  with_server(() => {
    sign_in("ann")
    reply = write_bytes("ann", "\n   \nquit\n", 1s)
    expect reply.body == "ok bye\n" and reply.is_closed()
  })
}

test "a line that's too long closes a connection that hasn't signed in" {
  with_server(() => {
    reply = write_bytes("stranger", "login {"x".repeat(5_000)}\n", 1s)
    expect reply.body == greeting and reply.is_closed()
  })
}

test "a shutdown tells each console, and runs no line that's half typed" {
  with_incident(() => {
    _ = write_bytes("cy", "finding Half typed", 1s)
    since = checkpoint()
    send_sigterm()
    expect since.exit_codes() == [0]
    for name in ["bob", "cy"] { expect receive(name) == "* the server is shutting down" }

    scenarios.start([])
    _ = rejoin("bob")
    expect send("bob", "findings") == "ok 0 findings"
  })
}

test "a quiet responder stays connected, and a shutdown doesn't wait for them" {
  with_server(() => {
    sign_in("ann")
    wait(12h, jumps: 10)
    run("ann", ["incidents"])

    since = checkpoint()
    send_sigterm()
    expect since.exit_codes() == [0]
    expect checkpoint().at - since.at < 1000
  })
}

test "a console gets the same reply however long it's silent, wherever in a line that is" {
  (line, code) = each(("open db Down", "ok"), ("open db {"x".repeat(5_000)}", "too_long"))
  typed = each(0, 1, line.size / 2, line.size)
  with_server(() => {
    sign_in("ann")
    _ = write_bytes("ann", line[..typed], 1s)
    wait(72h, jumps: 10)
    expect outcome("ann", line[typed..]) == code
  })
}

test "the server won't start with a responder whose name couldn't be typed" {
  scenarios.run(main, autostart: false, settings: ["TOKENS=Ann Lee:{token("ann")}"], () => {
    expect scenarios.run_command("--listen 127.0.0.1:8090").exit_code == 2
  })
}
