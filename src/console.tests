// Helpers for tests that run the real main on a simulated network, disk and clock. A connection has
// its responder's name, and any further one has a suffix too, as in bob-phone.
import server/scenarios { write_bytes, write_bytes_until }
import ./main

pub fn token(name: Str) -> Text { "token-of-{name}-0123456789" }

pub fn with_server(scenario: fn()) {
  tokens = ["ann", "bob", "cy", "dee"].map(name => "{name}:{token(name)}").join(",")
  scenarios.run(main.main, settings: ["--listen", "127.0.0.1:8090", "TOKENS={tokens}"], scenario)
}

// Sends a line, and returns all that arrives until its reply is whole.
pub fn send(connection: Str, line: Str) -> Text {
  reply = write_bytes_until(connection, "{line}\n", 10s, so_far => {
    so_far.body.lines().any(each => each.starts_with("ok ") or each.starts_with("error "))
  })

  reply.body.trim_end()
}

// Returns what has arrived without being asked for.
pub fn receive(connection: Str) -> Text {
  write_bytes(connection, "", 1s).bytes().utf8_lossy().trim_end()
}

// Returns each line that has arrived, with TIME in place of an entry's time.
pub fn heard(connection: Str) -> List<Text> {
  receive(connection).lines().map(line => without_time(line))
}

fn without_time(line: Str) -> Text {
  line.words()
    .map(word => if word.size == 20 and word.ends_with("Z") { "TIME" } else { word })
    .join(" ")
}

// Sends a line, and returns "ok" or the error's code. It's empty if there was no reply.
pub fn outcome(connection: Str, line: Str) -> Text {
  for reply in send(connection, line).lines() {
    if reply.starts_with("ok ") { return "ok" }
    if reply.strip_prefix("error ") is some(rest) { return rest.cut(':').0 }
  }

  ""
}

// Sends lines that all have to succeed.
pub fn run(connection: Str, lines: [Str]) {
  for line in lines { expect (line, outcome(connection, line)) == (line, "ok") }
}

// Returns the line that signs a connection in.
pub fn login(connection: Str) -> Text { "login {token(connection.cut('-').0)}" }

pub fn sign_in(connection: Str) { run(connection, [login(connection)]) }

// Opens a new console on db.
pub fn join_db(connection: Str) { run(connection, [login(connection), "join db"]) }

// Cuts a connection, and signs its responder in on a new one. Returns what that shows.
pub fn reconnect(connection: Str) -> Text {
  scenarios.close(connection)
  ask(connection, login(connection))
}

// Reconnects and joins db. Returns what the join shows.
pub fn rejoin(connection: Str) -> Text {
  _ = reconnect(connection)
  ask(connection, "join db")
}

// Cuts the power and starts the server again. Then these responders come back to db.
pub fn lose_power(rejoining: [Str] = []) {
  scenarios.power_loss()
  scenarios.start([])
  for connection in rejoining {
    scenarios.close(connection)
    join_db(connection)
  }
}

// Starts the server with an incident, db, in which ann is the commander (#1), and bob and cy have
// joined (#2 and #3).
pub fn with_incident(scenario: fn()) {
  with_server(() => {
    for name in ["ann", "bob", "cy"] { sign_in(name) }
    run("ann", ["open db Orders database is down"])
    for name in ["bob", "cy"] { run(name, ["join db"]) }
    for name in ["ann", "bob"] { _ = receive(name) }
    scenario()
  })
}

// On that incident, ann has recorded two findings (#4 and #5), an action for cy (#6) and a fix
// (#7).
pub fn with_work(scenario: fn()) {
  with_incident(() => {
    run("ann", ["finding Disk is full on db-1", "finding Replica lags"])
    run("ann", ["action cy Delete old WAL files", "fix Backups are paused"])
    scenario()
  })
}

// Sends a line, and returns its reply without the news and prompts that came with it.
pub fn ask(connection: Str, line: Str) -> Text {
  send(connection, line)
    .lines()
    .filter(reply => not reply.starts_with("* ") and not reply.starts_with("> "))
    .join("\n")
}

// Returns the first page of the record, without each entry's number and time.
pub fn record(connection: Str) -> List<Text> {
  entries =
    send(connection, "log").lines().filter(line => line.starts_with("  #")).map(line => "{line}")
  entries.map(entry => entry.words().list()[2..].join(" "))
}

// Returns the lines of the status that say who holds each role and item, without the items' texts.
pub fn holdings(connection: Str) -> List<Text> {
  ask(connection, "status").lines().filter_map(line => {
    if line.starts_with("  role ") { return "{line.trim()}" }
    if line.starts_with("  #") { "{line.cut(':').0.trim()}" } else { none }
  })
}

// Returns just the read-back's lines in some output, without their marks.
pub fn prompt(output: Str) -> Text {
  output.lines().filter_map(line => line.strip_prefix("> ")).join("\n")
}
