// handover --listen HOST:PORT
//
// A console that tracks who owns each role and action during an outage. TOKENS lists the
// responders as name:token pairs, and DATA is the folder for the record (data by default).

import cli
import net
import system
import tasks
import server/config
import server/listener
import server/saved_state
import ./rejection { Rejection }
import ./session { Session }
import ./state { database, State }
import ./talk
import ./words { Name }

// The claims on these two functions cover every change and every acknowledgment.
claim never uses State.apply except [Session.save]
claim never uses State.acknowledge except [Session.acknowledge]
claim never uses saved_state.Database.change except [Session.save, Session.acknowledge]

// Every session comes from the function that checks the token.
claim never uses Session.new except [talk.handle_connection]

data Options is cli.Cli {
  listen: net.Address,  // where responders connect
}

fn read_tokens() -> config.Tokens {
  tokens = config.tokens_from_env("TOKENS")
  if tokens.names().any(name => Name.of(name) is none) {
    fail config.exit_error(2, "TOKENS has a bad name: {Rejection.bad_name.message}")
  }

  tokens
}

fn run_listener(address: net.Address, tokens: config.Tokens) {
  has_listened = listener.serve(
    address.host,
    address.port,
    talk.options,
    port => Console.line("listening on {address.line_with_port(port)}"),
    connection => talk.handle_connection(edit connection, tokens),
    talk.send_goodbye,
  )
  if not has_listened { tasks.quit(1) }
}

// The exit code is 2 for a bad setting, 3 if the data is in use, 4 if it's damaged, and 1 for any
// other failure.
pub fn main() {
  system.private_file_modes()  // so that this machine's other users can't read what it saves
  options = cli.read<Options>("handover")
  tokens = read_tokens()
  with saved_state.Store = database.open() {
    database.upkeep().run(() => run_listener(options.listen, tokens))
  }
}
