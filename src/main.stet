// relay --listen HOST:PORT [--timeout 5s]
//
// Lets many tools share slow machine controllers. TOOL_TOKENS and CONTROLLER_TOKENS say who may
// connect, and README.md describes the protocol.

import cli
import net
import tasks
import server/listener
import ./hub { Shared }
import ./session
import ./shutdown { Shutdown }
import ./tokens

data Options is cli.Cli {
  listen: net.Address,     // where tools and controllers connect
  timeout: Duration = 5s,  // how long a controller has to answer
}

// The exit code is 2 for a bad option or setting, and 1 for any other failure.
fn main() { run(session.options) }

fn run(listener_options: listener.Options) {
  Options { listen: address, timeout } = cli.read<Options>("relay")
  if timeout <= 0s { fail cli.invalid("relay", "--timeout has to be more than 0") }
  settings = session.Settings {
    tool_tokens: tokens.from_env("TOOL_TOKENS"),
    controller_tokens: tokens.from_env("CONTROLLER_TOKENS"),
    answer_timeout: timeout,
    started: Clock.monotonic(),
  }

  with Shared = hub.new(), Shutdown = shutdown.new() {
    has_listened = listener.serve(
      address.host,
      address.port,
      listener_options,
      port => Console.line("listening on {address.line_with_port(port)}"),
      connection => session.serve(edit connection, settings),
      session.send_goodbye,
      background: shutdown.start_at_signal,
    )
    if not has_listened { tasks.quit(1) }
  }
}
