// The start and end of every connection: who is calling, and what they're told when it closes.
import net
import tasks
import server/auth_throttle
import server/config
import server/listener
import ./controller
import ./frames
import ./hub
import ./shutdown
import ./tool
import ./wire { Goodbye }

pub data Settings {
  tool_tokens: config.Tokens,
  controller_tokens: config.Tokens,
  answer_timeout: Duration,
  started: MonotonicTime,
}

pub const options: listener.Options = listener.Options {
  files_per_connection: 0,
  request_read_timeout: 60s,
  shutdown_timeout: shutdown.timeout,
}

pub fn serve(edit connection: listener.Connection, settings: Settings) fails listener.EndReason {
  // A connection is served only as the owner of the token in its first frame.
  claim before tool.serve(_) {
    last wire.parse_hello returned some(:tool(sent))
      and last auth_throttle.verify_token_text(_, token, tokens) returned :valid(_)
      and (token == sent and identical(tokens, settings.tool_tokens))
  }

  claim before controller.serve(_, name, _, _) {
    last wire.parse_hello returned some(:controller(sent))
      and last auth_throttle.verify_token_text(_, token, tokens) returned :valid(owner)
      and (token == sent and identical(tokens, settings.controller_tokens) and name == owner)
  }

  claim never uses hub.Shared except [tool.serve, controller.serve]

  sign_in_and_serve(edit connection, settings) catch Goodbye(reason) {
    connection.send(wire.goodbye(reason))
  }
}

fn sign_in_and_serve(edit connection: listener.Connection, settings: Settings) {
  connection.mark_idle()
  body = frames.read(edit connection, wire.max_hello_size)
  hello = wire.parse_hello(body) else fail Goodbye.bad_frame
  match hello {
    :tool(token) => {
      _ = token_owner(connection, token, settings.tool_tokens)
      tool.serve(edit connection)
    }
    :controller(token) => {
      name = token_owner(connection, token, settings.controller_tokens)
      controller.serve(edit connection, name, settings.answer_timeout, settings.started)
    }
  }
}

fn token_owner(connection: listener.Connection, token: Str, tokens: config.Tokens) -> Text {
  match auth_throttle.verify_token_text(connection.socket, token, tokens) {
    :valid(name) => name
    :invalid => fail Goodbye.bad_token
    :try_later => fail Goodbye.full
  }
}

// The listener calls this when a connection ends for a reason of its own.
pub fn send_goodbye(socket: net.Conn, ending: listener.EndReason) {
  reason: Goodbye = match ending {
    :full => :full
    :idle => :too_slow
    :draining => :shutting_down
    :too_long => :bad_frame
    :stopped(_) | :closed | :aborted => return
  }

  _ = Net.write(socket, wire.goodbye(reason))
}
