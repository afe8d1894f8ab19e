// Serves the connection of a tool that has signed in. It may send many requests without waiting,
// and is sent each reply when that's ready.
import shared_state
import server/listener
import ./frames
import ./hub { Shared }
import ./messages { SessionId }
import ./wire { Goodbye }

// However the connection ends, even in a panic, its Tool is dropped and its outbox removed.
unique type Tool { session: SessionId } cleanup leave(session)

fn join() -> Tool {
  Tool { session: shared_state.change(Shared, (state, _) => state.add_tool()) }
}

fn leave(session: SessionId) {
  shared_state.change(Shared, (state, _) => state.remove_tool(session))
}

pub fn serve(edit connection: listener.Connection) {
  tool = join()
  connection.send(wire.welcome())
  loop {
    connection.mark_idle()
    event =
      connection.wait_for_more_input_or(hub.wakeup(tool.session), forever, () => tool.has_replies())
    if event is :input { tool.submit_requests(edit connection) }
    tool.send_replies(edit connection)
  }
}

fn Tool.has_replies(self) -> Bool {
  shared_state.read(Shared, state => state.has_replies(@session))
}

fn Tool.submit_requests(self, edit connection: listener.Connection) {
  while frames.take_buffered(edit connection) is some(body) {
    request = wire.parse_request(body) else fail Goodbye.bad_frame
    shared_state.change(Shared, (state, tx) => state.submit(edit tx, @session, request))
  }
}

fn Tool.send_replies(self, edit connection: listener.Connection) {
  if not @has_replies() { return }
  replies = shared_state.change(Shared, (state, _) => state.take_replies(@session))
  connection.send(replies.flat_map(reply => wire.reply(reply)))
}
