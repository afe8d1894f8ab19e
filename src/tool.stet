// Serves the connection of a tool that has signed in. It may send many requests without waiting,
// and is sent each reply when that's ready.
import shared_state
import server/listener
import ./frames
import ./hub { Shared }
import ./messages { Request, SessionId }
import ./wire { Goodbye }

// A tool's further requests stay unread until it has been sent some replies. That bounds its
// outbox, and its share of a controller's line.
const max_unanswered = 256

// However the connection ends, even in a panic, its Tool is dropped and its outbox removed.
unique type Tool { session: SessionId, unanswered: Size = 0 } cleanup leave(session)

fn join() -> Tool {
  Tool { session: shared_state.change(Shared, (state, _) => state.add_tool()) }
}

fn leave(session: SessionId) {
  shared_state.change(Shared, (state, _) => state.remove_tool(session))
}

pub fn serve(edit connection: listener.Connection) {
  var tool = join()
  connection.send(wire.welcome())
  loop {
    tool.send_replies(edit connection)
    tool.submit_requests(edit connection)
    tool.wait(edit connection)
  }
}

fn Tool.may_submit(self) -> Bool { @unanswered < max_unanswered and not listener.is_draining() }

// Waits for a reply, or for more input if there's room for it.
fn Tool.wait(self, edit connection: listener.Connection) {
  wakeup = hub.wakeup(@session)
  if @unanswered == 0 {
    connection.mark_idle()
    if listener.is_draining() { fail listener.EndReason.draining }
  }

  if @may_submit() {
    _ = connection.wait_for_more_input_or(wakeup, forever, () => @has_replies())
  } else {
    connection.flush()
    event = connection.wait_for(wakeup, forever, () => @has_replies())
    if event is :peer_closed { fail listener.EndReason.closed }
  }
}

fn Tool.has_replies(self) -> Bool {
  shared_state.read(Shared, state => state.has_replies(@session))
}

// A change copies each line that it edits, so the requests that have arrived all share one.
fn Tool.submit_requests(edit self, edit connection: listener.Connection) {
  var requests = List<Request>(), has_bad_frame = false
  while not has_bad_frame
      and @may_submit()
      and frames.take_buffered(edit connection) is some(body) {
    if wire.parse_request(body) is some(request) {
      requests.push(request)
      @unanswered += 1
    } else {
      has_bad_frame = true
    }
  }

  if not requests.is_empty() {
    shared_state.change(
      Shared,
      (state, tx) => for request in requests { state.submit(edit tx, @session, request) },
    )
  }

  if has_bad_frame { fail Goodbye.bad_frame }
}

fn Tool.send_replies(edit self, edit connection: listener.Connection) {
  if not @has_replies() { return }
  replies = shared_state.change(Shared, (state, _) => state.take_replies(@session))
  @unanswered -= replies.size
  connection.send(replies.flat_map(reply => wire.reply(reply)))
}
