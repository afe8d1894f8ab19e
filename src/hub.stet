// The state that all connections share. A change runs on a draft, so if it fails or panics, the
// state stays as it was and the other connections carry on.
import shared_state { SharedState, Table, Tx, Visitor }
import tasks
import ./layout { Layout }
import ./line { Line }
import ./messages { Answer, Failure, Reply, Request, SessionId, Ticket, Trip }

pub shared port Shared = SharedState<Hub>

data Controller { session: SessionId, line: Line }

pub type Hub {
  controllers: Table<Text, Controller> = Table(),
  outboxes: Table<SessionId, List<Reply>> = Table(),  // What each tool has yet to be sent.
  session_count: Int = 0,
}

fn Hub.visit_tables(edit self, edit visitor: Visitor) {
  @controllers.visit(edit visitor)
  @outboxes.visit(edit visitor)
}

pub fn new() -> SharedState<Hub> { shared_state.new(Hub {}, Hub.visit_tables) }

const session_woken = tasks.Notify.new()

// What a session waits on, to hear that there's something for it to do.
pub fn wakeup(session: SessionId) -> tasks.Notify { session_woken.derive(Int(session)) }

fn Hub.new_session(edit self) -> SessionId {
  @session_count += 1
  SessionId(@session_count)
}

// ## Tools

pub fn Hub.add_tool(edit self) -> SessionId {
  tool = @new_session()
  @outboxes.put(tool, [])
  tool
}

pub fn Hub.remove_tool(edit self, tool: SessionId) {
  @outboxes.remove(tool)
  for name in @controllers.keys_where((_, controller) => controller.line.has_reads_of(tool)) {
    @controllers.at_to_edit(name).line.forget_reads_of(tool)
  }
}

pub fn Hub.submit(edit self, edit tx: Tx, tool: SessionId, request: Request) {
  ticket = Ticket { tool, tag: request.tag }
  @accept(edit tx, ticket, request) catch failure {
    @deliver(edit tx, [Reply { ticket, outcome: :failed(failure) }])
  }
}

fn Hub.accept(edit self, edit tx: Tx, ticket: Ticket, request: Request) fails Failure {
  edit controller = @controllers.get_to_edit(request.controller) else fail :offline
  match request.action {
    :read(start, count) => controller.line.add_read(ticket, messages.requested_cells(start, count))
    :write(start, values) =>
      controller.line.add_write(ticket, messages.requested_cells(start, values.size), values)
    :stats => return @deliver(edit tx, [Reply { ticket, outcome: :stats(controller.line.stats) }])
  }

  tx.wake_all(wakeup(controller.session))
}

fn Hub.deliver(edit self, edit tx: Tx, take replies: List<Reply>) {
  for reply in take replies {
    tool = reply.ticket.tool
    edit outbox = @outboxes.get_to_edit(tool) else continue  // The tool has left.
    outbox.push(reply)
    tx.wake_all(wakeup(tool))
  }
}

pub fn Hub.has_replies(self, tool: SessionId) -> Bool { not @outboxes.at(tool).is_empty() }

pub fn Hub.take_replies(edit self, tool: SessionId) -> List<Reply> {
  replace(edit @outboxes.at_to_edit(tool), [])
}

// ## Controllers

// A controller that dials in again replaces its old connection, which may be dead without anyone
// having noticed.
pub fn Hub.attach(edit self, edit tx: Tx, name: Str, layout: Layout) -> SessionId {
  if @controllers.get(name)?.session is some(earlier) { @detach(edit tx, name, earlier) }
  session = @new_session()
  @controllers.put(name, Controller { session, line: Line(layout) })
  tx.log_after_commit("controller {name} is online")
  session
}

fn Hub.is_attached(self, name: Str, session: SessionId) -> Bool {
  @controllers.get(name)?.session == session
}

// Does nothing if the session has already been detached.
pub fn Hub.detach(edit self, edit tx: Tx, name: Str, session: SessionId) {
  if not @is_attached(name, session) { return }
  @deliver(edit tx, @controllers.at(name).line.abandon())
  @controllers.remove(name)
  tx.log_after_commit("controller {name} is offline")
  tx.wake_all(wakeup(session))
}

// The controller has dialed in again, so this session no longer speaks for it.
pub data Replaced {}

fn Hub.line_to_edit(edit self, name: Str, session: SessionId) -> edit Line fails Replaced {
  if not @is_attached(name, session) { fail Replaced {} }
  @controllers.at_to_edit(name).line
}

// Whether a controller's session has a trip to start, or has been replaced.
pub fn Hub.needs_attention(self, name: Str, session: SessionId) -> Bool {
  not @is_attached(name, session) or @controllers.at(name).line.can_start_trip()
}

pub fn Hub.start_trip(edit self, name: Str, session: SessionId) -> Trip? {
  @line_to_edit(name, session).start_trip()
}

pub fn Hub.finish_trip(edit self, edit tx: Tx, name: Str, session: SessionId, answer: Answer) {
  replies = @line_to_edit(name, session).finish_trip(answer)
  @deliver(edit tx, replies)
}
