// The state that all connections share. A change runs on a draft, so if it fails or panics, the
// state stays as it was and the other connections carry on.
import shared_state { SharedState, Table, Tx, Visitor }
import tasks
import ./layout { Layout }
import ./line { Line }
import ./messages { SessionId }

pub shared port Shared = SharedState<Hub>

data Controller { session: SessionId, line: Line }

pub type Hub { controllers: Table<Text, Controller> = Table(), session_count: Int = 0 }

fn Hub.visit_tables(edit self, edit visitor: Visitor) { @controllers.visit(edit visitor) }

pub fn new() -> SharedState<Hub> { shared_state.new(Hub {}, Hub.visit_tables) }

const session_woken = tasks.Notify.new()

// What a session waits on, to hear that there's something for it to do.
pub fn wakeup(session: SessionId) -> tasks.Notify { session_woken.derive(Int(session)) }

fn Hub.new_session(edit self) -> SessionId {
  @session_count += 1
  SessionId(@session_count)
}

// ## Controllers

// A controller that dials in again replaces its old connection, which may be dead without anyone
// having noticed.
pub fn Hub.attach(edit self, edit tx: Tx, name: Str, layout: Layout) -> SessionId {
  if @controllers.get(name)?.session is some(earlier) { @detach(edit tx, name, earlier) }
  session = @new_session()
  @controllers.put(name, Controller { session, line: Line(layout) })
  session
}

pub fn Hub.is_attached(self, name: Str, session: SessionId) -> Bool {
  @controllers.get(name)?.session == session
}

// Does nothing if the session has already been detached.
pub fn Hub.detach(edit self, edit tx: Tx, name: Str, session: SessionId) {
  if not @is_attached(name, session) { return }
  @controllers.remove(name)
  tx.wake_all(wakeup(session))
}
