// Serves the connection of a tool that has signed in. It may send many requests without waiting,
// and is sent each reply when that's ready.
import net
import shared_state
import tasks
import server/listener
import ./backlog { Backlog, retry_interval }
import ./frames
import ./hub { Shared }
import ./messages { Command, Reply, SessionId }
import ./shutdown
import ./wire { Goodbye }

// A tool's further requests stay unread until it has been sent some replies. That bounds its
// outbox, and its share of a controller's line. Its watches and stops are counted separately.
const max_unanswered = 256

// However the connection ends, even in a panic, its Tool is dropped and its outbox removed.
unique type Tool {
  session: SessionId,
  unanswered: Size = 0,
  unanswered_watches: Size = 0,
  sending: List<Reply> = [],  // These still count as unanswered.
  has_watched: Bool = false,
  has_left: Bool = false,
} cleanup leave(session)

fn join() -> Tool {
  Tool { session: shared_state.change(Shared, (state, _) => state.add_tool()) }
}

fn leave(session: SessionId) {
  shared_state.change(Shared, (state, _) => state.remove_tool(session))
}

pub fn serve(edit connection: listener.Connection) {
  var backlog = Backlog(connection.socket)
  join_and_serve(edit connection, edit backlog) catch ending {
    backlog.finish()
    fail ending
  }
}

fn join_and_serve(edit connection: listener.Connection, edit backlog: Backlog) {
  var tool = join()
  tool.converse(edit connection, edit backlog) catch listener.EndReason(ending) {
    if is_ended_by_peer(connection, ending) {
      tool.take_last_writes(frames.Leftovers(connection))
    } else if listener.is_draining() {
      shutdown.in_time_left(() => tool.wait_for_last_replies(edit backlog))
      connection.mark_idle()
      fail listener.EndReason.draining
    }

    fail ending
  }
}

fn Tool.converse(edit self, edit connection: listener.Connection, edit backlog: Backlog) {
  connection.send(wire.welcome())
  connection.flush()
  loop {
    @send_replies(edit backlog)
    @submit_requests(() => frames.take_buffered(edit connection))
    @wait(edit connection, backlog)
  }
}

fn Tool.send_replies(edit self, edit backlog: Backlog) {
  if backlog.is_empty() and @has_replies() {
    @take_replies()
    backlog.add(@sending)
  }

  if @has_watched { backlog.send_some() } else { backlog.send_all() }
  if backlog.is_empty() { @count_as_sent() }
}

// In a shutdown, waits until the backlog has the reply to every request that was accepted.
fn Tool.wait_for_last_replies(edit self, edit backlog: Backlog) {
  shared_state.change(Shared, (state, _) => state.end_watches_of(@session))
  @count_as_sent()
  loop {
    if @has_replies() { @take_replies() }
    backlog.add(@sending)
    @count_as_sent()
    if @unanswered == 0 or not tasks.may_wait() or backlog.linger() is :peer_closed { return }
  }
}

// A send is aborted if the tool has gone, but also if it's still there and has stopped reading.
fn is_ended_by_peer(connection: listener.Connection, ending: listener.EndReason) -> Bool {
  match ending {
    :closed => true
    :aborted => tasks.limit_waits(100ms, () => Net.wait_for_close(connection.socket)) is :closed
    :full | :idle | :draining | :stopped(_) | :too_long => false
  }
}

// The writes of a tool that has left are taken just as if it had stayed. Nothing is sent to it, so
// its replies only serve to make room.
fn Tool.take_last_writes(edit self, take leftovers: frames.Leftovers) {
  @has_left = true
  shared_state.change(Shared, (state, _) => state.end_watches_of(@session))
  @unanswered -= shared_state.change(Shared, (state, _) => state.forget_reads_of(@session))
  while tasks.yield_now() and not listener.is_draining() {
    if @has_replies() { @take_replies() }
    @count_as_sent()
    @submit_requests(() => leftovers.take_buffered())
    if not @may_submit() {
      _ = hub.wakeup(@session).wait_until(forever, () => @has_replies())
    } else if not leftovers.fill_buffer() {
      return
    }
  }
}

fn Tool.may_submit(self) -> Bool {
  max(@unanswered, @unanswered_watches) < max_unanswered and not listener.is_draining()
}

// Waits for a reply, or for more input if there's room for it.
fn Tool.wait(self, edit connection: listener.Connection, backlog: Backlog) {
  wakeup = hub.wakeup(@session)
  if listener.is_draining() { fail listener.EndReason.draining }
  if @unanswered == 0 { connection.mark_idle() }

  // There may always be more updates. So it looks for input between batches, and lets others run.
  timeout = if not backlog.is_empty() {
    retry_interval
  } else if @has_watched and @has_replies() {
    _ = tasks.yield_now()
    0s
  } else {
    forever
  }

  if @may_submit() {
    _ = connection.wait_for_more_input_or(
      wakeup,
      timeout,
      () => timeout == forever and @has_replies(),
    )
  } else {
    event = connection.wait_for(wakeup, timeout, () => timeout == forever and @has_replies())
    if event is :peer_closed { fail listener.EndReason.closed }
  }
}

fn Tool.has_replies(self) -> Bool {
  shared_state.read(Shared, state => state.has_replies(@session))
}

// A change copies each line that it edits, so the requests that have arrived all share one.
fn Tool.submit_requests(edit self, next_frame: fn() -> List<u8>?) {
  var commands = List<Command>(), has_bad_frame = false
  while not has_bad_frame and @may_submit() and next_frame() is some(body) {
    if wire.parse_command(body) is some(command) {
      if @has_left and not is_write(command) { continue }
      if command is :request(_) { @unanswered += 1 } else { @unanswered_watches += 1 }
      if command is :watch(_) { @has_watched = true }
      commands.push(command)
    } else {
      has_bad_frame = true
    }
  }

  if not commands.is_empty() {
    shared_state.change(
      Shared,
      (state, tx) => for command in commands {
        match command {
          :request(request) => state.submit(edit tx, @session, request)
          :watch(request) => state.start_watch(edit tx, @session, request)
          :stop(tag) => state.stop_watch(edit tx, @session, tag)
        }
      },
    )
  }

  if has_bad_frame { fail Goodbye.bad_frame }
}

fn is_write(command: Command) -> Bool {
  command is :request(request) and request.action is :write(_, _)
}

fn Tool.take_replies(edit self) {
  @sending += shared_state.change(Shared, (state, _) => state.take_replies(@session))
}

fn Tool.count_as_sent(edit self) {
  for reply in replace(edit @sending, []) {
    if reply.outcome is :update(_) { continue }
    if reply.ticket.is_watch { @unanswered_watches -= 1 } else { @unanswered -= 1 }
  }
}
