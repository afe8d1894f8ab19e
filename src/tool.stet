// Serves the connection of a tool that has signed in. It may send many requests without waiting,
// and is sent each reply when that's ready.
part tool_shutdown

import net
import shared_state
import tasks
import server/listener
import ./backlog { Backlog, ReplyCount, retry_interval }
import ./frames
import ./hub { Shared }
import ./messages { Command, Message, SessionId }
import ./shutdown
import ./wire { Goodbye }

// A tool's further requests stay unread until it has been sent some replies. That bounds its
// outbox, and its share of a controller's line. Its watches and stops are counted separately.
const max_replies_owed = 256

// However the connection ends, even in a panic, its Tool is dropped and its outbox removed.
unique type Tool {
  session: SessionId,
  awaited: ReplyCount = ReplyCount {},  // The replies that it has yet to take from the hub.
  has_watched: Bool = false,
  has_left: Bool = false,
} cleanup leave(session)

fn join() -> Tool {
  Tool { session: shared_state.change(Shared, (state, _) => state.add_tool()) }
}

fn leave(session: SessionId) {
  shared_state.change(Shared, (state, _) => state.remove_tool(session))
}

pub fn serve(edit connection: listener.Connection) {
  var tool = join(), backlog = Backlog(connection.socket)
  tool.serve_until_shutdown(edit connection, edit backlog) catch ending {
    // It leaves the hub first, since sending the rest may take a minute. The rest has to go, or a
    // goodbye could come partway through a frame and pass for values.
    _ = take tool
    backlog.send_all()
    if listener.is_draining() { deliver_in_shutdown(edit backlog) }
    fail ending
  }

  shut_down(tool, edit connection, edit backlog)
}

// Fails if the connection ends for any other reason.
fn Tool.serve_until_shutdown(
  edit self,
  edit connection: listener.Connection,
  edit backlog: Backlog,
) {
  @converse(edit connection, edit backlog) catch listener.EndReason(ending) {
    if is_ended_by_peer(connection, ending) {
      @take_last_writes(frames.Leftovers(connection))
    } else if listener.is_draining() {
      return
    }

    fail ending
  }
}

fn Tool.converse(edit self, edit connection: listener.Connection, edit backlog: Backlog) {
  connection.send(wire.welcome())
  connection.flush()
  loop {
    @send_messages(edit backlog)
    @submit_commands(backlog.unsent, () => frames.take_buffered(edit connection))
    @wait(edit connection, backlog)
  }
}

// There are two ways to deal with a full socket. A tool that has never watched is sent only what it
// asked for, so the relay waits for room, and goes on the moment that there's some. Updates come
// unasked and can fill the socket at any time, so that wait would hide a watching tool's requests,
// its stops and its close. Then the relay sends what fits, and `wait` brings it back to try again.
fn Tool.send_messages(edit self, edit backlog: Backlog) {
  if backlog.is_empty() { backlog.add(@take_messages()) }
  if @has_watched { backlog.send_some() } else { backlog.send_all() }
}

// A send is aborted if the tool has gone, but also if it's still there and has stopped reading.
fn is_ended_by_peer(connection: listener.Connection, ending: listener.EndReason) -> Bool {
  match ending {
    :closed => true
    :aborted => tasks.limit_waits(100ms, () => Net.wait_for_close(connection.socket)) is :closed
    :full | :idle | :draining | :stopped(_) | :too_long => false
  }
}

// The writes of a tool that has left are taken just as if it had stayed. Nothing is sent to it, so
// its replies only serve to make room.
fn Tool.take_last_writes(edit self, take leftovers: frames.Leftovers) {
  @has_left = true
  @end_watches()
  @awaited.to_requests -= shared_state.change(Shared, (state, _) => state.forget_reads_of(@session))
  nothing_unsent = ReplyCount {}
  while tasks.yield_now() and not listener.is_draining() {
    _ = @take_messages()
    @submit_commands(nothing_unsent, () => leftovers.take_buffered())
    if not @may_submit(nothing_unsent) {
      _ = hub.wakeup(@session).wait_until(forever, () => @has_messages())
    } else if not leftovers.fill_buffer() {
      return
    }
  }
}

fn Tool.end_watches(self) {
  shared_state.change(Shared, (state, _) => state.end_watches_of(@session))
}

fn Tool.may_submit(self, unsent: ReplyCount) -> Bool {
  owed = @awaited.plus(unsent)
  max(owed.to_requests, owed.to_watches_and_stops) < max_replies_owed and not listener.is_draining()
}

// What a tool's task can wait for. Input ends any of these, if there's room for it.
table Wait    | timeout: Duration | ends_at_message: Bool {
  for_message | forever           | true
  for_socket  | retry_interval    | false  // No message is taken until the backlog has gone.
  for_nothing | 0s                | false  // It only looks for input.
}

fn Tool.wait(self, edit connection: listener.Connection, backlog: Backlog) {
  if listener.is_draining() { fail listener.EndReason.draining }
  if @awaited.plus(backlog.unsent).to_requests == 0 { connection.mark_idle() }

  wait: Wait = if not backlog.is_empty() {
    :for_socket
  } else if @has_watched and @has_messages() {
    // There may always be more updates. So it looks for input between batches, and lets others run.
    _ = tasks.yield_now()
    :for_nothing
  } else {
    :for_message
  }

  wakeup = hub.wakeup(@session)
  if @may_submit(backlog.unsent) {
    _ = connection.wait_for_more_input_or(
      wakeup,
      wait.timeout,
      () => wait.ends_at_message and @has_messages(),
    )
  } else {
    event =
      connection.wait_for(wakeup, wait.timeout, () => wait.ends_at_message and @has_messages())
    if event is :peer_closed { fail listener.EndReason.closed }
  }
}

fn Tool.has_messages(self) -> Bool {
  shared_state.read(Shared, state => state.has_messages(@session))
}

// A change copies each line that it edits, so the commands that have arrived all share one.
fn Tool.submit_commands(edit self, unsent: ReplyCount, next_frame: fn() -> List<u8>?) {
  var commands = List<Command>(), has_bad_frame = false
  while not has_bad_frame and @may_submit(unsent) and next_frame() is some(body) {
    if wire.parse_command(body) is some(command) {
      if @has_left and not is_write(command) { continue }
      match command {
        :request(_) => @awaited.to_requests += 1
        :watch(_) | :stop(_) => @awaited.to_watches_and_stops += 1
      }

      if command is :watch(_) { @has_watched = true }
      commands.push(command)
    } else {
      has_bad_frame = true
    }
  }

  if not commands.is_empty() {
    shared_state.change(
      Shared,
      (state, tx) => for command in commands {
        match command {
          :request(request) => state.submit(edit tx, @session, request)
          :watch(request) => state.start_watch(edit tx, @session, request)
          :stop(tag) => state.stop_watch(edit tx, @session, tag)
        }
      },
    )
  }

  if has_bad_frame { fail Goodbye.bad_frame }
}

fn is_write(command: Command) -> Bool {
  command is :request(request) and request.action is :write(_, _)
}

fn Tool.take_messages(edit self) -> List<Message> {
  if not @has_messages() { return [] }
  messages = shared_state.change(Shared, (state, _) => state.take_messages(@session))
  @awaited = @awaited.minus(ReplyCount.of(messages))
  messages
}
