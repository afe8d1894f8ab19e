// Sends to a tool that has watches, without waiting for it. Updates come unasked, and can fill its
// socket at any time. `Connection.send` would then keep the relay from seeing its requests, its
// stops and its close.
import net
import tasks
import server/listener
import ./messages { Reply }
import ./wire

const write_timeout = 60s
const shutdown_grace = 500ms

// How long to wait before trying a full socket again.
pub const retry_interval = 10ms

// The bytes that the socket hasn't accepted yet.
pub type Backlog {
  socket: net.ConnId,
  bytes: List<u8> = [],
  bytes_since_answer: Int = 0,  // How many have been added since the last reply to a request.
  last_progress: MonotonicTime,
  is_in_use: Bool = false,
}

pub fn Backlog.new(socket: net.ConnId) -> Backlog {
  Backlog { socket, last_progress: Clock.monotonic() }
}

pub fn Backlog.is_empty(self) -> Bool { @bytes.is_empty() }

pub fn Backlog.start(edit self, replies: [Reply]) {
  require @is_empty()

  for reply in replies {
    frame = wire.reply(reply)
    @bytes.extend(frame)
    @bytes_since_answer = if reply.ticket.is_watch { @bytes_since_answer + frame.size } else { 0 }
  }

  @is_in_use = true
  @last_progress = Clock.monotonic()
}

// Fails as `Connection.send` does, if the tool has gone or has accepted nothing for too long.
pub fn Backlog.send_some(edit self) fails listener.EndReason {
  if @is_empty() { return }
  :sent(count) = Net.write_some(@socket, @bytes) else fail :aborted
  @bytes.remove_range(0, count)
  if count > 0 { @last_progress = Clock.monotonic() }
  if Clock.monotonic() - @last_progress >= write_timeout { fail :aborted }
}

// A goodbye mustn't be sent partway through a frame, where it would pass for values.
//
// In a shutdown, the listener would then wait for the tool to receive everything. A tool that's
// behind with its updates isn't given long for that.
pub fn Backlog.finish(edit self) fails listener.EndReason {
  if not @is_in_use { return }
  started = Clock.monotonic()
  loop {
    @send_some()
    if listener.is_draining() {
      if @is_empty() and Net.unacked_bytes(@socket) == 0 { return }
      if Clock.monotonic() - started >= shutdown_grace { @try_to_hang_up() }
    } else if @is_empty() {
      return
    }

    // A shutdown may have canceled this task.
    if as_cleanup(() => tasks.sleep(retry_interval)) is not :woke { fail :aborted }
  }
}

// Whether a reset would lose the reply to a request.
fn Backlog.has_undelivered_answer(self) -> Bool {
  @bytes.size + Net.unacked_bytes(@socket) > @bytes_since_answer
}

// Closes the connection if that loses no reply to a request. The system goes on delivering what it
// has accepted, unless that ends partway through a frame.
fn Backlog.try_to_hang_up(self) fails listener.EndReason {
  if @is_empty() {
    _ = Net.write_some(@socket, wire.goodbye(:shutting_down))
  } else if @has_undelivered_answer() {
    return
  }

  Net.close(@socket)
  fail :aborted
}
