// Sends to a tool that has watches, without waiting for it. Updates come unasked, and can fill its
// socket at any time. `Connection.send` would then keep the relay from seeing its requests, its
// stops and its close.
import net
import tasks
import server/listener

const write_timeout = 60s
const shutdown_grace = 500ms

// How long to wait before trying a full socket again.
pub const retry_interval = 10ms

// The bytes that the socket hasn't accepted yet.
pub type Backlog { socket: net.ConnId, bytes: List<u8> = [], last_progress: MonotonicTime }

pub fn Backlog.new(socket: net.ConnId) -> Backlog {
  Backlog { socket, last_progress: Clock.monotonic() }
}

pub fn Backlog.is_empty(self) -> Bool { @bytes.is_empty() }

pub fn Backlog.start(edit self, take bytes: List<u8>) {
  require @is_empty()

  @bytes = bytes
  @last_progress = Clock.monotonic()
}

// Fails as `Connection.send` does, if the tool has gone or has accepted nothing for too long.
pub fn Backlog.send_some(edit self) fails listener.EndReason {
  if @is_empty() { return }
  :sent(count) = Net.write_some(@socket, @bytes) else fail :aborted
  @bytes.remove_range(0, count)
  if count > 0 { @last_progress = Clock.monotonic() }
  if Clock.monotonic() - @last_progress >= write_timeout { fail :aborted }
}

// A goodbye mustn't be sent partway through a frame, where it would pass for values.
pub fn Backlog.finish(edit self) fails listener.EndReason {
  started = Clock.monotonic()
  loop {
    @send_some()
    if @is_empty() { return }
    if listener.is_draining() and Clock.monotonic() - started >= shutdown_grace { fail :aborted }

    // A shutdown may have canceled this task.
    if as_cleanup(() => tasks.sleep(retry_interval)) is not :woke { fail :aborted }
  }
}
