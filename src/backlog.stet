// Sends to a tool, and knows which replies have yet to reach it.
//
// This writes to the socket itself. `Connection.send` waits until the socket has taken everything,
// and the relay would see neither the tool's input nor a shutdown in the meantime.
import net
import tasks
import server/listener
import ./messages { Reply }
import ./shutdown
import ./wire

const write_timeout = 60s
const shutdown_grace = 500ms

// How long to wait before trying a full socket again.
pub const retry_interval = 10ms

// A number of replies, in the two kinds that are limited separately. Updates aren't replies.
pub data ReplyCount { to_requests: Size = 0, to_watches_and_stops: Size = 0 }

pub fn ReplyCount.of(replies: [Reply]) -> ReplyCount {
  ReplyCount {
    to_requests: replies.count(reply => not reply.ticket.is_watch),
    to_watches_and_stops: replies.count(
      reply => reply.ticket.is_watch and reply.outcome is not :update(_)
    ),
  }
}

pub fn ReplyCount.plus(self, other: ReplyCount) -> ReplyCount {
  ReplyCount {
    to_requests: @to_requests + other.to_requests,
    to_watches_and_stops: @to_watches_and_stops + other.to_watches_and_stops,
  }
}

pub fn ReplyCount.minus(self, other: ReplyCount) -> ReplyCount {
  ReplyCount {
    to_requests: @to_requests - other.to_requests,
    to_watches_and_stops: @to_watches_and_stops - other.to_watches_and_stops,
  }
}

// The bytes that the socket hasn't accepted yet.
pub type Backlog {
  socket: net.ConnId,
  bytes: List<u8> = [],
  pub readonly unsent: ReplyCount = ReplyCount {},  // These count until `bytes` is empty again.
  bytes_since_answer: Int = 0,  // How many have been added since the last reply to a request.
  last_progress: MonotonicTime,
}

pub fn Backlog.new(socket: net.ConnId) -> Backlog {
  Backlog { socket, last_progress: Clock.monotonic() }
}

pub fn Backlog.is_empty(self) -> Bool { @bytes.is_empty() }

pub fn Backlog.add(edit self, replies: [Reply]) {
  if @is_empty() { @last_progress = Clock.monotonic() }
  @unsent = @unsent.plus(ReplyCount.of(replies))
  for reply in replies {
    frame = wire.reply(reply)
    @bytes.extend(frame)
    @bytes_since_answer = if reply.ticket.is_watch { @bytes_since_answer + frame.size } else { 0 }
  }
}

// Fails as `Connection.send` does, if the tool has gone or has accepted nothing for too long.
pub fn Backlog.send_some(edit self) fails listener.EndReason {
  if @is_empty() { return }
  :sent(count) = Net.write_some(@socket, @bytes) else fail :aborted
  @count_as_accepted(count)
}

// Like `send_some`, but waits until it's all accepted, or a shutdown begins.
pub fn Backlog.send_all(edit self) fails listener.EndReason {
  @send_some()
  while not @is_empty() and not listener.is_draining() {
    (ending, count) = net.write_counted(@socket, @bytes, idle: shutdown.check_interval)
    @count_as_accepted(count)
    if ending is not (:sent | :timed_out) and not listener.is_draining() { fail :aborted }
  }
}

fn Backlog.count_as_accepted(edit self, count: Size) fails listener.EndReason {
  if count == @bytes.size {
    (@bytes, @unsent) = ([], ReplyCount {})
  } else {
    @bytes.remove_range(0, count)
  }

  if count > 0 { @last_progress = Clock.monotonic() }
  if Clock.monotonic() - @last_progress >= write_timeout { fail :aborted }
}

// A goodbye mustn't be sent partway through a frame, where it would pass for values.
pub fn Backlog.finish(edit self) fails listener.EndReason {
  @send_all()
  if listener.is_draining() { shutdown.in_time_left(() => @wait_for_delivery()) }
}

// ## In a shutdown

// Once the relay has closed, any input resets the connection, which loses whatever the tool's
// system hasn't acknowledged. So a reply to a request is waited for as long as there's time.
// Updates aren't given long.
fn Backlog.wait_for_delivery(edit self) fails listener.EndReason {
  started = Clock.monotonic()
  while @undelivered_size() > 0 {
    is_owed = @undelivered_size() > @bytes_since_answer
    if not tasks.may_wait() or (not is_owed and Clock.monotonic() - started >= shutdown_grace) {
      @hang_up()
    }

    if @linger() is :peer_closed { _ = tasks.sleep(retry_interval) }
  }
}

fn Backlog.undelivered_size(self) -> Int { @bytes.size + Net.unacked_bytes(@socket) }

// Sends what it can, and then drops input for a moment, since the tool may read nothing until it
// has finished sending.
pub fn Backlog.linger(edit self) -> listener.WaitResult fails listener.EndReason {
  @send_some()
  if Net.peek(@socket) is :broken { fail :aborted }
  var input = List<u8>()
  tasks.limit_waits(
    retry_interval,
    () => loop {
      match Net.read(@socket, edit input, wire.max_body_size) {
        :ok(_) => input.clear()
        :closed | :malformed => return :peer_closed
        :timed_out | :canceled => return :timed_out
      }
    },
  )
}

// The system goes on delivering what it has accepted, unless that ends partway through a frame.
fn Backlog.hang_up(self) fails listener.EndReason {
  if @is_empty() { _ = Net.write_some(@socket, wire.goodbye(:shutting_down)) }
  Net.close(@socket)
  fail :aborted
}
