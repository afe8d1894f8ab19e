// Sends to a tool, and knows which replies have yet to reach it.
//
// This writes to the socket itself. `Connection.send` waits until the socket has taken everything,
// and the relay would see neither the tool's input nor a shutdown in the meantime.
import net
import server/listener
import ./messages { Message }
import ./shutdown
import ./wire

const write_timeout = 60s

// How long to wait before trying a full socket again.
pub const retry_interval = 10ms

// A number of replies, in the two kinds that are limited separately. Updates aren't replies.
pub data ReplyCount { to_requests: Size = 0, to_watches_and_stops: Size = 0 }

pub fn ReplyCount.of(messages: [Message]) -> ReplyCount {
  ReplyCount {
    to_requests: messages.count(message => not message.ticket.is_watch),
    to_watches_and_stops: messages.count(
      message => message.ticket.is_watch and message.content is not :update(_)
    ),
  }
}

pub fn ReplyCount.plus(self, other: ReplyCount) -> ReplyCount {
  ReplyCount {
    to_requests: @to_requests + other.to_requests,
    to_watches_and_stops: @to_watches_and_stops + other.to_watches_and_stops,
  }
}

pub fn ReplyCount.minus(self, other: ReplyCount) -> ReplyCount {
  ReplyCount {
    to_requests: @to_requests - other.to_requests,
    to_watches_and_stops: @to_watches_and_stops - other.to_watches_and_stops,
  }
}

// The bytes that the socket hasn't accepted yet.
pub type Backlog {
  pub readonly socket: net.ConnId,
  bytes: List<u8> = [],
  pub readonly unsent: ReplyCount = ReplyCount {},  // These count until `bytes` is empty again.
  bytes_since_reply: Int = 0,  // How many have been added since the last reply to a request.
  last_progress: MonotonicTime,
}

pub fn Backlog.new(socket: net.ConnId) -> Backlog {
  Backlog { socket, last_progress: Clock.monotonic() }
}

pub fn Backlog.is_empty(self) -> Bool { @bytes.is_empty() }

pub fn Backlog.add(edit self, messages: [Message]) {
  if @is_empty() { @last_progress = Clock.monotonic() }
  @unsent = @unsent.plus(ReplyCount.of(messages))
  for message in messages {
    frame = wire.message(message)
    @bytes.extend(frame)
    @bytes_since_reply = if message.ticket.is_watch { @bytes_since_reply + frame.size } else { 0 }
  }
}

// Fails as `Connection.send` does, if the tool has gone or has accepted nothing for too long.
pub fn Backlog.send_some(edit self) fails listener.EndReason {
  if @is_empty() { return }
  :sent(count) = Net.write_some(@socket, @bytes) else fail :aborted
  @count_as_accepted(count)
}

// Like `send_some`, but waits until it's all accepted, or a shutdown begins.
pub fn Backlog.send_all(edit self) fails listener.EndReason {
  @send_some()
  while not @is_empty() and not listener.is_draining() {
    (ending, count) = net.write_counted(@socket, @bytes, idle: shutdown.check_interval)
    @count_as_accepted(count)
    if ending is not (:sent | :timed_out) and not listener.is_draining() { fail :aborted }
  }
}

fn Backlog.count_as_accepted(edit self, count: Size) fails listener.EndReason {
  if count == @bytes.size {
    (@bytes, @unsent) = ([], ReplyCount {})
  } else {
    @bytes.remove_range(0, count)
  }

  if count > 0 { @last_progress = Clock.monotonic() }
  if Clock.monotonic() - @last_progress >= write_timeout { fail :aborted }
}

// How many bytes the tool's system has yet to acknowledge, including those in the socket.
fn Backlog.undelivered_size(self) -> Int { @bytes.size + Net.unacked_bytes(@socket) }

pub fn Backlog.is_delivered(self) -> Bool { @undelivered_size() == 0 }

// Whether the reply to a request is among what's undelivered.
pub fn Backlog.owes_reply(self) -> Bool { @undelivered_size() > @bytes_since_reply }
