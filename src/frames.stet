// Reads frames from a connection.
import server/listener
import ./wire { Goodbye }

// Whether the input that was taken between these two points is one whole frame, with this body.
spec fn takes_frame(before: [u8], after: [u8], body: [u8]) -> Bool {
  after.size == before.size + 2 + body.size
    and after.be16(before.size) == u16.of(body.size)
    and after[before.size + 2..] == body
}

// Waits for a whole frame, and returns its body.
pub fn read(edit connection: listener.Connection, max_size: Int = wire.max_body_size) -> List<u8> {
  claim if succeeds {
    takes_frame(old connection.consumed, connection.consumed, result)
  }

  // Nothing is taken until it's all there, since a full listener only makes room by closing a
  // connection from which nothing has been taken.
  loop {
    if connection.buffered().be16(0) is some(size) and size > max_size { fail Goodbye.bad_frame }
    if take_buffered(edit connection) is some(body) { return body }
    connection.fill_buffer()
  }
}

// Returns the body of the next frame if all of it has arrived, without waiting.
pub fn take_buffered(edit connection: listener.Connection) -> List<u8>? {
  claim match result {
    some(body) => takes_frame(old connection.consumed, connection.consumed, body)
    none => connection.consumed == old connection.consumed
  }

  end = 2 + Int(try connection.buffered().be16(0))
  body = copy (try connection.buffered().slice(2, end))
  connection.skip(end)
  body
}
