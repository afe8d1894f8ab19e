// Reads frames from a connection.
import server/listener
import ./wire { Goodbye }

// Waits for a whole frame, and returns its body.
pub fn read(edit connection: listener.Connection, max_size: Int = wire.max_body_size) -> List<u8> {
  size = connection.read_exact(2).be16(0) else panic("two bytes were read")
  if size > max_size { fail Goodbye.bad_frame }
  connection.read_exact(size)
}

// Returns the body of the next frame if all of it has arrived, without waiting.
pub fn take_buffered(edit connection: listener.Connection) -> List<u8>? {
  end = 2 + Int(try connection.buffered().be16(0))
  body = copy (try connection.buffered().slice(2, end))
  connection.skip(end)
  body
}
