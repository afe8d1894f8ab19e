// Reads frames from a connection.
import server/listener
import ./wire { Goodbye }

// Waits for a whole frame, and returns its body.
pub fn read(edit connection: listener.Connection, max_size: Int = wire.max_body_size) -> List<u8> {
  size = connection.read_exact(2).be16(0) else panic("two bytes were read")
  if size > max_size { fail Goodbye.bad_frame }
  connection.read_exact(size)
}
