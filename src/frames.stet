// Reads frames from a connection.
import net
import server/listener
import ./wire { Goodbye }

// Whether the input that was taken between these two points is one whole frame, with this body.
spec fn takes_frame(before: [u8], after: [u8], body: [u8]) -> Bool {
  after.size == before.size + 2 + body.size
    and after.be16(before.size) == u16.of(body.size)
    and after[before.size + 2..] == body
}

// Waits for a whole frame, and returns its body.
pub fn read(edit connection: listener.Connection, max_size: Int = wire.max_body_size) -> List<u8> {
  claim if succeeds {
    takes_frame(old connection.consumed, connection.consumed, result)
  }

  // Nothing is taken until it's all there, since a full listener only makes room by closing a
  // connection from which nothing has been taken.
  loop {
    if connection.buffered().be16(0) is some(size) and size > max_size { fail Goodbye.bad_frame }
    if take_buffered(edit connection) is some(body) { return body }
    connection.fill_buffer()
  }
}

// Returns the body of the next frame if all of it has arrived, without waiting.
pub fn take_buffered(edit connection: listener.Connection) -> List<u8>? {
  claim match result {
    some(body) => takes_frame(old connection.consumed, connection.consumed, body)
    none => connection.consumed == old connection.consumed
  }

  body = try first_body(connection.buffered())
  connection.skip(2 + body.size)
  body
}

fn first_body(input: [u8]) -> List<u8>? { copy (try input.slice(2, 2 + Int(try input.be16(0)))) }

// ## Once the peer has gone

// The input that hasn't been taken yet. A Connection won't read after a send has failed, though
// its socket may hold more, so this reads the socket itself.
pub type Leftovers { socket: net.ConnId, input: List<u8>, taken: Size = 0 }

pub fn Leftovers.new(connection: listener.Connection) -> Leftovers {
  Leftovers { socket: connection.socket, input: copy connection.buffered() }
}

// Returns the body of the next frame if all of it has been read, without waiting.
pub fn Leftovers.take_buffered(edit self) -> List<u8>? {
  body = try first_body(@input[@taken..])
  @taken += 2 + body.size
  body
}

// Returns false if there's no more.
pub fn Leftovers.fill_buffer(edit self) -> Bool {
  @input.remove_range(0, @taken)
  @taken = 0
  Net.read(@socket, edit @input, wire.max_body_size) is :ok(_)
}
