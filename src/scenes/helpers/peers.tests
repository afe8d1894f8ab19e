// For scenes in which a connection can't pause at each step, or has to stop reading.
import codec
import net
import tasks
import server/scenarios
import ./frames { all_framed, tool_hello }

// A connection that a test reads a frame at a time, without any pause.
pub type Peer { pub readonly socket: net.Conn, pub readonly input: List<u8> = [] }

pub fn Peer.new(hello: [Text]) -> Peer {
  var peer = Peer { socket: net.connect("127.0.0.1", scenarios.port) }
  peer.send(hello)
  expect peer.next() == "80"
  peer
}

pub fn new_tool() -> Peer { Peer([tool_hello()]) }

pub fn Peer.send(self, bodies: [Text]) { _ = Net.write(@socket, all_framed(bodies)) }

// Returns none if the connection ends.
pub fn Peer.next(edit self) -> Text? {
  loop {
    if @input.be16(0) is some(size) and @input.size >= 2 + Int(size) {
      body = codec.hex(@input[2..2 + Int(size)])
      @input.remove_range(0, 2 + Int(size))
      return body
    }

    if Net.read(@socket, edit @input, 8192) is not :ok(_) { return none }
  }
}

// Reads until nothing has come for a second.
pub fn Peer.read_all(edit self) -> List<Text> {
  var bodies = List<Text>()
  while tasks.limit_waits(1s, () => @next()) is some(body) { bodies.push(body) }
  bodies
}
