// What the scripts share. The program's path is in PROGRAM, and a free port is in PORT.
import exec
import net
import settings
import tasks
import server/listener { Connection }

const tool_token: Literal = "tool-token-0123456789"
pub const press_token: Literal = "press-token-0123456789"
pub const lathe_token: Literal = "lathe-token-0123456789"

pub fn check(holds: Bool, rule: Str) {
  if not holds { panic("broken: {rule}") }
}

// ## Frames

pub fn words(values: [Int]) -> List<u8> { values.flat_map(value => copy u16(value).be_bytes()[..]) }

pub fn words_of(bytes: [u8]) -> List<Int> {
  List.filled_by(bytes.size / 2, i => Int(bytes[2 * i]) * 256 + bytes[2 * i + 1])
}

fn frame(body: [u8]) -> List<u8> { concat([words([body.size]), body]) }

pub fn read_frame(edit connection: Connection) -> List<u8> {
  connection.read_exact(words_of(connection.read_exact(2))[0])
}

pub fn request(kind: u8, tag: Int, fields: [Int], to: Str = "press") -> List<u8> {
  frame(concat([[kind], words([0, tag]), [u8(to.size)], to, words(fields)]))
}

// Returns what follows the tag of the next reply.
pub fn read_reply(edit connection: Connection, kind: u8) -> List<u8> {
  body = read_frame(edit connection)
  check(body[0] == kind, "a reply is of the right kind")
  copy body[5..]
}

// Watches of the lathe's first 2,048 cells, with these tags.
pub fn longest_watches(from: Int, to: Int, period: Int) -> List<u8> {
  List.filled_by(to - from, i => request(0x13, from + i, [0, 2048, period], "lathe")).join([])
}

pub fn stop(tag: Int) -> List<u8> { frame(concat([[0x14], words([0, tag])])) }

// A controller's first two frames. Each gap is its first cell and its last.
pub fn controller_hello(
  token: Str,
  largest_read: Int = 2048,
  gaps: [(Int, Int)] = [],
  pairs: [Int] = [],
) -> List<u8> {
  gap_ends = gaps.flat_map(((first, last)) => words([first, last]))
  layout = concat([[0x03], words([largest_read, gaps.size]), gap_ends, words(pairs)])
  frame(concat([[0x02], token])) + frame(layout)
}

// A controller's answers to the trip that has this body.
pub fn fetched(trip: [u8], values: [u8]) -> List<u8> { frame(concat([[0x20], trip[1..5], values])) }

pub fn stored(trip: [u8]) -> List<u8> { frame(concat([[0x21], trip[1..5]])) }

// Returns the next frame of this kind.
pub fn read_past_watches(edit tool: Connection, kind: u8) -> List<u8> {
  loop {
    body = read_frame(edit tool)
    if body[0] == kind { return body }
    check(body[0] is 0x93..=0x95, "a tool is sent nothing else")
  }
}

// ## Connections

// Dropping it closes the connection.
pub data Peer { socket: net.Conn, connection: Connection }

fn sign_in(port: net.Port, hello: [u8]) -> Peer {
  socket = net.connect("127.0.0.1", port)
  var connection = listener.wrap_outgoing(socket.id(), 120s)
  connection.send(hello)
  check(read_frame(edit connection) == [0x80], "the relay welcomes a good token")
  Peer { socket, connection }
}

// It sends `commands` along with its hello, without waiting for the welcome.
pub fn new_tool(port: net.Port, commands: [u8] = []) -> Peer {
  sign_in(port, frame(concat([[0x01], tool_token])) + commands)
}

pub fn with_tool<E>(port: net.Port, use: fn(edit Connection) fails E) {
  var tool = new_tool(port)
  use(edit tool.connection)
}

pub fn with_controller<E>(port: net.Port, hello: [u8], use: fn(edit Connection) fails E) {
  var controller = sign_in(port, hello)
  use(edit controller.connection)
}

// ## A controller without gaps or pairs

// Fills each answer with its trip's number until it's sent a write, and then with what that stored.
fn answer_with_trip_numbers(edit controller: Connection) {
  var written: Int? = none
  loop {
    body = read_frame(edit controller)
    [_, trip, _, last] = words_of(body[1..]) else return
    if body[0] == 0xa1 {
      written = last
      controller.send(stored(body))
    } else {
      controller.send(fetched(body, words([written else trip]).repeat(last)))
    }
  }
}

pub fn with_running<E>(port: net.Port, token: Str, use: fn() fails E) {
  with_controller(port, controller_hello(token), (edit controller) => {
    tasks.cancel_when_with(edit controller, use, (edit lent) => {
      answer_with_trip_numbers(edit lent) catch _ {}
      _ = tasks.sleep(forever)
    })
  })
}

// ## The relay

pub fn port() -> net.Port { settings.port("PORT") else panic("PORT isn't set") }

pub fn start_relay() -> exec.Child {
  program = Env.get("PROGRAM") else panic("PROGRAM isn't set")
  command = exec.any_program(program, ["--listen", "127.0.0.1:{port()}", "--timeout", "60s"])
  tokens = [
    exec.EnvVar { name: "TOOL_TOKENS", value: "panel:{tool_token}" },
    exec.EnvVar { name: "CONTROLLER_TOKENS", value: "press:{press_token},lathe:{lathe_token}" },
  ]
  :started(relay) = exec.start(command, exec.Start {
    output: :pipe,
    error: :inherit,
    settings: tokens,
  }) else panic("the relay didn't start")

  if Exec.stream(relay, :output)?.next() is none { panic("the relay didn't start") }
  relay
}
