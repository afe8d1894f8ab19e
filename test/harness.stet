// What the scripts share. The program's path is in PROGRAM, and a free port is in PORT.
import exec
import net
import settings
import tasks
import server/listener { Connection }

const tool_token: Literal = "tool-token-0123456789"
pub const controller_token: Literal = "press-token-0123456789"
pub const lathe_token: Literal = "lathe-token-0123456789"

pub fn check(holds: Bool, rule: Str) {
  if not holds { panic("broken: {rule}") }
}

// ## Frames

pub fn words(values: [Int]) -> List<u8> { values.flat_map(value => copy u16(value).be_bytes()[..]) }

pub fn words_of(bytes: [u8]) -> List<Int> {
  List.filled_by(bytes.size / 2, i => Int(bytes[2 * i]) * 256 + bytes[2 * i + 1])
}

pub fn frame(body: [u8]) -> List<u8> { concat([words([body.size]), body]) }

pub fn read_frame(edit connection: Connection) -> List<u8> {
  connection.read_exact(words_of(connection.read_exact(2))[0])
}

pub fn request(kind: u8, tag: Int, fields: [Int], to: Str = "press") -> List<u8> {
  frame(concat([[kind], words([0, tag]), [u8(to.size)], to, words(fields)]))
}

// Returns what follows the tag of the next reply.
pub fn read_reply(edit connection: Connection, kind: u8) -> List<u8> {
  body = read_frame(edit connection)
  check(body[0] == kind, "a reply is of the right kind")
  copy body[5..]
}

pub fn tool_hello() -> List<u8> { frame(concat([[0x01], tool_token])) }

pub fn stop(tag: Int) -> List<u8> { frame(concat([[0x14], words([0, tag])])) }

// Returns the next frame of this kind.
pub fn read_past_watches(edit tool: Connection, kind: u8) -> List<u8> {
  loop {
    body = read_frame(edit tool)
    if body[0] == kind { return body }
    check(body[0] is 0x93..=0x95, "a tool is sent nothing else")
  }
}

pub fn with_connection<E>(port: net.Port, hello: [u8], use: fn(edit Connection) fails E) {
  socket = net.connect("127.0.0.1", port)
  var connection = listener.wrap_outgoing(socket.id(), 120s)
  connection.send(hello)
  check(read_frame(edit connection) == [0x80], "the relay welcomes a good token")
  use(edit connection)
}

// ## A controller without gaps or pairs

// Fills each answer with its trip's number until it's sent a write, and then with what that stored.
fn answer_with_trip_numbers(edit controller: Connection) {
  var stored: Int? = none
  loop {
    body = read_frame(edit controller)
    [_, trip, _, last] = words_of(body[1..]) else return
    if body[0] == 0xa1 {
      stored = last
      controller.send(frame(concat([[0x21], body[1..5]])))
    } else {
      controller.send(frame(concat([[0x20], body[1..5], words([stored else trip]).repeat(last)])))
    }
  }
}

// Its largest read is 2,048.
pub fn gapless_hello(token: Str) -> List<u8> {
  frame(concat([[0x02], token])) + frame(concat([[0x03], words([2048, 0])]))
}

pub fn with_running<E>(port: net.Port, token: Str, use: fn() fails E) {
  with_connection(port, gapless_hello(token), (edit controller) => {
    tasks.cancel_when_with(edit controller, use, (edit lent) => {
      answer_with_trip_numbers(edit lent) catch _ {}
      _ = tasks.sleep(forever)
    })
  })
}

// ## The relay

pub fn port() -> net.Port { settings.port("PORT") else panic("PORT isn't set") }

pub fn start_relay() -> exec.Child {
  program = Env.get("PROGRAM") else panic("PROGRAM isn't set")
  command = exec.any_program(program, ["--listen", "127.0.0.1:{port()}", "--timeout", "60s"])
  tokens = [
    exec.EnvVar { name: "TOOL_TOKENS", value: "panel:{tool_token}" },
    exec.EnvVar {
      name: "CONTROLLER_TOKENS",
      value: "press:{controller_token},lathe:{lathe_token}",
    },
  ]
  :started(relay) = exec.start(command, exec.Start {
    output: :pipe,
    error: :inherit,
    settings: tokens,
  }) else panic("the relay didn't start")

  if Exec.stream(relay, :output)?.next() is none { panic("the relay didn't start") }
  relay
}
