// Connections that a scene knows by name, and drives a step at a time. Each step takes 100 to 200
// ms, since it waits for the relay to go quiet.
import codec
import server/scenarios { send_sigterm, start, write_bytes }
import /src/main { with_relay }
import ./frames {
  all_framed, controller_hello, lathe_token, press_token, stats, tool_hello, usual_layout,
}

// Sends bytes, and returns the bodies that arrive within a moment, then "closed" if it was closed.
pub fn send_bytes(connection: Str, bytes: [u8]) -> List<Text> {
  reply = write_bytes(connection, bytes, 200ms)
  received = reply.bytes()
  var bodies = List<Text>(), at = 0
  while received.be16(at) is some(size) {
    bodies.push(codec.hex(received[at + 2..at + 2 + size]))
    at += 2 + size
  }

  expect at == received.size
  if reply.is_closed() { bodies.push("closed") }
  bodies
}

pub fn send(connection: Str, bodies: [Text]) -> List<Text> {
  send_bytes(connection, all_framed(bodies))
}

pub fn receive(connection: Str) -> List<Text> { send(connection, []) }

// Sends frames, and expects exactly these to come back.
pub fn exchange(connection: Str, bodies: [Text], expected: [Text]) {
  expect send(connection, bodies) == expected.map(body => body.replace(" ", ""))
}

pub fn expect_frames(connection: Str, expected: [Text]) { exchange(connection, [], expected) }

// ## Signing in

pub fn declare(connection: Str, layout: Str) -> List<Text> {
  send(connection, [controller_hello(press_token), layout])
}

pub fn dial_in(connection: Str, layout: Str = usual_layout) {
  expect declare(connection, layout) == ["80"]
}

// The lathe reads at most 2 cells, and forbids none.
pub fn dial_in_lathe() {
  expect send("lathe", [controller_hello(lathe_token), "03 0002 0000"]) == ["80"]
}

pub fn sign_in(connection: Str) { expect send(connection, [tool_hello()]) == ["80"] }

// Starts the relay with the press dialed in, and the tools "a" and "b" signed in. `timeout` is
// for --timeout.
pub fn with_press(layout: Str = usual_layout, timeout: Str? = none, scenario: fn()) {
  with_relay(() => {
    if timeout is some(time) {
      send_sigterm()
      start(["--listen", "127.0.0.1:8090", "--timeout", time])
    }

    dial_in("press", layout)
    sign_in("a")
    sign_in("b")
    scenario()
  })
}

// ## Statistics

// Has the tool "b" ask for a controller's statistics.
pub fn expect_stats(trips: Int, saved: Int, of: Str = "press") {
  exchange("b", [stats(1, of)], ["92 00000001 {trips.hex(16)} {saved.hex(16)}"])
}
