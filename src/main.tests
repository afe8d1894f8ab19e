// These tests run the real main on a simulated network and clock. They write each frame's body in
// hex, as README.md gives it, and use none of the relay's own code to read or write one.
import codec
import server/scenarios { checkpoint, send_sigterm, write_bytes }

const press_token = "press-token-0123456789"

fn with_relay(scenario: fn()) {
  scenarios.run(
    main,
    settings: ["--listen", "127.0.0.1:8090", "CONTROLLER_TOKENS=press:{press_token}"],
    scenario,
  )
}

// Spaces are ignored.
fn from_hex(hex: Str) -> List<u8> { codec.from_hex(hex.replace(" ", "")) else panic("bad hex") }

fn framed(hex: Str) -> List<u8> {
  body = from_hex(hex)
  concat([u16(body.size).be_bytes(), body])
}

// Sends bytes, and returns the bodies that arrive within a moment, then "closed" if it was closed.
fn send_bytes(connection: Str, bytes: [u8]) -> List<Text> {
  reply = write_bytes(connection, bytes, 200ms)
  received = reply.bytes()
  var bodies = List<Text>(), at = 0
  while received.be16(at) is some(size) {
    bodies.push(codec.hex(received[at + 2..at + 2 + size]))
    at += 2 + size
  }

  expect at == received.size
  if reply.is_closed() { bodies.push("closed") }
  bodies
}

fn send(connection: Str, bodies: [Text]) -> List<Text> {
  send_bytes(connection, bodies.flat_map(body => framed(body)))
}

fn receive(connection: Str) -> List<Text> { send(connection, []) }

fn declare(connection: Str, layout: Str) -> List<Text> {
  send(connection, ["02 {codec.hex(press_token)}", layout])
}

// The press reads at most 8 cells, forbids 0x20 and 0x21, and has pairs at 0x07 and 0x12.
fn dial_in(connection: Str) {
  expect declare(connection, "03 0008 0001 0020 0021 0007 0012") == ["80"]
}

// ## Connecting

test "a controller needs its token" with scenarios {
  with_relay(() => {
    expect send("stranger", ["02 {codec.hex("guess")}"]) == ["ff02", "closed"]
    dial_in("press")
  })
}

test "a first frame that isn't a hello closes the connection" with scenarios {
  with_relay(() => {
    expect send("empty", [""]) == ["ff01", "closed"]
    expect send("unknown", ["77"]) == ["ff01", "closed"]
    expect send_bytes("large", from_hex("0101 02")) == ["ff01", "closed"]
  })
}

test "a controller that dials in again replaces its old connection" with scenarios {
  with_relay(() => {
    dial_in("first")
    dial_in("second")
    expect receive("first") == ["ff04", "closed"]
    expect receive("second") == []
  })
}

test "a bad layout is refused, and leaves the connected controller alone" with scenarios {
  with_relay(() => {
    dial_in("press")
    layouts = [
      "04 0008 0000",                 // another kind of frame
      "03 0000 0000",                 // no largest read
      "03 7d01 0000",                 // a read whose answer wouldn't fit in a frame
      "03 0008 0001 0020",            // half a gap
      "03 0008 0001 0021 0020",       // a backward gap
      "03 0008 0000 00",              // half an address
      "03 0008 0001 0020 0021 0021",  // a pair that's half forbidden
    ]
    for i, layout in layouts { expect declare("bad-{i}", layout) == ["ff03", "closed"] }
    expect receive("press") == []
  })
}

test "a shutdown doesn't wait for an idle connection" with scenarios {
  with_relay(() => {
    dial_in("press")
    since = checkpoint()
    send_sigterm()
    expect since.exit_codes() == [0]
    expect checkpoint().at - since.at < 3000
    expect receive("press") == ["ff07", "closed"]
  })
}
