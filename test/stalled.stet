// Times a read on the built relay, beside 200 watching tools that have stopped reading.
import net
import tasks
import ./harness {
  Peer, check, lathe_token, new_tool, press_token, read_past_watches, read_reply, request,
  with_running, with_tool,
}

// The median wait for a read of one of the lathe's cells, over a second.
fn median_wait(port: net.Port) -> Duration {
  var waits = List<Duration>()
  with_tool(port, (edit tool) => {
    started = Clock.monotonic()
    while Clock.monotonic() - started < 1s {
      sent = Clock.monotonic()
      tool.send(request(0x10, 0, [0, 1], "lathe"))
      _ = read_reply(edit tool, 0x90)
      waits.push(Clock.monotonic() - sent)
    }
  })

  waits.sorted()[waits.size / 2]
}

// Each tool watches the press's changing cells and reads nothing. They then send as many of the
// longest recent reads as they may.
fn check_stalled_watchers(port: net.Port) {
  var tools = List<Peer>()
  for _ in 0..200 { tools.push(new_tool(port, request(0x13, 1, [0, 2048, 10]))) }
  _ = tasks.sleep(3s)
  before = median_wait(port)
  for edit tool in tools {
    tool.connection.send(request(0x15, 0, [0, 2048, 5000]).repeat(256))
  }

  _ = tasks.sleep(2s)
  after = median_wait(port)
  Console.print("a read took {after} beside stalled tools that are owed replies, against {before}")

  // Below a millisecond, the other scripts make more difference than the relay does.
  check(after <= max(before * 5, 1ms), "stalled tools don't slow another")
  for _ in 0..256 { _ = read_past_watches(edit tools[0].connection, 0x90) }
}

fn main() {
  port = harness.port()
  relay = harness.start_relay()
  with_running(port, press_token, () => {
    with_running(port, lathe_token, () => check_stalled_watchers(port))
  })

  _ = take relay
}
