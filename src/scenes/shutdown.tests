// What follows SIGTERM.
import tasks
import server/scenarios { checkpoint, close, send_sigterm, wait }
import /src/main { with_relay }
import ./helpers/connections {
  dial_in, dial_in_lathe, exchange, expect_frames, receive, send, send_bytes, with_press,
}
import ./helpers/fake_press { FakePress, Press, stalled_tool, with_running_press }
import ./helpers/frames { addresses, framed, own_cells, read, stats, stop, watch, watching, write }
import ./helpers/peers { Peer, new_tool }

with Press = FakePress {}

fn expect_prompt_shutdown() {
  since = checkpoint()
  send_sigterm()
  expect since.exit_codes() == [0]
  expect checkpoint().at - since.at < 2000
}

// Sends SIGTERM, runs `scenario` a second later, and expects the relay to exit cleanly.
fn a_second_into_shutdown(scenario: fn()) {
  since = checkpoint()
  _ = tasks.all(send_sigterm, () => {
    wait(1s)
    scenario()
  })

  expect since.exit_codes() == [0]
}

// ## Requests

test "a shutdown doesn't wait for an idle connection" with scenarios {
  with_relay(() => {
    dial_in("press")
    expect_prompt_shutdown()
    expect receive("press") == ["ff07", "closed"]
  })
}

test "a shutdown lets the requests that were accepted finish" with scenarios {
  with_press(() => {
    exchange("a", [write(1, "0000 1111"), read(2, 0, 1)], [])
    expect_frames("press", ["a1 00000001 0000 1111"])
    a_second_into_shutdown(() => {
      exchange("a", [write(3, "0000 2222")], [])  // This one is too late.
      exchange("press", ["21 00000001"], ["a0 00000002 0000 0001"])
      exchange("press", ["20 00000002 1111"], ["ff 07", "closed"])
      expect_frames("a", ["91 00000001", "90 00000002 1111", "ff 07", "closed"])
    })
  })
}

test "a shutdown lets a long read take the rest of its trips" with scenarios {
  with_press("03 0064 0000", () => {
    exchange("a", [read(1, 0, 300)], [])
    expect_frames("press", ["a0 00000001 0000 0064"])
    a_second_into_shutdown(() => {
      exchange("press", ["20 00000001 {addresses(0, 100)}"], ["a0 00000002 0064 0064"])
      exchange("press", ["20 00000002 {addresses(100, 100)}"], ["a0 00000003 00c8 0064"])
      exchange("press", ["20 00000003 {addresses(200, 100)}"], ["ff 07", "closed"])
      expect_frames("a", [own_cells(1, 0, 300), "ff 07", "closed"])
    })
  })
}

test "a shutdown waits up to ten seconds, and doesn't say that a write failed if it was sent"
    with scenarios {
  with_press(timeout: "10m", () => {
    exchange("a", [write(1, "0000 1111"), write(2, "0000 2222"), read(3, 0, 1)], [])
    expect_frames("press", ["a1 00000001 0000 1111"])
    since = checkpoint()
    send_sigterm()
    expect since.exit_codes() == [0]
    expect 9000 < checkpoint().at - since.at <= 10_000
    expect_frames("a", ["9f 00000001 06", "9f 00000002 01", "9f 00000003 01", "ff 07", "closed"])
  })
}

test "a shutdown ends the taking of a closed tool's writes" with scenarios {
  with_press(() => {
    dial_in_lathe()
    for_lathe = List.filled(255, write(0, "0000 2222", to: "lathe"))
    exchange("a", [write(0, "0100 0000")] + for_lathe + [write(1, "0101 0001")], [])
    close("a")
    expect_frames("press", ["a1 00000001 0100 0000"])
    a_second_into_shutdown(() => { exchange("press", ["21 00000001"], ["ff 07", "closed"]) })
  })
}

// ## Requests that race with the signal

// Sends a tool's last bytes, and lets the press confirm every write that it's sent. Returns how
// many that was, and all that the tool was told.
fn send_and_confirm(last_bytes: [u8]) -> (Int, List<Text>) {
  var told = send_bytes("a", last_bytes), trips = receive("press"), confirmed = 0
  while trips.first() is some(trip) and trip.starts_with("a1") {
    trips = send("press", ["21 {trip[2..10]}"])
    confirmed += 1
  }

  if not told.has("closed") { told += receive("a") }
  (confirmed, told)
}

fn race_shutdown(last_bytes: [u8]) -> (Int, List<Text>) {
  simulate(only: [], () => tasks.all(send_sigterm, () => send_and_confirm(last_bytes))).1
}

test "a write that's accepted just as a shutdown begins is still made" with scenarios {
  with_press(() => {
    outcome = race_shutdown(framed(write(1, "0000 1111")))
    expect outcome == (0, ["ff07", "closed"]) or outcome == (1, ["9100000001", "ff07", "closed"])
  })
}

test "whenever a shutdown begins, each write is either confirmed or never taken" with scenarios {
  with_press(() => {
    exchange("b", [read(1, 0, 1)], [])
    expect_frames("press", ["a0 00000001 0000 0001"])
    exchange("press", ["20 00000001 beef"], [])

    // Of two writes, none, part of one, one, or more has arrived beforehand.
    first = framed(write(1, "0000 1111"))
    both = first + framed(write(2, "0000 2222"))
    sent_before = each(0, 5, first.size, first.size + 5, both.size)
    expect send_bytes("a", both[..sent_before]) == []

    (confirmed, told) = race_shutdown(both[sent_before..])
    expect confirmed >= sent_before / first.size
    expect told == List.filled_by(confirmed, i => "91{(i + 1).hex(8)}") + ["ff07", "closed"]
  })
}

// ## Watches

test "a shutdown doesn't wait for watches, or for a trip that's only for them" with scenarios {
  with_press(timeout: "10m", () => {
    exchange("a", List.filled_by(4, i => watch(i, 1000 * i, 1, 10)), List.filled_by(4, watching))
    expect_frames("press", ["a0 00000001 0000 0001"])
    expect_prompt_shutdown()
    for name in ["a", "press"] { expect_frames(name, ["ff 07", "closed"]) }
  })
}

test "a request in a shutdown waits for no more polls, and causes none" with scenarios {
  with_press(() => {
    exchange("a", [watch(1, 0), watch(2, 0x30, 1, 10)], [watching(1), watching(2)])
    exchange("a", [write(3, "0000 1111")], [])
    expect_frames("press", ["a0 00000001 0000 0001"])
    a_second_into_shutdown(() => {
      exchange("press", ["20 00000001 beef"], ["a1 00000002 0000 1111"])
      exchange("press", ["21 00000002"], ["ff 07", "closed"])
      expect_frames("a", ["91 00000003", "ff 07", "closed"])
    })
  })
}

// ## Tools that are behind

test "a shutdown doesn't wait for a tool that has stopped reading its updates" with scenarios {
  with_running_press(2048, () => {
    var tool = stalled_tool()
    match each("stays", "stops a watch", "stops sending") {
      "stops a watch" => tool.send([stop(0)])
      "stops sending" => Net.shutdown(tool.socket)
      else => {}
    }

    wait(100ms)
    expect_prompt_shutdown()
    _ = tool.read_all()
    expect not tool.input.contains([0xff, 0x07])
  })
}

test "a tool that reads again in a shutdown gets whole frames, a goodbye and time for a reply"
    with scenarios {
  with_running_press(2048, () => {
    var tool = stalled_tool()
    is_owed = each(true, false)
    if is_owed { tool.send([write(1, "1000 0001")]) }
    wait(100ms)
    (told, _) = tasks.all(() => {
      wait(if is_owed { 5s } else { 200ms })
      tool.read_all()
    }, send_sigterm)

    expect told.last() == "ff07" and told.has("9100000001") == is_owed and tool.input == []

    // A socket holds 16 updates and a batch as many. The unsent results aren't put ahead of those.
    expect told.count(body => body.starts_with("95")) <= 33
  })
}

test "a shutdown doesn't reset a watching tool while a reply is still on its way" with scenarios {
  with_running_press(2048, () => {
    var tool = new_tool()
    tool.send(List.filled_by(each(8, 15, 16, 17), i => watch(i, 0, 2048, 200)))
    wait(10ms)
    tool.send([write(1, "1000 0001")])
    for value in 100..105 {
      Press.fill(value)
      wait(200ms)
    }

    (told, _) = tasks.all(() => {
      wait(3s)
      tool.read_all()
    }, send_sigterm)

    expect told.has("9100000001")
  })
}

// The tool's system accepts less than this many long frames, and the relay's holds as many again.
const frames_to_fall_behind = 8

type LongFrames = Int where 0 <= it <= 40
type CatchUpMs = Int where 100 <= it <= 9800
type LateInput = nothing | a_read | part_of_a_read | a_bad_frame | a_flood

// Has the tool start this many watches, whose first results are all that they have.
fn Peer.start_long_watches(self, first_tag: Int, count: Int) {
  @send(List.filled_by(count, i => watch(first_tag + i, 0, 2048)))
  wait(10ms)
}

fn Peer.send_late(self, input: LateInput) {
  late = framed(read(9, 0, 1))
  _ = Net.write(@socket, match input {
    :nothing => late[..0]
    :a_read => late
    :part_of_a_read => late[..5]
    :a_bad_frame => framed("77")
    :a_flood => late.repeat(20_000)
  })
}

test "a tool that catches up in a shutdown gets every reply, whatever it sends first" (
  updates: LongFrames?,
  reads: LongFrames,
  is_write_unfinished: Bool,
  late_input: LateInput,
  catch_up_ms: CatchUpMs,
) with scenarios {
  with_running_press(2048, () => {
    Press.fill(7)
    var tool = new_tool()
    if updates is some(count) { tool.start_long_watches(0, count) }
    if is_write_unfinished { Press.slow_down(400ms) }
    tool.send(List.filled(reads, read(1, 0, 2048)) + [write(2, "1388 0007")])
    wait(200ms)

    since = checkpoint()
    (told, _) = tasks.all(() => {
      wait(1ms * catch_up_ms)

      // A tool whose system has every reply isn't waited for. If it then sends, a simulated system
      // throws those replies away, which the relay can't prevent.
      if (updates else 0) + reads >= frames_to_fall_behind { tool.send_late(late_input) }
      tool.read_all()
    }, send_sigterm)

    expect told.count(body => body == "9000000001{"0007".repeat(2048)}") == reads
    expect told.has("9100000002") and since.exit_codes() == [0]
  })
}

test "a tool that never reads delays the exit only if owed a reply, and by 10 seconds at most" (
  updates_before: LongFrames,
  updates_after: LongFrames,
  late_input: LateInput,
) with scenarios {
  with_running_press(2048, () => {
    Press.fill(7)
    tool = new_tool()
    tool.start_long_watches(0, updates_before)

    // The reply is sent together with the updates after it.
    tool.send([stats(1)] + List.filled_by(updates_after, i => watch(100 + i, 0, 2048)))
    wait(200ms)

    since = checkpoint()
    (taken, _) = tasks.all(
      () => {
        send_sigterm()
        checkpoint().at - since.at
      },
      () => {
        wait(100ms)
        tool.send_late(late_input)
      },
    )

    expect since.exit_codes() == [0]
    expect if updates_before < frames_to_fall_behind {
      taken < 2000
    } else {
      9800 < taken <= 10_000
    }
  })
}

test "a tool that's owed replies stops delaying a shutdown once it has gone" with scenarios {
  with_running_press(2048, () => {
    tool = new_tool()
    if each(true, false) { tool.start_long_watches(0, 1) }
    tool.send(List.filled(each(10, 40), read(1, 0, 2048)))
    wait(200ms)
    _ = tasks.all(expect_prompt_shutdown, () => {
      wait(700ms)
      if each(true, false) { Net.shutdown(tool.socket) }
      wait(100ms)
      Net.close(tool.socket)
    })
  })
}
