// Runs the real main on a simulated network and clock, and tests its settings. The other tests that
// do so are in scenes/, by subject, and what they share is in scenes/helpers/.
import tasks
import server/scenarios { close, send_sigterm, start, wait, write_bytes }
import ./scenes/helpers/connections {
  declare, dial_in, dial_in_lathe, exchange, expect_frames, expect_stats, receive, send, sign_in,
  with_press,
}
import ./scenes/helpers/fake_press { FakePress, Press, repeats, trips_during, with_running_press }
import ./scenes/helpers/frames {
  addresses, controller_hello, framed, lathe_token, own_cells, plain_layout, press_token, read,
  recent, stats, stop, tool_hello, tool_token, update, watch, watching, write,
}
import ./scenes/helpers/peers { Peer, new_tool }

with Press = FakePress {}

const relay_settings: [Str; 4] = [
  "--listen",
  "127.0.0.1:8090",
  "TOOL_TOKENS=panel:{tool_token}",
  "CONTROLLER_TOKENS=press:{press_token},lathe:{lathe_token}",
]

pub fn with_relay(scenario: fn()) { scenarios.run(main, settings: relay_settings, scenario) }

// ## Connecting

// Expects the relay to refuse this value of a variable, without listening or showing the token.
fn expect_too_long(variable: Str, value: Str, token: Str) {
  ran = scenarios.run_command("{variable}='{value}' --listen 127.0.0.1:8090")
  expect ran.exit_code == 2 and ran.stdout == ""
  expect ran.stderr.contains(variable) and ran.stderr.contains("a token can be at most 255 bytes")
  expect not ran.stderr.contains(token.first_bytes(16))
}

test "a token of 256 bytes stops the relay from starting" with scenarios {
  with_relay(() => {
    send_sigterm()
    token = "k".repeat(256)
    expect_too_long(each("TOOL_TOKENS", "CONTROLLER_TOKENS"), "press:{token}", token)
  })
}

type TokenForm = pairs | json | escaped_json

// Gives the token to the press, between two others. One of those has the longest name.
fn token_list(token: Str, form: TokenForm) -> Text {
  name = "n".repeat(255)
  if form is :pairs {
    return "{name}:{tool_token},press:{token},lathe:{lathe_token}"
  }

  written = if form is :json { copy token } else { token.replace("k", `\u006b`) }
  " \{\"{tool_token}\":\"{name}\",\"{written}\":\"press\",\"{lathe_token}\":\"lathe\"}"
}

test "the relay starts just if every token can sign in, however it's written" with scenarios {
  with_relay(() => {
    send_sigterm()
    size = each(254, 255, 256, 16_385)
    token = each("kk", "é", "k:").repeat(100) + "k".repeat(size - 200)
    value = token_list(token, each(TokenForm.all))
    if size > 255 {
      for variable in ["TOOL_TOKENS", "CONTROLLER_TOKENS"] {
        expect_too_long(variable, value, token)
      }
    } else {
      start(["TOOL_TOKENS={value}", "CONTROLLER_TOKENS={value}"])
      exchange("a", [tool_hello(token)], ["80"])
      exchange("press", [controller_hello(token), "03 0008 0000"], ["80"])
    }
  })
}

// ## A full relay

// The real relay takes as many connections as fit on its machine. This one takes four.
fn small_main() -> u8 {
  run(listener.Options { ..session.options, max_connections: 4 }) catch _ { return 1 }
  0
}

pub fn with_small_relay(scenario: fn()) {
  scenarios.run(small_main, settings: relay_settings, scenario)
}

// ## Slow peers

test "a --timeout that no controller could meet is refused" with scenarios {
  with_relay(() => {
    send_sigterm()
    expect scenarios.run_command("--listen 127.0.0.1:8090 --timeout 0s").exit_code == 2
  })
}

// ## Starting and ending a watch

test "a watch gets its first values, and isn't taken for a read with its tag" with scenarios {
  with_press(() => {
    exchange("a", [watch(7, 0, 2), read(7, 3, 1)], ["93 00000007"])
    expect_frames("press", ["a0 00000001 0000 0004"])
    exchange("press", ["20 00000001 1000 1001 1002 1003"], [])
    expect_frames("a", ["95 00000007 00 1000 1001", "90 00000007 1003"])
    expect_stats(1, 1)
    exchange("a", [stop(7), stop(7)], ["94 00000007", "94 00000007"])
  })
}

test "a watch follows its controller as that comes, goes and changes its layout" with scenarios {
  with_relay(() => {
    sign_in("a")
    exchange("a", [watch(1, 5)], [watching(1), update(1, "01 01")])
    for has_gap in [false, true, false] {
      if has_gap {
        dial_in("press", "03 007d 0001 0005 0005")
        expect_frames("a", [update(1, "01 03")])
        expect_frames("press", [])
      } else {
        expect declare("press", plain_layout) == ["80", "a00000000100050001"]
        exchange("press", ["20 00000001 0005"], [])
        expect_frames("a", [update(1, "00 0005")])
      }

      close("press")
      expect_frames("a", [update(1, "01 01")])
    }
  })
}

test "a watch is polled again when its controller replaces its connection" with scenarios {
  with_press(() => {
    exchange("a", [watch(1, 0)], [watching(1)])
    expect_frames("press", ["a0 00000001 0000 0001"])
    expect declare("again", "03 0008 0000") == ["80", "a00000000100000001"]
    exchange("again", ["20 00000001 beef"], [])
    expect_frames("a", [update(1, "01 01"), update(1, "00 beef")])
  })
}

test "a watch gets failure 1 at each new dial, even if the new layout forbids its cells"
    with scenarios {
  with_press(plain_layout, () => {
    exchange("a", ["13 00000001 05 7072657373 000a 0002 00c8"], ["93 00000001"])
    exchange("press", [], ["a0 00000001 000a 0002"])
    _ = send("press", ["20 00000001 000a 000b"])
    expect_frames("a", ["95 00000001 00 000a 000b"])
    for connection in ["second", "third"] {
      dial_in(connection, "03 007d 0001 000b 000b")
      expect_frames("a", ["95 00000001 01 01", "95 00000001 01 03"])
    }

    expect declare("fourth", plain_layout) == ["80", "a000000001000a0002"]
    _ = send("fourth", ["20 00000001 000a 000b"])
    expect_frames("a", ["95 00000001 01 01", "95 00000001 00 000a 000b"])
  })
}

test "a watch is turned away with the first failure that applies" with scenarios {
  with_press(() => {
    exchange("a", [watch(1, 0)], [watching(1)])
    for (start, count) in [(0, 0), (0, 2049), (65_535, 2)] {
      exchange("a", [watch(1, start, count, 9)], ["9f 00000001 02"])
    }

    exchange("a", [watch(1, 0, 1, each(0, 9))], ["9f 00000001 07"])
    exchange("a", [watch(1, 5, 1, 10)], ["9f 00000001 08"])
    exchange("a", [watch(1, 0, 1, 10, to: "lathe")], ["9f 00000001 08"])

    // The first goes on, and its tag is free once it's stopped.
    expect_frames("press", ["a0 00000001 0000 0001"])
    exchange("press", ["20 00000001 beef"], [])
    exchange("a", [], [update(1, "00 beef")])
    exchange("a", [stop(1), watch(1, 0)], ["94 00000001", watching(1)])
    expect_frames("press", ["a0 00000002 0000 0001"])
    exchange("press", ["20 00000002 beef"], [])
    exchange("a", [], [update(1, "00 beef")])
  })
}

test "a tool has 1,024 watches and a name 4,096, which leave room for requests" with scenarios {
  with_press(timeout: "10m", () => {
    for tool in 0..4 {
      sign_in("tool-{tool}")
      exchange(
        "tool-{tool}",
        List.filled_by(1025, i => watch(i, 0)) + [watch(0, 0), watch(1024, 0, 1, 10, to: "lathe")],
        List.filled_by(1024, watching) + ["9f 00000400 05", "9f 00000000 08", "9f 00000400 05"],
      )
    }

    exchange("tool-0", [write(1, "0000 1111"), read(2, 0, 1)], [])
    exchange("a", [watch(1, 0), read(2, 0, 1)], ["9f 00000001 05"])
    exchange("a", [watch(3, 0, 1, 10, to: "lathe")], [watching(3), update(3, "01 01")])
    expect_frames("press", ["a0 00000001 0000 0001"])
    exchange("press", ["20 00000001 1000"], ["a0 00000002 0000 0001"])
    exchange("press", ["20 00000002 1000"], ["a1 00000003 0000 1111"])
    exchange("press", ["21 00000003"], ["a0 00000004 0000 0001"])
    exchange("press", ["20 00000004 1111"], [])
    expect_frames("a", ["90 00000002 1111"])
    expect receive("tool-0").filter(body => not body.starts_with("95"))
      == ["9100000001", "90000000021111"]

    close("tool-3")
    wait(100ms)
    exchange("a", [watch(1, 0)], [watching(1)])
  })
}

test "no update follows a stop, and no trip sets out" with scenarios {
  with_press(() => {
    exchange("a", [watch(1, 0), watch(2, 0x30)], [watching(1), watching(2)])
    expect_frames("press", ["a0 00000001 0000 0001"])
    exchange("a", [stop(1), stop(2)], ["94 00000001", "94 00000002"])
    exchange("press", ["20 00000001 beef"], [])
    exchange("a", [watch(3, 0x20), stop(3)], [watching(3), update(3, "01 03"), "94 00000003"])
  })
}

test "stopping a tool's only watch leaves its waiting requests alone" with scenarios {
  with_press(plain_layout, () => {
    exchange("a", [watch(1, 0)], [watching(1)])
    expect_frames("press", ["a0 00000001 0000 0001"])
    exchange("press", ["20 00000001 0000"], [])
    expect_frames("a", [update(1, "00 0000")])

    exchange("a", [read(1, 0x3e8, 1), read(2, 0x7d0, 1), write(3, "0bb8 0007")], [])
    expect_frames("press", ["a0 00000002 03e8 0001"])
    exchange("a", [stop(1)], ["94 00000001"])
    exchange("press", ["20 00000002 03e8"], ["a0 00000003 07d0 0001"])
    exchange("press", ["20 00000003 07d0"], ["a1 00000004 0bb8 0007"])
    exchange("press", ["21 00000004"], [])
    expect_frames("a", ["90 00000001 03e8", "90 00000002 07d0", "91 00000003"])
  })
}

test "a watch that starts behind a write with its tag takes one trip, after the write"
    with scenarios {
  with_press(plain_layout, () => {
    exchange("a", [read(1, 0x3e8, 1), write(2, "0005 0007")], [])
    expect_frames("press", ["a0 00000001 03e8 0001"])
    exchange("a", [watch(2, 5)], ["93 00000002"])
    exchange("press", ["20 00000001 03e8"], ["a1 00000002 0005 0007"])
    exchange("press", ["21 00000002"], ["a0 00000003 0005 0001"])
    exchange("press", ["20 00000003 0007"], [])
    expect_frames("a", ["90 00000001 03e8", "91 00000002", "95 00000002 00 0007"])
  })
}

test "a watched cell that's never answered gets its controller dropped until it's a gap"
    with scenarios {
  with_press(plain_layout, timeout: "1s", () => {
    exchange("a", [watch(1, 7000)], [watching(1)])
    expect_frames("press", ["a0 00000001 1b58 0001"])
    wait(500ms)
    expect_frames("press", [])
    expect_frames("press", ["ff 05", "closed"])

    expect declare("second", plain_layout) == ["80", "a0000000011b580001"]
    wait(600ms)
    expect_frames("second", [])
    expect_frames("second", ["ff 05", "closed"])
    expect_frames("a", ["95 00000001 01 01"])

    dial_in("third", "03 007d 0001 1b58 1b58")
    expect_frames("a", ["95 00000001 01 03"])
    exchange("a", [read(2, 0, 1)], [])
    expect_frames("third", ["a0 00000001 0000 0001"])
    exchange("third", ["20 00000001 0000"], [])
    expect_frames("a", ["90 00000002 0000"])
  })
}

// ## Watches, with a press that answers by itself

test "a watch is read in each period, and only a change is sent" with scenarios {
  with_running_press(() => {
    exchange(
      "a",
      ["13 00000007 05 7072657373 000a 0002 0064"],
      ["93 00000007", "95 00000007 00 000a 000b"],
    )
    expect repeats(trips_during(1s), ["read 10-11"], 10)
    expect_frames("a", [])
    Press.set(11, 99)
    wait(1s)
    expect_frames("a", ["95 00000007 00 000a 0063"])
    exchange("a", ["14 00000007"], ["94 00000007"])
    Press.set(11, 100)
    expect trips_during(1s) == []
    expect_frames("a", [])
  })
}

test "a watch of half a pair reads both cells, and is told only of its own" with scenarios {
  with_running_press(pairs: "0007", () => {
    exchange("a", [watch(1, 8, 1, 100)], [watching(1), "95 00000001 00 0008"])
    Press.set(7, 99)
    wait(1s)
    expect_frames("a", [])
    Press.set(8, 99)
    expect_frames("a", ["95 00000001 00 0063"])
    expect Set.of(Press.take_trips()) == Set.of(["read 7-8"])
  })
}

test "watches share their trips, whenever each of them started" with scenarios {
  with_running_press(() => {
    _ = tasks.map_index(10, i => {
      sign_in("tool-{i}")
      _ = tasks.sleep(37ms * i)
      exchange(
        "tool-{i}",
        [watch(1, 10 * i, 2, 500)],
        [watching(1), update(1, "00 {addresses(10 * i, 2)}")],
      )
    })

    var asker = new_tool()
    before = asker.trips_saved()
    expect repeats(trips_during(3s), ["read 0-91"], 6)
    expect asker.trips_saved() == before + 6 * 9

    exchange("a", [watch(1, 100, 1, 250)], [watching(1), update(1, "00 0064")])
    expect repeats(trips_during(3s), ["read 0-100", "read 100-100"], 6)
  })
}

fn Peer.trips_saved(edit self) -> Int {
  @send([stats(0)])
  Int(@next()?.last_bytes(16).parse_digits(16) else panic("no statistics"))
}

test "a write to a watch's cells has it polled at once" with scenarios {
  with_running_press(() => {
    exchange("a", [watch(1, 10, 2)], [watching(1), update(1, "00 000a 000b")])
    _ = Press.take_trips()
    exchange("a", [write(2, "000c 0005"), write(3, "0009 0005")], ["91 00000002", "91 00000003"])
    exchange("a", [write(4, "000b 0005")], ["91 00000004", update(1, "00 000a 0005")])
    exchange("a", [write(5, "000b 0005")], ["91 00000005"])
    exchange("b", [write(1, "000a 0006")], ["91 00000001"])
    expect_frames("a", [update(1, "00 0006 0005")])
    expect Press.take_trips() == [
      "write 12", "write 9", "write 11", "read 10-11", "write 11", "read 10-11", "write 10",
      "read 10-11",
    ]
  })
}

test "a turn that comes during a watch's poll is never made up" with scenarios {
  with_running_press(() => {
    Press.slow_down(150ms)
    _ = send("a", [watch(1, 0, 1, 100)])
    wait(1s)
    expect repeats(trips_during(2s), ["read 0-0"], 10)
  })
}

test "a watch that falls due during a trip joins ahead of a later write" with scenarios {
  with_press(() => {
    exchange("a", [watch(1, 0, 1, 3000)], [watching(1)])
    expect_frames("press", ["a0 00000001 0000 0001"])
    exchange("b", [read(1, 0x30, 1)], [])
    exchange("press", ["20 00000001 1000"], ["a0 00000002 0030 0001"])
    wait(3s)
    exchange("b", [write(2, "0001 1111")], [])
    exchange("press", ["20 00000002 beef"], ["a0 00000003 0000 0001"])
  })
}

test "a read or a write waits for at most one poll of each watch" with scenarios {
  with_running_press(() => {
    Press.slow_down(50ms)
    _ = send("a", List.filled_by(4, i => watch(i, 1000 * i, 1, 10)))
    wait(5s + 10ms * each(0..5))
    (sent, trip) = each((write(1, "1388 0005"), "write 5000"), (read(1, 5000, 1), "read 5000-5000"))
    _ = Press.take_trips()
    _ = send("b", [sent])
    wait(1s)
    expect Press.take_trips().find(trip) is some(trips_before) and trips_before <= 4
    expect Set.of(trips_during(200ms)).size == 4
  })
}

test "tools that watch and write at once each see their own writes, and end with everyone's"
    with scenarios {
  with_running_press(() => {
    _ = simulate(only: [], () => tasks.map_index(3, cell => {
      var tool = new_tool(), stored = 0, last = ""
      tool.send(
        [watch(0, 0, 3)] + List.filled_by(4, i => write(i + 1, "000{cell} {(101 + i).hex(4)}"))
      )
      for body in tool.read_all() {
        if body.starts_with("91") {
          stored = 100 + Int(body[2..].parse_digits(16) else panic("a tag"))
        }

        if body.starts_with("95") {
          expect body[12 + 4 * cell..16 + 4 * cell] >= stored.hex(4)
          last = body
        }
      }

      expect stored == 104 and last == update(0, "00 0068 0068 0068")
    }))
  })
}

// ## Recent reads

// Expects this reply, with just these trips answered in the meantime.
fn Peer.ask(edit self, body: Str, reply: Str, trips: [Text]) {
  _ = Press.take_trips()
  @send([body])
  expect @next() == reply.replace(" ", "") and Press.take_trips() == trips
}

test "a recent read takes the newest values without a trip, and an ordinary one doesn't"
    with scenarios {
  with_running_press(() => {
    var first = new_tool(), second = new_tool()
    sent = "15 00000001 05 7072657373 000a 0002 1388"
    first.ask(sent, "90 00000001 000a 000b", ["read 10-11"])
    Press.set(11, 99)
    second.ask(sent, "90 00000001 000a 000b", [])
    expect_stats(1, 1)
    first.ask(read(2, 10, 2), "90 00000002 000a 0063", ["read 10-11"])
    second.ask(sent, "90 00000001 000a 0063", [])
  })
}

test "a recent read takes a trip if the value is too old, and always with an age of 0"
    with scenarios {
  with_running_press(() => {
    var tool = new_tool()
    tool.ask(read(1, 10, 1), own_cells(1, 10, 1), ["read 10-10"])
    wait(300ms)
    tool.ask(recent(2, 10, 1, age: 100), own_cells(2, 10, 1), ["read 10-10"])
    tool.ask(recent(3, 10, 1, age: 0), own_cells(3, 10, 1), ["read 10-10"])
    tool.ask(recent(4, 10, 1, age: 65_535), own_cells(4, 10, 1), [])
    wait(65s)
    tool.ask(recent(5, 10, 1, age: 65_535), own_cells(5, 10, 1), [])
    wait(535ms)
    tool.ask(recent(6, 10, 1, age: 65_535), own_cells(6, 10, 1), ["read 10-10"])
  })
}

test "a recent read may use several trips, but if one cell is missing they're all read"
    with scenarios {
  with_running_press(() => {
    var tool = new_tool()
    tool.ask(read(1, 0, 10), own_cells(1, 0, 10), ["read 0-9"])
    tool.ask(read(2, 10, 10), own_cells(2, 10, 10), ["read 10-19"])
    tool.ask(recent(3, 5, 10), own_cells(3, 5, 10), [])
    tool.ask(recent(4, 15, 10), own_cells(4, 15, 10), ["read 15-24"])
  })
}

test "a recent read can use the cells between two watches, which go on taking their trips"
    with scenarios {
  with_running_press(() => {
    _ = send("a", [watch(1, 0, 1, 200), watch(2, 90, 1, 200)])
    wait(1s)
    _ = Press.take_trips()
    exchange("b", [recent(1, 40, 10)], [own_cells(1, 40, 10)])
    expect Press.take_trips() == ["read 0-90"]  // An exchange lasts for one period.
    expect repeats(trips_during(1s), ["read 0-90"], 5)
  })
}

test "a recent read doesn't wait for a busy controller, and saves each of its own trips"
    with scenarios {
  with_running_press(() => {
    var tool = new_tool()
    trips: List<Text> = ["read 0-124", "read 125-249", "read 250-299"]
    tool.ask(read(1, 0, 300), own_cells(1, 0, 300), trips)
    Press.slow_down(1s)
    exchange("a", [read(1, 1000, 1)], [])
    tool.ask(recent(2, 0, 300), own_cells(2, 0, 300), [])
    wait(1s)
    expect_frames("a", [own_cells(1, 1000, 1)])
    expect_stats(4, 3)
  })
}

test "a slow trip's values can be too old for a recent read when they arrive" with scenarios {
  with_running_press(() => {
    var tool = new_tool()
    Press.slow_down(400ms)
    tool.ask(read(1, 5, 1), own_cells(1, 5, 1), ["read 5-5"])
    tool.ask(recent(2, 5, 1, age: 300), own_cells(2, 5, 1), ["read 5-5"])
    tool.ask(recent(3, 5, 1, age: 2000), own_cells(3, 5, 1), [])
  })
}

test "a recent read fails as a read does, and uses no refusal or earlier connection's value"
    with scenarios {
  with_relay(() => {
    layout = "03 007d 0001 0032 0032"
    dial_in("press", layout)
    sign_in("a")
    exchange("a", [read(1, 10, 1)], [])
    exchange("press", [], ["a0 00000001 000a 0001"])
    exchange("press", ["20 00000001 000a"], [])
    expect_frames("a", [own_cells(1, 10, 1)])
    exchange(
      "a",
      [recent(2, 10, 0), recent(3, 10, 2049), recent(4, 65_535, 2), recent(5, 50, 1)],
      ["9f 00000002 02", "9f 00000003 02", "9f 00000004 02", "9f 00000005 03"],
    )
    for trip in ["00000002", "00000003"] {
      exchange("a", [recent(6, 20, 1)], [])
      expect_frames("press", ["a0 {trip} 0014 0001"])
      exchange("press", ["2e {trip} 02"], [])
      expect_frames("a", ["9e 00000006 02"])
    }

    exchange("a", [recent(7, 10, 1)], [own_cells(7, 10, 1)])
    if each(true, false) {
      close("press")
      wait(100ms)
      exchange("a", [recent(8, 10, 1), recent(9, 10, 0)], ["9f 00000008 01", "9f 00000009 01"])
    }

    dial_in("again", layout)
    exchange("a", [recent(10, 10, 1, age: 65_535)], [])
    expect_frames("again", ["a0 00000001 000a 0001"])
  })
}

// ## Recent reads among writes, and at the limits

// Like `with_press`, but cells 0 and 1 have just been fetched, on the first trip.
fn with_recent_values(scenario: fn()) {
  with_press(() => {
    exchange("b", [read(0, 0, 2)], [])
    expect_frames("press", ["a0 00000001 0000 0002"])
    exchange("press", ["20 00000001 1000 1001"], [])
    expect_frames("b", ["90 00000000 1000 1001"])
    scenario()
  })
}

test "a recent read waits for an earlier write, whoever sent it and whatever its cells"
    with scenarios {
  with_recent_values(() => {
    cell = each("0001", "0030")
    exchange(each("a", "b"), [recent(1, 0, 2), write(2, "{cell} 1111")], ["90 00000001 1000 1001"])
    exchange("a", [recent(3, 0, 2)], [])
    expect_frames("press", ["a1 00000002 {cell} 1111"])
    exchange("press", ["21 00000002"], ["a0 00000003 0000 0002"])
    exchange("press", ["20 00000003 2000 1111"], [])
    expect receive("a").last() == "900000000320001111"
  })
}

test "after a write a recent read takes a trip, unless the write wasn't made" with scenarios {
  with_recent_values(() => {
    exchange("a", [write(1, "0020 1111"), write(2, "0000 1111")], ["9f 00000001 03"])
    expect_frames("press", ["a1 00000002 0000 1111"])
    exchange("press", ["2e 00000002 09"], [])
    exchange("a", [recent(3, 0, 1)], ["9e 00000002 09", "90 00000003 1000"])

    exchange("a", [write(4, "0000 1111")], [])
    exchange("press", [], ["a1 00000003 0000 1111"])
    exchange("press", ["21 00000003"], [])
    exchange("a", [recent(5, each(0, 1), 1)], ["91 00000004"])
    expect receive("press").size == 1
  })
}

test "a new watch takes a trip, however recent its cells are" with scenarios {
  with_recent_values(() => {
    exchange("a", [watch(1, 0)], [watching(1)])
    expect_frames("press", ["a0 00000002 0000 0001"])
  })
}

test "a full line turns away only a recent read that would have to join it" with scenarios {
  with_recent_values(() => {
    for tool in 0..16 {
      _ = write_bytes("tool-{tool}", framed(tool_hello()), 1ms)
      _ = write_bytes("tool-{tool}", framed(read(1, 0x30, 1)).repeat(256), 1ms)
    }

    exchange(
      "a",
      [recent(1, 0, 2), recent(2, 0, 3), recent(3, 0, 2, age: 0)],
      ["90 00000001 1000 1001", "9f 00000002 05", "9f 00000003 05"],
    )
  })
}

test "a controller's values serve no recent read of another, and its writes spoil none"
    with scenarios {
  with_recent_values(() => {
    dial_in_lathe()
    exchange("a", [recent(1, 0, 1, to: "lathe"), write(2, "0000 1111", to: "lathe")], [])
    expect_frames("lathe", ["a0 00000001 0000 0001"])
    exchange("lathe", ["20 00000001 beef"], ["a1 00000002 0000 1111"])
    exchange("lathe", ["21 00000002"], [])
    exchange("b", [recent(1, 0, 1)], ["90 00000001 1000"])
  })
}

test "a tool may send more than 256 recent reads at once" with scenarios {
  with_recent_values(() => {
    exchange(
      "a",
      List.filled_by(600, i => recent(i, 1, 1)),
      List.filled_by(600, i => "90 {i.hex(8)} 1001"),
    )
    expect_stats(1, 600)
  })
}

test "tools that write and read recent values at once each see their own writes" with scenarios {
  with_running_press(() => {
    _ = simulate(only: [], () => tasks.map_index(3, cell => {
      var tool = new_tool()
      for value in 101..104 {
        // The first read is sent before the write is confirmed, and the second afterward.
        tool.send([write(0, "{cell.hex(4)} {value.hex(4)}"), recent(1, 0, 3)])
        expect tool.next() == "9100000000"
        tool.send([recent(1, 0, 3)])
        for _ in 0..2 {
          expect tool.next() is some(body) and body[10 + 4 * cell..14 + 4 * cell] == value.hex(4)
        }
      }
    }))
  })
}
