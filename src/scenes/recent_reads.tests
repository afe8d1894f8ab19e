// Recent reads.
import tasks
import server/scenarios { close, wait, write_bytes }
import /src/main { with_relay }
import ./helpers/connections {
  dial_in, dial_in_lathe, exchange, expect_frames, expect_stats, receive, send, sign_in, with_press,
}
import ./helpers/fake_press { FakePress, Press, repeats, trips_during, with_running_press }
import ./helpers/frames { framed, own_cells, read, recent, tool_hello, watch, watching, write }
import ./helpers/peers { Peer, new_tool }

with Press = FakePress {}

// Expects this reply, with just these trips answered in the meantime.
fn Peer.ask(edit self, body: Str, reply: Str, trips: [Text]) {
  _ = Press.take_trips()
  @send([body])
  expect @next() == reply.replace(" ", "") and Press.take_trips() == trips
}

// Like `with_press`, but cells 0 and 1 have just been fetched, on the first trip.
fn with_recent_values(scenario: fn()) {
  with_press(() => {
    exchange("b", [read(0, 0, 2)], [])
    expect_frames("press", ["a0 00000001 0000 0002"])
    exchange("press", ["20 00000001 1000 1001"], [])
    expect_frames("b", ["90 00000000 1000 1001"])
    scenario()
  })
}

// ## Which values are recent enough

test "a recent read takes the newest values without a trip, and an ordinary one doesn't"
    with scenarios {
  with_running_press(() => {
    var first = new_tool(), second = new_tool()
    sent = "15 00000001 05 7072657373 000a 0002 1388"
    first.ask(sent, "90 00000001 000a 000b", ["read 10-11"])
    Press.set(11, 99)
    second.ask(sent, "90 00000001 000a 000b", [])
    expect_stats(1, 1)
    first.ask(read(2, 10, 2), "90 00000002 000a 0063", ["read 10-11"])
    second.ask(sent, "90 00000001 000a 0063", [])
  })
}

test "a recent read takes a trip if the value is too old, and always with an age of 0"
    with scenarios {
  with_running_press(() => {
    var tool = new_tool()
    tool.ask(read(1, 10, 1), own_cells(1, 10, 1), ["read 10-10"])
    wait(300ms)
    tool.ask(recent(2, 10, 1, age: 100), own_cells(2, 10, 1), ["read 10-10"])
    tool.ask(recent(3, 10, 1, age: 0), own_cells(3, 10, 1), ["read 10-10"])
    tool.ask(recent(4, 10, 1, age: 65_535), own_cells(4, 10, 1), [])
    wait(65s)
    tool.ask(recent(5, 10, 1, age: 65_535), own_cells(5, 10, 1), [])
    wait(535ms)
    tool.ask(recent(6, 10, 1, age: 65_535), own_cells(6, 10, 1), ["read 10-10"])
  })
}

test "a recent read may use several trips, but if one cell is missing they're all read"
    with scenarios {
  with_running_press(() => {
    var tool = new_tool()
    tool.ask(read(1, 0, 10), own_cells(1, 0, 10), ["read 0-9"])
    tool.ask(read(2, 10, 10), own_cells(2, 10, 10), ["read 10-19"])
    tool.ask(recent(3, 5, 10), own_cells(3, 5, 10), [])
    tool.ask(recent(4, 15, 10), own_cells(4, 15, 10), ["read 15-24"])
  })
}

test "a recent read can use the cells between two watches, which go on taking their trips"
    with scenarios {
  with_running_press(() => {
    _ = send("a", [watch(1, 0, 1, 200), watch(2, 90, 1, 200)])
    wait(1s)
    _ = Press.take_trips()
    exchange("b", [recent(1, 40, 10)], [own_cells(1, 40, 10)])
    expect Press.take_trips() == ["read 0-90"]  // An exchange lasts for one period.
    expect repeats(trips_during(1s), ["read 0-90"], 5)
  })
}

test "a recent read doesn't wait for a busy controller, and saves each of its own trips"
    with scenarios {
  with_running_press(() => {
    var tool = new_tool()
    trips: List<Text> = ["read 0-124", "read 125-249", "read 250-299"]
    tool.ask(read(1, 0, 300), own_cells(1, 0, 300), trips)
    Press.slow_down(1s)
    exchange("a", [read(1, 1000, 1)], [])
    tool.ask(recent(2, 0, 300), own_cells(2, 0, 300), [])
    wait(1s)
    expect_frames("a", [own_cells(1, 1000, 1)])
    expect_stats(4, 3)
  })
}

test "a slow trip's values can be too old for a recent read when they arrive" with scenarios {
  with_running_press(() => {
    var tool = new_tool()
    Press.slow_down(400ms)
    tool.ask(read(1, 5, 1), own_cells(1, 5, 1), ["read 5-5"])
    tool.ask(recent(2, 5, 1, age: 300), own_cells(2, 5, 1), ["read 5-5"])
    tool.ask(recent(3, 5, 1, age: 2000), own_cells(3, 5, 1), [])
  })
}

test "a recent read fails as a read does, and uses no refusal or earlier connection's value"
    with scenarios {
  with_relay(() => {
    layout = "03 007d 0001 0032 0032"
    dial_in("press", layout)
    sign_in("a")
    exchange("a", [read(1, 10, 1)], [])
    exchange("press", [], ["a0 00000001 000a 0001"])
    exchange("press", ["20 00000001 000a"], [])
    expect_frames("a", [own_cells(1, 10, 1)])
    exchange(
      "a",
      [recent(2, 10, 0), recent(3, 10, 2049), recent(4, 65_535, 2), recent(5, 50, 1)],
      ["9f 00000002 02", "9f 00000003 02", "9f 00000004 02", "9f 00000005 03"],
    )
    for trip in ["00000002", "00000003"] {
      exchange("a", [recent(6, 20, 1)], [])
      expect_frames("press", ["a0 {trip} 0014 0001"])
      exchange("press", ["2e {trip} 02"], [])
      expect_frames("a", ["9e 00000006 02"])
    }

    exchange("a", [recent(7, 10, 1)], [own_cells(7, 10, 1)])
    if each(true, false) {
      close("press")
      wait(100ms)
      exchange("a", [recent(8, 10, 1), recent(9, 10, 0)], ["9f 00000008 01", "9f 00000009 01"])
    }

    dial_in("again", layout)
    exchange("a", [recent(10, 10, 1, age: 65_535)], [])
    expect_frames("again", ["a0 00000001 000a 0001"])
  })
}

test "a new watch takes a trip, however recent its cells are" with scenarios {
  with_recent_values(() => {
    exchange("a", [watch(1, 0)], [watching(1)])
    expect_frames("press", ["a0 00000002 0000 0001"])
  })
}

// ## Among writes

test "a recent read waits for an earlier write, whoever sent it and whatever its cells"
    with scenarios {
  with_recent_values(() => {
    cell = each("0001", "0030")
    exchange(each("a", "b"), [recent(1, 0, 2), write(2, "{cell} 1111")], ["90 00000001 1000 1001"])
    exchange("a", [recent(3, 0, 2)], [])
    expect_frames("press", ["a1 00000002 {cell} 1111"])
    exchange("press", ["21 00000002"], ["a0 00000003 0000 0002"])
    exchange("press", ["20 00000003 2000 1111"], [])
    expect receive("a").last() == "900000000320001111"
  })
}

test "after a write a recent read takes a trip, unless the write wasn't made" with scenarios {
  with_recent_values(() => {
    exchange("a", [write(1, "0020 1111"), write(2, "0000 1111")], ["9f 00000001 03"])
    expect_frames("press", ["a1 00000002 0000 1111"])
    exchange("press", ["2e 00000002 09"], [])
    exchange("a", [recent(3, 0, 1)], ["9e 00000002 09", "90 00000003 1000"])

    exchange("a", [write(4, "0000 1111")], [])
    exchange("press", [], ["a1 00000003 0000 1111"])
    exchange("press", ["21 00000003"], [])
    exchange("a", [recent(5, each(0, 1), 1)], ["91 00000004"])
    expect receive("press").size == 1
  })
}

test "a controller's values serve no recent read of another, and its writes spoil none"
    with scenarios {
  with_recent_values(() => {
    dial_in_lathe()
    exchange("a", [recent(1, 0, 1, to: "lathe"), write(2, "0000 1111", to: "lathe")], [])
    expect_frames("lathe", ["a0 00000001 0000 0001"])
    exchange("lathe", ["20 00000001 beef"], ["a1 00000002 0000 1111"])
    exchange("lathe", ["21 00000002"], [])
    exchange("b", [recent(1, 0, 1)], ["90 00000001 1000"])
  })
}

test "tools that write and read recent values at once each see their own writes" with scenarios {
  with_running_press(() => {
    _ = simulate(only: [], () => tasks.map_index(3, cell => {
      var tool = new_tool()
      for value in 101..104 {
        // The first read is sent before the write is confirmed, and the second afterward.
        tool.send([write(0, "{cell.hex(4)} {value.hex(4)}"), recent(1, 0, 3)])
        expect tool.next() == "9100000000"
        tool.send([recent(1, 0, 3)])
        for _ in 0..2 {
          expect tool.next() is some(body) and body[10 + 4 * cell..14 + 4 * cell] == value.hex(4)
        }
      }
    }))
  })
}

// ## At the limits

test "a full line turns away only a recent read that would have to join it" with scenarios {
  with_recent_values(() => {
    for tool in 0..16 {
      _ = write_bytes("tool-{tool}", framed(tool_hello()), 1ms)
      _ = write_bytes("tool-{tool}", framed(read(1, 0x30, 1)).repeat(256), 1ms)
    }

    exchange(
      "a",
      [recent(1, 0, 2), recent(2, 0, 3), recent(3, 0, 2, age: 0)],
      ["90 00000001 1000 1001", "9f 00000002 05", "9f 00000003 05"],
    )
  })
}

test "a tool may send more than 256 recent reads at once" with scenarios {
  with_recent_values(() => {
    exchange(
      "a",
      List.filled_by(600, i => recent(i, 1, 1)),
      List.filled_by(600, i => "90 {i.hex(8)} 1001"),
    )
    expect_stats(1, 600)
  })
}
