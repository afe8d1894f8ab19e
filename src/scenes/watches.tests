// Watches. Those that are refused, read slowly or shut down are under those subjects.
import tasks
import server/scenarios { close, wait }
import /src/main { with_relay }
import ./helpers/connections {
  declare, dial_in, exchange, expect_frames, expect_stats, receive, send, sign_in, with_press,
}
import ./helpers/fake_press { FakePress, Press, repeats, trips_during, with_running_press }
import ./helpers/frames {
  addresses, plain_layout, read, stats, stop, update, watch, watching, write,
}
import ./helpers/peers { Peer, new_tool }

with Press = FakePress {}

// ## Starting and stopping

test "a watch gets its first values, and isn't taken for a read with its tag" with scenarios {
  with_press(() => {
    exchange("a", [watch(7, 0, 2), read(7, 3, 1)], ["93 00000007"])
    expect_frames("press", ["a0 00000001 0000 0004"])
    exchange("press", ["20 00000001 1000 1001 1002 1003"], [])
    expect_frames("a", ["95 00000007 00 1000 1001", "90 00000007 1003"])
    expect_stats(1, 1)
    exchange("a", [stop(7), stop(7)], ["94 00000007", "94 00000007"])
  })
}

test "a watch that starts behind a write with its tag takes one trip, after the write"
    with scenarios {
  with_press(plain_layout, () => {
    exchange("a", [read(1, 0x3e8, 1), write(2, "0005 0007")], [])
    expect_frames("press", ["a0 00000001 03e8 0001"])
    exchange("a", [watch(2, 5)], ["93 00000002"])
    exchange("press", ["20 00000001 03e8"], ["a1 00000002 0005 0007"])
    exchange("press", ["21 00000002"], ["a0 00000003 0005 0001"])
    exchange("press", ["20 00000003 0007"], [])
    expect_frames("a", ["90 00000001 03e8", "91 00000002", "95 00000002 00 0007"])
  })
}

test "a watch is turned away with the first failure that applies" with scenarios {
  with_press(() => {
    exchange("a", [watch(1, 0)], [watching(1)])
    for (start, count) in [(0, 0), (0, 2049), (65_535, 2)] {
      exchange("a", [watch(1, start, count, 9)], ["9f 00000001 02"])
    }

    exchange("a", [watch(1, 0, 1, each(0, 9))], ["9f 00000001 07"])
    exchange("a", [watch(1, 5, 1, 10)], ["9f 00000001 08"])
    exchange("a", [watch(1, 0, 1, 10, to: "lathe")], ["9f 00000001 08"])

    // The first goes on, and its tag is free once it's stopped.
    expect_frames("press", ["a0 00000001 0000 0001"])
    exchange("press", ["20 00000001 beef"], [])
    exchange("a", [], [update(1, "00 beef")])
    exchange("a", [stop(1), watch(1, 0)], ["94 00000001", watching(1)])
    expect_frames("press", ["a0 00000002 0000 0001"])
    exchange("press", ["20 00000002 beef"], [])
    exchange("a", [], [update(1, "00 beef")])
  })
}

test "a tool has 1,024 watches and a name 4,096, which leave room for requests" with scenarios {
  with_press(timeout: "10m", () => {
    for tool in 0..4 {
      sign_in("tool-{tool}")
      exchange(
        "tool-{tool}",
        List.filled_by(1025, i => watch(i, 0)) + [watch(0, 0), watch(1024, 0, 1, 10, to: "lathe")],
        List.filled_by(1024, watching) + ["9f 00000400 05", "9f 00000000 08", "9f 00000400 05"],
      )
    }

    exchange("tool-0", [write(1, "0000 1111"), read(2, 0, 1)], [])
    exchange("a", [watch(1, 0), read(2, 0, 1)], ["9f 00000001 05"])
    exchange("a", [watch(3, 0, 1, 10, to: "lathe")], [watching(3), update(3, "01 01")])
    expect_frames("press", ["a0 00000001 0000 0001"])
    exchange("press", ["20 00000001 1000"], ["a0 00000002 0000 0001"])
    exchange("press", ["20 00000002 1000"], ["a1 00000003 0000 1111"])
    exchange("press", ["21 00000003"], ["a0 00000004 0000 0001"])
    exchange("press", ["20 00000004 1111"], [])
    expect_frames("a", ["90 00000002 1111"])
    expect receive("tool-0").filter(body => not body.starts_with("95"))
      == ["9100000001", "90000000021111"]

    close("tool-3")
    wait(100ms)
    exchange("a", [watch(1, 0)], [watching(1)])
  })
}

test "no update follows a stop, and no trip sets out" with scenarios {
  with_press(() => {
    exchange("a", [watch(1, 0), watch(2, 0x30)], [watching(1), watching(2)])
    expect_frames("press", ["a0 00000001 0000 0001"])
    exchange("a", [stop(1), stop(2)], ["94 00000001", "94 00000002"])
    exchange("press", ["20 00000001 beef"], [])
    exchange("a", [watch(3, 0x20), stop(3)], [watching(3), update(3, "01 03"), "94 00000003"])
  })
}

test "stopping a tool's only watch leaves its waiting requests alone" with scenarios {
  with_press(plain_layout, () => {
    exchange("a", [watch(1, 0)], [watching(1)])
    expect_frames("press", ["a0 00000001 0000 0001"])
    exchange("press", ["20 00000001 0000"], [])
    expect_frames("a", [update(1, "00 0000")])

    exchange("a", [read(1, 0x3e8, 1), read(2, 0x7d0, 1), write(3, "0bb8 0007")], [])
    expect_frames("press", ["a0 00000002 03e8 0001"])
    exchange("a", [stop(1)], ["94 00000001"])
    exchange("press", ["20 00000002 03e8"], ["a0 00000003 07d0 0001"])
    exchange("press", ["20 00000003 07d0"], ["a1 00000004 0bb8 0007"])
    exchange("press", ["21 00000004"], [])
    expect_frames("a", ["90 00000001 03e8", "90 00000002 07d0", "91 00000003"])
  })
}

// ## Falling due

test "a watch is read in each period, and only a change is sent" with scenarios {
  with_running_press(() => {
    exchange(
      "a",
      ["13 00000007 05 7072657373 000a 0002 0064"],
      ["93 00000007", "95 00000007 00 000a 000b"],
    )
    expect repeats(trips_during(1s), ["read 10-11"], 10)
    expect_frames("a", [])
    Press.set(11, 99)
    wait(1s)
    expect_frames("a", ["95 00000007 00 000a 0063"])
    exchange("a", ["14 00000007"], ["94 00000007"])
    Press.set(11, 100)
    expect trips_during(1s) == []
    expect_frames("a", [])
  })
}

test "a watch of half a pair reads both cells, and is told only of its own" with scenarios {
  with_running_press(pairs: "0007", () => {
    exchange("a", [watch(1, 8, 1, 100)], [watching(1), "95 00000001 00 0008"])
    Press.set(7, 99)
    wait(1s)
    expect_frames("a", [])
    Press.set(8, 99)
    expect_frames("a", ["95 00000001 00 0063"])
    expect Set.of(Press.take_trips()) == Set.of(["read 7-8"])
  })
}

fn Peer.trips_saved(edit self) -> Int {
  @send([stats(0)])
  Int(@next()?.last_bytes(16).parse_digits(16) else panic("no statistics"))
}

test "watches share their trips, whenever each of them started" with scenarios {
  with_running_press(() => {
    _ = tasks.map_index(10, i => {
      sign_in("tool-{i}")
      _ = tasks.sleep(37ms * i)
      exchange(
        "tool-{i}",
        [watch(1, 10 * i, 2, 500)],
        [watching(1), update(1, "00 {addresses(10 * i, 2)}")],
      )
    })

    var asker = new_tool()
    before = asker.trips_saved()
    expect repeats(trips_during(3s), ["read 0-91"], 6)
    expect asker.trips_saved() == before + 6 * 9

    exchange("a", [watch(1, 100, 1, 250)], [watching(1), update(1, "00 0064")])
    expect repeats(trips_during(3s), ["read 0-100", "read 100-100"], 6)
  })
}

test "a turn that comes during a watch's poll is never made up" with scenarios {
  with_running_press(() => {
    Press.slow_down(150ms)
    _ = send("a", [watch(1, 0, 1, 100)])
    wait(1s)
    expect repeats(trips_during(2s), ["read 0-0"], 10)
  })
}

test "a watch that falls due during a trip joins ahead of a later write" with scenarios {
  with_press(() => {
    exchange("a", [watch(1, 0, 1, 3000)], [watching(1)])
    expect_frames("press", ["a0 00000001 0000 0001"])
    exchange("b", [read(1, 0x30, 1)], [])
    exchange("press", ["20 00000001 1000"], ["a0 00000002 0030 0001"])
    wait(3s)
    exchange("b", [write(2, "0001 1111")], [])
    exchange("press", ["20 00000002 beef"], ["a0 00000003 0000 0001"])
  })
}

test "a read or a write waits for at most one poll of each watch" with scenarios {
  with_running_press(() => {
    Press.slow_down(50ms)
    _ = send("a", List.filled_by(4, i => watch(i, 1000 * i, 1, 10)))
    wait(5s + 10ms * each(0..5))
    (sent, trip) = each((write(1, "1388 0005"), "write 5000"), (read(1, 5000, 1), "read 5000-5000"))
    _ = Press.take_trips()
    _ = send("b", [sent])
    wait(1s)
    expect Press.take_trips().find(trip) is some(trips_before) and trips_before <= 4
    expect Set.of(trips_during(200ms)).size == 4
  })
}

// ## Writes to a watch's cells

test "a write to a watch's cells has it polled at once" with scenarios {
  with_running_press(() => {
    exchange("a", [watch(1, 10, 2)], [watching(1), update(1, "00 000a 000b")])
    _ = Press.take_trips()
    exchange("a", [write(2, "000c 0005"), write(3, "0009 0005")], ["91 00000002", "91 00000003"])
    exchange("a", [write(4, "000b 0005")], ["91 00000004", update(1, "00 000a 0005")])
    exchange("a", [write(5, "000b 0005")], ["91 00000005"])
    exchange("b", [write(1, "000a 0006")], ["91 00000001"])
    expect_frames("a", [update(1, "00 0006 0005")])
    expect Press.take_trips() == [
      "write 12", "write 9", "write 11", "read 10-11", "write 11", "read 10-11", "write 10",
      "read 10-11",
    ]
  })
}

test "tools that watch and write at once each see their own writes, and end with everyone's"
    with scenarios {
  with_running_press(() => {
    _ = simulate(only: [], () => tasks.map_index(3, cell => {
      var tool = new_tool(), stored = 0, last = ""
      tool.send(
        [watch(0, 0, 3)] + List.filled_by(4, i => write(i + 1, "000{cell} {(101 + i).hex(4)}"))
      )
      for body in tool.read_all() {
        if body.starts_with("91") {
          stored = 100 + Int(body[2..].parse_digits(16) else panic("a tag"))
        }

        if body.starts_with("95") {
          expect body[12 + 4 * cell..16 + 4 * cell] >= stored.hex(4)
          last = body
        }
      }

      expect stored == 104 and last == update(0, "00 0068 0068 0068")
    }))
  })
}

// ## As the controller comes and goes

test "a watch follows its controller as that comes, goes and changes its layout" with scenarios {
  with_relay(() => {
    sign_in("a")
    exchange("a", [watch(1, 5)], [watching(1), update(1, "01 01")])
    for has_gap in [false, true, false] {
      if has_gap {
        dial_in("press", "03 007d 0001 0005 0005")
        expect_frames("a", [update(1, "01 03")])
        expect_frames("press", [])
      } else {
        expect declare("press", plain_layout) == ["80", "a00000000100050001"]
        exchange("press", ["20 00000001 0005"], [])
        expect_frames("a", [update(1, "00 0005")])
      }

      close("press")
      expect_frames("a", [update(1, "01 01")])
    }
  })
}

test "a watch is polled again when its controller replaces its connection" with scenarios {
  with_press(() => {
    exchange("a", [watch(1, 0)], [watching(1)])
    expect_frames("press", ["a0 00000001 0000 0001"])
    expect declare("again", "03 0008 0000") == ["80", "a00000000100000001"]
    exchange("again", ["20 00000001 beef"], [])
    expect_frames("a", [update(1, "01 01"), update(1, "00 beef")])
  })
}

test "a watch gets failure 1 at each new dial, even if the new layout forbids its cells"
    with scenarios {
  with_press(plain_layout, () => {
    exchange("a", ["13 00000001 05 7072657373 000a 0002 00c8"], ["93 00000001"])
    exchange("press", [], ["a0 00000001 000a 0002"])
    _ = send("press", ["20 00000001 000a 000b"])
    expect_frames("a", ["95 00000001 00 000a 000b"])
    for connection in ["second", "third"] {
      dial_in(connection, "03 007d 0001 000b 000b")
      expect_frames("a", ["95 00000001 01 01", "95 00000001 01 03"])
    }

    expect declare("fourth", plain_layout) == ["80", "a000000001000a0002"]
    _ = send("fourth", ["20 00000001 000a 000b"])
    expect_frames("a", ["95 00000001 01 01", "95 00000001 00 000a 000b"])
  })
}

test "a watched cell that's never answered gets its controller dropped until it's a gap"
    with scenarios {
  with_press(plain_layout, timeout: "1s", () => {
    exchange("a", [watch(1, 7000)], [watching(1)])
    expect_frames("press", ["a0 00000001 1b58 0001"])
    wait(500ms)
    expect_frames("press", [])
    expect_frames("press", ["ff 05", "closed"])

    expect declare("second", plain_layout) == ["80", "a0000000011b580001"]
    wait(600ms)
    expect_frames("second", [])
    expect_frames("second", ["ff 05", "closed"])
    expect_frames("a", ["95 00000001 01 01"])

    dial_in("third", "03 007d 0001 1b58 1b58")
    expect_frames("a", ["95 00000001 01 03"])
    exchange("a", [read(2, 0, 1)], [])
    expect_frames("third", ["a0 00000001 0000 0001"])
    exchange("third", ["20 00000001 0000"], [])
    expect_frames("a", ["90 00000002 0000"])
  })
}
