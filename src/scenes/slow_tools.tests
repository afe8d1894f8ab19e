// Tools that ask for more than there's room for, or stop reading.
import server/scenarios { wait, write_bytes }
import ./helpers/connections {
  dial_in_lathe, exchange, expect_frames, send_bytes, sign_in, with_press,
}
import ./helpers/fake_press {
  FakePress, Press, largest_watches, stalled_tool, trips_during, with_running_press,
}
import ./helpers/frames { all_framed, framed, read, stop, update, write }

with Press = FakePress {}

// ## The limits on waiting requests

test "a tool's 257th request waits for room, and doesn't hold up another tool" with scenarios {
  with_press(() => {
    exchange("b", [read(1, 0x30, 1)], [])
    expect_frames("press", ["a0 00000001 0030 0001"])
    exchange("a", List.filled_by(300, i => read(i, 0, 1)), [])
    exchange("b", [read(2, 1, 1)], [])
    exchange("press", ["20 00000001 1000"], ["a0 00000002 0000 0002"])
    exchange("press", ["20 00000002 2000 2001"], ["a0 00000003 0000 0001"])
    expect_frames("b", ["90 00000001 1000", "90 00000002 2001"])
    expect_frames("a", List.filled_by(256, i => "90 {i.hex(8)} 2000"))
    exchange("press", ["20 00000003 3000"], [])
    expect_frames("a", List.filled_by(44, i => "90 {(256 + i).hex(8)} 3000"))
  })
}

test "a tool's replies aren't held back by its requests that wait for room" with scenarios {
  with_press(() => {
    exchange("a", [write(0, "0000 1111")] + List.filled(300, read(1, 0, 1)), [])
    expect_frames("press", ["a1 00000001 0000 1111"])
    exchange("press", ["21 00000001"], ["a0 00000002 0000 0001"])
    expect_frames("a", ["91 00000000"])
  })
}

test "a tool isn't taken for slow while it waits for a slow controller" with scenarios {
  with_press(timeout: "10m", () => {
    exchange("b", [read(1, 0x30, 1)], [])
    expect_frames("press", ["a0 00000001 0030 0001"])

    // The last of these stays half read until there's room for it.
    requests = all_framed(List.filled_by(257, i => read(i, 0, 1)))
    expect send_bytes("a", requests[..requests.size - 3]) == []
    wait(30s)
    expect send_bytes("a", requests[requests.size - 3..]) == []
    wait(2m)
    exchange("b", [read(2, 0, 1)], [])

    exchange("press", ["20 00000001 1000"], ["a0 00000002 0000 0001"])
    exchange("press", ["20 00000002 2000"], ["a0 00000003 0000 0001"])
    exchange("press", ["20 00000003 3000"], [])
    expect_frames("a", List.filled_by(256, i => "90 {i.hex(8)} 2000") + ["90 00000100 3000"])
    expect_frames("b", ["90 00000001 1000", "90 00000002 2000"])
  })
}

test "the 4,097th request for a controller is refused, and other lines carry on" with scenarios {
  with_press(() => {
    dial_in_lathe()
    for tool in 0..16 {
      sign_in("tool-{tool}")
      expect write_bytes("tool-{tool}", framed(write(1, "0000 1111")).repeat(256), 1ms).bytes()
        == []
    }

    exchange("a", [read(1, 0, 1), write(2, "0000 2222")], ["9f 00000001 05", "9f 00000002 05"])
    exchange("a", [read(3, 0, 1, to: "lathe")], [])
    expect_frames("lathe", ["a0 00000001 0000 0001"])
  })
}

// ## Tools that stop reading

test "a tool that stops reading doesn't hold up another" with scenarios {
  with_press("03 0800 0000", () => {
    exchange("a", List.filled_by(100, i => read(i, 0, 0x800)), [])
    expect_frames("press", ["a0 00000001 0000 0800"])
    exchange("press", ["20 00000001 {"1000".repeat(2048)}"], [])  // That's 400 KB for a.
    exchange("b", [read(1, 0, 1)], [])
    expect_frames("press", ["a0 00000002 0000 0001"])
    exchange("press", ["20 00000002 2000"], [])
    expect_frames("b", ["90 00000001 2000"])

    // In the end it's dropped.
    wait(70s)
    expect scenarios.write_bytes_until("a", [], 1s, reply => reply.is_closed()).is_closed()
  })
}

fn filled_update(tag: Int, value: Int) -> Text { update(tag, "00 {value.hex(4).repeat(2048)}") }

test "a stalled watching tool holds up nobody, and then gets each watch's newest result"
    with scenarios {
  with_running_press(2048, () => {
    var tool = stalled_tool()
    exchange("b", [read(1, 0, 1)], ["90 00000001 0068"])
    Press.fill(7)
    wait(1s)
    told = tool.read_all()
    for tag in 0..largest_watches {
      updates = told.filter(body => body.starts_with(update(tag, "")))
      expect updates.size <= 3 and updates.last() == filled_update(tag, 7)
    }
  })
}

test "a stalled watching tool's write is made, and no older values follow the reply"
    with scenarios {
  with_running_press(2048, () => {
    var tool = stalled_tool()
    tool.send([write(1, "1000 0001")])
    expect trips_during(10ms).has("write 4096")
    Press.fill(7)
    wait(each(0s, 1s))
    told = tool.read_all()
    reply_at = told.find("9100000001") else panic("no reply")
    expect told[reply_at + 1..].all(body => body.ends_with("0007"))
  })
}

test "a stalled watching tool is dropped after 60 seconds, unless it reads something"
    with scenarios {
  with_running_press(2048, () => {
    var tool = stalled_tool()
    wait(55s)
    is_reading = each(true, false)
    if is_reading {
      for _ in 0..2 * largest_watches { _ = tool.next() }
    }

    Press.fill(7)
    expect trips_during(1s) != []
    wait(5s)
    expect (trips_during(1s) != []) == is_reading
  })
}

test "no trip sets out for a stalled tool once it has stopped its watches or left" with scenarios {
  with_running_press(2048, () => {
    var tool = stalled_tool()
    stops = List.filled_by(largest_watches, stop)
    (sent, last) = each((stops, "9400000017"), (["77"], "ff01"), ([], "0064"))
    tool.send(sent)
    if sent.is_empty() { Net.shutdown(tool.socket) }
    wait(10ms)
    expect trips_during(5s) == []
    expect tool.read_all().last() is some(body) and body.ends_with(last) and tool.input == []
  })
}
