// What follows when a controller refuses a trip.
import server/scenarios { close, wait }
import ./helpers/connections {
  declare, exchange, expect_frames, expect_stats, receive, send, with_press,
}
import ./helpers/fake_press { FakePress, Press, repeats, trips_during, with_running_press }
import ./helpers/frames {
  addresses, own_cells, plain_layout, read, stop, update, watch, watching, write,
}

with Press = FakePress {}

// ## Reads and writes

test "a controller's refusal is passed on with its code, and the line carries on" with scenarios {
  with_press(() => {
    exchange("a", [write(1, "0000 1111"), read(2, 0, 1)], [])
    expect_frames("press", ["a1 00000001 0000 1111"])
    exchange("press", ["2e 00000001 0b"], ["a0 00000002 0000 0001"])
    exchange("press", ["2e 00000002 0c"], [])
    expect_frames("a", ["9e 00000001 0b", "9e 00000002 0c"])
  })
}

test "a closed tool's write is made even if the one before it is refused" with scenarios {
  with_press(plain_layout, () => {
    exchange("a", [1, 2, 3].map(cell => write(cell, "000{cell} 0007")), [])
    close("a")
    expect_frames("press", ["a1 00000001 0001 0007"])
    exchange("press", ["21 00000001"], ["a1 00000002 0002 0007"])
    exchange("press", ["2e 00000002 02"], ["a1 00000003 0003 0007"])
    exchange("press", ["21 00000003"], [])
    expect_stats(3, 0)
  })
}

// ## Long reads

// Sends these while the press holds back another answer. Returns the replies, sorted.
fn read_together(reads: [Text]) -> List<Text> {
  Press.slow_down(1s)
  exchange("b", [read(0, 60_000, 1)], [])
  exchange("a", reads, [])
  Press.slow_down(0s)
  wait(1s)
  receive("a").sorted()
}

fn long_and_short_read() -> List<Text> {
  reads: List<Text> = [read(1, 0, 400), read(2, 90, 20)]
  each(reads, reads.reversed())
}

test "a long read isn't refused because another shifted its trips" with scenarios {
  with_running_press(100, () => {
    Press.refuse_across([200])
    expect read_together(long_and_short_read()) == [own_cells(1, 0, 400), own_cells(2, 90, 20)]
  })
}

test "a long read isn't refused because it was given cells while others tried again"
    with scenarios {
  with_running_press(128, () => {
    Press.refuse_across([128, 256])
    expect read_together([read(1, 100, 10), read(2, 128, 10), read(3, 128, 256)])
      == [own_cells(1, 100, 10), own_cells(2, 128, 10), own_cells(3, 128, 256)]
  })
}

test "a long watch isn't refused because another shifted its trips" with scenarios {
  with_running_press(100, () => {
    Press.refuse_across([200])
    told = send("a", [watch(1, 0, 400, 100), watch(2, 90, 20, 100)])
    wait(2s)
    expect (told + receive("a")).sorted() == [
      watching(1),
      watching(2),
      update(1, "00 {addresses(0, 400)}"),
      update(2, "00 {addresses(90, 20)}"),
    ]
  })
}

test "a long read is refused once a trip that it would have sent alone is" with scenarios {
  with_running_press(100, () => {
    Press.refuse(250)
    expect read_together(long_and_short_read()) == [own_cells(2, 90, 20), "9e0000000102"]
    expect Press.take_trips().last() == "read 200-299"
  })
}

// ## Watches

test "a watch that's refused is polled separately until it gets values" with scenarios {
  with_running_press(() => {
    Press.refuse(50)
    exchange(
      "a",
      [0, 10, 50].map(cell => watch(cell, cell, 1, 100)),
      [0, 10, 50].map(watching)
        + [update(0, "00 0000"), update(10, "00 000a"), update(50, "02 02")],
    )
    expect repeats(trips_during(1s), ["read 0-10", "read 50-50"], 10)
    Press.refuse(none)
    wait(200ms)
    expect_frames("a", [update(50, "00 0032")])
    expect repeats(trips_during(1s), ["read 0-50"], 10)
  })
}

test "a refused watch shares its trips once its controller has dialed in again" with scenarios {
  with_press(() => {
    exchange("a", [watch(1, 0)], [watching(1)])
    expect_frames("press", ["a0 00000001 0000 0001"])
    exchange("press", ["2e 00000001 09"], [])
    exchange("a", [watch(2, 3)], [update(1, "02 09"), watching(2)])
    if each(true, false) { close("press") }
    expect declare("again", "03 0008 0000") == ["80", "a00000000100000004"]
  })
}

test "a refused watch that's stopped and started again shares its next trip" with scenarios {
  with_press(plain_layout, () => {
    exchange("a", [watch(1, 50)], [watching(1)])
    expect_frames("press", ["a0 00000001 0032 0001"])
    exchange("press", ["2e 00000001 02"], [])
    expect_frames("a", ["95 00000001 02 02"])

    exchange("b", [read(1, 60_000, 1)], [])
    expect_frames("press", ["a0 00000002 ea60 0001"])
    exchange("a", [stop(1), watch(1, 50), read(2, 0, 1)], ["94 00000001", "93 00000001"])
    exchange("press", ["20 00000002 ea60"], ["a0 00000003 0000 0033"])
    exchange("press", ["20 00000003 {addresses(0, 51)}"], [])
    expect_frames("a", ["95 00000001 00 0032", "90 00000002 0000"])
  })
}

test "a refused write to a watch's cells doesn't have it polled" with scenarios {
  with_press(() => {
    exchange("a", [watch(1, 0), write(2, "0000 1111")], [watching(1)])
    expect_frames("press", ["a0 00000001 0000 0001"])
    exchange("press", ["20 00000001 beef"], ["a1 00000002 0000 1111"])
    exchange("press", ["2e 00000002 01"], [])
  })
}
