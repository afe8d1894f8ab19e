// Reads and writes that a controller answers promptly.
import tasks
import server/scenarios
import ./helpers/connections {
  exchange, expect_frames, expect_stats, receive, send, sign_in, with_press,
}
import ./helpers/frames { addresses, cells_of, own_cells, plain_layout, read, write }

// ## Reads

test "reads that wait for a busy controller share its next trip" with scenarios {
  with_press(() => {
    exchange("a", [read(1, 0x30, 1)], [])
    exchange("a", [read(2, 0, 2)], [])
    exchange("b", [read(2, 4, 1)], [])
    expect_frames("press", ["a0 00000001 0030 0001"])
    exchange("press", ["20 00000001 beef"], ["a0 00000002 0000 0005"])
    exchange("press", ["20 00000002 1000 1001 1002 1003 1004"], [])
    expect_frames("a", ["90 00000001 beef", "90 00000002 1000 1001"])
    expect_frames("b", ["90 00000002 1004"])
  })
}

test "tools that read at once with the same tag each get their own cell" with scenarios {
  with_press(() => {
    exchange("a", [read(1, 0x30, 1)], [])
    for i in 0..3 { sign_in("tool-{i}") }
    _ = simulate(only: [], () => tasks.map_index(3, i => send("tool-{i}", [read(1, i, 1)])))
    expect_frames("press", ["a0 00000001 0030 0001"])
    exchange("press", ["20 00000001 beef"], ["a0 00000002 0000 0003"])
    exchange("press", ["20 00000002 1000 1001 1002"], [])
    for i in 0..3 { expect_frames("tool-{i}", ["90 00000001 100{i}"]) }
  })
}

test "two reads can share the largest trip" with scenarios {
  with_press("03 7d00 0000", () => {
    exchange("a", [read(1, 0, 1), read(2, 0x7cff, 1)], [])
    expect_frames("press", ["a0 00000001 0000 7d00"])
    exchange("press", ["20 00000001 1111 {"0000".repeat(31_998)} 2222"], [])
    expect_frames("a", ["90 00000001 1111", "90 00000002 2222"])
  })
}

test "a read that can't be made is refused, and the controller isn't asked" with scenarios {
  with_press(() => {
    exchange("a", ["10 00000001 01 78 0000 0001"], ["9f 00000001 01"])
    exchange("a", [read(2, 0, 0)], ["9f 00000002 02"])
    exchange("a", [read(3, 0xffff, 2)], ["9f 00000003 02"])
    exchange("a", [read(4, 0x100, 0x801)], ["9f 00000004 02"])
    exchange("a", [read(5, 0x21, 1)], ["9f 00000005 03"])
    expect_frames("press", [])
  })
}

// ## Writes

test "a write is confirmed by the controller, and a later read is fetched afresh" with scenarios {
  with_press(() => {
    exchange("a", [read(1, 7, 2), write(2, "0007 1234 5678")], [])
    expect_frames("press", ["a0 00000001 0007 0002"])
    exchange("press", ["20 00000001 0000 0000"], ["a1 00000002 0007 1234 5678"])
    expect_frames("a", ["90 00000001 0000 0000"])
    exchange("press", ["21 00000002"], [])
    expect_frames("a", ["91 00000002"])

    exchange("b", [read(1, 7, 2)], [])
    expect_frames("press", ["a0 00000003 0007 0002"])
    exchange("press", ["20 00000003 1234 5678"], [])
    expect_frames("b", ["90 00000001 1234 5678"])
  })
}

test "a write that can't be made is refused, and the controller isn't asked" with scenarios {
  with_press(() => {
    exchange("a", [write(1, "0000")], ["9f 00000001 02"])
    exchange("a", [write(2, "ffff 0001 0002")], ["9f 00000002 02"])
    for count in [2049, 32_761] {  // The second fills a frame.
      exchange("a", [write(2, "0100" + "0000".repeat(count))], ["9f 00000002 02"])
    }

    exchange("a", [write(3, "001f 0001 0002")], ["9f 00000003 03"])
    exchange("a", [write(4, "0008 0001")], ["9f 00000004 04"])
    exchange("a", [write(5, "0000 00")], ["ff 01", "closed"])
    expect_frames("press", [])
  })
}

// ## Long reads

// Starts the relay with a press of this layout, which has yet to answer a write of b's.
fn behind_a_write(layout: Str, scenario: fn()) {
  with_press(layout, () => {
    exchange("b", [write(0, "ffff 0000")], [])
    expect_frames("press", ["a1 00000001 ffff 0000"])
    scenario()
  })
}

// Confirms the write, and answers every trip after it. Returns each of those, with what a was sent
// once it had been answered.
fn answer_all() -> List<(Text, List<Text>)> {
  var trips = send("press", ["21 00000001"]), answered = List<(Text, List<Text>)>()
  expect_frames("b", ["91 00000000"])
  while trips is [trip] {
    answer = if trip.starts_with("a1") {
      "21 {trip[2..10]}"
    } else {
      (start, count) = cells_of(trip)
      "20 {trip[2..10]} {addresses(start, count)}"
    }

    next = send("press", [answer])
    answered.push((trip, receive("a")))
    trips = next
  }

  answered
}

test "ten long reads that overlap take five trips, from high to low or low to high" with scenarios {
  behind_a_write(plain_layout, () => {
    var starts = List.filled_by(10, i => 10 * i)
    if each(true, false) { starts.reverse() }
    exchange("a", starts.map(start => read(start, start, 500)), [])
    answered = answer_all()
    expect answered.size == 5
    expect answered.flat_map(((_, replies)) => replies).sorted()
      == starts.sorted().map(start => own_cells(start, start, 500))
    expect_stats(6, 35)
  })
}

test "a long read shares with an older one that starts higher, which ends first" with scenarios {
  behind_a_write(plain_layout, () => {
    exchange("a", [read(1, 1000, 2048), read(2, 0, 2048)], [])
    answered = answer_all()
    expect answered.size == 25
    expect answered[16].1 == [own_cells(1, 1000, 2048)]
    expect answered[24].1 == [own_cells(2, 0, 2048)]
    expect_stats(26, 9)
  })
}

test "a read of the same block a moment later shares all but the trip under way" with scenarios {
  with_press("03 000a 0000", () => {
    exchange("a", [read(1, 0, 40)], [])
    expect_frames("press", ["a0 00000001 0000 000a"])
    exchange("b", [read(1, 0, 40)], [])

    // Each answer is filled with its trip's number.
    values = List.filled_by(6, trip => trip.hex(4).repeat(10))
    for trip in 1..5 {
      next = "a0 {(trip + 1).hex(8)} {(trip % 4 * 10).hex(4)} 000a"
      exchange("press", ["20 {trip.hex(8)} {values[trip]}"], [next])
    }

    exchange("press", ["20 00000005 {values[5]}"], [])
    expect_frames("a", ["90 00000001 {values[1..5].join("")}"])
    expect_frames("b", ["90 00000001 {values[5]} {values[2..5].join("")}"])
    expect_stats(5, 3)
  })
}

test "long reads share their trips without cutting a pair" with scenarios {
  behind_a_write("03 000a 0000 0009", () => {
    exchange("a", [read(1, 5, 20), read(2, 0, 20)], [])
    answered = answer_all()
    expect answered.map(((trip, _)) => cells_of(trip)) == [(0, 9), (9, 10), (19, 6)]
    expect answered[2].1 == [own_cells(1, 5, 20), own_cells(2, 0, 20)]
  })
}

test "long reads share nothing across a write" with scenarios {
  behind_a_write("03 000a 0000 0009", () => {
    exchange("a", [read(1, 5, 20), write(2, "0064 1111"), read(3, 0, 20)], [])
    expect answer_all().map(((_, replies)) => replies)
      == [[], [own_cells(1, 5, 20)], ["9100000002"], [], [], [own_cells(3, 0, 20)]]
  })
}
