// Tools that close, stop sending or are reset, with requests still to be made.
import tasks
import server/scenarios { close, wait, write_bytes }
import ./helpers/connections {
  exchange, expect_frames, expect_stats, receive, send, send_bytes, sign_in, with_press,
}
import ./helpers/frames { all_framed, framed, read, stats, watch, write }
import ./helpers/peers { new_tool }

// Writes the value i to cell i, well above the press's gap and pairs.
fn numbered_write(i: Int) -> Text { write(i, "{(0x100 + i).hex(4)} {i.hex(4)}") }

fn numbered_writes(from: Int, to: Int) -> List<Text> {
  List.filled_by(to - from, i => numbered_write(from + i))
}

fn numbered_trip(i: Int) -> Text { "a1 {(i + 1).hex(8)} {(0x100 + i).hex(4)} {i.hex(4)}" }

// The press has been sent numbered write `from`. It confirms that and the others up to `to`, and
// returns what it's sent next.
fn confirm_writes(from: Int, to: Int) -> List<Text> {
  for i in from + 1..to { exchange("press", ["21 {i.hex(8)}"], [numbered_trip(i)]) }
  send("press", ["21 {to.hex(8)}"])
}

type Parting = closes | stops_sending | resets

// Connects a tool that sends these bytes and reads nothing. It leaves once `meanwhile` has run.
fn send_and_leave(bytes: [u8], parting: Parting, meanwhile: fn(), afterward: fn()) {
  tool = new_tool()
  expect Net.write(tool.socket, bytes) is :sent
  wait(100ms)
  meanwhile()
  if parting is :resets { Net.reset_on_close(tool.socket) }
  if parting is :stops_sending { Net.shutdown(tool.socket) } else { Net.close(tool.socket) }
  wait(100ms)
  afterward()
}

// ## What's dropped, and what's made

test "a tool that leaves has its reads dropped, and its writes made" with scenarios {
  with_press(() => {
    reads = List.filled_by(each(1, 255), i => read(i, 0x100, 0x800))
    exchange("a", [read(0, 0x30, 1)], [])
    expect_frames("press", ["a0 00000001 0030 0001"])
    exchange("a", [write(999, "0000 1111")] + reads, [])
    exchange("b", [read(1, 0, 1)], [])
    close("a")
    wait(100ms)
    exchange("press", ["20 00000001 beef"], ["a1 00000002 0000 1111"])
    exchange("press", ["21 00000002"], ["a0 00000003 0000 0001"])
    exchange("press", ["20 00000003 1111"], [])
    expect_frames("b", ["90 00000001 1111"])
    expect_stats(3, 0)
  })
}

test "a tool that leaves has its watches ended or dropped, and its writes made" with scenarios {
  count = each(1, 300)
  with_press(
    () => send_and_leave(
      all_framed([numbered_write(0), watch(1, 0)] + numbered_writes(1, count) + [watch(2, 0x30)]),
      each(Parting.all),
      () => expect_frames("press", [numbered_trip(0)]),
      () => { expect confirm_writes(0, count) == [] },
    )
  )
}

test "a tool that sends 1,000 writes and closes has them all made" with scenarios {
  with_press(() => {
    exchange("a", numbered_writes(0, 1000), [])
    close("a")
    expect_frames("press", [numbered_trip(0)])
    expect confirm_writes(0, 1000) == []
  })
}

type Filler = reads | stats | forbidden_writes
type RunLength = Int where 0 <= it <= 3
type Runs = List<(RunLength, Filler, RunLength)> where it.size <= 3
type LastBytes = nothing | part_of_a_write | bad_frame

test "however a tool leaves, its whole writes are made in order, and nothing else is" (
  runs: Runs,
  last_bytes: LastBytes,
  parting: Parting,
  is_answered_first: Bool,
) with scenarios {
  var bodies = numbered_writes(0, 3), count = 3
  for (writes, filler, fillers) in runs {
    bodies += numbered_writes(count, count + 100 * writes)
    count += 100 * writes
    bodies += List.filled(100 * fillers, match filler {
      :reads => read(0, 0x1388, 1)
      :stats => stats(0)
      :forbidden_writes => write(0, "0020 0000")
    })
  }

  late = framed(numbered_write(count))
  bytes = all_framed(bodies) + match last_bytes {
    :nothing => late[..0]
    :part_of_a_write => late[..late.size - 1]
    :bad_frame => framed("77") + late
  }

  with_press(
    () => send_and_leave(
      bytes,
      parting,
      () => {
        expect_frames("press", [numbered_trip(0)])
        if is_answered_first { exchange("press", ["21 00000001"], [numbered_trip(1)]) }
      },
      () => {
        expect confirm_writes(if is_answered_first { 1 } else { 0 }, count) == []
      },
    )
  )
}

test "a closed tool's read and its partial last frame are left out" with scenarios {
  with_press(() => {
    bodies = numbered_writes(0, 300) + [read(0, 0x1388, 1), numbered_write(300)]
    expect send_bytes("a", all_framed(bodies) + framed(numbered_write(301))[..5]) == []
    close("a")
    expect_frames("press", [numbered_trip(0)])
    expect confirm_writes(0, 301) == []
  })
}

test "a tool's writes are made if the relay finds an answer and its close at once" with scenarios {
  with_press(() => {
    exchange("a", numbered_writes(0, 300), [])
    expect_frames("press", [numbered_trip(0)])
    scenarios.main_host().pause(1s)
    exchange("press", ["21 00000001"], [])
    close("a")
    wait(1s)
    expect_frames("press", [numbered_trip(1)])
    expect confirm_writes(1, 300) == []
  })
}

test "a closed tool has 256 requests waiting, however long the controller takes" with scenarios {
  with_press(timeout: "10m", () => {
    exchange("a", [numbered_write(0)] + List.filled(100, read(0, 0, 1)), [])
    exchange("a", numbered_writes(1, 300), [])
    close("a")
    wait(5m)
    exchange("b", [read(1, 0, 1)], [])
    expect_frames("press", [numbered_trip(0)])
    expect confirm_writes(0, 256) == ["a00000010100000001"]
    exchange("press", ["20 00000101 beef"], ["a1 00000102 0200 0100"])
  })
}

test "tools that close at once each have their writes made in order" with scenarios {
  with_press(() => {
    for tool in 0..3 { sign_in("tool-{tool}") }
    _ = tasks.map_index(3, tool => {
      exchange("tool-{tool}", List.filled_by(300, i => write(0, "000{tool} {i.hex(4)}")), [])
      close("tool-{tool}")
    })

    var trips = receive("press"), made = [0; 3]
    while trips is [trip] {
      tool = trip[10..14].to_int() else panic("a cell below 3")
      expect trip[14..] == made[tool].hex(4)
      made[tool] += 1
      trips = send("press", ["21 {trip[2..10]}"])
    }

    expect made == [300; 3]
  })
}

// ## While the relay can't send to it

// A tool asks for a megabyte of replies, which it doesn't read, and then for a write. It leaves
// after `delay`, and the press should then be sent `expected`.
fn leave_while_relay_is_sending(parting: Parting, delay: Duration, expected: [u8]) {
  with_press("03 0800 0000", () => {
    exchange("b", [read(1, 0, 1)], [])
    expect_frames("press", ["a0 00000001 0000 0001"])
    send_and_leave(
      all_framed(List.filled(256, read(0, 0, 0x800)) + [write(1, "0000 1111")]),
      parting,
      () => {
        exchange("press", ["20 00000001 beef"], ["a0 00000002 0000 0800"])
        exchange("press", ["20 00000002 {"1000".repeat(2048)}"], [])
        wait(delay)
      },
      () => { expect write_bytes("press", [], 70s).bytes() == expected },
    )
  })
}

test "a tool that leaves while the relay can't send to it has its writes made" with scenarios {
  leave_while_relay_is_sending(each(Parting.all), 1s, framed("a1 00000003 0000 1111"))
}

test "a tool that was dropped for not reading has no more of its writes made" with scenarios {
  leave_while_relay_is_sending(:closes, 70s, [])
}
