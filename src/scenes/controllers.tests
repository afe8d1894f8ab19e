// Controllers that leave, dial in again, misbehave or are slow, alone and beside another.
import tasks
import server/scenarios { close, wait }
import /src/main { with_relay }
import ./helpers/connections {
  dial_in, dial_in_lathe, exchange, expect_frames, expect_stats, receive, send_bytes, with_press,
}
import ./helpers/frames { framed, from_hex, read, write }

// ## Leaving, and dialing in again

test "the reads for a controller that leaves are told so" with scenarios {
  with_press(() => {
    exchange("a", [read(1, 0, 1), read(2, 0x30, 1)], [])
    close("press")
    expect_frames("a", ["9f 00000001 01", "9f 00000002 01"])
    exchange("a", [read(3, 0, 1)], ["9f 00000003 01"])
  })
}

test "a controller that dials in again replaces its old connection" with scenarios {
  with_relay(() => {
    dial_in("first")
    dial_in("second")
    expect receive("first") == ["ff04", "closed"]
    expect receive("second") == []
  })
}

test "a connection that's replaced during a trip is told so at once" with scenarios {
  with_press(() => {
    exchange("a", [read(1, 0, 1)], [])
    expect_frames("press", ["a0 00000001 0000 0001"])
    dial_in("again")
    expect_frames("press", ["ff 04", "closed"])
  })
}

test "a late answer on a replaced connection reaches nobody" with scenarios {
  with_press(() => {
    exchange("a", [read(1, 0, 1)], [])
    expect_frames("press", ["a0 00000001 0000 0001"])
    dial_in("again")
    exchange("a", [read(2, 0, 1)], ["9f 00000001 01"])
    expect_frames("again", ["a0 00000001 0000 0001"])
    exchange("press", ["20 00000001 dead"], ["ff 04", "closed"])
    exchange("again", ["20 00000001 beef"], [])
    expect_frames("a", ["90 00000002 beef"])
  })
}

test "a write that was sent but not answered is unconfirmed, and isn't sent again" with scenarios {
  with_press(() => {
    exchange("a", [write(1, "0000 1111"), write(2, "0000 2222")], [])
    expect_frames("press", ["a1 00000001 0000 1111"])
    match each("leaves", "answers a read", "dials in again") {
      "leaves" => close("press")
      "answers a read" => exchange("press", ["20 00000001 1111"], ["ff 01", "closed"])
      else => {}
    }

    dial_in("again")
    expect_frames("a", ["9f 00000001 06", "9f 00000002 01"])
    expect_frames("again", [])
  })
}

// ## Answering wrongly, or unasked

test "a controller that answers wrongly is dropped, and its answer isn't used" with scenarios {
  with_press(() => {
    exchange("a", [read(1, 0, 1)], [])
    expect_frames("press", ["a0 00000001 0000 0001"])
    answer = each(
      "20 00000002 beef",
      "20 00000001 beef beef",
      "20 00000001 be",
      "2e 00000001 01 00",
      "77 00000001",
    )
    exchange("press", [answer], ["ff 01", "closed"])
    expect_frames("a", ["9f 00000001 01"])
  })
}

test "a controller that speaks when it hasn't been asked is dropped" with scenarios {
  with_press(() => exchange("press", ["20 00000001 beef"], ["ff 01", "closed"]))
}

test "a write isn't sent to a controller that has said more than it was asked" with scenarios {
  with_press(() => {
    exchange("a", [write(1, "0000 1111"), write(2, "0000 2222")], [])
    expect_frames("press", ["a1 00000001 0000 1111"])
    extra = each("21 00000001", "21 00000002")  // It repeats itself, or answers ahead.
    exchange("press", ["21 00000001", extra], ["ff 01", "closed"])
    expect_frames("a", ["91 00000001", "9f 00000002 01"])
  })
}

test "a write isn't sent to a controller that has spoken or left in the meantime" with scenarios {
  with_press(() => {
    is_busy = each(true, false)
    if is_busy {
      exchange("b", [read(1, 0, 1)], [])
      expect_frames("press", ["a0 00000001 0000 0001"])
    }

    // The relay finds all of this at once.
    scenarios.main_host().pause(2s)
    exchange("a", [write(1, "0000 1111")], [])
    if is_busy { exchange("press", ["20 00000001 beef"], []) }
    if each("speaks", "leaves") == "leaves" {
      close("press")
    } else {
      exchange("press", [if is_busy { "21 00000002" } else { "21 00000001" }], [])
    }

    wait(2s)
    expect_frames("a", ["9f 00000001 01"])
  })
}

// Has the press answer a read of `count` cells in two parts, while a write waits. It goes on to
// confirm that write, which it hasn't been sent.
fn answer_ahead(count: Int, first_part_size: Int) {
  with_press("03 7d00 0000", () => {
    reads = [read(1, 0, 1), read(2, count - 1, 1)]
    exchange("a", reads[..] + [write(3, "0000 2222")], [])
    expect_frames("press", ["a0 00000001 0000 {count.hex(4)}"])

    answer = framed("20 00000001 {"1111".repeat(count)}")
    expect send_bytes("press", answer[..first_part_size]) == []
    expect send_bytes("press", answer[first_part_size..] + framed("21 00000002"))
      == ["ff01", "closed"]
    expect_frames("a", ["90 00000001 1111", "90 00000002 1111", "9f 00000003 01"])
  })
}

test "bytes that follow an answer of 4 KB don't confirm the next write" with scenarios {
  answer_ahead(2045, 1)
}

test "bytes that follow an answer near any likely size of buffer don't confirm the next write"
    with scenarios {
  buffer_size = 1 << each(9..16)
  answer_ahead(buffer_size / 2 - each(2..=4), each(0..=2))
}

// ## Timeouts

test "a controller that doesn't finish its answer in five seconds is dropped" with scenarios {
  with_press(() => {
    exchange("a", [write(1, "0000 1111"), read(2, 0, 1)], [])
    expect_frames("press", ["a1 00000001 0000 1111"])
    wait(4s)
    expect send_bytes("press", from_hex(each("", "0005 21"))) == []
    expect_frames("a", [])
    wait(500ms)
    expect_frames("a", ["9f 00000001 06", "9f 00000002 01"])
    expect_frames("press", ["ff 05", "closed"])
  })
}

test "--timeout gives a controller longer" with scenarios {
  with_press(timeout: "2m", () => {
    exchange("a", [write(1, "0000 1111")], [])
    expect_frames("press", ["a1 00000001 0000 1111"])
    wait(110s)
    exchange("press", ["21 00000001"], [])
    expect_frames("a", ["91 00000001"])
  })
}

test "--timeout also holds for a trip that follows straight on from another" with scenarios {
  with_press(timeout: "2m", () => {
    exchange("a", [write(1, "0000 1111"), write(2, "0000 2222")], [])
    expect_frames("press", ["a1 00000001 0000 1111"])
    exchange("press", ["21 00000001"], ["a1 00000002 0000 2222"])
    wait(70s)
    expect_frames("a", ["91 00000001"])
    exchange("press", ["21 00000002"], [])
    expect_frames("a", ["91 00000002"])
  })
}

type AnswerSeconds = Int where 0 <= it <= 118
type FewAnswerTimes = List<AnswerSeconds> where it.size <= 3

test "every trip gets all of --timeout and no more, whatever came before it" (
  answer_times: FewAnswerTimes,
  are_queued: Bool,
) with scenarios {
  with_press(timeout: "2m", () => {
    writes = List.filled_by(answer_times.size + 1, i => write(i + 1, "0000 1111"))
    exchange("a", if are_queued { writes } else { [writes[0]] }, [])
    expect_frames("press", ["a1 00000001 0000 1111"])
    for i, seconds in answer_times {
      (this, next) = ((i + 1).hex(8), (i + 2).hex(8))
      wait(1s * seconds)
      if are_queued {
        exchange("press", ["21 {this}"], ["a1 {next} 0000 1111"])
        expect_frames("a", ["91 {this}"])
      } else {
        exchange("press", ["21 {this}"], [])
        exchange("a", [writes[i + 1]], ["91 {this}"])
        expect_frames("press", ["a1 {next} 0000 1111"])
      }
    }

    wait(118s)
    expect_frames("press", [])
    wait(2s)
    expect_frames("press", ["ff 05", "closed"])
    expect_frames("a", ["9f {writes.size.hex(8)} 06"])
  })
}

// Holds up the relay for ten seconds, as a busy machine might. These bytes arrive meanwhile.
fn stall_relay_while_press_sends(bytes: [u8]) {
  scenarios.main_host().pause(10s)
  expect send_bytes("press", bytes) == []
  wait(10s)
}

test "a controller that answers in time isn't blamed for the relay's own delay" with scenarios {
  with_press(() => {
    exchange("a", [write(1, "0000 1111")], [])
    expect_frames("press", ["a1 00000001 0000 1111"])
    stall_relay_while_press_sends(framed("21 00000001"))
    expect_frames("a", ["91 00000001"])
    expect_frames("press", [])
  })
}

test "after a delay of the relay's, an answer counts if all of it has arrived" with scenarios {
  with_press("03 7d00 0000", () => {
    count = each(1, 2045, 32_000)
    exchange("a", [read(1, 0, 1), read(2, count - 1, 1)], [])
    expect_frames("press", ["a0 00000001 0000 {count.hex(4)}"])

    answer = framed("20 00000001 {"1111".repeat(count)}")
    sent_before = each(0, 1, 2, answer.size - 1)
    is_whole = each(true, false)
    expect send_bytes("press", answer[..sent_before]) == []
    stall_relay_while_press_sends(answer[sent_before..answer.size - if is_whole { 0 } else { 1 }])
    if is_whole {
      expect_frames("a", ["90 00000001 1111", "90 00000002 1111"])
    } else {
      expect_frames("a", ["9f 00000001 01", "9f 00000002 01"])
      expect_frames("press", ["ff 05", "closed"])
    }
  })
}

// ## Two controllers

test "each controller has its own line, layout and counts" with scenarios {
  with_press(() => {
    dial_in_lathe()
    exchange("a", [write(1, "0000 1111"), read(2, 0x20, 1)], ["9f 00000002 03"])
    expect_frames("press", ["a1 00000001 0000 1111"])

    // The lathe doesn't wait for the press's write.
    exchange("a", [read(3, 0x20, 3, to: "lathe")], [])
    expect_frames("lathe", ["a0 00000001 0020 0002"])
    exchange("lathe", ["20 00000001 2020 2021"], ["a0 00000002 0022 0001"])
    exchange("lathe", ["20 00000002 2022"], [])
    expect_frames("a", ["90 00000003 2020 2021 2022"])

    exchange("press", ["21 00000001"], [])
    expect_frames("a", ["91 00000001"])
    expect_stats(1, 0)
    expect_stats(2, 0, of: "lathe")
  })
}

test "losing one controller leaves another's requests alone" with scenarios {
  with_press(() => {
    dial_in_lathe()
    exchange("a", [read(1, 0, 1)], [])
    expect_frames("press", ["a0 00000001 0000 0001"])
    wait(3s)
    exchange("a", [write(2, "0000 2222", to: "lathe"), read(3, 0, 1, to: "lathe")], [])
    expect_frames("lathe", ["a1 00000001 0000 2222"])
    match each("leaves", "answers wrongly", "is too slow", "dials in again") {
      "leaves" => close("press")
      "answers wrongly" => exchange("press", ["21 00000001"], ["ff 01", "closed"])
      "is too slow" => wait(2s)
      else => dial_in("again")
    }

    expect_frames("a", ["9f 00000001 01"])
    exchange("lathe", ["21 00000001"], ["a0 00000002 0000 0001"])
    exchange("lathe", ["20 00000002 2222"], [])
    expect_frames("a", ["91 00000002", "90 00000003 2222"])
  })
}

test "controllers that answer at once each reach their own callers" with scenarios {
  with_press(() => {
    dial_in_lathe()
    exchange("a", [read(1, 0, 1)], [])
    exchange("b", [read(1, 0, 1, to: "lathe")], [])
    for name in ["press", "lathe"] { expect_frames(name, ["a0 00000001 0000 0001"]) }
    _ = simulate(
      only: [],
      () => tasks.all(
        () => exchange("press", ["20 00000001 1111"], []),
        () => exchange("lathe", ["20 00000001 2222"], []),
      ),
    )
    expect_frames("a", ["90 00000001 1111"])
    expect_frames("b", ["90 00000001 2222"])
  })
}
