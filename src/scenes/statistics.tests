// The counts of trips made and saved.
import server/scenarios { close, wait }
import ./helpers/connections { dial_in, exchange, expect_frames, expect_stats, send, with_press }
import ./helpers/frames { plain_layout, read, stats, stop, watch }

test "any tool can see the trips made and saved, without waiting in line" with scenarios {
  with_press(() => {
    exchange("a", [read(1, 0, 1), read(2, 1, 1), read(3, 2, 1)], [])
    expect_frames("press", ["a0 00000001 0000 0003"])
    expect_stats(0, 0)
    exchange("press", ["20 00000001 1000 1001 1002"], [])
    expect_stats(1, 2)
  })
}

test "the counts of trips start again when a controller dials in" with scenarios {
  with_press(() => {
    exchange("a", [read(1, 0, 1), read(2, 1, 1)], [])
    expect_frames("press", ["a0 00000001 0000 0002"])
    exchange("press", ["20 00000001 1000 1001"], [])
    expect_stats(1, 1)
    dial_in("again")
    expect_stats(0, 0)
  })
}

test "a loss of trips is sent as a negative number saved" with scenarios {
  with_press(() => {
    exchange("a", [read(1, 0, 1), read(2, 2, 1)], [])
    expect_frames("press", ["a0 00000001 0000 0003"])
    exchange("press", ["2e 00000001 01"], ["a0 00000002 0000 0001"])
    exchange("b", [stats(1)], ["92 00000001 0000000000000001 ffffffffffffffff"])
  })
}

test "a refused trip whose only caller has gone doesn't count against trips saved" with scenarios {
  with_press(plain_layout, () => {
    is_watch = each(false, true)
    _ = send("a", [if is_watch { watch(1, 5) } else { read(1, 5, 1) }])
    expect_frames("press", ["a0 00000001 0005 0001"])
    if is_watch { exchange("a", [stop(1)], ["94 00000001"]) } else { close("a") }
    wait(100ms)
    exchange("press", ["2e 00000001 02"], [])
    expect_stats(1, 0)
  })
}
