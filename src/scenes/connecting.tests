// Signing in, a full relay, and the frames that any connection may or may not send.
import server/scenarios { checkpoint, close, send_sigterm, wait }
import /src/main { with_relay, with_small_relay }
import ./helpers/connections {
  declare, dial_in, dial_in_lathe, exchange, expect_frames, receive, send, send_bytes, sign_in,
  with_press,
}
import ./helpers/frames {
  controller_hello, framed, from_hex, lathe_token, plain_layout, press_token, read, request, stats,
  stop, tool_hello, tool_token, update, watch, watching, write,
}

// ## Signing in

test "a controller needs its token" with scenarios {
  with_relay(() => {
    expect send("stranger", [controller_hello("guess")]) == ["ff02", "closed"]
    dial_in("press")
  })
}

test "a tool's token and a controller's can't stand in for each other" with scenarios {
  with_relay(() => {
    expect send("a", [tool_hello(press_token)]) == ["ff02", "closed"]
    expect send("b", [controller_hello(tool_token)]) == ["ff02", "closed"]
    expect send("c", [read(1, 0, 1)]) == ["ff01", "closed"]
  })
}

test "no token is logged or sent back, whether it's right or wrong" with scenarios {
  with_relay(() => {
    since = checkpoint()
    dial_in("press")
    sign_in("a")
    almost = tool_token[..tool_token.size - 1]
    for i, token in ["", almost, "{tool_token}0", press_token] {
      expect send("guess-{i}", [tool_hello(token)]) == ["ff02", "closed"]
    }

    send_sigterm()
    expect since.was_logged("controller press is online")
    for token in [almost, press_token, lathe_token] {
      expect not since.was_logged(token) and not since.output().contains(token)
    }
  })
}

test "a first frame that isn't a hello closes the connection" with scenarios {
  with_relay(() => {
    expect send("empty", [""]) == ["ff01", "closed"]
    expect send("unknown", ["77"]) == ["ff01", "closed"]
    expect send_bytes("large", from_hex("0101 02")) == ["ff01", "closed"]
    expect send("largest", ["01" + "61".repeat(255)]) == ["ff02", "closed"]  // This is a hello.
  })
}

test "a bad layout is refused, and leaves the connected controller alone" with scenarios {
  with_relay(() => {
    dial_in("press")
    layouts = [
      "04 0008 0000",                 // another kind of frame
      "03 0000 0000",                 // no largest read
      "03 7d01 0000",                 // a read whose answer wouldn't fit in a frame
      "03 0008 0001 0020",            // half a gap
      "03 0008 0001 0021 0020",       // a backward gap
      "03 0008 0000 00",              // half an address
      "03 0008 0001 0020 0021 0021",  // a pair that's half forbidden
    ]
    for i, layout in layouts { expect declare("bad-{i}", layout) == ["ff03", "closed"] }
    expect receive("press") == []
  })
}

// ## A full relay

test "a full relay tells a newcomer to try later, and drops nobody who has signed in"
    with scenarios {
  with_small_relay(() => {
    dial_in("press")
    dial_in_lathe()
    sign_in("a")
    sign_in("b")
    exchange("a", [write(1, "0000 1111")], [])
    expect_frames("press", ["a1 00000001 0000 1111"])
    exchange("c", [tool_hello()], ["ff 06", "closed"])
    exchange("press", ["21 00000001"], [])
    expect_frames("a", ["91 00000001"])

    wait(2m)
    exchange("d", [tool_hello()], ["ff 06", "closed"])
    for name in ["press", "lathe", "a", "b"] { expect_frames(name, []) }
    close("b")
    wait(1s)
    sign_in("e")
  })
}

// Fills the relay with strangers who each send these bytes and stop. The press still gets in.
fn dial_in_past_strangers(bytes: [u8]) {
  with_small_relay(() => {
    for i in 0..4 { expect send_bytes("stranger-{i}", bytes) == [] }
    wait(6s)
    dial_in("press")
  })
}

test "strangers who send two bytes can't keep a controller out" with scenarios {
  dial_in_past_strangers(from_hex("0014"))
}

test "strangers who stop anywhere in a hello can't keep a controller out" with scenarios {
  hello = framed(each("01", "02") + "61".repeat(each(8, 255)))
  dial_in_past_strangers(hello[..each(0, 1, 2, 3, 4, hello.size - 1)])
}

// ## Silence, and partial frames

test "silence is fine once signed in, but not before, or partway through a frame" with scenarios {
  with_press(() => {
    expect_frames("stranger", [])
    expect send_bytes("b", from_hex("00")) == []
    wait(58s)
    for name in ["stranger", "b"] { expect_frames(name, []) }
    wait(3s)
    for name in ["stranger", "b"] { expect_frames(name, ["ff 05", "closed"]) }
    wait(4m)
    exchange("a", [read(1, 0, 1)], [])
    expect_frames("press", ["a0 00000001 0000 0001"])
  })
}

test "a frame's 60 seconds don't start again with each byte" with scenarios {
  with_press(() => {
    for name in ["stranger", "a"] { expect send_bytes(name, from_hex("00")) == [] }
    wait(40s)
    for name in ["stranger", "a"] { expect send_bytes(name, from_hex("20")) == [] }
    wait(21s)
    for name in ["stranger", "a"] { expect_frames(name, ["ff 05", "closed"]) }
  })
}

test "a tool that watches may be silent for any time, but has 60 seconds for each frame"
    with scenarios {
  with_press(timeout: "10m", () => {
    exchange("a", [watch(1, 0)], [watching(1)])
    if each(true, false) { exchange("a", [read(2, 0x30, 1)], []) }
    wait(2m)

    // For a while, it's always partway through one frame or another.
    frame = framed(stop(9))
    expect send_bytes("a", frame[..3]) == []
    for _ in 0..4 {
      wait(25s)
      expect send_bytes("a", frame[3..] + frame[..3]) == ["9400000009"]
    }

    _ = send("press", ["20 00000001 beef"])
    wait(58s)
    expect_frames("a", [update(1, "00 beef")])
    wait(3s)
    expect_frames("a", ["ff 05", "closed"])
  })
}

test "a reply doesn't wait for the rest of a later request" with scenarios {
  with_press(() => {
    second = framed(read(2, 0xffff, 1))
    expect send_bytes("a", concat([framed(read(1, 0, 1)), second[..5]])) == []
    expect_frames("press", ["a0 00000001 0000 0001"])
    exchange("press", ["20 00000001 beef"], [])
    expect_frames("a", ["90 00000001 beef"])
    expect send_bytes("a", second[5..]) == []
    expect_frames("press", ["a0 00000002 ffff 0001"])
  })
}

// ## Bad frames

test "a malformed request closes the tool's connection" with scenarios {
  with_press(() => {
    exchange("a", [read(1, 0, 1) + "00"], ["ff 01", "closed"])
    exchange("b", [request("77", 1, "")], ["ff 01", "closed"])
    expect_frames("press", [])
  })
}

test "a malformed recent read closes the tool's connection" with scenarios {
  with_press(() => {
    fields = each("0000 0001", "0000 0001 13", "0000 0001 1388 00")
    exchange("a", [request("15", 1, fields)], ["ff 01", "closed"])
  })
}

test "a malformed watch or stop closes the tool's connection" with scenarios {
  with_press(() => {
    body = each(request("13", 1, "0000 0001"), watch(1, 0) + "00", "14 000001", stop(1) + "00")
    exchange("a", [body], ["ff 01", "closed"])
  })
}

test "a write before a malformed request is made, and one after it isn't" with scenarios {
  with_press(() => {
    exchange("a", [write(1, "0000 1111"), "77", write(2, "0000 2222")], ["ff 01", "closed"])
    expect_frames("press", ["a1 00000001 0000 1111"])
    exchange("press", ["21 00000001"], [])
  })
}

test "an unknown or empty name is offline, and one that isn't UTF-8 is a bad frame" with scenarios {
  with_press(plain_layout, () => {
    exchange("a", [stats(1, to: "lathe")], ["9f 00000001 01"])
    exchange("a", ["10 00000002 00 0000 0001"], ["9f 00000002 01"])
    exchange("a", ["10 00000003 01 ff 0000 0001"], ["ff 01", "closed"])
    expect_frames("press", [])
  })
}
