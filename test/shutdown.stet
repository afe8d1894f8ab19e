// Shuts the built relay down while a tool is behind. Real sockets hold more than simulated ones,
// and a reset loses whatever the relay's still holds.
import exec
import tasks
import unix
import server/listener { Connection }
import ./harness {
  check, controller_hello, fetched, lathe_token, longest_watches, press_token, read_frame,
  read_past_watches, read_reply, request, stop, stored, with_controller, with_running, with_tool,
  words, words_of,
}

// Starts a relay with a press whose largest read is 2,048, and one tool. The tool falls behind, and
// SIGTERM comes. Returns how long the relay then took to exit.
fn shut_down<E>(
  fall_behind: fn(edit Connection, edit Connection) fails E,
  afterward: fn(edit Connection) fails E,
) -> Duration {
  relay = harness.start_relay()
  var taken = 0s
  with_controller(harness.port(), controller_hello(press_token), (edit press) => {
    with_tool(harness.port(), (edit tool) => {
      fall_behind(edit tool, edit press)
      _ = tasks.sleep(200ms)
      start = Clock.monotonic()
      _ = Exec.signal(relay, :term, false)
      afterward(edit tool)
      check(tasks.limit_waits(11s, () => Exec.wait(relay)) is :exited(0), "the relay stops cleanly")
      taken = Clock.monotonic() - start
    })
  })

  taken
}

// Answers the next trip, with `value` in every cell. Returns whether it was a write.
fn answer_trip(edit press: Connection, value: Int) -> Bool {
  body = read_frame(edit press)
  is_write = body[0] == 0xa1
  if is_write {
    press.send(stored(body))
  } else {
    press.send(fetched(body, words([value]).repeat(words_of(body[7..])[0])))
  }

  is_write
}

fn watch_changes(edit tool: Connection, edit press: Connection, changes: Int) {
  tool.send(request(0x13, 1, [0, 2048, 10]))
  for value in 0..changes { _ = answer_trip(edit press, value) }
}

fn store_a_write(edit tool: Connection, edit press: Connection) {
  tool.send(request(0x11, 2, [5000, 7]))
  while not answer_trip(edit press, 0) {}
}

// The tool can't know of the shutdown yet.
fn send_a_late_read(edit tool: Connection, delay: Duration) {
  _ = tasks.sleep(delay)
  tool.send(request(0x10, 3, [0, 1]))
  _ = tasks.sleep(100ms)
}

fn check_behind_with_updates(changes: Int) {
  _ = shut_down(
    (edit tool, edit press) => {
      watch_changes(edit tool, edit press, changes)
      store_a_write(edit tool, edit press)
    },
    (edit tool) => {
      send_a_late_read(edit tool, 1s)
      _ = read_past_watches(edit tool, 0x91)
    },
  )
}

fn check_behind_with_reads(has_watched: Bool) {
  _ = shut_down(
    (edit tool, edit press) => {
      if has_watched {
        tool.send(request(0x13, 1, [0, 1, 10]) + stop(1))
        _ = read_past_watches(edit tool, 0x94)
      }

      tool.send(request(0x10, 0, [0, 2048]).repeat(50))
      store_a_write(edit tool, edit press)
    },
    (edit tool) => {
      send_a_late_read(edit tool, 3s)
      for _ in 0..50 {
        check(read_reply(edit tool, 0x90).size == 4096, "a read gets its values")
      }

      _ = read_reply(edit tool, 0x91)
    },
  )
}

fn check_owed_nothing() {
  taken =
    shut_down((edit tool, edit press) => watch_changes(edit tool, edit press, 50), (edit _) => {})
  check(taken < 2s, "a tool that's owed no reply doesn't delay a shutdown")
}

// Sends a request for statistics after the first of this many watches, and reads nothing.
fn fall_behind_after_a_reply(edit tool: Connection, watch_count: Int) {
  tool.send(longest_watches(0, 1, 60_000))
  _ = tasks.sleep(300ms)
  tool.send(request(0x12, 0, [], "lathe") + longest_watches(1, watch_count, 60_000))
  _ = tasks.sleep(300ms)
}

// One tool has more unread than its own system holds, and another has more than both systems do.
// Each has received its reply, so neither delays the shutdown.
fn check_behind_after_replies() {
  port = harness.port()
  relay = harness.start_relay()
  with_running(port, lathe_token, () => {
    with_tool(port, (edit behind) => {
      with_tool(port, (edit stalled) => {
        fall_behind_after_a_reply(edit behind, 50)
        fall_behind_after_a_reply(edit stalled, 1024)
        start = Clock.monotonic()
        check(exec.stop(relay, :term, 10s) is :exited(0), "the relay stops cleanly")
        check(Clock.monotonic() - start < 2s, "watches don't delay a shutdown")
        _ = read_past_watches(edit behind, 0x92)
        check(
          read_past_watches(edit behind, 0xff) == [0xff, 0x07],
          "the goodbye follows the updates",
        )
      })
    })
  })
}

fn main() {
  // On Windows, :term is a kill.
  if Process.system() is :windows { return }
  check_owed_nothing()
  check_behind_after_replies()
  for changes in [35, 50, 70] { check_behind_with_updates(changes) }
  for has_watched in [false, true] { check_behind_with_reads(has_watched) }
}
