import ./messages { SessionId }

fn watch(tag: Int) -> Ticket { Ticket { tool: SessionId(1), tag: u32(tag), is_watch: true } }

fn values(value: Int, count: Size = 1) -> WatchResult {
  :values(Frozen.of(List.filled(count, u16(value))))
}

fn update(tag: Int, take watch_result: WatchResult) -> Message {
  Message { ticket: watch(tag), content: :update(watch_result) }
}

fn written() -> Message {
  Message { ticket: Ticket { tool: SessionId(1), tag: 0 }, content: :outcome(:written) }
}

fn with_watches(count: Int) -> Outbox {
  var outbox = Outbox()
  for tag in 0..count { outbox.add_watch(watch(tag), "press") }
  outbox
}

test "the first result is sent, and then only one that differs from the last that was sent" {
  var outbox = with_watches(1)
  outbox.post(watch(0), values(1))
  expect outbox.take_batch() == [update(0, values(1))]
  outbox.post(watch(0), values(2))
  outbox.post(watch(0), values(1))
  expect outbox.take_batch() == []
  outbox.post(watch(0), values(2))
  outbox.post(watch(0), :failed(:offline))
  expect outbox.take_batch() == [update(0, :failed(:offline))]
  expect outbox.is_empty()
}

test "failure 1 is sent once ahead of the results that replaced it, even at a stop" {
  var outbox = with_watches(1)
  outbox.post(watch(0), values(1))
  _ = outbox.take_batch()
  for value in [2, 1] {
    outbox.post(watch(0), :failed(:offline))
    outbox.post(watch(0), values(value))
  }

  outbox.add_reply(written())
  if each(true, false) { outbox.remove_watch(watch(0), keeps_unsent: true) }
  expect outbox.take_batch() == [update(0, :failed(:offline)), update(0, values(1)), written()]
}

test "results and replies keep their order" {
  var outbox = with_watches(2)
  outbox.post(watch(1), values(1))
  outbox.add_reply(written())
  outbox.post(watch(0), values(2))
  expect outbox.take_batch() == [update(1, values(1)), written(), update(0, values(2))]
}

test "a watch's last result keeps its place, and a new watch with its tag starts afresh" {
  var outbox = with_watches(1)
  outbox.post(watch(0), values(1))
  outbox.add_reply(written())
  outbox.remove_watch(watch(0), keeps_unsent: true)
  outbox.add_watch(watch(0), "press")
  outbox.post(watch(0), values(1))
  expect outbox.take_batch() == [update(0, values(1)), written(), update(0, values(1))]

  outbox.post(watch(0), values(1))
  outbox.remove_watch(watch(0), keeps_unsent: true)
  expect outbox.is_empty()
}

test "watches that change faster than they're sent take turns, each with its newest result" {
  var outbox = with_watches(48)
  for round in 0..6 {
    for tag in 0..48 { outbox.post(watch(tag), values(round, 2048)) }
    expect outbox.take_batch()
      == List.filled_by(16, i => update(round % 3 * 16 + i, values(round, 2048)))
  }
}
