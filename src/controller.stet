// Serves the connection of a controller that has signed in.
//
// It watches for a shutdown itself. If it were marked as idle, the listener could end it just after
// a request had been accepted for it.
import shared_state
import server/listener
import ./frames
import ./hub { Shared }
import ./layout { Layout }
import ./line
import ./messages { Answer, SessionId, Trip }
import ./shutdown
import ./wire { Goodbye }

// However the connection ends, even in a panic, its Attachment is dropped and detaches it.
unique type Attachment {
  name: Text,
  session: SessionId,
  relay_started: MonotonicTime,
  time_kept: Duration,  // Its watches have had their turns up to this long after `relay_started`.
} cleanup detach(name, session)

fn attach(name: Str, layout: Layout, relay_started: MonotonicTime) -> Attachment {
  session = shared_state.change(Shared, (state, tx) => state.attach(edit tx, name, layout))
  Attachment { name, session, relay_started, time_kept: Clock.monotonic() - relay_started }
}

fn detach(name: Str, session: SessionId) {
  shared_state.change(Shared, (state, tx) => state.detach(edit tx, name, session))
}

pub fn serve(
  edit connection: listener.Connection,
  name: Str,
  answer_timeout: Duration,
  relay_started: MonotonicTime,
) {
  layout = wire.parse_layout(frames.read(edit connection)) else fail Goodbye.bad_layout
  var attachment = attach(name, layout, relay_started)
  connection.send(wire.welcome())
  connection.idle_timeout = forever  // It's silent until it's asked, and then has `answer_timeout`.
  connection.write_timeout = answer_timeout
  attachment.make_trips(edit connection, answer_timeout) catch hub.Replaced(_) {
    fail Goodbye.replaced
  }
}

fn Attachment.make_trips(
  edit self,
  edit connection: listener.Connection,
  answer_timeout: Duration,
) {
  // Trips are numbered from 1, through all four bytes, and an answer has to have its trip's number.
  claim before wire.trip(number, _) { number == (wire.trip.calls.size + 1) % (1 << 32) }
  claim before wire.parse_answer(number, _) { number == wire.trip.calls.size % (1 << 32) }

  var trip_number: u32 = 0
  loop {
    trip = @wait_for_trip(edit connection)
    trip_number = trip_number +% 1
    connection.send(wire.trip(trip_number, trip))
    body = @wait_for_answer(edit connection, answer_timeout)
    @finish_trip(wire.parse_answer(trip_number, body) else fail Goodbye.bad_frame)
  }
}

fn Attachment.wait_for_trip(edit self, edit connection: listener.Connection) -> Trip {
  loop {
    @check_listening(edit connection)
    if listener.is_draining() { end_all_watches() }
    next_look = @keep_time()
    started = shared_state.change(Shared, (state, _) => state.start_trip(@name, @session))
    if started is some(trip) { return trip }

    // Nothing is waiting, and once a shutdown has begun nothing more is accepted.
    if listener.is_draining() { fail Goodbye.shutting_down }
    _ = connection.wait_for_input_or(
      hub.wakeup(@session),
      max(next_look - Clock.monotonic(), 0s),
      () => shared_state.read(Shared, state => state.needs_attention(@name, @session)),
    )
  }
}

// A shutdown makes no more trips for watches. Each tool ends its own, but may not notice the signal
// for seconds.
fn end_all_watches() {
  shared_state.change(Shared, (state, _) => state.end_all_watches())
}

// Lets the watches whose turn has come fall due. Returns when to look again, for the next turn or
// for a shutdown.
//
// It's called just before a trip starts, so that they've all joined, and just before one finishes,
// so that a turn that came during a poll is skipped.
fn Attachment.keep_time(edit self) -> MonotonicTime {
  now = Clock.monotonic() - @relay_started
  earlier = replace(edit @time_kept, now)
  var next_turn = @next_turn(earlier)
  if next_turn <= now {
    shared_state.change(
      Shared,
      (state, tx) => state.pass_time(edit tx, @name, @session, earlier, now),
    )
    next_turn = @next_turn(now)
  }

  @relay_started + min(next_turn, now + shutdown.check_interval)
}

fn Attachment.next_turn(self, time: Duration) -> Duration {
  shared_state.read(Shared, state => state.next_turn(@name, time)) else forever
}

// Fails if the controller has left, or has spoken unasked. Anything that has arrived by now, even
// if it's still in the socket, would be taken for the answer to the next trip.
fn Attachment.check_listening(self, edit connection: listener.Connection) {
  event = connection.wait_for(hub.wakeup(@session), 0s, () => false)
  if connection.buffered_size() > 0 { fail Goodbye.bad_frame }
  if event is :peer_closed { fail listener.EndReason.closed }
}

// A timeout ends the connection, since a controller that's still busy can't be asked again.
// `frames.read` would count the wait against the listener's own limit on a request's time.
fn Attachment.wait_for_answer(
  edit self,
  edit connection: listener.Connection,
  timeout: Duration,
) -> List<u8> {
  deadline = Clock.monotonic() + timeout
  loop {
    if listener.is_draining() { end_all_watches() }
    next_look = @keep_time()
    if frames.take_buffered(edit connection) is some(body) { return body }
    if listener.is_draining()
        and shared_state.read(Shared, state => state.is_unneeded(@name, @session)) {
      fail Goodbye.shutting_down
    }

    now = Clock.monotonic()
    event = connection.wait_for_more_input_or(
      hub.wakeup(@session),
      max(min(deadline, next_look) - now, 0s),
      () => shared_state.read(Shared, state => not state.is_attached(@name, @session)),
    )
    match event {
      :input => {}
      :condition_met => fail Goodbye.replaced

      // It may be the relay that was held up, so it looks once more for what has arrived.
      :timed_out => if now >= deadline { fail Goodbye.too_slow }
    }
  }
}

fn Attachment.finish_trip(self, answer: Answer) {
  shared_state.change(
    Shared,
    (state, tx) => state.finish_trip(edit tx, @name, @session, answer),
  ) catch line.WrongAnswer(_) {
    fail Goodbye.bad_frame
  }
}
