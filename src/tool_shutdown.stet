// What becomes of a tool's connection after SIGTERM, from top to bottom. shutdown.stet has the
// clock, and says what the rest of the relay does meanwhile.
part of tool

// How long a tool gets to catch up, if it's behind with nothing but updates.
const grace_for_updates = 500ms

fn shut_down(take tool: Tool, edit connection: listener.Connection, edit backlog: Backlog) {
  // No more commands are taken, and its watches end.
  tool.end_watches()

  // The controllers finish its requests. It then needs nothing more from the hub.
  shutdown.in_time_left(() => tool.collect_last_replies(edit backlog))
  _ = take tool

  // Its system receives the replies, or else the relay hangs up.
  connection.mark_idle()
  deliver_in_shutdown(edit backlog)

  // The listener sends the goodbye. It would reset a connection that wasn't marked as idle.
  fail listener.EndReason.draining
}

// Waits until the backlog has the reply to every request that was accepted.
fn Tool.collect_last_replies(edit self, edit backlog: Backlog) {
  loop {
    backlog.add(@take_messages())
    if @awaited.to_requests == 0 or not tasks.may_wait() { return }
    if send_and_drop_input(edit backlog) is :peer_closed { return }
  }
}

// Once the relay has closed, any input resets the connection, which loses whatever the tool's
// system hasn't acknowledged. So a reply to a request is waited for as long as there's time.
fn deliver_in_shutdown(edit backlog: Backlog) fails listener.EndReason {
  backlog.send_some()
  shutdown.in_time_left(() => {
    started = Clock.monotonic()
    while not backlog.is_delivered() {
      is_worth_waiting = backlog.owes_reply() or Clock.monotonic() - started < grace_for_updates
      if not is_worth_waiting or not tasks.may_wait() { hang_up(backlog) }
      if send_and_drop_input(edit backlog) is :peer_closed { _ = tasks.sleep(retry_interval) }
    }
  })
}

// Sends what it can, and then drops input for a moment, since the tool may read nothing until it
// has finished sending.
fn send_and_drop_input(edit backlog: Backlog) -> listener.WaitResult fails listener.EndReason {
  backlog.send_some()
  socket = backlog.socket
  if Net.peek(socket) is :broken { fail :aborted }
  var input = List<u8>()
  tasks.limit_waits(
    retry_interval,
    () => loop {
      match Net.read(socket, edit input, wire.max_body_size) {
        :ok(_) => input.clear()
        :closed | :malformed => return :peer_closed
        :timed_out | :canceled => return :timed_out
      }
    },
  )
}

// Gives up on a tool that's still behind. This can't be left to the listener, which would wait for
// room to send its goodbye, and then for the tool to close.
fn hang_up(backlog: Backlog) fails listener.EndReason {
  // A goodbye that was sent partway through a frame would pass for values.
  if backlog.is_empty() {
    _ = Net.write_some(backlog.socket, wire.goodbye(:shutting_down))
  }

  // The system goes on delivering what it has accepted, unless that ends partway through a frame.
  Net.close(backlog.socket)

  // With this reason the listener sends nothing more. It finds the socket closed, and so can't
  // reset it.
  fail :aborted
}
