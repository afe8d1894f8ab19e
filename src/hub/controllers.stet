// A controller's arrival, its trips and its loss.
part of hub

// A controller that dials in again replaces its old connection, which may be dead without anyone
// having noticed.
pub fn Hub.attach(edit self, edit tx: Tx, name: Str, layout: Layout) -> SessionId {
  claim @keeps_others(old self, name)
  claim old @session_count < Int(result) <= @session_count
  claim @controllers.get(name)?.session == result

  // Its line is new, apart from the polls of its watches.
  claim Hub.fall_due called
  claim before Hub.fall_due(hub, _, _, due) {
    hub.has_line(name, Line(layout)) and due == (old @schedule).on(name)
  }

  claim match (old @controllers).get(name) {
    some(earlier) => @has_delivered(old self, as_replies(earlier.line.abandon()))
    none => @has_delivered(old self, [])
  }

  if @controllers.get(name)?.session is some(earlier) { @detach(edit tx, name, earlier) }
  session = @new_session()
  @controllers.put(name, Controller { session, line: Line(layout) })
  tx.log_after_commit("controller {name} is online")
  @fall_due(edit tx, name, copy @schedule.on(name))
  session
}

pub fn Hub.is_attached(self, name: Str, session: SessionId) -> Bool {
  @controllers.get(name)?.session == session
}

// Does nothing if the session has already been detached.
pub fn Hub.detach(edit self, edit tx: Tx, name: Str, session: SessionId) {
  claim @keeps_others(old self, name)
  claim if (old @controllers).get(name) is some(controller) and controller.session == session {
    @controllers.get(name) is none
      and @has_delivered(old self, as_replies(controller.line.abandon()))
  } else {
    identical(self, old self)
  }

  // No watch is left showing the values of a controller that's gone.
  claim if (old self).is_attached(name, session) {
    every each in @schedule.on(name) { @result_of(each.ticket) == :failed(:offline) }
  }

  if not @is_attached(name, session) { return }
  @deliver(edit tx, @controllers.at(name).line.abandon())
  @controllers.remove(name)
  watches = copy @schedule.on(name)
  for at, each in watches {
    invariant every earlier in watches[..at] { @result_of(earlier.ticket) == :failed(:offline) }

    @report(edit tx, each.ticket, :failed(:offline))
  }

  tx.log_after_commit("controller {name} is offline")
  tx.wake_all(wakeup(session))
}

// The controller has dialed in again, so this session no longer speaks for it.
pub data Replaced {}

fn Hub.line_to_edit(edit self, name: Str, session: SessionId) -> edit Line fails Replaced {
  if not @is_attached(name, session) { fail Replaced {} }
  @controllers.at_to_edit(name).line
}

// Whether a controller's session has a trip to start, or has been replaced.
pub fn Hub.needs_attention(self, name: Str, session: SessionId) -> Bool {
  not @is_attached(name, session) or @controllers.at(name).line.can_start_trip()
}

// Whether nobody is waiting for this controller, even for the trip that's under way.
pub fn Hub.is_unneeded(self, name: Str, session: SessionId) -> Bool {
  @is_attached(name, session) and @controllers.at(name).line.is_empty()
}

pub fn Hub.start_trip(edit self, name: Str, session: SessionId) -> Trip? {
  claim @keeps_others(old self, name) and identical(@outboxes, old @outboxes)
  claim fails == ((old @controllers).get(name)?.session != session)
  claim Line.start_trip.calls.size <= 1
  claim before Line.start_trip(line, now) {
    (old @controllers).get(name)?.session == session
      and (old self).has_line(name, line)
      and last Clock.monotonic returned time
      and time == now
  }

  claim if succeeds {
    any Line.start_trip(_, _) returned trip { result == trip }
      and @controllers.get(name) is some(controller)
      and not controller.line.can_start_trip()
  }

  @line_to_edit(name, session).start_trip(Clock.monotonic())
}

pub fn Hub.finish_trip(edit self, edit tx: Tx, name: Str, session: SessionId, answer: Answer) {
  claim @keeps_others(old self, name)
  claim Line.finish_trip.calls.size <= 1
  claim before Line.finish_trip(line, given) {
    (old @controllers).get(name)?.session == session
      and (old self).has_line(name, line)
      and given == answer
  }

  claim if succeeds {
    any Line.finish_trip(_, _) returned completions {
      @has_delivered(old self, as_replies(completions)) and every ticket: Ticket {
        ticket.is_watch
          or @owes(name, ticket) + completions.count(done => done.ticket == ticket)
            == (old self).owes(name, ticket)
      }
    }
  }

  edit answered = @line_to_edit(name, session)
  written = answered.cells_being_written()
  completions = answered.finish_trip(answer)
  @deliver(edit tx, completions)
  if answer is :stored and written is some(cells) {
    @fall_due(edit tx, name, @schedule.due_after_write(name, cells))
  }
}
