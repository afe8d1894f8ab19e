// The state that all connections share. A change runs on a draft, so if it fails or panics, the
// state stays as it was and the other connections carry on.
import shared_state { SharedState, Table, Tx, Visitor }
import tasks
import ./layout { Layout }
import ./line { Line }
import ./messages {
  Answer, Failure, Finding, Outcome, Reply, Request, SessionId, Ticket, Trip, WatchRequest,
}
import ./outbox { Outbox }
import ./watch { Schedule, Watch }

pub shared port Shared = SharedState<Hub>

data Controller { session: SessionId, line: Line }

pub type Hub {
  controllers: Table<Text, Controller> = Table(),
  outboxes: Table<SessionId, Outbox> = Table(),
  schedule: Schedule = Schedule(),
  session_count: Int = 0,
}
  // No id is given out twice, or a new tool could get the reply to a write of one that has left.
  claim every method except [line_to_edit] { @session_count >= old @session_count }

fn Hub.visit_tables(edit self, edit visitor: Visitor) {
  @controllers.visit(edit visitor)
  @outboxes.visit(edit visitor)
  @schedule.visit(edit visitor)
}

pub fn new() -> SharedState<Hub> { shared_state.new(Hub {}, Hub.visit_tables) }

const session_woken = tasks.Notify.new()

// What a session waits on, to hear that there's something for it to do.
pub fn wakeup(session: SessionId) -> tasks.Notify { session_woken.derive(Int(session)) }

fn Hub.new_session(edit self) -> SessionId {
  @session_count += 1
  SessionId(@session_count)
}

// ## Terms for the claims

// Whether every controller but this one is as it was, with all of its requests.
spec fn Hub.keeps_others(self, before: Hub, name: Str) -> Bool {
  every other: Text {
    other == name or identical(@controllers.get(other), before.controllers.get(other))
  }
}

// Whether each tool that's connected has been given those of `replies` that are its own, once each
// and in order, and nothing else.
spec fn Hub.has_delivered(self, before: Hub, replies: [Reply]) -> Bool {
  every tool: SessionId {
    match before.outboxes.get(tool) {
      some(was) => @outboxes.get(tool) is some(now)
        and now.answers()
          == was.answers()
            + replies.filter(reply => reply.ticket.tool == tool and not reply.ticket.is_watch)
      none => @outboxes.get(tool) is none
    }
  }
}

spec fn Hub.keeps_other_outboxes(self, before: Hub, tool: SessionId) -> Bool {
  every other: SessionId {
    other == tool or identical(@outboxes.get(other), before.outboxes.get(other))
  }
}

spec fn Hub.has_line(self, name: Str, line: Line) -> Bool {
  @controllers.get(name) is some(controller) and identical(controller.line, line)
}

// How many replies this controller's line owes to this ticket.
spec fn Hub.owes(self, name: Str, ticket: Ticket) -> Int {
  if @controllers.get(name) is some(controller) { controller.line.replies_owed(ticket) } else { 0 }
}

spec fn Hub.result_of(self, watched: Ticket) -> Finding? {
  if @outboxes.get(watched.tool) is some(unsent) { unsent.newest(watched) } else { none }
}

spec fn is_good_range(start: Int, count: Int) -> Bool {
  1 <= count <= 2048 and start + count <= 65_536
}

// ## Tools

pub fn Hub.add_tool(edit self) -> SessionId {
  claim old @session_count < Int(result) <= @session_count
  claim identical(@outboxes.get(result), Outbox()) and @keeps_other_outboxes(old self, result)
  claim identical(@controllers, old @controllers)

  tool = @new_session()
  @outboxes.put(tool, Outbox())
  tool
}

pub fn Hub.remove_tool(edit self, tool: SessionId) {
  claim @outboxes.get(tool) is none and @keeps_other_outboxes(old self, tool)
  claim before Line.forget_reads_of(_, forgotten) { forgotten == tool }

  @end_watches_of(tool)
  @outboxes.remove(tool)
  _ = @forget_reads_of(tool)
}

// Returns how many there were. They get no replies.
pub fn Hub.forget_reads_of(edit self, tool: SessionId) -> Int {
  claim identical(@outboxes, old @outboxes)
  claim before Line.forget_reads_of(_, forgotten) { forgotten == tool }

  var count = 0
  for name in @controllers.keys_where((_, controller) => controller.line.has_reads_of(tool)) {
    count += @controllers.at_to_edit(name).line.forget_reads_of(tool)
  }

  count
}

pub fn Hub.submit(edit self, edit tx: Tx, tool: SessionId, request: Request) {
  spec sender = Ticket { tool, tag: request.tag }
  spec name = request.controller
  claim @keeps_others(old self, name)
  claim Outbox.post never called

  // A request joins the line of the controller that it names, just as its caller sent it.
  claim before Line.add_read(line, queued, cells) {
    (old self).has_line(name, line)
      and queued == sender
      and request.action is :read(start, count) | :recent_read(start, count, _)
      and is_good_range(start, count)
      and (cells.start == start and cells.end == start + count)
  }

  claim before Line.add_write(line, queued, cells, stored) {
    (old self).has_line(name, line)
      and queued == sender
      and request.action is :write(start, values)
      and is_good_range(start, values.size)
      and (cells.start == start and stored == values)
  }

  // Only a recent read is offered the values that are kept, with its own age and the clock's time.
  claim before Line.read_recent(line, cells, age, now) {
    (old self).has_line(name, line)
      and request.action is :recent_read(start, count, age_ms)
      and is_good_range(start, count)
      and (cells.start == start and cells.end == start + count)
      and age == Duration.from_ms(age_ms)
      and last Clock.monotonic returned time
      and time == now
  }

  // The line gets its say on any request for 1 to 2,048 cells that exist.
  claim if (old @controllers).has(name) {
    match request.action {
      :read(start, count) => if is_good_range(start, count) { Line.add_read called }
      :recent_read(start, count, _) => if is_good_range(start, count) {
        Line.read_recent called and Line.add_read called == Line.read_recent returned none
      }
      :write(start, values) => if is_good_range(start, values.size) { Line.add_write called }
      :stats => true
    }
  }

  // It either joins a line once, or is answered at once. Then it has no effect, unless it saves
  // trips.
  claim Line.add_read.calls.size + Line.add_write.calls.size <= 1
  claim if Line.add_read returned _ or Line.add_write returned _ {
    identical(@outboxes, old @outboxes) and every ticket: Ticket {
      @owes(name, ticket) == (old self).owes(name, ticket) + if ticket == sender { 1 } else { 0 }
    }
  } else if Line.read_recent returned some(_) {
    any Line.read_recent(_, _, _, _) returned found {
      found is some(values)
        and @has_delivered(old self, [Reply { ticket: sender, outcome: :cells(values) }])
    } and every ticket: Ticket { @owes(name, ticket) == (old self).owes(name, ticket) }
  } else {
    identical(@controllers.get(name), (old @controllers).get(name)) and any reply: Reply {
      reply.ticket == sender
        and if request.action is :stats and (old @controllers).has(name) {
          reply.outcome is :stats(_)
        } else {
          reply.outcome is :failed(failure) and failure != :unconfirmed
        }
        and @has_delivered(old self, [reply])
    }
  }

  ticket = Ticket { tool, tag: request.tag }
  @accept(edit tx, ticket, request) catch failure {
    @deliver(edit tx, [Reply { ticket, outcome: :failed(failure) }])
  }
}

fn Hub.accept(edit self, edit tx: Tx, ticket: Ticket, request: Request) fails Failure {
  edit controller = @controllers.get_to_edit(request.controller) else fail :offline
  match request.action {
    :read(start, count) => controller.line.add_read(ticket, messages.requested_cells(start, count))
    :recent_read(start, count, age_ms) => {
      wanted = messages.requested_cells(start, count)
      age = Duration.from_ms(age_ms)
      if controller.line.read_recent(wanted, age, Clock.monotonic()) is some(values) {
        return @deliver(edit tx, [Reply { ticket, outcome: :cells(values) }])
      }

      controller.line.add_read(ticket, wanted)
    }
    :write(start, values) =>
      controller.line.add_write(ticket, messages.requested_cells(start, values.size), values)
    :stats => return @deliver(edit tx, [Reply { ticket, outcome: :stats(controller.line.stats) }])
  }

  tx.wake_all(wakeup(controller.session))
}

// A line's answer to a fetch becomes its watch's result.
fn Hub.deliver(edit self, edit tx: Tx, take replies: List<Reply>) {
  claim @has_delivered(old self, old replies)
  claim identical(@controllers, old @controllers)

  for reply in take replies {
    if reply.ticket.is_watch {
      @report(edit tx, reply.ticket, finding_of(take reply.outcome))
    } else {
      @queue_reply(edit tx, reply)
    }
  }
}

fn Hub.queue_reply(edit self, edit tx: Tx, take reply: Reply) {
  tool = reply.ticket.tool
  edit unsent = @outboxes.get_to_edit(tool) else return  // The tool has left.
  unsent.add_reply(reply)
  tx.wake_all(wakeup(tool))
}

pub fn Hub.has_replies(self, tool: SessionId) -> Bool { not @outboxes.at(tool).is_empty() }

pub fn Hub.take_replies(edit self, tool: SessionId) -> List<Reply> {
  claim (old @outboxes).get(tool) is some(was)
    and @outboxes.get(tool) is some(now)
    and was.answers() == result.filter(reply => not reply.ticket.is_watch) + now.answers()
  claim @keeps_other_outboxes(old self, tool)
  claim identical(@controllers, old @controllers)

  @outboxes.at_to_edit(tool).take_batch()
}

// ## Watches

pub fn Hub.start_watch(edit self, edit tx: Tx, tool: SessionId, request: WatchRequest) {
  ticket = Ticket { tool, tag: request.tag, is_watch: true }
  added = @add_watch(ticket, request) catch failure {
    return @queue_reply(edit tx, Reply { ticket, outcome: :failed(failure) })
  }

  @queue_reply(edit tx, Reply { ticket, outcome: :watching })
  @fall_due(edit tx, request.controller, [added])
}

fn Hub.add_watch(edit self, ticket: Ticket, request: WatchRequest) -> Watch fails Failure {
  added = Watch(ticket, request)
  if @outboxes.at(ticket.tool).controller_of(ticket) is not none { fail :tag_in_use }
  if @outboxes.at(ticket.tool).watch_count() >= watch.max_per_tool { fail :busy }
  @schedule.add(request.controller, added)
  @outboxes.at_to_edit(ticket.tool).add_watch(ticket, request.controller)
  added
}

pub fn Hub.stop_watch(edit self, edit tx: Tx, tool: SessionId, tag: u32) {
  @end_watch(tool, tag, keeps_unsent: true)
  @queue_reply(edit tx, Reply { ticket: Ticket { tool, tag, is_watch: true }, outcome: :stopped })
}

pub fn Hub.end_all_watches(edit self) {
  for tool in @outboxes.keys_where((_, unsent) => unsent.watch_count() > 0) {
    @end_watches_of(tool)
  }
}

// The newest go first, since those are the quickest to find and remove.
pub fn Hub.end_watches_of(edit self, tool: SessionId) {
  claim @keeps_other_outboxes(old self, tool)

  for ticket in reverse @outboxes.at(tool).watches() {
    @end_watch(tool, ticket.tag, keeps_unsent: false)
  }
}

fn Hub.end_watch(edit self, tool: SessionId, tag: u32, keeps_unsent: Bool) {
  claim @keeps_other_outboxes(old self, tool) and @has_delivered(old self, [])
  claim before Line.forget_fetch(_, forgotten) { forgotten == Ticket { tool, tag, is_watch: true } }

  ticket = Ticket { tool, tag, is_watch: true }
  name: Text = @outboxes.at(tool).controller_of(ticket) else return
  @outboxes.at_to_edit(tool).remove_watch(ticket, keeps_unsent)
  @schedule.remove(name, ticket)
  if edit @controllers.get_to_edit(name) is some(controller) {
    controller.line.forget_fetch(ticket)
  }
}

pub fn Hub.next_turn(self, name: Str, time: Duration) -> Duration? {
  @schedule.next_turn(name, time)
}

pub fn Hub.pass_time(
  edit self,
  edit tx: Tx,
  name: Str,
  session: SessionId,
  earlier: Duration,
  now: Duration,
) {
  claim @keeps_others(old self, name)
  claim if not (old self).is_attached(name, session) { identical(self, old self) }

  if not @is_attached(name, session) { return }
  @fall_due(edit tx, name, @schedule.due_between(name, earlier, now))
}

// Each of these watches joins the line, or else is told why it can't.
fn Hub.fall_due(edit self, edit tx: Tx, name: Str, due: [Watch]) {
  claim @keeps_others(old self, name) and @has_delivered(old self, [])
  claim @controllers.get(name)?.session == (old @controllers).get(name)?.session
  claim every ticket: Ticket {
    ticket.is_watch or @owes(name, ticket) == (old self).owes(name, ticket)
  }

  for each in due {
    @add_fetch(name, each) catch failure { @report(edit tx, each.ticket, :failed(failure)) }
  }

  if not due.is_empty() and @controllers.get(name)?.session is some(session) {
    tx.wake_all(wakeup(session))
  }
}

fn Hub.add_fetch(edit self, name: Str, due: Watch) fails Failure {
  edit controller = @controllers.get_to_edit(name) else fail :offline

  // A watch is fetched separately while its newest result is a refusal. Nothing has to clear that:
  // values replace the result, and so does failure 1 before its controller dials in again.
  is_suspect = @outboxes.at(due.ticket.tool).is_refused(due.ticket)
  controller.line.add_fetch(due.ticket, due.cells, is_suspect)
}

fn finding_of(take outcome: Outcome) -> Finding {
  match take outcome {
    :cells(values) => :values(Frozen.of(values))
    :refused(code) => :refused(code)
    :failed(failure) => :failed(failure)
    :written | :stats(_) | :watching | :update(_) | :stopped => panic("a fetch is a read")
  }
}

fn Hub.report(edit self, edit tx: Tx, ticket: Ticket, take finding: Finding) {
  claim @result_of(ticket) == old finding and @has_delivered(old self, [])
  claim every other: Ticket {
    other == ticket or @result_of(other) == (old self).result_of(other)
  }

  if @outboxes.at(ticket.tool).newest(ticket) == finding { return }
  @outboxes.at_to_edit(ticket.tool).post(ticket, finding)
  tx.wake_all(wakeup(ticket.tool))
}

// ## Controllers

// A controller that dials in again replaces its old connection, which may be dead without anyone
// having noticed.
pub fn Hub.attach(edit self, edit tx: Tx, name: Str, layout: Layout) -> SessionId {
  claim @keeps_others(old self, name)
  claim old @session_count < Int(result) <= @session_count
  claim @controllers.get(name)?.session == result

  // Its line is new, apart from the fetches of its watches.
  claim Hub.fall_due called
  claim before Hub.fall_due(hub, _, _, due) {
    hub.has_line(name, Line(layout)) and due == (old @schedule).on(name)
  }

  claim match (old @controllers).get(name) {
    some(earlier) => @has_delivered(old self, earlier.line.abandon())
    none => @has_delivered(old self, [])
  }

  if @controllers.get(name)?.session is some(earlier) { @detach(edit tx, name, earlier) }
  session = @new_session()
  @controllers.put(name, Controller { session, line: Line(layout) })
  tx.log_after_commit("controller {name} is online")
  @fall_due(edit tx, name, copy @schedule.on(name))
  session
}

pub fn Hub.is_attached(self, name: Str, session: SessionId) -> Bool {
  @controllers.get(name)?.session == session
}

// Does nothing if the session has already been detached.
pub fn Hub.detach(edit self, edit tx: Tx, name: Str, session: SessionId) {
  claim @keeps_others(old self, name)
  claim if (old @controllers).get(name) is some(controller) and controller.session == session {
    @controllers.get(name) is none and @has_delivered(old self, controller.line.abandon())
  } else {
    identical(self, old self)
  }

  // No watch is left showing the values of a controller that's gone.
  claim if (old self).is_attached(name, session) {
    every each in @schedule.on(name) { @result_of(each.ticket) == :failed(:offline) }
  }

  if not @is_attached(name, session) { return }
  @deliver(edit tx, @controllers.at(name).line.abandon())
  @controllers.remove(name)
  watches = copy @schedule.on(name)
  for at, each in watches {
    invariant every earlier in watches[..at] { @result_of(earlier.ticket) == :failed(:offline) }

    @report(edit tx, each.ticket, :failed(:offline))
  }

  tx.log_after_commit("controller {name} is offline")
  tx.wake_all(wakeup(session))
}

// The controller has dialed in again, so this session no longer speaks for it.
pub data Replaced {}

fn Hub.line_to_edit(edit self, name: Str, session: SessionId) -> edit Line fails Replaced {
  if not @is_attached(name, session) { fail Replaced {} }
  @controllers.at_to_edit(name).line
}

// Whether a controller's session has a trip to start, or has been replaced.
pub fn Hub.needs_attention(self, name: Str, session: SessionId) -> Bool {
  not @is_attached(name, session) or @controllers.at(name).line.can_start_trip()
}

// Whether nobody is waiting for this controller, even for the trip that's under way.
pub fn Hub.is_unneeded(self, name: Str, session: SessionId) -> Bool {
  @is_attached(name, session) and @controllers.at(name).line.is_empty()
}

pub fn Hub.start_trip(edit self, name: Str, session: SessionId) -> Trip? {
  claim @keeps_others(old self, name) and identical(@outboxes, old @outboxes)
  claim fails == ((old @controllers).get(name)?.session != session)
  claim Line.start_trip.calls.size <= 1
  claim before Line.start_trip(line, now) {
    (old @controllers).get(name)?.session == session
      and (old self).has_line(name, line)
      and last Clock.monotonic returned time
      and time == now
  }

  claim if succeeds {
    any Line.start_trip(_, _) returned trip { result == trip }
      and @controllers.get(name) is some(controller)
      and not controller.line.can_start_trip()
  }

  @line_to_edit(name, session).start_trip(Clock.monotonic())
}

pub fn Hub.finish_trip(edit self, edit tx: Tx, name: Str, session: SessionId, answer: Answer) {
  claim @keeps_others(old self, name)
  claim Line.finish_trip.calls.size <= 1
  claim before Line.finish_trip(line, given) {
    (old @controllers).get(name)?.session == session
      and (old self).has_line(name, line)
      and given == answer
  }

  claim if succeeds {
    any Line.finish_trip(_, _) returned replies {
      @has_delivered(old self, replies) and every ticket: Ticket {
        ticket.is_watch
          or @owes(name, ticket) + replies.count(reply => reply.ticket == ticket)
            == (old self).owes(name, ticket)
      }
    }
  }

  edit answered = @line_to_edit(name, session)
  written = answered.cells_being_written()
  replies = answered.finish_trip(answer)
  @deliver(edit tx, replies)
  if answer is :stored and written is some(cells) {
    @fall_due(edit tx, name, @schedule.due_after_write(name, cells))
  }
}
