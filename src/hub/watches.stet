// A watch's start, its turns, its results and its end.
//
// Each watch is recorded in up to three places, since it's looked up in three ways:
// - `Hub.schedule` has its cells and its period, under its controller's name.
// - Its tool's `Outbox.feeds` has its results, and that name.
// - Its controller's `Line.polling` has it just while a poll for it is waiting.
//
// Only `add_watch` puts it in the first two, and only `end_watch` takes it out, of all three. Each
// does that in one change, and a tool's watches are ended before its outbox goes. A poll is added
// only for a watch in the schedule, and the line drops it once it's finished. So any watch that's
// found in the schedule or in a line has a feed to report to.
part of hub

pub fn Hub.start_watch(edit self, edit tx: Tx, tool: SessionId, request: WatchRequest) {
  ticket = Ticket { tool, tag: request.tag, is_watch: true }
  added = @add_watch(ticket, request) catch failure {
    return @queue_reply(edit tx, Message { ticket, content: :outcome(:failed(failure)) })
  }

  @queue_reply(edit tx, Message { ticket, content: :watching })
  @fall_due(edit tx, request.controller, [added])
}

fn Hub.add_watch(edit self, ticket: Ticket, request: WatchRequest) -> Watch fails Failure {
  added = Watch(ticket, request)
  if @outboxes.at(ticket.tool).controller_of(ticket) is not none { fail :tag_in_use }
  if @outboxes.at(ticket.tool).watch_count() >= watch.max_per_tool { fail :busy }
  @schedule.add(request.controller, added)
  @outboxes.at_to_edit(ticket.tool).add_watch(ticket, request.controller)
  added
}

pub fn Hub.stop_watch(edit self, edit tx: Tx, tool: SessionId, tag: u32) {
  @end_watch(tool, tag, keeps_unsent: true)
  ticket = Ticket { tool, tag, is_watch: true }
  @queue_reply(edit tx, Message { ticket, content: :stopped })
}

pub fn Hub.end_all_watches(edit self) {
  for tool in @outboxes.keys_where((_, unsent) => unsent.watch_count() > 0) {
    @end_watches_of(tool)
  }
}

// The newest go first, since those are the quickest to find and remove.
pub fn Hub.end_watches_of(edit self, tool: SessionId) {
  claim @keeps_other_outboxes(old self, tool)

  for ticket in reverse @outboxes.at(tool).watches() {
    @end_watch(tool, ticket.tag, keeps_unsent: false)
  }
}

fn Hub.end_watch(edit self, tool: SessionId, tag: u32, keeps_unsent: Bool) {
  claim @keeps_other_outboxes(old self, tool) and @has_delivered(old self, [])
  claim before Line.forget_poll(_, forgotten) { forgotten == Ticket { tool, tag, is_watch: true } }

  ticket = Ticket { tool, tag, is_watch: true }
  name: Text = @outboxes.at(tool).controller_of(ticket) else return
  @outboxes.at_to_edit(tool).remove_watch(ticket, keeps_unsent)
  @schedule.remove(name, ticket)
  if edit @controllers.get_to_edit(name) is some(controller) { controller.line.forget_poll(ticket) }
}

pub fn Hub.next_turn(self, name: Str, time: Duration) -> Duration? {
  @schedule.next_turn(name, time)
}

pub fn Hub.pass_time(
  edit self,
  edit tx: Tx,
  name: Str,
  session: SessionId,
  earlier: Duration,
  now: Duration,
) {
  claim @keeps_others(old self, name)
  claim if not (old self).is_attached(name, session) { identical(self, old self) }

  if not @is_attached(name, session) { return }
  @fall_due(edit tx, name, @schedule.due_between(name, earlier, now))
}

// Each of these watches joins the line, or else is told why it can't.
fn Hub.fall_due(edit self, edit tx: Tx, name: Str, due: [Watch]) {
  claim @keeps_others(old self, name) and @has_delivered(old self, [])
  claim @controllers.get(name)?.session == (old @controllers).get(name)?.session
  claim every ticket: Ticket {
    ticket.is_watch or @owes(name, ticket) == (old self).owes(name, ticket)
  }

  for each in due {
    @add_poll(name, each) catch failure { @report(edit tx, each.ticket, :failed(failure)) }
  }

  if not due.is_empty() and @controllers.get(name)?.session is some(session) {
    tx.wake_all(wakeup(session))
  }
}

fn Hub.add_poll(edit self, name: Str, due: Watch) fails Failure {
  edit controller = @controllers.get_to_edit(name) else fail :offline

  // A watch is polled separately while its newest result is a refusal. Nothing has to clear that:
  // values replace the result, and so does failure 1 before its controller dials in again.
  is_suspect = @outboxes.at(due.ticket.tool).is_refused(due.ticket)
  controller.line.add_poll(due.ticket, due.cells, is_suspect)
}

fn Hub.report(edit self, edit tx: Tx, ticket: Ticket, take watch_result: WatchResult) {
  claim @result_of(ticket) == old watch_result and @has_delivered(old self, [])
  claim every other: Ticket {
    other == ticket or @result_of(other) == (old self).result_of(other)
  }

  if @outboxes.at(ticket.tool).newest(ticket) == watch_result { return }
  @outboxes.at_to_edit(ticket.tool).post(ticket, watch_result)
  tx.wake_all(wakeup(ticket.tool))
}
