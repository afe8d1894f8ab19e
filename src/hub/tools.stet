// A tool's arrival, its requests and its leaving.
part of hub

pub fn Hub.add_tool(edit self) -> SessionId {
  claim old @session_count < Int(result) <= @session_count
  claim identical(@outboxes.get(result), Outbox()) and @keeps_other_outboxes(old self, result)
  claim identical(@controllers, old @controllers)

  tool = @new_session()
  @outboxes.put(tool, Outbox())
  tool
}

pub fn Hub.remove_tool(edit self, tool: SessionId) {
  claim @outboxes.get(tool) is none and @keeps_other_outboxes(old self, tool)
  claim before Line.forget_reads_of(_, forgotten) { forgotten == tool }

  @end_watches_of(tool)
  @outboxes.remove(tool)
  _ = @forget_reads_of(tool)
}

// Returns how many there were. They get no replies.
pub fn Hub.forget_reads_of(edit self, tool: SessionId) -> Int {
  claim identical(@outboxes, old @outboxes)
  claim before Line.forget_reads_of(_, forgotten) { forgotten == tool }

  var count = 0
  for name in @controllers.keys_where((_, controller) => controller.line.has_reads_of(tool)) {
    count += @controllers.at_to_edit(name).line.forget_reads_of(tool)
  }

  count
}

pub fn Hub.submit(edit self, edit tx: Tx, tool: SessionId, request: Request) {
  spec sender = Ticket { tool, tag: request.tag }
  spec name = request.controller
  claim @keeps_others(old self, name)
  claim Outbox.post never called

  // A request joins the line of the controller that it names, just as its caller sent it.
  claim before Line.add_read(line, queued, cells) {
    (old self).has_line(name, line)
      and queued == sender
      and request.action is :read(start, count) | :recent_read(start, count, _)
      and is_good_range(start, count)
      and (cells.start == start and cells.end == start + count)
  }

  claim before Line.add_write(line, queued, cells, stored) {
    (old self).has_line(name, line)
      and queued == sender
      and request.action is :write(start, values)
      and is_good_range(start, values.size)
      and (cells.start == start and stored == values)
  }

  // Only a recent read is offered the values that are kept, with its own age and the clock's time.
  claim before Line.read_recent(line, cells, age, now) {
    (old self).has_line(name, line)
      and request.action is :recent_read(start, count, age_ms)
      and is_good_range(start, count)
      and (cells.start == start and cells.end == start + count)
      and age == Duration.from_ms(age_ms)
      and last Clock.monotonic returned time
      and time == now
  }

  // The line gets its say on any request for 1 to 2,048 cells that exist.
  claim if (old @controllers).has(name) {
    match request.action {
      :read(start, count) => if is_good_range(start, count) { Line.add_read called }
      :recent_read(start, count, _) => if is_good_range(start, count) {
        Line.read_recent called and Line.add_read called == Line.read_recent returned none
      }
      :write(start, values) => if is_good_range(start, values.size) { Line.add_write called }
      :stats => true
    }
  }

  // It either joins a line once, or gets its reply at once. Then it has no effect, unless it saves
  // trips.
  claim Line.add_read.calls.size + Line.add_write.calls.size <= 1
  claim if Line.add_read returned _ or Line.add_write returned _ {
    identical(@outboxes, old @outboxes) and every ticket: Ticket {
      @owes(name, ticket) == (old self).owes(name, ticket) + if ticket == sender { 1 } else { 0 }
    }
  } else if Line.read_recent returned some(_) {
    any Line.read_recent(_, _, _, _) returned found {
      found is some(values) and @has_delivered(old self, [
        Message { ticket: sender, content: :outcome(:cells(values)) },
      ])
    } and every ticket: Ticket { @owes(name, ticket) == (old self).owes(name, ticket) }
  } else {
    identical(@controllers.get(name), (old @controllers).get(name)) and any reply: Message {
      reply.ticket == sender
        and if request.action is :stats and (old @controllers).has(name) {
          reply.content is :stats(_)
        } else {
          reply.content is :outcome(:failed(failure)) and failure != :unconfirmed
        }
        and @has_delivered(old self, [reply])
    }
  }

  ticket = Ticket { tool, tag: request.tag }
  @accept(edit tx, ticket, request) catch failure {
    @queue_reply(edit tx, Message { ticket, content: :outcome(:failed(failure)) })
  }
}

fn Hub.accept(edit self, edit tx: Tx, ticket: Ticket, request: Request) fails Failure {
  edit controller = @controllers.get_to_edit(request.controller) else fail :offline
  match request.action {
    :read(start, count) => controller.line.add_read(ticket, messages.requested_cells(start, count))
    :recent_read(start, count, age_ms) => {
      wanted = messages.requested_cells(start, count)
      age = Duration.from_ms(age_ms)
      if controller.line.read_recent(wanted, age, Clock.monotonic()) is some(values) {
        return @queue_reply(edit tx, Message { ticket, content: :outcome(:cells(values)) })
      }

      controller.line.add_read(ticket, wanted)
    }
    :write(start, values) =>
      controller.line.add_write(ticket, messages.requested_cells(start, values.size), values)
    :stats =>
      return @queue_reply(edit tx, Message { ticket, content: :stats(controller.line.stats) })
  }

  tx.wake_all(wakeup(controller.session))
}

pub fn Hub.has_messages(self, tool: SessionId) -> Bool { not @outboxes.at(tool).is_empty() }

pub fn Hub.take_messages(edit self, tool: SessionId) -> List<Message> {
  claim (old @outboxes).get(tool) is some(was)
    and @outboxes.get(tool) is some(now)
    and was.request_replies()
      == result.filter(message => not message.ticket.is_watch) + now.request_replies()
  claim @keeps_other_outboxes(old self, tool)
  claim identical(@controllers, old @controllers)

  @outboxes.at_to_edit(tool).take_batch()
}
