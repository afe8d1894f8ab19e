// The state that all connections share. A change runs on a draft, so if it fails or panics, the
// state stays as it was and the other connections carry on.
part hub/controllers, hub/tools, hub/watches

import shared_state { SharedState, Table, Tx, Visitor }
import tasks
import ./layout { Layout }
import ./line { Line }
import ./messages {
  Answer, Completion, Failure, Message, Request, SessionId, Ticket, Trip, WatchRequest, WatchResult,
}
import ./outbox { Outbox }
import ./watch { Schedule, Watch }

pub shared port Shared = SharedState<Hub>

data Controller { session: SessionId, line: Line }

pub type Hub {
  controllers: Table<Text, Controller> = Table(),
  outboxes: Table<SessionId, Outbox> = Table(),
  schedule: Schedule = Schedule(),
  session_count: Int = 0,
}
  // No id is given out twice, or a new tool could get the reply to a write of one that has left.
  claim every method except [line_to_edit] { @session_count >= old @session_count }

fn Hub.visit_tables(edit self, edit visitor: Visitor) {
  @controllers.visit(edit visitor)
  @outboxes.visit(edit visitor)
  @schedule.visit(edit visitor)
}

pub fn new() -> SharedState<Hub> { shared_state.new(Hub {}, Hub.visit_tables) }

const session_woken = tasks.Notify.new()

// What a session waits on, to hear that there's something for it to do.
pub fn wakeup(session: SessionId) -> tasks.Notify { session_woken.derive(Int(session)) }

fn Hub.new_session(edit self) -> SessionId {
  @session_count += 1
  SessionId(@session_count)
}

// ## Terms for the claims

// Whether every controller but this one is as it was, with all of its requests.
spec fn Hub.keeps_others(self, before: Hub, name: Str) -> Bool {
  every other: Text {
    other == name or identical(@controllers.get(other), before.controllers.get(other))
  }
}

// Whether each tool that's connected has been given those of `replies` that are its own, once each
// and in order, and nothing else.
spec fn Hub.has_delivered(self, before: Hub, replies: [Message]) -> Bool {
  every tool: SessionId {
    match before.outboxes.get(tool) {
      some(was) => @outboxes.get(tool) is some(now)
        and now.request_replies()
          == was.request_replies()
            + replies.filter(reply => reply.ticket.tool == tool and not reply.ticket.is_watch)
      none => @outboxes.get(tool) is none
    }
  }
}

spec fn as_replies(completions: [Completion]) -> [Message] {
  completions.map(done => Message { ticket: done.ticket, content: :outcome(done.outcome) })
}

spec fn Hub.keeps_other_outboxes(self, before: Hub, tool: SessionId) -> Bool {
  every other: SessionId {
    other == tool or identical(@outboxes.get(other), before.outboxes.get(other))
  }
}

spec fn Hub.has_line(self, name: Str, line: Line) -> Bool {
  @controllers.get(name) is some(controller) and identical(controller.line, line)
}

// How many completions this controller's line owes to this ticket.
spec fn Hub.owes(self, name: Str, ticket: Ticket) -> Int {
  if @controllers.get(name) is some(controller) {
    controller.line.completions_owed(ticket)
  } else {
    0
  }
}

spec fn Hub.result_of(self, watched: Ticket) -> WatchResult? {
  if @outboxes.get(watched.tool) is some(unsent) { unsent.newest(watched) } else { none }
}

spec fn is_good_range(start: Int, count: Int) -> Bool {
  1 <= count <= 2048 and start + count <= 65_536
}

// ## From the lines to the outboxes

// A request's outcome is its reply, and a poll's is its watch's result.
fn Hub.deliver(edit self, edit tx: Tx, take completions: List<Completion>) {
  proved require every done in completions {
    if done.ticket.is_watch { done.outcome is not :written }
  }

  claim @has_delivered(old self, as_replies(old completions))
  claim identical(@controllers, old @controllers)

  for done in take completions {
    Completion { ticket, outcome } = take done
    if ticket.is_watch {
      @report(edit tx, ticket, WatchResult.of(outcome))
    } else {
      @queue_reply(edit tx, Message { ticket, content: :outcome(outcome) })
    }
  }
}

fn Hub.queue_reply(edit self, edit tx: Tx, take reply: Message) {
  claim @has_delivered(old self, [old reply])
  claim identical(@controllers, old @controllers)

  tool = reply.ticket.tool
  edit unsent = @outboxes.get_to_edit(tool) else return  // The tool has left.
  unsent.add_reply(reply)
  tx.wake_all(wakeup(tool))
}
