// Runs random requests, answers and departures through the hub, and checks the rules in NOTES.md
// against a model that knows nothing about how reads are combined.
import ./layout { ReadSize }
import ./messages { Action, Outcome }
import ./span { Span }

// ## The controller

// It has 16 cells that anyone uses. Cell 10 is a gap, and it may also refuse to read cell 5, which
// it hasn't declared. Its pairs begin at 2, 7 and 11.
const cell_count = 16
const gap = 10
const bad_cell = 5
const pairs = [2, 7, 11]

fn splits_a_pair(start: Int, end: Int) -> Bool {
  pairs.any(first => first + 1 == start or first + 1 == end)
}

// A fetched value says where it's from, which trip fetched it, and how many writes came before.
data Origin { cell: Int, trip: Int, writes: Int }

// ## The model

// An accepted request, with the number of writes that were accepted before it.
data Sent { ticket: Ticket, start: Int, end: Int, is_write: Bool, writes_before: Int }

type World {
  max_read: ReadSize,
  has_bad_cell: Bool,
  hub: Hub = Hub {},
  tx: Tx = Tx.for_test(),
  session: SessionId = SessionId(0),
  tools: List<SessionId> = [],
  next_tag: u32 = 0,
  unanswered: List<Sent> = [],
  accepted_writes: List<Trip> = [],
  writes_done: Size = 0,
  trip: Trip? = none,
  trip_count: Int = 0,
  origins: List<Origin> = [],  // Indexed by the value.
}

fn World.dial_in(edit self) {
  layout = Layout.declare(@max_read, [Span { start: gap, end: gap + 1 }], Set.of(pairs))
  @session = @hub.attach(edit @tx, "press", layout else panic("a valid layout"))
}

fn World.send(edit self, tool: SessionId, start: Int, end: Int, is_write: Bool) {
  @next_tag += 1
  values = List.filled(end - start, u16(@next_tag))
  action: Action = if is_write {
    :write(u16(start), values)
  } else {
    :read(u16(start), u16(end - start))
  }

  @hub.submit(edit @tx, tool, Request { tag: @next_tag, controller: "press", action })

  outcomes = @hub.take_replies(tool).map(reply => reply.outcome)
  if start <= gap < end {
    expect outcomes == [:failed(:forbidden)]
  } else if is_write and splits_a_pair(start, end) {
    expect outcomes == [:failed(:splits_pair)]
  } else {
    expect outcomes == []
    ticket = Ticket { tool, tag: @next_tag }
    @unanswered.push(Sent { ticket, start, end, is_write, writes_before: @accepted_writes.size })
    if is_write { @accepted_writes.push(:store(Span { start, end }, values)) }
  }
}

fn World.start_trip(edit self) {
  trip = @hub.start_trip("press", @session) else return
  expect @trip is none
  match trip {
    :fetch(cells) => {
      expect cells.end - cells.start <= @max_read and not (cells.start <= gap < cells.end)
      expect not splits_a_pair(cells.start, cells.end)
      oldest = @unanswered.first_where(sent => not sent.is_write) else panic("a trip for nobody")
      expect cells.start < oldest.end and oldest.start < cells.end
      if @fits_in_one_trip(oldest) {
        expect cells.start <= oldest.start and oldest.end <= cells.end
      }
    }
    :store(_, _) => { expect trip == @accepted_writes[@writes_done] }
  }

  @trip = trip
  @trip_count += 1
}

fn World.answer_trip(edit self) {
  answer: Answer = match (@trip.take() else return) {
    :fetch(cells) if @has_bad_cell and cells.start <= bad_cell < cells.end => :refused(2)
    :fetch(cells) => {
      first_value = @origins.size
      for cell in cells.start..cells.end {
        @origins.push(Origin { cell, trip: @trip_count, writes: @writes_done })
      }

      :fetched(List.filled_by(cells.end - cells.start, i => u16(first_value + i)))
    }
    :store(_, _) => {
      @writes_done += 1
      :stored
    }
  }

  @hub.finish_trip(edit @tx, "press", @session, answer)
  for (sent, outcome) in @take_replies() { @check_reply(sent, outcome) }
}

// Pairs each reply with its request, which mustn't have had one before.
fn World.take_replies(edit self) -> List<(Sent, Outcome)> {
  var answered = List<(Sent, Outcome)>()
  for tool in @tools {
    for reply in @hub.take_replies(tool) {
      expect reply.ticket.tool == tool
      at = @unanswered.find_where(sent => sent.ticket == reply.ticket) else panic("a stray reply")
      answered.push((@unanswered.remove(at), reply.outcome))
    }
  }

  answered
}

// A read that starts or ends inside a pair needs room for the other half.
fn World.fits_in_one_trip(self, sent: Sent) -> Bool {
  other_halves = pairs.count(first => first + 1 == sent.start or first + 1 == sent.end)
  sent.end - sent.start + other_halves <= @max_read
}

fn World.check_reply(self, sent: Sent, outcome: Outcome) {
  if sent.is_write {
    expect outcome == :written and @writes_done == sent.writes_before + 1
  } else if @has_bad_cell and sent.start <= bad_cell < sent.end {
    expect outcome == :refused(2)
  } else {
    :cells(values) = outcome else panic("a good read failed")
    origins = values.map(value => @origins[value])
    expect origins.map(origin => origin.cell)
      == List.filled_by(sent.end - sent.start, i => sent.start + i)
    expect origins.all(origin => origin.writes == sent.writes_before)
    for i in 1..origins.size {
      if pairs.has(origins[i - 1].cell) or @fits_in_one_trip(sent) {
        expect origins[i - 1].trip == origins[i].trip
      }
    }
  }
}

fn World.redial(edit self) {
  is_writing = @trip.take() is some(:store(_, _))
  @dial_in()
  for (sent, outcome) in @take_replies() {
    was_sent = is_writing and sent.is_write and sent.writes_before == @writes_done
    expect outcome == :failed(if was_sent { :unconfirmed } else { :offline })
  }

  expect @unanswered == []
  @accepted_writes.truncate(@writes_done)
}

fn World.replace_tool(edit self, index: Size) {
  tool = @tools[index]
  @hub.remove_tool(tool)
  @unanswered.retain(sent => sent.ticket.tool != tool)
  @tools[index] = @hub.add_tool()
}

// ## The test

type ToolIndex = Int where 0 <= it < 3
type Cell = Int where 0 <= it < cell_count
type Count = Int where 1 <= it <= 9
type MaxRead = Int where 2 <= it <= 12

type Step =
  | read(List<(ToolIndex, Cell, Count)>)
  | write(ToolIndex, Cell, Count)
  | start_trip
  | answer_trip
  | whole_trip
  | tool_leaves(ToolIndex)
  | redial

test "every request gets the answer that it would get if each went alone, in order" (
  max_read: MaxRead,
  has_bad_cell: Bool,
  steps: List<Step>,
) {
  var world = World { max_read, has_bad_cell }
  world.dial_in()
  for _ in 0..3 { world.tools.push(world.hub.add_tool()) }

  for step in steps {
    match step {
      :read(reads) => for (tool, start, count) in reads {
        world.send(world.tools[tool], start, start + count, is_write: false)
      }
      :write(tool, start, count) =>
        world.send(world.tools[tool], start, start + count, is_write: true)
      :start_trip => world.start_trip()
      :answer_trip => world.answer_trip()
      :whole_trip => {
        world.start_trip()
        world.answer_trip()
      }
      :tool_leaves(tool) => world.replace_tool(tool)
      :redial => world.redial()
    }
  }

  // Every request needs at most one trip for each cell, and one that's refused and tried again.
  for _ in 0..=10 * world.next_tag {
    world.start_trip()
    world.answer_trip()
  }

  expect world.unanswered == [] and world.writes_done == world.accepted_writes.size
}
