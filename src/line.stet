// The requests that wait for one controller, and the one trip that may be under way. Nothing here
// waits or uses a port.
//
// Writes go in the order they arrived. A read is due once the writes that arrived before it have
// finished, and the next write goes only when no read is due. So only reads that arrived between
// the same two writes are ever combined.
import ./layout { Layout }
import ./messages { Answer, Failure, Outcome, Reply, SessionId, Stats, Ticket, Trip }
import ./plan
import ./span { Span }
import ./waiting_read { WaitingRead }

pub const max_waiting = 4096

data WaitingWrite { ticket: Ticket, cells: Span, values: List<u16> }

pub type Line {
  layout: Layout,
  reads: List<WaitingRead> = [],    // Oldest first.
  writes: List<WaitingWrite> = [],  // Oldest first. One stays here until the controller answers it.
  writes_finished: Int = 0,
  trip: Trip? = none,
  pub readonly stats: Stats = Stats {},
}
  claim every read in @reads {
    not read.is_complete() and @layout.has_no_forbidden_cell(read.wanted)
  }

  // The controller is only ever asked for a legal read.
  claim if @trip is some(:fetch(cells)) { @layout.is_legal_read(cells) }

  // A read that takes several trips never pauses between the halves of a pair.
  claim every read in @reads {
    read.cells.is_empty() or not @layout.pairs.has(read.next_cell() - 1)
  }

  claim every read in @reads {
    if read.is_aboard { @trip is some(:fetch(cells)) and cells.has(read.next_cell()) }
  }

  // No write overtakes a read.
  claim every read in @reads {
    @writes_finished <= read.writes_before <= @writes_finished + @writes.size
  }

  claim if @trip is some(:store(_, _)) {
    every read in @reads { read.writes_before > @writes_finished }
  }

  // No read overtakes a write: it's given no cells until every earlier write has finished.
  claim every read in @reads {
    if read.is_aboard or not read.cells.is_empty() { read.writes_before == @writes_finished }
  }

  // No write overtakes another.
  claim if @trip is some(:store(cells, values)) {
    @writes.first() is some(write) and write.cells == cells and write.values == values
  }

  claim every write in @writes {
    @layout.has_no_forbidden_cell(write.cells) and @layout.has_only_whole_pairs(write.cells)
  }

pub fn Line.new(take layout: Layout) -> Line { Line { layout } }

fn Line.waiting_count(self) -> Size { @reads.size + @writes.size }

// ## Requests arrive

pub fn Line.add_read(edit self, ticket: Ticket, wanted: Span) fails Failure {
  claim succeeds == (@layout.has_no_forbidden_cell(wanted) and old @waiting_count() < max_waiting)

  // It doesn't join a trip that's under way, whose cells may have been fetched before it was sent.
  claim if succeeds {
    @reads.last() is some(read)
      and @reads == old @reads + [read]
      and (read.ticket == ticket and read.wanted == wanted)
      and read.writes_before == @writes_finished + @writes.size
      and (read.cells.is_empty() and not read.is_aboard)
  }

  if @layout.touches_gap(wanted) { fail :forbidden }
  if @waiting_count() >= max_waiting { fail :busy }
  @reads.push(WaitingRead { ticket, wanted, writes_before: @writes_finished + @writes.size })
}

pub fn Line.add_write(edit self, ticket: Ticket, cells: Span, values: [u16]) fails Failure {
  require values.size == cells.size()
  claim succeeds
    == (@layout.has_no_forbidden_cell(cells)
      and @layout.has_only_whole_pairs(cells)
      and old @waiting_count() < max_waiting)
  claim @writes
    == if succeeds { old @writes + [WaitingWrite { ticket, cells, values }] } else { old @writes }

  if @layout.touches_gap(cells) { fail :forbidden }
  if @layout.splits_pair(cells) { fail :splits_pair }
  if @waiting_count() >= max_waiting { fail :busy }
  @writes.push(WaitingWrite { ticket, cells, values })
}

// ## A trip sets out

pub fn Line.can_start_trip(self) -> Bool { @trip is none and @waiting_count() > 0 }

// Returns what to ask the controller, or none if nothing is waiting or it has yet to answer.
pub fn Line.start_trip(edit self) -> Trip? {
  claim (result is not none) == (old @trip is none and old @waiting_count() > 0)
  claim if result is some(:fetch(cells)) { @layout.is_legal_read(cells) }
  claim @trip == if result is none { old @trip } else { result }

  if not @can_start_trip() { return none }
  due = @reads.filter(read => read.writes_before == @writes_finished)
  if due.is_empty() {
    @trip = :store(@writes[0].cells, @writes[0].values)
    return @trip
  }

  planned = if due[0].goes_alone { [due[0]] } else { due.filter(read => not read.goes_alone) }
  cells = plan.next_read(@layout, planned.map(read => read.next_piece(@layout)))
  @reads = @reads.map(read => WaitingRead {
    ..read,
    is_aboard: read.writes_before == @writes_finished and read.can_use(@layout, cells),
  })

  @trip = :fetch(cells)
  @trip
}

// ## The controller answers

// The controller's answer isn't one to the request that it was sent.
pub data WrongAnswer {}

// Returns the replies that the answer completes.
pub fn Line.finish_trip(edit self, answer: Answer) -> List<Reply> fails WrongAnswer {
  match (@trip, answer) {
    (some(:fetch(fetched)), :fetched(values)) if values.size == fetched.size() =>
      @share_out(fetched, values)
    (some(:fetch(asked)), :refused(code)) => @share_refusal(asked, code)
    (some(:store(_, _)), :stored) => [@finish_write(:written)]
    (some(:store(_, _)), :refused(code)) => [@finish_write(:refused(code))]
    else => fail WrongAnswer {}
  }
}

fn Line.finish_write(edit self, take outcome: Outcome) -> Reply {
  proved require @trip is some(:store(_, _))
  claim result.ticket == (old @writes)[0].ticket and @writes == (old @writes)[1..]

  write = @writes.remove(0)
  @writes_finished += 1
  @trip = none
  @stats.trips += 1
  Reply { ticket: write.ticket, outcome }
}

fn Line.share_out(edit self, fetched: Span, values: [u16]) -> List<Reply> {
  proved require @trip == :fetch(fetched) and values.size == fetched.size()

  // Each reply has exactly the cells that its own caller asked for.
  claim every reply in result {
    reply.outcome is :cells(cells) and any read in old @reads {
      read.is_aboard
        and read.ticket == reply.ticket
        and cells.size == read.wanted.size()
        and read.is_continued_by(cells, fetched, values)
    }
  }

  served = @reads.map(read => read.after_fetch(fetched, values))
  var trips_replaced = 0
  for at, read in @reads {
    if read.is_aboard {
      trips_replaced += read.trips_alone(@layout) - served[at].trips_alone(@layout)
    }
  }

  @reads = served.filter(read => not read.is_complete())
  @trip = none
  @stats.trips += 1
  if trips_replaced > 0 { @stats.saved += trips_replaced - 1 }  // It's 0 if the callers have left.
  served
    .filter(read => read.is_complete())
    .map(read => Reply { ticket: read.ticket, outcome: :cells(read.cells) })
}

// The controller may have objected to someone else's cells, or to ones that nobody wanted. So the
// refusal goes only to reads that would have asked exactly the same, and the others try again.
fn Line.share_refusal(edit self, asked: Span, code: u8) -> List<Reply> {
  proved require @trip == :fetch(asked)

  refused = @reads.filter(read => read.asked_for(@layout, asked))
  @reads = @reads.filter(read => not read.asked_for(@layout, asked)).map(read => WaitingRead {
    ..read,
    is_aboard: false,
    goes_alone: read.goes_alone or read.is_aboard,
  })

  @trip = none
  @stats.trips += 1
  @stats.saved += refused.size - 1  // If everyone has to try again, the trip was wasted.
  refused.map(read => Reply { ticket: read.ticket, outcome: :refused(code) })
}

// ## A tool or the controller leaves

// Nobody wants the tool's reads any more. Its writes were accepted, and still go ahead.
pub fn Line.forget_reads_of(edit self, tool: SessionId) {
  @reads.retain(read => read.ticket.tool != tool)
}

pub fn Line.has_reads_of(self, tool: SessionId) -> Bool {
  @reads.any(read => read.ticket.tool == tool)
}

// Returns a reply for every request that's still waiting.
pub fn Line.abandon(self) -> List<Reply> {
  claim result.size == @waiting_count()

  // A write that has been sent may have happened, so it's never said to have failed.
  claim if @trip is some(:store(_, _)) {
    result[0] == Reply { ticket: @writes[0].ticket, outcome: :failed(:unconfirmed) }
  }

  var replies = @writes.map(write => Reply { ticket: write.ticket, outcome: :failed(:offline) })
  if @trip is some(:store(_, _)) { replies[0].outcome = :failed(:unconfirmed) }
  replies + @reads.map(read => Reply { ticket: read.ticket, outcome: :failed(:offline) })
}
