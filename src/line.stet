// The requests that wait for one controller, and the one trip that may be under way. Nothing here
// waits or uses a port.
import ./layout { Layout }
import ./messages { Answer, Failure, Reply, Ticket, Trip }
import ./plan
import ./span { Span }
import ./waiting_read { WaitingRead }

pub const max_waiting = 4096

pub type Line {
  layout: Layout,
  reads: List<WaitingRead> = [],  // Oldest first.
  trip: Trip? = none,
}
  claim every read in @reads {
    not read.is_complete() and @layout.has_no_forbidden_cell(read.wanted)
  }

  // The controller is only ever asked for a legal read.
  claim if @trip is some(:fetch(cells)) { @layout.is_legal_read(cells) }

  // A read that takes several trips never pauses between the halves of a pair.
  claim every read in @reads {
    read.cells.is_empty() or not @layout.pairs.has(read.next_cell() - 1)
  }

  claim every read in @reads {
    if read.is_aboard { @trip is some(:fetch(cells)) and cells.has(read.next_cell()) }
  }

pub fn Line.new(take layout: Layout) -> Line { Line { layout } }

fn Line.waiting_count(self) -> Size { @reads.size }

// ## Requests arrive

pub fn Line.add_read(edit self, ticket: Ticket, wanted: Span) fails Failure {
  claim succeeds == (@layout.has_no_forbidden_cell(wanted) and old @waiting_count() < max_waiting)

  // It doesn't join a trip that's under way, whose cells may have been fetched before it was sent.
  claim if succeeds {
    @reads == old @reads + [WaitingRead { ticket, wanted, cells: [], is_aboard: false }]
  }

  if @layout.touches_gap(wanted) { fail :forbidden }
  if @waiting_count() >= max_waiting { fail :busy }
  @reads.push(WaitingRead { ticket, wanted })
}

// ## A trip sets out

pub fn Line.can_start_trip(self) -> Bool { @trip is none and @waiting_count() > 0 }

// Returns what to ask the controller, or none if nothing is waiting or it has yet to answer.
pub fn Line.start_trip(edit self) -> Trip? {
  claim (result is not none) == (old @trip is none and old @waiting_count() > 0)
  claim if result is some(:fetch(cells)) { @layout.is_legal_read(cells) }
  claim @trip == if result is none { old @trip } else { result }

  if not @can_start_trip() { return none }
  cells = plan.next_read(@layout, @reads.map(read => read.next_piece(@layout)))
  @reads = @reads.map(read => WaitingRead { ..read, is_aboard: read.can_use(@layout, cells) })
  @trip = :fetch(cells)
  @trip
}

// ## The controller answers

// The controller's answer isn't one to the request that it was sent.
pub data WrongAnswer {}

// Returns the replies that the answer completes.
pub fn Line.finish_trip(edit self, answer: Answer) -> List<Reply> fails WrongAnswer {
  match (@trip, answer) {
    (some(:fetch(fetched)), :fetched(values)) if values.size == fetched.size() =>
      @share_out(fetched, values)
    else => fail WrongAnswer {}
  }
}

fn Line.share_out(edit self, fetched: Span, values: [u16]) -> List<Reply> {
  proved require @trip == :fetch(fetched) and values.size == fetched.size()

  // Each reply has exactly the cells that its own caller asked for.
  claim every reply in result {
    reply.outcome is :cells(cells) and any read in old @reads {
      read.is_aboard
        and read.ticket == reply.ticket
        and cells.size == read.wanted.size()
        and read.is_continued_by(cells, fetched, values)
    }
  }

  served = @reads.map(read => read.after_fetch(fetched, values))
  @reads = served.filter(read => not read.is_complete())
  @trip = none
  served
    .filter(read => read.is_complete())
    .map(read => Reply { ticket: read.ticket, outcome: :cells(read.cells) })
}

// ## The controller leaves

// Returns a reply for every request that's still waiting.
pub fn Line.abandon(self) -> List<Reply> {
  @reads.map(read => Reply { ticket: read.ticket, outcome: :failed(:offline) })
}
