// The requests that wait for one controller, and the one trip that may be under way. Nothing here
// waits or uses a port.
//
// Writes go in the order they arrived. A read is ready once the writes that arrived before it have
// finished, and the next write goes only when no read is ready. So only reads that arrived between
// the same two writes are ever combined.
//
// A long read is served from the values that the line keeps, once each of its cells has been on a
// trip that it was aboard. A later trip may have replaced some, which only makes them fresher.
//
// A recent read is served at once from those values, if they're new enough and that crosses no
// write. A write can change any cell, so the line forgets them all when one is stored.
//
// A poll is the read that's made for a watch. It's like any other, but takes up none of the room
// for requests.
must only panic explicitly

import ./cell_set { CellSet }
import ./latest { Latest }
import ./layout { Layout }
import ./messages { Answer, Completion, Failure, Outcome, SessionId, Stats, Ticket, Trip }
import ./plan
import ./span { Span }
import ./waiting_read { WaitingRead }

pub const max_waiting = 4096

data WaitingWrite { ticket: Ticket, cells: Span, values: Frozen<List<u16>> }

// Each change to the shared state copies the line, so its large parts are Frozen.
pub type Line {
  layout: Frozen<Layout>,
  reads: List<WaitingRead> = [],    // Oldest first.
  writes: List<WaitingWrite> = [],  // Oldest first. One stays here until the controller answers it.
  polling: Set<Ticket> = Set(),     // The watches that have a poll among the reads.
  writes_finished: Size = 0,
  trip: Trip? = none,
  trip_set_out: MonotonicTime = MonotonicTime.distant_past(),
  latest: Frozen<Latest>,
  pub readonly stats: Stats = Stats {},
}
  claim every read in @reads { read.is_servable(@layout) and read.knows_own_trips(@layout) }

  // A watch never has more than one poll waiting, so a request waits for at most one of each.
  claim has_one_poll_each(@reads)
  claim are_watches_among(@polling, @reads)

  // The controller is only ever asked for a legal read.
  claim if @trip is some(:read(cells)) { @layout.is_legal_read(cells) }

  // Only legal reads are kept, so a recent read never gets a forbidden cell or a torn pair.
  claim every cell: Int {
    if @latest.time_of(cell) is not none { @layout.may_read(cell) }
  }

  claim every first in @layout.pairs { @latest.time_of(first) == @latest.time_of(first + 1) }

  // A read that takes several trips never has just one half of a pair that it wants.
  claim every read in @reads {
    every first in @layout.pairs {
      if read.wanted.has(first) and read.wanted.has(first + 1) {
        read.missing.has(first) == read.missing.has(first + 1)
      }
    }
  }

  // A read that fits in one trip is never part done, so all of its cells come from one.
  claim every read in @reads {
    if @layout.fits_in_one_read(read.wanted) {
      read.has_no_cells_yet()
        and if read.is_aboard and @trip is some(:read(cells)) { cells.covers(read.wanted) }
    }
  }

  // A read is aboard only if the trip has a cell that it lacks.
  claim every read in @reads {
    if read.is_aboard {
      @trip is some(:read(cells)) and any cell in cells.start..cells.end { read.missing.has(cell) }
    }
  }

  // No write overtakes a read.
  claim every read in @reads {
    @writes_finished <= read.writes_before <= @writes_finished + @writes.size
  }

  claim if @trip is some(:write(_, _)) {
    every read in @reads { read.writes_before > @writes_finished }
  }

  // No read stands ahead of one that waits for fewer writes.
  claim every later in 0..@reads.size {
    every earlier in 0..later { @reads[earlier].writes_before <= @reads[later].writes_before }
  }

  // No read overtakes a write: it's given no cells until every earlier write has finished.
  claim every read in @reads {
    if read.is_aboard or not read.has_no_cells_yet() { read.writes_before == @writes_finished }
  }

  // No write overtakes another.
  claim if @trip is some(:write(cells, values)) {
    @writes.first() is some(write) and write.cells == cells and write.values == values
  }

  claim every write in @writes {
    @layout.has_no_forbidden_cell(write.cells) and @layout.has_only_whole_pairs(write.cells)
  }

  // The controller is sent a start and the values, so those have to end where the cells do.
  claim every write in @writes { write.values.size == write.cells.end - write.cells.start }

  claim every write in @writes { not write.ticket.is_watch }

  claim every method { identical(@layout, old @layout) }

  // A waiting read is never altered, except by being given cells.
  claim every method except [add_read, add_poll, finish_trip, finish_read] {
    every read in @reads {
      any was in old @reads {
        read.is_same_request(was) and identical(read.missing, was.missing)
      }
    }
  }

  // Only the controller's answers change what the cells are known to hold.
  claim every method except [finish_trip, finish_read, finish_write] { @latest == old @latest }

  // A read boards only as a trip sets out, so it never gets cells from before it arrived.
  claim every method except [start_trip] {
    every read in @reads {
      if read.is_aboard { (old @reads).has(read) }
    }
  }

  // Writes leave the line only from the front, once the controller has answered them.
  claim every method except [add_write, finish_trip, finish_write] {
    @writes == old @writes and @writes_finished == old @writes_finished
  }

  // A trip is under way until it's answered, so a write that was sent is never taken for unsent.
  claim every method except [start_trip, finish_trip, finish_read, finish_write] {
    @trip == old @trip
  }

  claim every method except [start_trip] { @trip_set_out == old @trip_set_out }

spec fn has_one_poll_each(reads: [WaitingRead]) -> Bool {
  every ticket: Ticket {
    if ticket.is_watch { reads.count(read => read.ticket == ticket) <= 1 }
  }
}

spec fn are_watches_among(watches: Set<Ticket>, reads: [WaitingRead]) -> Bool {
  watches.size == reads.count(read => read.ticket.is_watch) and every ticket: Ticket {
    watches.has(ticket) == (ticket.is_watch and reads.count(read => read.ticket == ticket) > 0)
  }
}

fn watches_among(reads: [WaitingRead]) -> Set<Ticket> {
  proved require has_one_poll_each(reads)
  claim are_watches_among(result, reads)

  var watches = Set<Ticket>()
  for at, read in reads {
    invariant are_watches_among(watches, reads[..at])

    if read.ticket.is_watch { watches.add(read.ticket) }
  }

  watches
}

pub fn Line.new(take layout: Layout) -> Line {
  claim result.layout.value == old layout
  claim result.reads.is_empty() and result.writes.is_empty() and result.trip is none
  claim result.latest.is_blank()

  Line { layout: Frozen.of(layout), latest: Frozen.of(Latest()) }
}

pub fn Line.is_empty(self) -> Bool { @reads.is_empty() and @writes.is_empty() }

// How many requests are waiting.
fn Line.waiting_count(self) -> Int {
  claim result == @reads.count(read => not read.ticket.is_watch) + @writes.size

  @reads.size - @polling.size + @writes.size
}

pub spec fn Line.completions_owed(self, ticket: Ticket) -> Int {
  @reads.count(read => read.ticket == ticket) + @writes.count(write => write.ticket == ticket)
}

// Whether each completion that was owed before has either been given, or is still owed.
spec fn Line.keeps_count_of(self, ticket: Ticket, before: Line, given: [Completion]) -> Bool {
  given.count(done => done.ticket == ticket) + @completions_owed(ticket)
    == before.completions_owed(ticket)
}

// ## Requests arrive

pub fn Line.add_read(edit self, ticket: Ticket, wanted: Span) fails Failure {
  require not ticket.is_watch
  claim succeeds == (@layout.has_no_forbidden_cell(wanted) and old @waiting_count() < max_waiting)

  // It doesn't join a trip that's under way, whose cells may have been fetched before it was sent.
  claim if succeeds {
    @reads.last() is some(read)
      and @reads == old @reads + [read]
      and (read.ticket == ticket and read.wanted == wanted)
      and read.writes_before == @writes_finished + @writes.size
      and (read.has_no_cells_yet() and not read.is_aboard)
  }

  claim if fails { @reads == old @reads }
  claim every other: Ticket {
    @completions_owed(other)
      == (old self).completions_owed(other) + if succeeds and other == ticket { 1 } else { 0 }
  }

  if @layout.touches_gap(wanted) { fail :forbidden }
  if @waiting_count() >= max_waiting { fail :busy }
  @reads.push(WaitingRead(@layout, ticket, wanted, writes_before: @writes_finished + @writes.size))
}

// Whether a recent read of these cells is to be served at once.
pub spec fn Line.has_recent(self, wanted: Span, age: Duration, now: MonotonicTime) -> Bool {
  @writes.is_empty() and every cell in wanted.start..wanted.end {
    @latest.time_of(cell) is some(set_out) and now - set_out < age
  }
}

// Returns none if it has to be an ordinary read.
pub fn Line.read_recent(edit self, wanted: Span, age: Duration, now: MonotonicTime) -> List<u16>? {
  claim (result is not none) == (old self).has_recent(wanted, age, now)
  claim if result is some(values) {
    @latest.holds(wanted, values) and identical(self, Line { ..old self, stats: @stats })
  } else {
    identical(self, old self)
  }

  claim every other: Ticket {
    @completions_owed(other) == (old self).completions_owed(other)
  }

  if not @writes.is_empty() or not @latest.is_recent(wanted, age, now) { return none }
  @stats.saved = add_trips(@stats.saved, @layout.count_own_trips(wanted))
  @latest.values_of(wanted)
}

pub fn Line.add_write(edit self, ticket: Ticket, cells: Span, take values: List<u16>)
    fails Failure {
  require values.size == cells.size() and not ticket.is_watch
  claim succeeds
    == (@layout.has_no_forbidden_cell(cells)
      and @layout.has_only_whole_pairs(cells)
      and old @waiting_count() < max_waiting)
  claim @writes
    == if succeeds {
      old @writes + [WaitingWrite { ticket, cells, values: Frozen.of(values) }]
    } else {
      old @writes
    }

  claim @reads == old @reads

  if @layout.touches_gap(cells) { fail :forbidden }
  if @layout.splits_pair(cells) { fail :splits_pair }
  if @waiting_count() >= max_waiting { fail :busy }
  @writes.push(WaitingWrite { ticket, cells, values: Frozen.of(values) })
}

// A watch has fallen due. It skips this turn if its last poll is unfinished.
pub fn Line.add_poll(edit self, ticket: Ticket, wanted: Span, is_suspect: Bool = false)
    fails Failure {
  require ticket.is_watch
  claim succeeds == @layout.has_no_forbidden_cell(wanted)
  claim if fails { fails :forbidden }

  // It joins at the back, behind every write, and not on a trip that's under way.
  claim if succeeds and not (old @reads).any(read => read.ticket == ticket) {
    @reads.last() is some(read)
      and @reads == old @reads + [read]
      and (read.ticket == ticket and read.wanted == wanted)
      and read.writes_before == @writes_finished + @writes.size
      and (read.has_no_cells_yet() and not read.is_aboard)
  } else {
    @reads == old @reads
  }

  if @layout.touches_gap(wanted) { fail :forbidden }
  if @polling.has(ticket) { return }
  @polling.add(ticket)
  poll = WaitingRead(@layout, ticket, wanted, writes_before: @writes_finished + @writes.size)
  @reads.push(WaitingRead { ..poll, sharing: if is_suspect { :suspect } else { :combined } })
}

// ## A trip sets out

pub fn Line.can_start_trip(self) -> Bool { @trip is none and not @is_empty() }

// Returns what to ask the controller, or none if nothing is waiting or it has yet to answer.
pub fn Line.start_trip(edit self, now: MonotonicTime) -> Trip? {
  claim (result is not none) == (old @trip is none and old @reads.size + old @writes.size > 0)
  claim if result is some(:read(cells)) { @layout.is_legal_read(cells) }
  claim @trip == if result is none { old @trip } else { result }
  claim @trip_set_out == if result is none { old @trip_set_out } else { now }
  claim every ticket: Ticket {
    @completions_owed(ticket) == (old self).completions_owed(ticket)
  }

  // A read boards only as a trip sets out, and no trip sets out for nobody.
  claim if result is none { @reads == old @reads }
  claim if result is some(:read(_)) { @reads.any(read => read.is_aboard) }

  // Busy cells can't keep the read at the front waiting.
  claim if result is some(:read(_)) {
    @reads[0].is_aboard and @reads[0].ticket == (old @reads)[0].ticket
  }

  if not @can_start_trip() { return none }
  @trip_set_out = now
  ready = @reads.filter(read => read.writes_before == @writes_finished)
  if ready.is_empty() {
    @trip = :write(@writes[0].cells, @writes[0].values)
    return @trip
  }

  cells = choose_read(@layout, ready)
  @reads = @reads.map(read => WaitingRead {
    ..read,
    is_aboard: read.writes_before == @writes_finished
      and read.may_board(@layout, cells, ready[0].sharing is :suspect),
  })

  @trip = :read(cells)
  @trip
}

// Returns the read to make for those that are ready, of which the oldest is first.
fn choose_read(layout: Layout, ready: [WaitingRead]) -> Span {
  proved require not ready.is_empty() and every read in ready { read.is_servable(layout) }
  proved require ready[0].knows_own_trips(layout)
  proved require if layout.fits_in_one_read(ready[0].wanted) { ready[0].has_no_cells_yet() }
  claim layout.is_legal_read(result) and ready[0].can_use(layout, result)
  claim if ready[0].sharing is not :combined { result == ready[0].own_trip }

  if ready[0].sharing is not :combined { return ready[0].own_trip }
  var pieces = List<Span>(), loose = CellSet.new(), has_long_read = false
  for at, read in ready {
    invariant if at == 0 {
      pieces.is_empty()
    } else {
      pieces.first() == ready[0].least_piece(layout)
    }

    if read.sharing is not :combined { continue }
    pieces.push(read.least_piece(layout))
    if read.is_long(layout) {
      loose.add_all(read.missing)
      has_long_read = true
    }
  }

  if has_long_read {
    plan.next_read_among(layout, pieces, loose)
  } else {
    plan.next_read(layout, pieces)
  }
}

// ## The controller answers

// The cells of the write that's under way, if one is.
pub fn Line.cells_being_written(self) -> Span? {
  if @trip is some(:write(cells, _)) { cells } else { none }
}

// The controller's answer isn't one to the request that it was sent.
pub data WrongAnswer {}

// Whether these are just the cells that this caller asked for: the ones that it had, and the ones
// that were just fetched, which are all that it still lacked.
spec fn Line.completes_read(
  self,
  fetched: Span,
  values: [u16],
  ticket: Ticket,
  cells: [u16],
) -> Bool {
  any read in @reads {
    read.is_aboard
      and read.ticket == ticket
      and read.is_completed_by(fetched)
      and cells.size == read.wanted.end - read.wanted.start
      and every i, value in cells {
        cell = read.wanted.start + i
        value
          == if fetched.has(cell) { values[cell - fetched.start] } else { @latest.value_of(cell) }
      }
  }
}

// Whether `later` is one of these reads, with the cells that the answer has for it and no others.
spec fn Line.carries_over(self, answer: Answer, later: WaitingRead) -> Bool {
  any read in @reads {
    later.is_same_request(read)
      and if read.is_aboard and @trip is some(:read(fetched)) and answer is :fetched(_) {
        read.is_continued_by(later, fetched)
      } else {
        identical(later.missing, read.missing)
      }
  }
}

// Whether the trip that's under way is one that this caller's read would have sent alone, and has
// no cell that it could do without.
spec fn Line.is_trip_of(self, ticket: Ticket) -> Bool {
  @trip is some(:read(asked)) and any read in @reads {
    read.is_aboard
      and read.ticket == ticket
      and @layout.is_own_trip(asked, read.wanted)
      and @layout.has_nothing_extra(asked, read.wanted)
  }
}

// Returns what the answer completes.
pub fn Line.finish_trip(edit self, answer: Answer) -> List<Completion> fails WrongAnswer {
  // An answer is taken if it fits the trip, which it ends. Any other changes nothing.
  claim succeeds == match (old @trip, answer) {
    (some(:read(cells)), :fetched(values)) => values.size == cells.end - cells.start
    (some(:write(_, _)), :stored) | (some(_), :refused(_)) => true
    else => false
  }

  claim if succeeds { @trip is none } else { identical(self, old self) }

  // A caller gets exactly its own cells, each with the value that was fetched from that address.
  claim if succeeds {
    every done in result {
      if done.outcome is :cells(cells) {
        old @trip is some(:read(fetched))
          and answer is :fetched(values)
          and (old self).completes_read(fetched, values, done.ticket, cells)
      }
    }
  }

  // Every trip's values are kept until a write is stored, and nothing else changes what's kept.
  claim if succeeds and old @trip is some(:read(fetched)) and answer is :fetched(values) {
    @latest.is_updated(old @latest, fetched, values, old @trip_set_out)
  } else if succeeds and answer is :stored {
    @latest.is_blank()
  } else {
    @latest == old @latest
  }

  // A read that needs more trips has been given just the cells that were fetched for it.
  claim if succeeds {
    every read in @reads { (old self).carries_over(answer, read) }
  }

  // A read that gets no cells was refused by the controller, and not for someone else's sake.
  claim if succeeds and old @trip is some(:read(_)) {
    every done in result {
      done.outcome is :cells(_)
        or (answer is :refused(code)
          and done.outcome == :refused(code)
          and (old self).is_trip_of(done.ticket))
    }
  }

  // A trip whose callers have all left is neither a saving nor a loss, whatever its answer.
  claim if not (old @reads).any(read => read.is_aboard) { @stats.saved == old @stats.saved }

  // No request is lost, or completed twice.
  claim if succeeds {
    every ticket: Ticket { @keeps_count_of(ticket, old self, result) }
  }

  // A write is confirmed only when the controller has stored it.
  claim if succeeds {
    every done in result {
      if done.outcome is :written {
        answer is :stored
          and old @trip is some(:write(_, _))
          and done.ticket == (old @writes)[0].ticket
      }
    }
  }

  // The caller of a write is told just what the controller said, and nobody else is told anything.
  claim if succeeds and old @trip is some(:write(_, _)) {
    result is [done]
      and done.ticket == (old @writes)[0].ticket
      and done.outcome == if answer is :refused(code) { :refused(code) } else { :written }
  }

  claim if succeeds and old @trip is some(:write(_, _)) {
    @writes == (old @writes)[1..] and @writes_finished == old @writes_finished + 1
  } else {
    @writes == old @writes and @writes_finished == old @writes_finished
  }

  match (@trip, answer) {
    (some(:read(fetched)), :fetched(values)) if values.size == fetched.size() =>
      @finish_read(fetched, answer)
    (some(:read(asked)), :refused(_)) => @finish_read(asked, answer)
    (some(:write(_, _)), :stored) => [@finish_write(:written)]
    (some(:write(_, _)), :refused(code)) => [@finish_write(:refused(code))]
    else => fail WrongAnswer {}
  }
}

fn add_trips(count: Int, more: Int) -> Int {
  count.checked_add(more) else panic("a count of trips fits in 64 bits")
}

fn Line.finish_write(edit self, take outcome: Outcome) -> Completion {
  proved require @trip is some(:write(_, _))

  if outcome is :written { @latest = Frozen.of(Latest()) }
  write = @writes.remove(0)
  @writes_finished += 1
  @trip = none
  @stats.trips += 1
  Completion { ticket: write.ticket, outcome }
}

// Shares out the answer to a read trip among the reads that are aboard.
//
// If it's a refusal, the controller may have objected to someone else's cells, to ones that nobody
// wanted, or to where the trip was cut. So that goes only to reads that would have asked exactly
// the same if they had been alone from the start, and the others try again with their own trips.
fn Line.finish_read(edit self, asked: Span, answer: Answer) -> List<Completion> {
  proved require @trip == :read(asked)
  proved require answer is :refused(_)
    or (answer is :fetched(values) and values.size == asked.size())
  claim every ticket: Ticket { @keeps_count_of(ticket, old self, result) }
  claim if answer is :fetched(values) {
    @latest.is_updated(old @latest, asked, values, @trip_set_out)
  } else {
    @latest == old @latest
  }

  // Each caller gets exactly the cells that it asked for, or the refusal of its own trip.
  claim every done in result {
    if answer is :fetched(values) {
      done.outcome is :cells(cells) and (old self).completes_read(asked, values, done.ticket, cells)
    } else {
      answer is :refused(code)
        and done.outcome == :refused(code)
        and (old self).is_trip_of(done.ticket)
    }
  }

  // A read that needs more trips has been given just the cells that were fetched for it.
  claim every read in @reads {
    any was in old @reads {
      if answer is :fetched(_) {
        (identical(read, was) and not was.is_aboard)
          or (was.is_aboard and read.is_same_request(was) and was.is_continued_by(read, asked))
      } else {
        read.is_same_request(was) and identical(read.missing, was.missing)
      }
    }
  }

  if answer is :fetched(values) {
    @latest.edit_value(latest => latest.keep(asked, values, @trip_set_out))
  }

  var completions = List<Completion>(), waiting = List<WaitingRead>(), trips_replaced = 0
  for at, read in @reads {
    invariant every ticket: Ticket {
      completions.count(done => done.ticket == ticket)
          + waiting.count(each => each.ticket == ticket)
        == @reads[..at].count(each => each.ticket == ticket)
    }

    invariant every kept in waiting {
      every later in @reads[at..] { kept.writes_before <= later.writes_before }
    }

    if not read.is_aboard {
      waiting.push(read)
    } else if answer is :refused(code) {
      if read.own_trip == asked {
        completions.push(Completion { ticket: read.ticket, outcome: :refused(code) })
        trips_replaced = add_trips(trips_replaced, 1)
      } else {
        waiting.push(read.after_refusal())
      }
    } else {
      var served = read.after_fetch(asked)
      trips_replaced = add_trips(trips_replaced, served.count_own_trips(@layout))
      if served.is_complete() {
        completions.push(Completion {
          ticket: served.ticket,
          outcome: :cells(@latest.values_of(served.wanted)),
        })
      } else {
        served.advance_own_trip(@layout)
        waiting.push(served)
      }
    }
  }

  // If everyone has to try again, the trip was wasted. If they've all left, it doesn't count.
  if @reads.any(read => read.is_aboard) {
    @stats.saved = add_trips(@stats.saved, add_trips(trips_replaced, -1))
  }

  @reads = waiting
  @polling = watches_among(@reads)
  @trip = none
  @stats.trips += 1
  completions
}

// ## A watch ends, or a tool or the controller leaves

pub fn Line.forget_poll(edit self, ticket: Ticket) {
  require ticket.is_watch
  claim @reads == (old @reads).filter(read => read.ticket != ticket)

  if not @polling.has(ticket) { return }
  at = @reads.find_last_where(read => read.ticket == ticket) else panic("the poll is waiting")
  prove @reads == @reads[..at] + [@reads[at]] + @reads[at + 1..]
  prove @reads[..at].count(read => read.ticket == ticket) == 0
  prove @reads[..at].filter(read => read.ticket != ticket) == @reads[..at]
  prove @reads[at + 1..].filter(read => read.ticket != ticket) == @reads[at + 1..]
  _ = @reads.remove(at)
  @polling.swap_remove(ticket)
}

// Nobody wants the tool's reads any more, and this returns how many there were. Its writes were
// accepted, and still go ahead.
pub fn Line.forget_reads_of(edit self, tool: SessionId) -> Size {
  claim @reads == (old @reads).filter(read => read.ticket.tool != tool)
  claim result == old @reads.size - @reads.size

  count = @reads.size
  @reads.retain(read => read.ticket.tool != tool)
  @polling = watches_among(@reads)
  count - @reads.size
}

pub fn Line.has_reads_of(self, tool: SessionId) -> Bool {
  @reads.any(read => read.ticket.tool == tool)
}

// Fails every request and poll that's still waiting.
pub fn Line.abandon(self) -> List<Completion> {
  claim every ticket: Ticket {
    result.count(done => done.ticket == ticket) == @completions_owed(ticket)
  }

  // A write that has been sent may have happened, so it's never said to have failed.
  claim if @trip is some(:write(_, _)) {
    result[0] == Completion { ticket: @writes[0].ticket, outcome: :failed(:unconfirmed) }
  }

  // Nothing else is said to have happened, or left in doubt.
  claim every at, done in result {
    (at == 0 and @trip is some(:write(_, _))) or done.outcome == :failed(:offline)
  }

  var completions =
    @writes.map(write => Completion { ticket: write.ticket, outcome: :failed(:offline) })
  if @trip is some(:write(_, _)) { completions[0].outcome = :failed(:unconfirmed) }
  completions + @reads.map(read => Completion { ticket: read.ticket, outcome: :failed(:offline) })
}
