// One caller's read, which may take several trips to fill.
must only panic explicitly

import ./layout { Layout }
import ./messages { Ticket }
import ./span { Span }

pub data WaitingRead {
  ticket: Ticket,
  wanted: Span,
  writes_before: Int,  // How many writes the line had accepted when this read arrived.
  cells: Frozen<List<u16>> = Frozen.of([]),  // The values so far, from the first wanted cell on.
  is_aboard: Bool = false,  // Whether the trip that's under way set out to fetch cells for it.
  goes_alone: Bool = false,  // Whether the controller has refused a trip that it shared.
} where cells.size <= wanted.end - wanted.start

pub fn WaitingRead.next_cell(self) -> Int { @wanted.start + @cells.size }

pub fn WaitingRead.is_complete(self) -> Bool { @next_cell() == @wanted.end }

fn WaitingRead.missing(self) -> Span {
  require not @is_complete()

  Span { start: @next_cell(), end: @wanted.end }
}

// What the controller would be asked next, if this read were the only one.
pub fn WaitingRead.next_piece(self, layout: Layout) -> Span {
  proved require not @is_complete() and layout.has_no_forbidden_cell(@wanted)
  claim layout.is_legal_read(result) and result.has(@next_cell())

  layout.first_piece(@missing())
}

// How many fewer trips this read would need by itself, once it has the cells in `fetched`.
pub fn WaitingRead.trips_replaced_by(self, layout: Layout, fetched: Span) -> Int {
  proved require layout.has_no_forbidden_cell(@wanted)
  proved require if @is_aboard { fetched.has(@next_cell()) }
  claim terminates

  if not @is_aboard { return 0 }

  // Follow its trips from both places until they meet, after which they're the same.
  var without = @next_cell(), with_fetched = min(fetched.end, @wanted.end), difference = 0
  while without != with_fetched {
    decreases 2 * @wanted.end - without - with_fetched

    if without < with_fetched {
      without = @reach_from(layout, without)
      difference += 1
    } else {
      with_fetched = @reach_from(layout, with_fetched)
      difference -= 1
    }
  }

  difference
}

// How far one trip of its own would take this read, from `start`.
fn WaitingRead.reach_from(self, layout: Layout, start: Int) -> Int {
  proved require layout.has_no_forbidden_cell(@wanted) and @wanted.has(start)

  min(layout.first_piece(Span { start, end: @wanted.end }).end, @wanted.end)
}

// A read that fits in one trip is never spread over two, so its cells are all from one moment. A
// longer one takes whatever a trip has for it.
pub fn WaitingRead.can_use(self, layout: Layout, fetched: Span) -> Bool {
  proved require layout.has_no_forbidden_cell(@wanted)

  fetched.has(@next_cell())
    and (fetched.end >= @wanted.end or layout.first_piece(@wanted).end < @wanted.end)
}

// Whether the trip that's under way is just what this read would have sent by itself.
pub fn WaitingRead.asked_for(self, layout: Layout, trip: Span) -> Bool {
  proved require not @is_complete() and layout.has_no_forbidden_cell(@wanted)

  @is_aboard and @next_piece(layout) == trip
}

// Whether `filled` is this read's cells so far, and then the wanted cells that follow them, each
// with the value that was fetched from its own address.
pub spec fn WaitingRead.is_continued_by(self, filled: [u16], fetched: Span, values: [u16]) -> Bool {
  filled.size == min(@wanted.end, fetched.end) - @wanted.start
    and filled.starts_with(@cells)
    and every i in @cells.size..filled.size {
      values.get(@wanted.start + i - fetched.start) == filled[i]
    }
}

pub spec fn WaitingRead.is_same_request(self, other: WaitingRead) -> Bool {
  @ticket == other.ticket and @wanted == other.wanted and @writes_before == other.writes_before
}

// Returns this read as it is once the controller has sent `values` for the cells in `fetched`.
pub fn WaitingRead.after_fetch(self, fetched: Span, values: [u16]) -> WaitingRead {
  proved require values.size == fetched.size()
  proved require if @is_aboard { fetched.has(@next_cell()) }
  claim result == WaitingRead { ..self, cells: result.cells, is_aboard: false }
  claim if @is_aboard { @is_continued_by(result.cells, fetched, values) } else { result == self }

  if not @is_aboard { return self }
  from = @next_cell() - fetched.start
  to = min(@wanted.end, fetched.end) - fetched.start
  WaitingRead { ..self, cells: Frozen.of(@cells[..] + values[from..to]), is_aboard: false }
}
