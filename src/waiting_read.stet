// One caller's read, which may take several trips to fill.
must only panic explicitly

import ./layout { Layout }
import ./messages { Ticket }
import ./span { Span }

pub data WaitingRead {
  ticket: Ticket,
  wanted: Span,
  writes_before: Int,  // How many writes the line had accepted when this read arrived.
  cells: Frozen<List<u16>> = Frozen.of([]),  // The values so far, from the first wanted cell on.
  cells_counted: Size = 0,  // How far `count_own_trips` has got.
  is_aboard: Bool = false,  // Whether the trip that's under way set out to fetch cells for it.
  goes_alone: Bool = false,  // Whether the controller has refused a trip that it shared.
} where cells.size <= wanted.end - wanted.start

pub fn WaitingRead.next_cell(self) -> Int { @wanted.start + @cells.size }

pub fn WaitingRead.is_complete(self) -> Bool { @next_cell() == @wanted.end }

fn WaitingRead.missing(self) -> Span {
  require not @is_complete()

  Span { start: @next_cell(), end: @wanted.end }
}

// What the controller would be asked next, if this read were the only one.
pub fn WaitingRead.next_piece(self, layout: Layout) -> Span {
  proved require not @is_complete() and layout.has_no_forbidden_cell(@wanted)
  claim layout.is_legal_read(result) and result.has(@next_cell())

  layout.first_piece(@missing())
}

// By itself, this read would have made a series of trips from its low end. Returns how many more of
// those it would have taken to get as many cells as it now has, so that each is counted once.
pub fn WaitingRead.count_own_trips(edit self, layout: Layout) -> Int {
  proved require layout.has_no_forbidden_cell(@wanted)
  claim self == WaitingRead { ..old self, cells_counted: @cells_counted }
  claim terminates

  var trips = 0
  while @cells_counted < @cells.size {
    decreases @cells.size - @cells_counted

    piece = layout.first_piece(Span { start: @wanted.start + @cells_counted, end: @wanted.end })
    reached = min(piece.end, @wanted.end) - @wanted.start
    if reached > @cells.size { break }
    @cells_counted = reached
    trips += 1
  }

  trips
}

// A read that fits in one trip is never spread over two, so its cells are all from one moment. A
// longer one takes whatever a trip has for it.
pub fn WaitingRead.can_use(self, layout: Layout, fetched: Span) -> Bool {
  proved require layout.has_no_forbidden_cell(@wanted)

  fetched.has(@next_cell())
    and (fetched.end >= @wanted.end or layout.first_piece(@wanted).end < @wanted.end)
}

// Whether the trip that's under way is just what this read would have sent by itself.
pub fn WaitingRead.asked_for(self, layout: Layout, trip: Span) -> Bool {
  proved require not @is_complete() and layout.has_no_forbidden_cell(@wanted)

  @is_aboard and @next_piece(layout) == trip
}

// Whether `filled` is this read's cells so far, and then the wanted cells that follow them, each
// with the value that was fetched from its own address.
pub spec fn WaitingRead.is_continued_by(self, filled: [u16], fetched: Span, values: [u16]) -> Bool {
  filled.size == min(@wanted.end, fetched.end) - @wanted.start
    and filled.starts_with(@cells)
    and every i in @cells.size..filled.size {
      values.get(@wanted.start + i - fetched.start) == filled[i]
    }
}

pub spec fn WaitingRead.is_same_request(self, other: WaitingRead) -> Bool {
  @ticket == other.ticket and @wanted == other.wanted and @writes_before == other.writes_before
}

// Returns this read as it is once the controller has sent `values` for the cells in `fetched`.
pub fn WaitingRead.after_fetch(self, fetched: Span, values: [u16]) -> WaitingRead {
  proved require values.size == fetched.size()
  proved require fetched.has(@next_cell())
  claim result == WaitingRead { ..self, cells: result.cells, is_aboard: false }
  claim @is_continued_by(result.cells, fetched, values)

  from = @next_cell() - fetched.start
  to = min(@wanted.end, fetched.end) - fetched.start
  WaitingRead { ..self, cells: Frozen.of(@cells[..] + values[from..to]), is_aboard: false }
}
