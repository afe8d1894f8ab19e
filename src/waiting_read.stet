// One caller's read, which may take several trips to fill, in any order. The line keeps the values.
//
// Its *own trips* are those that it would take alone. It keeps two places among them, which part
// when cells come out of order. `own_trip` goes by which cells it lacks, since that's what to ask
// for. `uncounted_trip` goes by how many it has, so that shared trips are credited as they're made,
// and not only once its lowest cell has come.
must only panic explicitly

import ./cell_set { CellSet }
import ./layout { Layout }
import ./messages { Ticket }
import ./span { Boundary, Span }

// How freely a read shares its trips.
pub type Sharing =
  | combined  // Its trips are planned together with other reads'.
  | retrying  // A trip that it shared was refused. It asks for its own trips, and may board others.
  | suspect   // It's for a watch whose last poll was refused. It's only ever on its own trips.

pub data WaitingRead {
  ticket: Ticket,
  wanted: Span,
  writes_before: Int,        // How many writes the line had accepted when this read arrived.
  missing: Frozen<CellSet>,  // The wanted cells that no trip has fetched for it yet.
  own_trip: Span,            // The first of its own trips that it still needs.
  uncounted_trip: Span,      // The first of its own trips that isn't yet in the statistics.
  is_aboard: Bool = false,   // Whether the trip that's under way set out to fetch cells for it.
  sharing: Sharing = :combined,
}

pub fn WaitingRead.new(
  layout: Layout,
  ticket: Ticket,
  wanted: Span,
  writes_before: Int,
) -> WaitingRead {
  proved require layout.has_no_forbidden_cell(wanted)

  missing = Frozen.of(CellSet.of(wanted))
  first = layout.first_own_trip(wanted)
  WaitingRead { ticket, wanted, writes_before, missing, own_trip: first, uncounted_trip: first }
}

pub spec fn WaitingRead.has_no_cells_yet(self) -> Bool {
  every cell in @wanted.start..@wanted.end { @missing.has(cell) }
}

// The lowest cell that's missing, or the end of the read if none is.
fn WaitingRead.next_cell(self) -> Boundary { @missing.first_from(@wanted.start) else @wanted.end }

pub fn WaitingRead.is_complete(self) -> Bool {
  claim result == every cell in @wanted.start..@wanted.end { not @missing.has(cell) }

  @next_cell() >= @wanted.end
}

// Whether it still lacks some cells, all of which it wants and may read.
pub spec fn WaitingRead.is_servable(self, layout: Layout) -> Bool {
  not @is_complete() and layout.has_no_forbidden_cell(@wanted) and every cell: Int {
    if @missing.has(cell) { @wanted.has(cell) }
  }
}

// A read that fits in one trip is never spread over two, so its cells are all from one moment. A
// long one takes whatever any trip has for it.
pub fn WaitingRead.is_long(self, layout: Layout) -> Bool {
  proved require layout.has_no_forbidden_cell(@wanted)
  claim result == not layout.fits_in_one_read(@wanted)

  layout.first_own_trip(@wanted).end < @wanted.end
}

// Whether both places are among its own trips, with `own_trip` at its lowest missing cell.
pub spec fn WaitingRead.knows_own_trips(self, layout: Layout) -> Bool {
  layout.is_own_trip(@own_trip, @wanted)
    and @own_trip.has(@next_cell())
    and layout.is_own_trip(@uncounted_trip, @wanted)
}

// Moves `own_trip` past those whose cells have all come, whichever trips they came on.
pub fn WaitingRead.advance_own_trip(edit self, layout: Layout) {
  proved require not @is_complete() and layout.is_own_trip(@own_trip, @wanted)
  proved require @own_trip.start <= @next_cell() and layout.is_own_trip(@uncounted_trip, @wanted)
  claim identical(self, WaitingRead { ..old self, own_trip: @own_trip })
  claim @knows_own_trips(layout)

  next_cell = @next_cell()
  _ = layout.pass_own_trips(edit @own_trip, @wanted, next_cell)
}

// Returns how many more of its own trips it would have taken to get as many cells as it now has.
// It's called after each trip that it was aboard, so that each of its own is counted once.
pub fn WaitingRead.count_own_trips(edit self, layout: Layout) -> Int {
  proved require layout.is_own_trip(@uncounted_trip, @wanted)
  claim identical(self, WaitingRead { ..old self, uncounted_trip: @uncounted_trip })
  claim layout.is_own_trip(@uncounted_trip, @wanted)
  claim terminates

  missing_count = @missing.count()
  passed = layout.pass_own_trips(edit @uncounted_trip, @wanted, @wanted.end - missing_count)
  if missing_count == 0 { passed + 1 } else { passed }  // The last is never passed.
}

// The least that a trip has to fetch to give this read its next cell.
pub fn WaitingRead.least_piece(self, layout: Layout) -> Span {
  proved require not @is_complete() and layout.has_no_forbidden_cell(@wanted)
  claim layout.is_legal_read(result) and result.has(@next_cell())
  claim if layout.fits_in_one_read(@wanted) { result.covers(@wanted) }

  if @is_long(layout) { layout.piece_at(@next_cell()) } else { layout.first_own_trip(@wanted) }
}

pub fn WaitingRead.can_use(self, layout: Layout, fetched: Span) -> Bool {
  proved require layout.has_no_forbidden_cell(@wanted)

  if not @is_long(layout) { return fetched.covers(@wanted) }
  @missing.first_from(fetched.start) is some(cell) and cell < fetched.end
}

// A suspect read is likely to be refused again, and whoever was aboard would have to try again
// alone. So it shares only with reads that would have sent just the same trip.
pub fn WaitingRead.may_board(self, layout: Layout, trip: Span, is_trip_suspect: Bool) -> Bool {
  proved require layout.has_no_forbidden_cell(@wanted)

  @can_use(layout, trip) and (not (@sharing is :suspect or is_trip_suspect) or @own_trip == trip)
}

// Whether `later` lacks what this read lacks, apart from the cells that were fetched.
pub spec fn WaitingRead.is_continued_by(self, later: WaitingRead, fetched: Span) -> Bool {
  every cell: Int {
    later.missing.has(cell) == (@missing.has(cell) and not fetched.has(cell))
  }
}

pub spec fn WaitingRead.is_completed_by(self, fetched: Span) -> Bool {
  every cell in @wanted.start..@wanted.end { fetched.has(cell) or not @missing.has(cell) }
}

pub spec fn WaitingRead.is_same_request(self, other: WaitingRead) -> Bool {
  @ticket == other.ticket and @wanted == other.wanted and @writes_before == other.writes_before
}

// Returns this read as it is once the cells in `fetched` have come.
pub fn WaitingRead.after_fetch(self, fetched: Span) -> WaitingRead {
  claim identical(result, WaitingRead { ..self, missing: result.missing, is_aboard: false })
  claim @is_continued_by(result, fetched)

  WaitingRead { ..self, missing: Frozen.of(@missing.without(fetched)), is_aboard: false }
}

// Returns this read as it is once a trip that it shared has been refused.
pub fn WaitingRead.after_refusal(self) -> WaitingRead {
  sharing: Sharing = if @sharing is :suspect { :suspect } else { :retrying }
  WaitingRead { ..self, is_aboard: false, sharing }
}
