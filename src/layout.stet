// What a controller declares about its cells, and which reads that makes legal.
must only panic explicitly

import ./span { Boundary, Span }

// The answer to a larger read wouldn't fit in a frame.
pub type ReadSize = Int where 1 <= it <= 32_000

// A pair is a value that spans two cells, and is named by the first of them.
pub type Layout {
  pub readonly max_read: ReadSize,
  pub readonly gaps: List<Span>,
  pub readonly pairs: Set<Int>,
  merged_gaps: List<Span>,  // The same cells as `gaps`, arranged for a binary search.
}
  claim is_merged(@merged_gaps, @gaps)

  // Every pair can be read whole, unless all of it is forbidden.
  claim every first in @pairs { is_good_pair(first, @max_read, @gaps, @pairs) }

spec fn is_in_gap(cell: Int, gaps: [Span]) -> Bool {
  any gap in gaps { gap.start <= cell < gap.end }
}

spec fn are_in_order_and_apart(gaps: [Span]) -> Bool {
  every later in 0..gaps.size {
    every earlier in 0..later { gaps[earlier].end < gaps[later].start }
  }
}

spec fn is_merged(merged: [Span], gaps: [Span]) -> Bool {
  are_in_order_and_apart(merged)
    and every cell: Int { is_in_gap(cell, merged) == is_in_gap(cell, gaps) }
}

spec fn is_good_pair(first: Int, max_read: Int, gaps: [Span], pairs: Set<Int>) -> Bool {
  0 <= first < 65_535
    and not pairs.has(first + 1)
    and max_read >= 2
    and is_in_gap(first, gaps) == is_in_gap(first + 1, gaps)
}

// Returns none if some pair could never be read whole. The gaps may overlap, and neither list has
// to be in order.
pub fn Layout.declare(max_read: ReadSize, take gaps: List<Span>, take pairs: Set<Int>) -> Layout? {
  claim (result is not none)
    == every first in old pairs { is_good_pair(first, max_read, old gaps, old pairs) }
  claim if result is some(layout) {
    layout.max_read == max_read and layout.gaps == old gaps and layout.pairs == old pairs
  }

  if max_read < 2 and not pairs.is_empty() { return none }
  if pairs.any(first => not (0 <= first < span.cell_count - 1) or pairs.has(first + 1)) {
    return none
  }

  merged_gaps = merge(gaps)
  if pairs.any(first => has_cell(merged_gaps, first) != has_cell(merged_gaps, first + 1)) {
    return none
  }

  Layout { max_read, gaps, pairs, merged_gaps }
}

fn merge(gaps: [Span]) -> List<Span> {
  claim is_merged(result, gaps)

  in_order = gaps.sorted_by(gap => gap.start)
  var merged = List<Span>()
  for at, gap in in_order {
    invariant is_merged(merged, in_order[..at])
    invariant every made in merged {
      every later in in_order[at..] { made.start <= later.start }
    }

    if merged.last() is some(last) and gap.start <= last.end {
      merged[merged.size - 1] = Span { start: last.start, end: max(last.end, gap.end) }
    } else {
      merged.push(gap)
    }
  }

  merged
}

// Whether any cell from `start` up to `end` is in one of these gaps. Planning a trip asks this for
// each waiting read, while every connection waits, so it mustn't go through them all.
fn has_any_cell(merged: [Span], start: Int, end: Int) -> Bool {
  proved require are_in_order_and_apart(merged) and start < end
  claim result == any cell in start..end { is_in_gap(cell, merged) }

  next = merged.get(merged.partition_point(gap => gap.end <= start)) else return false
  prove if next.start < end { is_in_gap(max(start, next.start), merged) }
  next.start < end
}

fn has_cell(merged: [Span], cell: Int) -> Bool {
  proved require are_in_order_and_apart(merged) and cell < span.cell_count
  claim result == is_in_gap(cell, merged)

  has_any_cell(merged, cell, cell + 1)
}

// ## The rules, cell by cell

pub spec fn Layout.may_read(self, cell: Int) -> Bool {
  0 <= cell < span.cell_count and not is_in_gap(cell, @gaps)
}

pub spec fn Layout.has_no_forbidden_cell(self, cells: Span) -> Bool {
  every gap in @gaps {
    every cell in cells.start..cells.end { not (gap.start <= cell < gap.end) }
  }
}

pub spec fn Layout.has_only_whole_pairs(self, cells: Span) -> Bool {
  every first in @pairs {
    (cells.start <= first < cells.end) == (cells.start <= first + 1 < cells.end)
  }
}

pub spec fn Layout.is_legal_read(self, cells: Span) -> Bool {
  cells.end - cells.start <= @max_read
    and @has_no_forbidden_cell(cells)
    and @has_only_whole_pairs(cells)
}

pub spec fn Layout.fits_in_one_read(self, cells: Span) -> Bool {
  any read: Span {
    @is_legal_read(read) and read.start <= cells.start and cells.end <= read.end
  }
}

// Whether `read` has only cells that are in `wanted`, or whose other half is.
pub spec fn Layout.has_nothing_extra(self, read: Span, wanted: Span) -> Bool {
  every cell in read.start..read.end {
    wanted.has(cell)
      or (@pairs.has(cell) and wanted.has(cell + 1))
      or (@pairs.has(cell - 1) and wanted.has(cell - 1))
  }
}

// Whether this is one of the trips that a read of `wanted` takes alone. Those lie end to end, from
// its lowest cell.
pub spec fn Layout.is_own_trip(self, trip: Span, wanted: Span) -> Bool {
  claim if result { @is_legal_read(trip) and @has_nothing_extra(trip, wanted) }
  decreases wanted.end - wanted.start

  if not @has_no_forbidden_cell(wanted) { return false }
  first = @first_own_trip(wanted)
  trip == first
    or (first.end < wanted.end and @is_own_trip(trip, Span { start: first.end, end: wanted.end }))
}

// ## The same rules, as the relay tests them

pub fn Layout.touches_gap(self, cells: Span) -> Bool {
  claim result == not @has_no_forbidden_cell(cells)

  has_any_cell(@merged_gaps, cells.start, cells.end)
}

fn Layout.is_inside_pair(self, at: Boundary) -> Bool { @pairs.has(at - 1) }

pub fn Layout.splits_pair(self, cells: Span) -> Bool {
  claim result == not @has_only_whole_pairs(cells)

  @is_inside_pair(cells.start) or @is_inside_pair(cells.end)
}

// Returns the first trip that a read of `cells` takes alone. It may have one cell more at either
// end, to make a pair whole.
pub fn Layout.first_own_trip(self, cells: Span) -> Span {
  proved require @has_no_forbidden_cell(cells)
  claim @is_legal_read(result)
  claim result.has(cells.start) and @has_nothing_extra(result, cells)
  claim result.covers(cells) == @fits_in_one_read(cells)

  start = if @is_inside_pair(cells.start) { cells.start - 1 } else { cells.start }
  end = if @is_inside_pair(cells.end) { cells.end + 1 } else { cells.end }
  limit = start + @max_read
  if end <= limit { return Span { start, end } }
  Span { start, end: if @is_inside_pair(limit) { limit - 1 } else { limit } }
}

// Moves `trip` on through the own trips of a read of `wanted`, to the one that has `cell` or else
// to the last. Returns how many it passed.
pub fn Layout.pass_own_trips(self, edit trip: Span, wanted: Span, cell: Int) -> Size {
  proved require @is_own_trip(trip, wanted)
  claim @is_own_trip(trip, wanted)
  claim if old trip.start <= cell < wanted.end { trip.has(cell) }
  claim result <= trip.end - old trip.end
  claim terminates

  var passed = 0
  while trip.end <= cell and trip.end < wanted.end {
    decreases wanted.end - trip.end

    trip = @own_trip_after(trip, wanted)
    passed += 1
  }

  passed
}

// How many trips a read of `wanted` takes alone.
pub fn Layout.count_own_trips(self, wanted: Span) -> Int {
  proved require @has_no_forbidden_cell(wanted)

  var trip = @first_own_trip(wanted)
  @pass_own_trips(edit trip, wanted, wanted.end) + 1
}

// Returns the trip that comes after this one, when a read of `wanted` is alone.
fn Layout.own_trip_after(self, trip: Span, wanted: Span) -> Span {
  proved require @is_own_trip(trip, wanted) and trip.end < wanted.end
  claim @is_own_trip(result, wanted) and result.has(trip.end)

  proof own_trips_continue(self, trip, wanted)
  @first_own_trip(Span { start: trip.end, end: wanted.end })
}

proof fn own_trips_continue(layout: Layout, trip: Span, wanted: Span) {
  require layout.is_own_trip(trip, wanted) and trip.end < wanted.end
  claim wanted.start < trip.end
  claim layout.is_own_trip(layout.first_own_trip(Span { start: trip.end, end: wanted.end }), wanted)
  decreases wanted.end - wanted.start

  first = layout.first_own_trip(wanted)
  if trip != first {
    own_trips_continue(layout, trip, Span { start: first.end, end: wanted.end })
  }
}

// Returns the smallest piece that has this cell, for plan.stet: the cell alone, or its pair.
pub fn Layout.piece_at(self, cell: Int) -> Span {
  proved require @may_read(cell)
  claim @is_legal_read(result) and result.has(cell)

  @first_own_trip(Span { start: cell, end: cell + 1 })
}
