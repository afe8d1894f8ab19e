// Runs of consecutive cells. A controller's cells are numbered from 0 to 65,535.

pub const cell_count = 65_536

// The position just before a cell, or after the last one.
pub type Boundary = Int where 0 <= it <= cell_count

// The cells from `start` up to, but not including, `end`.
pub data Span { start: Boundary, end: Boundary } where start < end

// Returns none if there are no cells, or if they would run past the last one.
pub fn Span.counted(start: u16, count: Size) -> Span? {
  if count == 0 { return none }
  Span { start, end: try Boundary.of(start + count) }
}

pub fn Span.size(self) -> Size { @end - @start }

pub fn Span.has(self, cell: Int) -> Bool { @start <= cell < @end }

pub fn Span.covers(self, other: Span) -> Bool { @start <= other.start and other.end <= @end }

pub fn Span.overlaps(self, other: Span) -> Bool { @start < other.end and other.start < @end }

expect Span.counted(65_535, 1) == Span { start: 65_535, end: 65_536 }
expect Span.counted(65_535, 2) is none
expect Span.counted(7, 0) is none
