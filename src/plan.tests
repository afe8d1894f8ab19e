import ./layout { ReadSize }
import ./span { Boundary }

fn cells(start: Boundary, end: Boundary) -> Span { Span { start, end } }

fn layout_with(max_read: ReadSize, gaps: [Span]) -> Layout {
  Layout.declare(max_read, copy gaps, Set()) else panic("a valid layout")
}

fn all_reads(layout: Layout, pieces: [Span]) -> List<Span> {
  var waiting = copy pieces, reads = List<Span>()
  while not waiting.is_empty() {
    trip = next_read(layout, waiting)
    waiting.retain(piece => not trip.covers(piece))
    reads.push(trip)
  }

  reads
}

test "nearby pieces share a read, with the cells between them" {
  expect all_reads(layout_with(8, []), [cells(6, 8), cells(0, 1), cells(3, 4)]) == [cells(0, 8)]
}

test "a read stops at a gap, and at the largest size" {
  layout = layout_with(8, [cells(2, 3)])
  expect all_reads(layout, [cells(0, 2), cells(3, 4)]) == [cells(0, 2), cells(3, 4)]
  expect all_reads(layout, [cells(3, 4), cells(11, 12)]) == [cells(3, 4), cells(11, 12)]
}

test "the oldest piece goes first, without costing an extra read" {
  pieces = [cells(10, 11), cells(9, 10), cells(0, 1), cells(19, 20)]
  expect all_reads(layout_with(10, []), pieces) == [cells(10, 20), cells(0, 10)]
}

// Tries every way to cover the first piece, in a controller of 20 cells whose cell 9 is forbidden.
fn fewest_reads(max_read: Int, pieces: [Span]) -> Int {
  first = pieces.first() else return 0
  var fewest = pieces.size
  for start in max(first.end - max_read, 0)..=first.start {
    end = if start < 9 { min(start + max_read, 9) } else { start + max_read }
    if start == 9 or end < first.end { continue }
    rest = pieces.filter(piece => piece.start < start or piece.end > end)
    fewest = min(fewest, 1 + fewest_reads(max_read, rest))
  }

  fewest
}

type SmallCell = Int where 0 <= it < 16
type SmallSize = Int where 1 <= it <= 4
type FewPieces = List<(SmallCell, SmallSize)> where it.size <= 8

test "no plan has fewer reads" (max_read: SmallSize, drawn: FewPieces) {
  pieces = drawn
    .map(((start, size)) => cells(start, start + min(size, max_read)))
    .filter(piece => not (piece.start <= 9 < piece.end))
  reads = all_reads(layout_with(max_read, [cells(9, 10)]), pieces)
  expect reads.size == fewest_reads(max_read, pieces)
}

fn cells_in(spans: [Span]) -> CellSet {
  var set = CellSet.new()
  for each in spans { set.add_all(CellSet.of(each)) }
  set
}

test "loose cells that are out of the oldest piece's reach can still decide its read" {
  pieces = [cells(6, 7), cells(4, 5), cells(5, 6), cells(7, 9)]
  expect next_read_among(layout_with(3, []), pieces, cells_in([cells(0, 4)])) == cells(6, 9)
  expect next_read_among(layout_with(3, []), pieces, cells_in([])) == cells(4, 7)
}

test "the loose cells that are left out make no difference" (
  max_read: SmallSize,
  oldest: SmallCell,
  drawn: FewPieces,
  loose: List<SmallCell>,
) {
  layout = layout_with(max_read, [])
  pieces = [cells(oldest, oldest + 1)]
    + drawn.map(((start, size)) => cells(start, start + min(size, max_read)))
  singles = loose.map(cell => cells(cell, cell + 1))
  expect next_read_among(layout, pieces, cells_in(singles)) == next_read(layout, pieces + singles)
}
