// Combines the reads that callers are waiting for into as few legal ones as possible.
//
// A *piece* is a run of cells that has to come from one trip: all of a read that fits in one, or
// else a single cell or pair of a longer read.
must only panic explicitly

import bitset { BitSet }
import ./cell_set { CellSet }
import ./layout { Layout }
import ./span { Span }

// Returns the shortest read that covers both, if that's legal.
fn combine(layout: Layout, a: Span, b: Span) -> Span? {
  proved require layout.is_legal_read(a) and layout.is_legal_read(b)
  claim if result is some(both) {
    layout.is_legal_read(both) and both.covers(a) and both.covers(b)
  }

  both = Span { start: min(a.start, b.start), end: max(a.end, b.end) }
  if both.size() > layout.max_read or layout.touches_gap(both) { none } else { both }
}

// Returns the read to make next, given pieces that are each legal, with the oldest first.
//
// Going from low cells to high, and adding each piece to the current read if it fits, gives the
// fewest reads that cover every piece. Of those, the one with the oldest piece goes first, so that
// busy cells can't keep a caller waiting. The others are planned again for the next trip, together
// with whatever has arrived by then.
pub fn next_read(layout: Layout, pieces: [Span]) -> Span {
  require not pieces.is_empty()
  proved require every piece in pieces { layout.is_legal_read(piece) }
  claim layout.is_legal_read(result) and result.covers(pieces[0])

  in_order = pieces.sorted_by(piece => piece.start)
  var current = in_order[0]
  for at, piece in in_order {
    invariant every earlier in in_order[..at] { earlier != pieces[0] or current.covers(earlier) }

    if combine(layout, current, piece) is some(both) {
      current = both
    } else if current.covers(pieces[0]) {
      break
    } else {
      current = piece
    }
  }

  current
}

// Like `next_read`, but `loose` cells are needed too, each of which may come from any trip.
//
// Each of those is a piece of its own. But there may be tens of thousands, so this leaves out the
// ones that can't affect the read with the oldest piece. Those are the cells beyond its reach, and
// the cells below a stretch that no read could span.
pub fn next_read_among(layout: Layout, pieces: [Span], loose: CellSet) -> Span {
  require not pieces.is_empty()
  proved require every piece in pieces { layout.is_legal_read(piece) }
  proved require every cell: Int {
    if loose.has(cell) { layout.may_read(cell) }
  }

  claim layout.is_legal_read(result) and result.covers(pieces[0])

  var starts = BitSet.new(), nearby = copy pieces, lowest: Int = pieces[0].start
  for piece in pieces { starts.add(piece.start) }
  for cell in reverse 0..pieces[0].start + layout.max_read {
    if cell <= lowest - layout.max_read { break }
    if loose.has(cell) { nearby.push(layout.piece_at(cell)) }
    if loose.has(cell) or starts.has(cell) { lowest = min(lowest, cell) }
  }

  next_read(layout, nearby)
}
