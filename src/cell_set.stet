// The cells that a read has yet to be given, which may be scattered. With a bit for each cell, the
// work on a set doesn't depend on how scattered it is.
must only panic explicitly

import bitset { BitSet }
import ./span { Boundary, Span }

// A set keeps only the pages that it needs, so that high cells take no more room than low ones.
const page_size = 2048
const page_count = span.cell_count / page_size

type Page = Int where 0 <= it < page_count

pub type CellSet { first_page: Page, pages: List<BitSet> }
  where first_page + pages.size <= page_count
  claim every page in @pages {
    every offset: Int {
      if page.has(offset) { 0 <= offset < page_size }
    }
  }

// Returns the offsets of those of `cells` that are on this page.
fn offsets_on(page: Page, cells: Span) -> BitSet {
  claim every offset: Int {
    result.has(offset) == (0 <= offset < page_size and cells.has(page * page_size + offset))
  }

  start = max(cells.start - page * page_size, 0)
  end = min(cells.end - page * page_size, page_size)
  var offsets = BitSet.new()
  if start < end { _ = offsets.add_range(start, end) }
  offsets
}

pub fn CellSet.of(cells: Span) -> CellSet {
  claim every cell: Int { result.has(cell) == cells.has(cell) }

  first_page = cells.start / page_size
  count = (cells.end - 1) / page_size + 1 - first_page
  CellSet { first_page, pages: List.filled_by(count, i => offsets_on(first_page + i, cells)) }
}

pub fn CellSet.has(self, cell: Int) -> Bool {
  cell >= 0
    and @pages.get(cell / page_size - @first_page) is some(page)
    and page.has(cell % page_size)
}

pub fn CellSet.count(self) -> Int { @pages.sum(page => page.count()) }

// Returns the lowest cell in the set that's `start` or above.
pub fn CellSet.first_from(self, start: Boundary) -> Boundary? {
  claim if result is some(first) { start <= first and @has(first) }
  claim every cell in start..(result else span.cell_count) { not @has(cell) }

  for at, page in @pages {
    origin = (@first_page + at) * page_size
    if page.first_from(start - origin) is some(offset) { return origin + offset }
  }

  none
}

pub fn CellSet.without(self, cells: Span) -> CellSet {
  claim every cell: Int { result.has(cell) == (@has(cell) and not cells.has(cell)) }

  var pages = @pages
  for at, edit page in pages { page.remove_all(offsets_on(@first_page + at, cells)) }
  CellSet { first_page: @first_page, pages }
}

// Returns an empty set with room for every cell, to which others can be added.
pub fn CellSet.new() -> CellSet {
  claim result.has_room_for_all() and every cell: Int { not result.has(cell) }

  CellSet { first_page: 0, pages: List.filled(page_count, BitSet.new()) }
}

pub spec fn CellSet.has_room_for_all(self) -> Bool { @pages.size == page_count }

pub fn CellSet.add_all(edit self, other: CellSet) {
  proved require @has_room_for_all()
  claim @has_room_for_all()
  claim every cell: Int { @has(cell) == ((old self).has(cell) or other.has(cell)) }

  for at, page in other.pages { @pages[other.first_page + at].add_all(page) }
}
