// Each cell's value, as it was last fetched from a controller.
must only panic explicitly

import ./span { Span }

// A change to the shared state copies whatever it edits, so a trip edits only the pages that it's
// on.
const page_size = 1024
const page_count = span.cell_count / page_size

data Page { values: [u16; page_size] }

pub type Latest { pages: List<Frozen<Page>> } where pages.size == page_count

pub fn Latest.new() -> Latest {
  Latest { pages: List.filled(page_count, Frozen.of(Page { values: [0; page_size] })) }
}

pub spec fn Latest.value_of(self, cell: Int) -> u16 {
  if not (0 <= cell < span.cell_count) { return 0 }
  @pages[cell / page_size].values[cell % page_size]
}

// Whether this is `before`, with the values that were just fetched in their places.
pub spec fn Latest.is_updated(self, before: Latest, fetched: Span, values: [u16]) -> Bool {
  values.size == fetched.end - fetched.start and every cell in 0..span.cell_count {
    @value_of(cell)
      == if fetched.has(cell) { values[cell - fetched.start] } else { before.value_of(cell) }
  }
}

pub fn Latest.keep(edit self, fetched: Span, values: [u16]) {
  proved require values.size == fetched.size()
  claim @is_updated(old self, fetched, values)

  for at in fetched.start / page_size..fetched.end.ceil_div(page_size) {
    origin = at * page_size
    (start, end) = (max(fetched.start, origin), min(fetched.end, origin + page_size))
    part = values[start - fetched.start..end - fetched.start]
    @pages[at].edit_value(page => page.values[start - origin..end - origin].copy_from(part))
  }
}

// Whether `values` are those of just these cells, in order.
pub spec fn Latest.holds(self, cells: Span, values: [u16]) -> Bool {
  values.size == cells.end - cells.start
    and every i, value in values { value == @value_of(cells.start + i) }
}

pub fn Latest.values_of(self, cells: Span) -> List<u16> {
  claim @holds(cells, result)

  var values = List<u16>()
  values.reserve(cells.size())
  for at in cells.start / page_size..cells.end.ceil_div(page_size) {
    origin = at * page_size
    values.extend(
      @pages[at].values[max(cells.start - origin, 0)..min(cells.end - origin, page_size)]
    )
  }

  values
}
