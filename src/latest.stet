// Each cell's value as it was last fetched from a controller, and when that trip set out.
must only panic explicitly

import ./span { Span }

// A change to the shared state copies whatever it edits, so a trip edits only the pages that it's
// on.
const page_size = 1024
const page_count = span.cell_count / page_size

data Page { values: [u16; page_size], times: [MonotonicTime?; page_size] }

pub type Latest { pages: List<Frozen<Page>> } where pages.size == page_count

pub fn Latest.new() -> Latest {
  claim result.is_blank()

  blank = Page { values: [0; page_size], times: [none; page_size] }
  Latest { pages: List.filled(page_count, Frozen.of(blank)) }
}

pub spec fn Latest.value_of(self, cell: Int) -> u16 {
  if not (0 <= cell < span.cell_count) { return 0 }
  @pages[cell / page_size].values[cell % page_size]
}

// When the trip that fetched this cell set out, if one has.
pub spec fn Latest.time_of(self, cell: Int) -> MonotonicTime? {
  if not (0 <= cell < span.cell_count) { return none }
  @pages[cell / page_size].times[cell % page_size]
}

pub spec fn Latest.is_blank(self) -> Bool {
  every cell in 0..span.cell_count { @time_of(cell) is none }
}

// Whether this is `before`, with what a trip has just fetched in its place.
pub spec fn Latest.is_updated(
  self,
  before: Latest,
  fetched: Span,
  values: [u16],
  set_out: MonotonicTime,
) -> Bool {
  values.size == fetched.end - fetched.start and every cell in 0..span.cell_count {
    if fetched.has(cell) {
      @value_of(cell) == values[cell - fetched.start] and @time_of(cell) == set_out
    } else {
      @value_of(cell) == before.value_of(cell) and @time_of(cell) == before.time_of(cell)
    }
  }
}

pub fn Latest.keep(edit self, fetched: Span, values: [u16], set_out: MonotonicTime) {
  proved require values.size == fetched.size()
  claim @is_updated(old self, fetched, values, set_out)

  for at in fetched.start / page_size..fetched.end.ceil_div(page_size) {
    origin = at * page_size
    (start, end) = (max(fetched.start, origin), min(fetched.end, origin + page_size))
    part = values[start - fetched.start..end - fetched.start]
    @pages[at].edit_value(page => {
      page.values[start - origin..end - origin].copy_from(part)
      page.times[start - origin..end - origin].fill(set_out)
    })
  }
}

// Whether `values` are those of just these cells, in order.
pub spec fn Latest.holds(self, cells: Span, values: [u16]) -> Bool {
  values.size == cells.end - cells.start
    and every i, value in values { value == @value_of(cells.start + i) }
}

pub fn Latest.values_of(self, cells: Span) -> List<u16> {
  claim @holds(cells, result)

  var values = List<u16>()
  values.reserve(cells.size())
  for at in cells.start / page_size..cells.end.ceil_div(page_size) {
    origin = at * page_size
    values.extend(
      @pages[at].values[max(cells.start - origin, 0)..min(cells.end - origin, page_size)]
    )
  }

  values
}

// Whether each of these cells was fetched less than `age` before `now`.
pub fn Latest.is_recent(self, cells: Span, age: Duration, now: MonotonicTime) -> Bool {
  claim result == every cell in cells.start..cells.end {
    @time_of(cell) is some(set_out) and now - set_out < age
  }

  for cell in cells.start..cells.end {
    set_out = @pages[cell / page_size].times[cell % page_size] else return false
    if now - set_out >= age { return false }
  }

  true
}
