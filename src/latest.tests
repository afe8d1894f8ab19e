// The positions at and next to each end of a controller's cells, and some of its pages'.
const edges = [0, 1, 1023, 1024, 1025, 2048, 31_999, 64_511, 64_512, 65_535, 65_536]

type Edge = Int where 0 <= it < 11

fn between(a: Edge, b: Edge) -> Span? {
  if a == b { none } else { Span { start: edges[min(a, b)], end: edges[max(a, b)] } }
}

type Trips = List<(Edge, Edge)> where it.size <= 4

test "each cell has what the last trip that fetched it found" (trips: Trips, asked: (Edge, Edge)) {
  var latest = Latest(), plain = List.filled(65_536, u16(0))
  var seconds = List.filled(65_536, -1)  // When each cell was fetched, or -1.
  start = Clock.monotonic()
  for number, (a, b) in trips {
    fetched = between(a, b) else continue
    values = List.filled_by(fetched.size(), i => u16((7 * i + number + 1) % 65_521))
    latest.keep(fetched, values, start + 1s * number)
    for i, value in values { plain[fetched.start + i] = value }
    seconds[fetched.start..fetched.end].fill(number)
  }

  cells = between(asked.0, asked.1) else return
  expect latest.values_of(cells) == plain[cells.start..cells.end]
  oldest = seconds[cells.start..cells.end].min() else panic("a span has cells")
  for age in 0..8 {
    expect latest.is_recent(cells, 1s * age, start + 4s) == (oldest >= 0 and 4 - oldest < age)
  }
}
