fn cells(start: Boundary, end: Boundary) -> Span { Span { start, end } }

fn declare(max_read: ReadSize, gaps: [Span], pairs: [Int]) -> Layout? {
  Layout.declare(max_read, copy gaps, Set.of(pairs))
}

test "gaps and pairs may come in any order, and a gap may hide a whole pair" {
  expect declare(1, [], []) is not none
  expect declare(2, [cells(9, 20), cells(0, 12)], [65_534, 10, 20, 22, 20]) is not none
}

test "gaps that meet or overlap may hide a pair between them" {
  expect declare(2, [cells(4, 5), cells(5, 6)], [4]) is not none
  expect declare(2, [cells(0, 5), cells(3, 9)], [4]) is not none
  expect declare(2, [cells(5, 7), cells(0, 9)], [4]) is not none
}

test "a layout is refused if a pair could never be read whole" {
  expect declare(1, [], [4]) is none
  expect declare(8, [], [4, 5]) is none
  expect declare(8, [], [65_535]) is none
  expect declare(8, [cells(5, 9)], [4]) is none
  expect declare(8, [cells(0, 5)], [4]) is none
  expect declare(8, [cells(0, 5), cells(6, 9)], [4]) is none
}

test "a read's first own trip is as long as it can be without cutting a pair" {
  layout = declare(4, [], [3, 10]) else panic("a valid layout")
  expect layout.first_own_trip(cells(5, 7)) == cells(5, 7)
  expect layout.first_own_trip(cells(5, 99)) == cells(5, 9)
  expect layout.first_own_trip(cells(0, 99)) == cells(0, 3)
  expect layout.first_own_trip(cells(4, 5)) == cells(3, 5)
  expect layout.first_own_trip(cells(9, 11)) == cells(9, 12)
  expect layout.first_own_trip(cells(7, 11)) == cells(7, 10)
  expect layout.first_own_trip(cells(65_535, 65_536)) == cells(65_535, 65_536)
}
