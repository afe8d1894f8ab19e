import random
import tasks
import ./span { Boundary }

fn cells(start: Boundary, end: Boundary) -> Span { Span { start, end } }

fn ticket(tag: u32) -> Ticket { Ticket { tool: SessionId(1), tag } }

fn done(tag: u32, take outcome: Outcome) -> Completion {
  Completion { ticket: ticket(tag), outcome }
}

// A test's clock moves only when it sleeps.
fn now() -> MonotonicTime { Clock.monotonic() }

// It reads at most 4 cells, forbids cell 20, and has a pair at 13 and 14.
fn new_line() -> Line {
  Line(Layout.declare(4, [cells(20, 21)], Set.of([13])) else panic("a valid layout"))
}

// Expects the next trip to fetch these cells, and answers that each holds 100 plus its address.
fn Line.fetch(edit self, start: Boundary, end: Boundary) -> List<Completion> {
  expect @start_trip(now()) == :read(cells(start, end))
  @finish_trip(:fetched(List.filled_by(end - start, i => u16(100 + start + i))))
}

// ## Reads

test "nearby reads share a trip, and each gets its own cells" {
  var line = new_line()
  line.add_read(ticket(1), cells(3, 5))
  line.add_read(ticket(2), cells(1, 2))
  expect line.fetch(1, 5) == [done(1, :cells([103, 104])), done(2, :cells([101]))]
  expect line.start_trip(now()) is none
}

test "half of a pair is cut from a read of the whole pair" {
  var line = new_line()
  line.add_read(ticket(1), cells(14, 15))
  expect line.fetch(13, 15) == [done(1, :cells([114]))]
}

test "a long read takes several trips, and isn't cut inside a pair" {
  var line = new_line()
  line.add_read(ticket(1), cells(10, 16))
  expect line.fetch(10, 13) == []
  expect line.fetch(13, 16) == [done(1, :cells([110, 111, 112, 113, 114, 115]))]
}

test "long reads that overlap share their trips, but a short read isn't spread over two" {
  var line = new_line()
  line.add_read(ticket(1), cells(0, 8))
  line.add_read(ticket(2), cells(1, 8))
  line.add_read(ticket(3), cells(3, 5))
  expect line.fetch(0, 3) == []
  expect line.fetch(3, 7) == [done(3, :cells([103, 104]))]
  expect line.fetch(7, 8).map(each => each.ticket.tag) == [1, 2]
}

test "a read doesn't join a trip that has set out" {
  var line = new_line()
  line.add_read(ticket(1), cells(0, 1))
  expect line.start_trip(now()) == :read(cells(0, 1))
  line.add_read(ticket(2), cells(0, 1))
  expect line.start_trip(now()) is none
  expect line.finish_trip(:fetched([7])) == [done(1, :cells([7]))]
  expect line.fetch(0, 1) == [done(2, :cells([100]))]
}

test "a read is refused if it touches a gap, or the line is full" {
  var line = new_line()
  expect line.add_read(ticket(1), cells(19, 22)) fails :forbidden
  for _ in 0..4096 { line.add_read(ticket(1), cells(19, 20)) }
  expect line.add_read(ticket(2), cells(19, 20)) fails :busy
  expect line.fetch(19, 20).size == 4096
}

test "an answer has to have as many cells as were asked for" {
  var line = new_line()
  expect line.finish_trip(:fetched([7])) fails WrongAnswer {}
  line.add_read(ticket(1), cells(0, 2))
  _ = line.start_trip(now())
  expect line.finish_trip(:fetched(each([7], [7, 8, 9]))) fails WrongAnswer {}
  expect line.abandon() == [done(1, :failed(:offline))]
}

// ## Writes

// Expects the next trip to be this write, and confirms it.
fn Line.store(edit self, start: Boundary, values: [u16]) -> List<Completion> {
  expect @start_trip(now()) == :write(cells(start, start + values.size), values)
  @finish_trip(:stored)
}

test "reads aren't combined across a write, even one to other cells" {
  var line = new_line()
  line.add_read(ticket(1), cells(0, 1))
  line.add_write(ticket(2), cells(30, 31), [7])
  line.add_read(ticket(3), cells(0, 1))
  line.add_read(ticket(4), cells(1, 2))
  line.add_write(ticket(5), cells(1, 2), [8])
  line.add_write(ticket(6), cells(0, 1), [9])
  expect line.fetch(0, 1) == [done(1, :cells([100]))]
  expect line.store(30, [7]) == [done(2, :written)]
  expect line.fetch(0, 2) == [done(3, :cells([100])), done(4, :cells([101]))]
  expect line.store(1, [8]) == [done(5, :written)]
  expect line.store(0, [9]) == [done(6, :written)]
}

test "a write waits for the whole of a long read" {
  var line = new_line()
  line.add_read(ticket(1), cells(0, 5))
  expect line.fetch(0, 4) == []
  line.add_write(ticket(2), cells(4, 5), [7])
  expect line.fetch(4, 5).size == 1
  expect line.store(4, [7]) == [done(2, :written)]
}

test "a write is refused if it touches a gap or half of a pair" {
  var line = new_line()
  expect line.add_write(ticket(1), cells(19, 21), [1, 2]) fails :forbidden
  expect line.add_write(ticket(1), cells(12, 14), [1, 2]) fails :splits_pair
  expect line.add_write(ticket(1), cells(14, 15), [1]) fails :splits_pair
  line.add_write(ticket(1), cells(13, 15), [1, 2])
  expect line.store(13, [1, 2]) == [done(1, :written)]
}

// ## Refusals

fn Line.refuse(edit self, start: Boundary, end: Boundary) -> List<Completion> {
  expect @start_trip(now()) == :read(cells(start, end))
  @finish_trip(:refused(2))
}

test "one caller's bad cell doesn't spoil the reads that shared its trip" {
  var line = new_line()
  line.add_read(ticket(1), cells(0, 1))
  line.add_read(ticket(2), cells(3, 4))
  line.add_read(ticket(3), cells(3, 4))
  line.add_read(ticket(4), cells(0, 4))
  line.add_write(ticket(5), cells(0, 1), [7])
  expect line.refuse(0, 4) == [done(4, :refused(2))]
  expect line.fetch(0, 1) == [done(1, :cells([100]))]
  expect line.refuse(3, 4) == [done(2, :refused(2)), done(3, :refused(2))]
  expect line.store(0, [7]) == [done(5, :written)]
}

test "reads that shared a refused trip stay apart, even after another refusal" {
  var line = new_line()
  for cell in 0..3 { line.add_read(ticket(u32(cell)), cells(cell, cell + 1)) }
  expect line.refuse(0, 3) == []
  expect line.refuse(0, 1) == [done(0, :refused(2))]
  expect line.fetch(1, 2) == [done(1, :cells([101]))]
  expect line.fetch(2, 3) == [done(2, :cells([102]))]
}

test "a read that shared a refused trip isn't combined with one that didn't" {
  var line = new_line()
  line.add_read(ticket(1), cells(0, 1))
  line.add_read(ticket(2), cells(5, 6))
  line.add_read(ticket(3), cells(3, 4))
  expect line.refuse(0, 4) == []
  expect line.fetch(0, 1) == [done(1, :cells([100]))]
  expect line.fetch(5, 6) == [done(2, :cells([105]))]
  expect line.refuse(3, 4) == [done(3, :refused(2))]
}

test "a long read that's refused partway gets no cells" {
  var line = new_line()
  line.add_read(ticket(1), cells(0, 6))
  expect line.fetch(0, 4) == []
  expect line.refuse(4, 6) == [done(1, :refused(2))]
  expect line.start_trip(now()) is none
}

test "long reads that shared a refused trip try again separately, and keep their cells" {
  var line = new_line()
  line.add_read(ticket(1), cells(4, 10))
  line.add_read(ticket(2), cells(0, 12))
  expect line.fetch(4, 8) == []
  expect line.refuse(8, 12) == []
  expect line.fetch(8, 10) == [done(1, :cells([104, 105, 106, 107, 108, 109]))]
  expect line.fetch(0, 4) == []
  expect line.refuse(8, 12) == [done(2, :refused(2))]
}

// A controller may refuse a read for any reason. This one refuses `sixths` in 6 of all the reads
// that there are, and its seed says which.
data Picky { layout: Layout, seed: u16, sixths: Int }

fn Picky.answer(self, trip: Span) -> Answer {
  var rng = random.new(@seed * 10_000 + trip.start * 100 + trip.end)
  if rng.below(6) < @sixths { :refused(2) } else { :fetched(addresses(trip)) }
}

// The trips that a read takes when it has the line to itself.
fn Picky.own_trips(self, wanted: Span) -> List<Span> {
  var line = Line(@layout), trips = List<Span>()
  line.add_read(ticket(0), wanted)
  while line.start_trip(now()) is some(:read(trip)) {
    trips.push(trip)
    _ = line.finish_trip(:fetched(addresses(trip)))
  }

  trips
}

type Caller = reads | watches | was_refused
type Crowd = List<(Caller, Cell, Count, Bool)> where it.size <= 8

test "whatever a controller refuses, a read is refused only on a trip that it takes alone" (
  max_read: MaxRead,
  drawn_pairs: FewCells,
  seed: u16,
  crowd: Crowd,
) {
  pairs = if max_read == 1 { Set<Int>() } else { Set.of(drawn_pairs.map(cell => cell / 3 * 3)) }
  layout = Layout.declare(max_read, [], pairs) else panic("a valid layout")
  picky = Picky { layout, seed, sixths: each(1, 3) }
  var line = Line(layout), waiting = Map<u32, Span>()
  for at, (caller, start, count, has_trip_after) in crowd {
    (tag, wanted) = (u32(at), cells(start, start + count))
    waiting[tag] = wanted
    if caller is :reads {
      line.add_read(ticket(tag), wanted)
    } else {
      line.add_poll(watch(tag), wanted, is_suspect: caller is :was_refused)
    }

    if has_trip_after { picky.check_trip(edit line, edit waiting) }
  }

  // Each read needs at most a trip for each cell, and one that's refused and tried again.
  for _ in 0..15 * crowd.size { picky.check_trip(edit line, edit waiting) }
  expect waiting.is_empty()
}

fn Picky.check_trip(self, edit line: Line, edit waiting: Map<u32, Span>) {
  some(:read(trip)) = line.start_trip(now()) else return
  for given in line.finish_trip(@answer(trip)) {
    wanted = waiting.swap_remove(given.ticket.tag) else panic("a stray reply")
    if given.outcome == :cells(addresses(wanted)) { continue }
    expect given.outcome == :refused(2) and @own_trips(wanted).has(trip)
  }
}

// ## The polls of watches

fn watch(tag: u32) -> Ticket { Ticket { ..ticket(tag), is_watch: true } }

fn found(tag: u32, take outcome: Outcome) -> Completion {
  Completion { ticket: watch(tag), outcome }
}

test "a poll shares a trip as a read does, even with a read that has its tag" {
  var line = new_line()
  line.add_poll(watch(1), cells(0, 1))
  line.add_read(ticket(1), cells(2, 3))
  expect line.add_poll(watch(2), cells(19, 21)) fails :forbidden
  expect line.fetch(0, 3) == [found(1, :cells([100])), done(1, :cells([102]))]
  expect line.stats == Stats { trips: 1, saved: 1 }
}

test "a watch skips its turns until its last poll has finished, and then goes to the back" {
  var line = new_line()
  line.add_poll(watch(1), cells(0, 6))
  expect line.fetch(0, 4) == []
  line.add_write(ticket(2), cells(0, 1), [7])
  line.add_poll(watch(1), cells(0, 6))
  expect line.refuse(4, 6) == [found(1, :refused(2))]
  line.add_poll(watch(1), cells(0, 6))
  expect line.store(0, [7]) == [done(2, :written)]
  expect line.fetch(0, 4) == [] and line.fetch(4, 6).size == 1
  expect line.start_trip(now()) is none
}

test "polls neither take nor need the room for requests" {
  var line = new_line()
  line.add_poll(watch(1), cells(0, 1))
  for _ in 0..4096 { line.add_read(ticket(1), cells(0, 1)) }
  line.add_poll(watch(2), cells(0, 1))
  expect line.add_read(ticket(2), cells(0, 1)) fails :busy
  expect line.fetch(0, 1).size == 4098
}

test "a poll that's forgotten gives nothing to a new watch with its tag" {
  var line = new_line()
  line.add_poll(watch(1), cells(0, 1))
  line.add_read(ticket(1), cells(0, 1))
  _ = line.start_trip(now())
  line.forget_poll(watch(1))
  line.add_poll(watch(1), cells(9, 10))
  expect line.finish_trip(:fetched([7])) == [done(1, :cells([7]))]
  expect line.fetch(9, 10) == [found(1, :cells([109]))]
}

test "a suspect poll shares only with reads that would have sent just the same trip" {
  var line = new_line()
  line.add_poll(watch(1), cells(0, 4), is_suspect: true)
  line.add_read(ticket(2), cells(0, 1))
  line.add_poll(watch(3), cells(1, 2), is_suspect: true)
  line.add_read(ticket(4), cells(2, 3))
  line.add_poll(watch(5), cells(0, 4), is_suspect: true)
  expect line.refuse(0, 4) == [found(1, :refused(2)), found(5, :refused(2))]
  expect line.fetch(0, 3) == [done(2, :cells([100])), done(4, :cells([102]))]
  expect line.fetch(1, 2) == [found(3, :cells([101]))]
}

// ## Recent reads

fn Line.recent(edit self, start: Boundary, end: Boundary, age: Duration = 5s) -> List<u16>? {
  @read_recent(cells(start, end), age, now())
}

// A line that has just fetched cells 0 to 3, of which only the first and last were asked for.
fn line_with_values() -> Line {
  var line = new_line()
  line.add_read(ticket(1), cells(0, 1))
  line.add_poll(watch(2), cells(3, 4))
  _ = line.fetch(0, 4)
  line
}

test "a recent read needs all of its cells, and gets the newest value of each" {
  var line = line_with_values()
  expect line.recent(1, 3) == [101, 102]
  expect line.recent(2, 5) is none
  line.add_read(ticket(1), cells(3, 5))
  _ = line.start_trip(now())
  expect line.recent(2, 4) == [102, 103]
  _ = line.finish_trip(:fetched([7, 8]))
  expect line.recent(2, 5) == [102, 7, 8]
}

test "a value has to be younger than the age, counting from when its trip set out" {
  var line = line_with_values()
  expect line.recent(0, 1, 0s) is none
  line.add_read(ticket(1), cells(4, 5))
  _ = tasks.sleep(1s)
  _ = line.start_trip(now())
  _ = tasks.sleep(400ms)
  expect line.start_trip(now()) is none
  _ = line.finish_trip(:fetched([7]))
  expect line.recent(4, 5, 400ms) is none and line.recent(4, 5, 401ms) == [7]
  expect line.recent(3, 5, 1400ms) is none and line.recent(3, 5, 1401ms) == [103, 7]
}

test "a recent read doesn't cross a write, even one to other cells" {
  var line = line_with_values()
  start = each(1, 30)
  line.add_read(ticket(1), cells(0, 2))
  line.add_write(ticket(2), cells(start, start + 1), [7])
  expect line.recent(0, 2) is none
  _ = line.fetch(0, 2)
  _ = line.start_trip(now())
  expect line.recent(0, 2) is none
  _ = line.finish_trip(:stored)
  expect line.recent(0, 2) is none
  line.add_read(ticket(3), cells(0, 2))
  _ = line.fetch(0, 2)
  expect line.recent(0, 2) == [100, 101] and line.recent(0, 3) is none
}

test "a refused write or read leaves the values as they were, and as old" {
  var line = line_with_values()
  _ = tasks.sleep(1s)
  line.add_read(ticket(1), cells(3, 5))
  line.add_write(ticket(2), cells(0, 1), [7])
  _ = line.refuse(3, 5)
  _ = line.start_trip(now())
  _ = line.finish_trip(:refused(2))
  expect line.recent(0, 4) == [100, 101, 102, 103]
  expect line.recent(3, 4, 1s) is none and line.recent(4, 5) is none
}

test "a trip counts even if its callers have left" {
  var line = new_line()
  line.add_read(ticket(1), cells(14, 15))
  _ = line.start_trip(now())
  _ = line.forget_reads_of(SessionId(1))
  expect line.finish_trip(:fetched([7, 8])) == []
  expect line.recent(13, 15) == [7, 8]
}

test "a recent read saves the trips that it would have taken alone" (start: Small, count: Small) {
  var line = new_line(), alone = new_line()
  line.add_read(ticket(1), cells(0, 20))
  line.drain()
  alone.add_read(ticket(1), cells(start, start + count))
  alone.drain()
  trips = line.stats.trips
  expect line.recent(start, start + count) is not none and line.is_empty()
  expect line.stats == Stats { trips, saved: alone.stats.trips }
}

// ## Trips saved

test "a trip saves what its reads would have taken one by one, less itself" {
  var line = new_line()
  for _ in 0..3 { line.add_read(ticket(1), cells(0, 1)) }
  line.add_write(ticket(2), cells(0, 1), [7])
  _ = line.fetch(0, 1)
  _ = line.store(0, [7])
  expect line.stats == Stats { trips: 2, saved: 2 }
}

test "long reads save trips only by sharing them" {
  var line = new_line()
  line.add_read(ticket(1), cells(0, 8))
  line.add_read(ticket(2), cells(1, 9))
  _ = line.fetch(0, 4)
  expect line.stats == Stats { trips: 1, saved: 0 }
  _ = line.fetch(4, 8)
  _ = line.fetch(8, 9)
  expect line.stats == Stats { trips: 3, saved: 1 }
}

test "a shared trip that's refused counts against the savings" {
  var line = new_line()
  line.add_read(ticket(1), cells(0, 1))
  line.add_read(ticket(2), cells(2, 3))
  _ = line.refuse(0, 3)
  _ = line.fetch(0, 1)
  _ = line.fetch(2, 3)
  expect line.stats == Stats { trips: 3, saved: -1 }
}

test "a refusal is a trip, and saves some if it goes to several callers" {
  var line = new_line()
  for _ in 0..3 { line.add_read(ticket(1), cells(0, 1)) }
  line.add_write(ticket(2), cells(0, 1), [7])
  _ = line.refuse(0, 1)
  _ = line.start_trip(now())
  expect line.finish_trip(:refused(3)) == [done(2, :refused(3))]
  expect line.stats == Stats { trips: 2, saved: 2 }
}

fn Line.drain(edit self) {
  while @start_trip(now()) is some(:read(asked)) {
    _ = @finish_trip(:fetched(List.filled(asked.size(), u16(0))))
  }
}

type Small = Int where 1 <= it <= 10

test "trips made and saved add up to the trips of each read by itself" (reads: [(Small, Small)]) {
  var together = new_line(), trips_apart = 0
  for (start, count) in reads {
    together.add_read(ticket(1), cells(start, start + count))
    var apart = new_line()
    apart.add_read(ticket(1), cells(start, start + count))
    apart.drain()
    trips_apart += apart.stats.trips
  }

  together.drain()
  expect together.stats.saved >= 0
  expect together.stats.trips + together.stats.saved == trips_apart
}

type LoneStep = next_request(Small, Small, is_watch: Bool) | trip_starts | values | refusal | leaves

test "reads that never wait together save nothing, whatever becomes of them" (steps: [LoneStep]) {
  var line = new_line()
  for step in steps {
    match step {
      :next_request(start, count, is_watch) => if line.is_empty() {
        wanted = cells(start, start + count)
        if is_watch { line.add_poll(watch(1), wanted) } else { line.add_read(ticket(1), wanted) }
      }
      :trip_starts => _ = line.start_trip(now())
      :values | :refusal => if line.trip is some(:read(asked)) {
        _ = line.finish_trip(if step is :values { :fetched(addresses(asked)) } else { :refused(2) })
      }
      :leaves => _ = line.forget_reads_of(SessionId(1))
    }

    expect line.stats.saved == 0
  }
}

// ## The fewest trips
//
// A model of a controller with 18 cells, which uses none of the line's code.

type Cell = Int where 0 <= it < 18
type MaxRead = Int where 1 <= it <= 6
type Count = Int where 1 <= it <= 14

data Model { max_read: Int, gaps: List<Span>, pairs: List<Int> }

// What a read still needs: spans that each have to come from one trip.
data Needs { tag: u32, wanted: Span, spans: List<Span> }

fn Model.is_legal(self, start: Int, end: Int) -> Bool {
  0 <= start < end <= start + @max_read
    and end <= 65_536
    and not @gaps.any(gap => start <= gap.start < end)
    and not @pairs.any(first => first + 1 == start or first + 1 == end)
}

// The longest legal read from each start, if it has all of `span`.
fn Model.reads_with(self, span: Span) -> List<Span> {
  var reads = List<Span>()
  for start in span.end - @max_read..=span.start {
    ends = List.filled_by(@max_read, i => start + @max_read - i)
    if ends.first_where(end => end >= span.end and @is_legal(start, end)) is some(end) {
      reads.push(cells(start, end))
    }
  }

  reads
}

fn Model.needs(self, wanted: Span) -> List<Span> {
  if not @reads_with(wanted).is_empty() { return [wanted] }
  List.filled_by(wanted.size(), i => cells(wanted.start + i, wanted.start + i + 1))
}

// Tries every way to fetch the first span.
fn Model.fewest_trips(self, spans: [Span], edit known: Map<List<Span>, Int>) -> Int {
  first = spans.first() else return 0
  if known.get(spans) is some(fewest) { return fewest }
  var fewest = spans.size
  for trip in @reads_with(first) {
    fewest = min(fewest, 1 + @fewest_trips(spans.filter(span => not trip.covers(span)), edit known))
  }

  known[spans] = fewest
  fewest
}

fn Model.trips_for(self, reads: [Needs]) -> Int {
  var known = Map<List<Span>, Int>()
  @fewest_trips(reads.flat_map(read => read.spans).sorted_by(span => span.start), edit known)
}

// Answers the trip with each cell's address. It has to leave one trip fewer to make for `reads`,
// which were waiting as it set out.
fn Model.check_trip(self, edit line: Line, trip: Span, edit reads: List<Needs>) {
  expect @is_legal(trip.start, trip.end) and reads[0].spans.any(span => trip.covers(span))
  before = @trips_for(reads)
  for edit read in reads { read.spans.retain(span => not trip.covers(span)) }
  expect @trips_for(reads) == before - 1

  expect line.finish_trip(:fetched(addresses(trip)))
    == reads
      .filter(read => read.spans.is_empty())
      .map(read => done(read.tag, :cells(addresses(read.wanted))))
  reads.retain(read => not read.spans.is_empty())
}

fn addresses(span: Span) -> List<u16> { List.filled_by(span.size(), i => u16(span.start + i)) }

type FewCells = List<Cell> where it.size <= 4
type Arrivals = List<(Cell, Count)> where it.size <= 4
type Rounds = List<Arrivals> where it.size <= 5

test "every trip is the first of the fewest that could fetch what the reads still need" (
  max_read: MaxRead,
  gap: Cell?,
  drawn_pairs: FewCells,
  rounds: Rounds,
) {
  // The cells lie at either end of a controller's, or across a round number.
  low = each(0, 2040, 65_518)
  gaps: List<Span> = if gap is some(cell) { [cells(low + cell, low + cell + 1)] } else { [] }
  var model = Model { max_read, gaps, pairs: [] }
  for first in drawn_pairs {
    pairs = model.pairs + [low + first]
    if Layout.declare(max_read, gaps, Set.of(pairs)) is not none { model.pairs = pairs }
  }

  var line = Line(Layout.declare(max_read, gaps, Set.of(model.pairs)) else panic("a valid layout"))
  var waiting = List<Needs>(), tag: u32 = 0, trips_apart = 0

  // Each round's reads arrive while a trip is under way, if there's one to make.
  for arrivals in rounds {
    trip = line.start_trip(now())
    var arrived = List<Needs>()
    for (start, count) in arrivals {
      wanted = cells(low + start, low + min(start + count, 18))
      if gaps.any(each => wanted.covers(each)) { continue }
      tag += 1
      line.add_read(ticket(tag), wanted)
      needs = Needs { tag, wanted, spans: model.needs(wanted) }
      trips_apart += model.trips_for([needs])
      arrived.push(needs)
    }

    if trip is some(:read(asked)) { model.check_trip(edit line, asked, edit waiting) }
    waiting += arrived
  }

  while line.start_trip(now()) is some(:read(asked)) {
    model.check_trip(edit line, asked, edit waiting)
  }

  expect waiting == [] and line.stats.saved >= 0
  expect line.stats.trips + line.stats.saved == trips_apart
}
