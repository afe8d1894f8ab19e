// Cells that a tool wants to be kept told of, and when they fall due.
import shared_state { Table, Visitor }
import ./messages { Failure, Ticket, WatchRequest }
import ./span { Span }

pub const max_per_tool = 1024
const max_per_controller = 4096

// In milliseconds.
type Period = Int where 10 <= it <= 0xffff

pub data Watch { ticket: Ticket, cells: Span, period: Period }

pub fn Watch.new(ticket: Ticket, request: WatchRequest) -> Watch fails Failure {
  spec is_good_range = 1 <= request.count <= 2048 and request.start + request.count <= 65_536
  claim if not is_good_range {
    fails :bad_range
  } else if request.period < 10 {
    fails :bad_period
  } else {
    succeeds
      and (result.ticket == ticket and result.period == request.period)
      and (result.cells.start == request.start
        and result.cells.end == request.start + request.count)
  }

  cells = messages.requested_cells(request.start, request.count)
  Watch { ticket, cells, period: Period.of(request.period) else fail :bad_period }
}

// The first multiple of its period that's later than `time`, which is measured from the relay's
// start. So watches fall due together, whenever each of them began.
fn Watch.next_turn(self, time: Duration) -> Duration {
  period = Duration.from_ms(@period)
  time.round_down(period) + period
}

// ## Every controller's watches

// A name has its watches whether or not a controller has dialed in under it. The oldest are first.
pub type Schedule { by_name: Table<Text, List<Watch>> = Table() }

pub fn Schedule.new() -> Schedule { Schedule {} }

pub fn Schedule.visit(edit self, edit visitor: Visitor) { @by_name.visit(edit visitor) }

pub fn Schedule.is_empty(self) -> Bool { @by_name.is_empty() }

pub fn Schedule.on(self, name: Str) -> [Watch] {
  if @by_name.get(name) is some(watches) { watches } else { [] }
}

pub fn Schedule.add(edit self, name: Str, added: Watch) fails Failure {
  if @on(name).size >= max_per_controller { fail :busy }
  @by_name.get_or_insert(name, []).push(added)
}

pub fn Schedule.remove(edit self, name: Str, ticket: Ticket) {
  edit watches = @by_name.at_to_edit(name)
  at = watches.find_last_where(each => each.ticket == ticket) else panic("a watch is listed")
  _ = watches.remove(at)
  if watches.is_empty() { @by_name.remove(name) }
}

// When a watch on this controller next falls due by the clock, if it has any.
pub fn Schedule.next_turn(self, name: Str, time: Duration) -> Duration? {
  @on(name).map(each => each.next_turn(time)).min()
}

// A watch that has had several turns in this time takes just one.
pub fn Schedule.due_between(self, name: Str, earlier: Duration, now: Duration) -> List<Watch> {
  @on(name).filter(each => each.next_turn(earlier) <= now)
}

pub fn Schedule.due_after_write(self, name: Str, written: Span) -> List<Watch> {
  @on(name).filter(each => each.cells.overlaps(written))
}
