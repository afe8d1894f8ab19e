// Cells that a tool wants to be kept told of.
import ./messages { Failure, Ticket, WatchRequest }
import ./span { Span }

pub const max_per_tool = 1024
pub const max_per_controller = 4096

// In milliseconds.
type Period = Int where 10 <= it <= 0xffff

pub data Watch { ticket: Ticket, cells: Span, period: Period }

pub fn Watch.new(ticket: Ticket, request: WatchRequest) -> Watch fails Failure {
  spec is_good_range = 1 <= request.count <= 2048 and request.start + request.count <= 65_536
  claim if not is_good_range {
    fails :bad_range
  } else if request.period < 10 {
    fails :bad_period
  } else {
    succeeds
      and (result.ticket == ticket and result.period == request.period)
      and (result.cells.start == request.start
        and result.cells.end == request.start + request.count)
  }

  cells = messages.requested_cells(request.start, request.count)
  Watch { ticket, cells, period: Period.of(request.period) else fail :bad_period }
}

// The first multiple of its period that's later than `time`, which is measured from the relay's
// start. So watches fall due together, whenever each of them began.
pub fn Watch.next_turn(self, time: Duration) -> Duration {
  period = Duration.from_ms(@period)
  time.round_down(period) + period
}
