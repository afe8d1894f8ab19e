// Cells that a tool wants to be kept told of.
import ./messages { Failure, Ticket, WatchRequest }
import ./span { Span }

pub const max_per_tool = 1024
pub const max_per_controller = 4096

// In milliseconds.
type Period = Int where 10 <= it <= 0xffff

pub data Watch { ticket: Ticket, cells: Span, period: Period }

pub fn Watch.new(ticket: Ticket, request: WatchRequest) -> Watch fails Failure {
  cells = messages.requested_cells(request.start, request.count)
  Watch { ticket, cells, period: Period.of(request.period) else fail :bad_period }
}
