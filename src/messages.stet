// What tools, controllers and the relay say to each other. wire.stet has the bytes.
import ./span { Span }

// Identifies one connection, and is never used again.
pub type SessionId = distinct Int

// ## With a tool

pub const max_cells_per_request = 2048

// The cells that a request names, unless there are none, too many, or some that don't exist.
pub fn requested_cells(start: u16, count: Size) -> Span fails Failure {
  if count > max_cells_per_request { fail :bad_range }
  Span.counted(start, count) else fail :bad_range
}

pub type Action =
  | read(start: u16, count: u16)
  | recent_read(start: u16, count: u16, age_ms: u16)
  | write(start: u16, values: List<u16>)
  | stats

pub data Request { tag: u32, controller: Text, action: Action }
pub data WatchRequest { tag: u32, controller: Text, start: u16, count: u16, period: u16 }

// Anything that a tool may send once it has signed in.
pub type Command = request(Request) | watch(WatchRequest) | stop(tag: u32)

// Where a reply goes. The tool chooses the tag, and may give a watch the same one as a request.
pub data Ticket { tool: SessionId, tag: u32, is_watch: Bool = false }

pub table Failure | code: u8 {
  offline         | 1
  bad_range       | 2
  forbidden       | 3
  splits_pair     | 4
  busy            | 5
  unconfirmed     | 6  // The write was sent to the controller, and may or may not have happened.
  bad_period      | 7
  tag_in_use      | 8
}

pub data Stats {
  trips: Size = 0,  // How many the controller has answered.
  saved: Int = 0,   // How many more it would have taken to relay each request by itself.
}

// How a read, a write or a poll ended.
pub type Outcome = cells(List<u16>) | written | refused(code: u8) | failed(Failure)

// What a controller's line gives back for each thing that waited in it.
pub data Completion { ticket: Ticket, outcome: Outcome }

// A watch's result.
pub type WatchResult = values(Frozen<List<u16>>) | failed(Failure) | refused(code: u8)

// A poll is a read, so it's never `:written`.
pub fn WatchResult.of(take outcome: Outcome) -> WatchResult {
  proved require outcome is not :written

  match take outcome {
    :cells(values) => :values(Frozen.of(values))
    :refused(code) => :refused(code)
    :failed(failure) => :failed(failure)
    :written => never
  }
}

// Each of these but an update is the reply to a command. One that's turned away has the outcome
// `:failed`.
pub type Content = outcome(Outcome) | stats(Stats) | watching | stopped | update(WatchResult)

// Anything that a tool is sent between its welcome and its goodbye.
pub data Message { ticket: Ticket, content: Content }

// ## With a controller

// One request to a controller, which fetches cells or stores them.
pub type Trip = read(Span) | write(Span, List<u16>)

pub type Answer = fetched(List<u16>) | stored | refused(code: u8)
