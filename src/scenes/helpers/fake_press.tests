// A press that answers by itself.
import tasks
import server/scenarios { wait }
import /src/main { with_relay }
import ./connections { sign_in }
import ./frames { cells_of, controller_hello, press_token, watch }
import ./peers { Peer, new_tool }

// Cell i holds i, until that's changed.
pub data FakePress {
  changed: Map<Int, Int> = Map(),
  filler: Int? = none,  // What every cell holds instead.
  bad_cell: Int? = none,
  block_starts: List<Int> = [],  // It refuses a read that has one of these and the cell below.
  delay: Duration = 0s,
  trips: List<Text> = [],
}

pub shared port Press = FakePress {
  set,
  fill,
  refuse,
  refuse_across,
  slow_down,
  time_per_trip,
  answer,
  take_trips,
}

fn FakePress.set(edit self, cell: Int, value: Int) { @changed[cell] = value }

fn FakePress.fill(edit self, value: Int) { @filler = value }

fn FakePress.refuse(edit self, cell: Int?) { @bad_cell = cell }

fn FakePress.refuse_across(edit self, take block_starts: List<Int>) { @block_starts = block_starts }

fn FakePress.slow_down(edit self, delay: Duration) { @delay = delay }

fn FakePress.time_per_trip(self) -> Duration { @delay }

fn FakePress.answer(edit self, trip: Str) -> Text {
  (start, count) = cells_of(trip)
  if trip.starts_with("a1") {
    @trips.push("write {start}")
    @set(start, count)  // It's only sent writes of one cell.
    return "21 {trip[2..10]}"
  }

  @trips.push("read {start}-{start + count - 1}")
  if @bad_cell is some(cell) and start <= cell < start + count { return "2e {trip[2..10]} 02" }
  if @block_starts.any(cell => start < cell < start + count) { return "2e {trip[2..10]} 02" }
  if @filler is some(value) { return "20 {trip[2..10]} {value.hex(4).repeat(count)}" }
  values = List.filled_by(count, i => (@changed.get(start + i) else start + i).hex(4))
  "20 {trip[2..10]} {values.join("")}"
}

// The trips that it has answered since this was last called.
fn FakePress.take_trips(edit self) -> List<Text> { replace(edit @trips, []) }

fn run_press(largest_read: Int, pairs: Str) {
  layout = "03 {largest_read.hex(4)} 0000 {pairs}"
  var press = Peer([controller_hello(press_token), layout]) catch e {
    panic("the press couldn't dial in: {e}")
  }

  while press.next() is some(trip) and trip != "ff07" {
    _ = tasks.sleep(Press.time_per_trip())
    press.send([Press.answer(trip)])
  }

  _ = tasks.sleep(forever)
}

pub fn with_running_press(largest_read: Int = 125, pairs: Str = "", scenario: fn()) {
  with_relay(
    () => tasks.cancel_when(
      () => {
        sign_in("a")
        sign_in("b")
        scenario()
      },
      () => run_press(largest_read, pairs),
    )
  )
}

pub fn trips_during(time: Duration) -> List<Text> {
  _ = Press.take_trips()
  wait(time)
  Press.take_trips()
}

pub fn repeats(trips: [Text], pattern: [Text], count: Size) -> Bool {
  trips == pattern.repeat(count) or trips == pattern.reversed().repeat(count)
}

// ## Tools that rely on it

pub const largest_watches = 24  // One update of each is more than a socket holds.

// Returns a tool that reads nothing, while its watches change until the relay can send it no more.
pub fn stalled_tool() -> Peer {
  tool = new_tool()
  tool.send(List.filled_by(largest_watches, i => watch(i, 0, 2048, 200)))
  for value in 100..105 {
    Press.fill(value)
    wait(200ms)
  }

  tool
}
