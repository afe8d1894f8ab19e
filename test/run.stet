// Runs the built relay on real sockets, with many tools at once and the largest messages.
import exec
import net
import tasks
import unix
import server/listener { Connection }
import ./harness {
  Peer, check, controller_hello, fetched, lathe_token, longest_watches, new_tool, press_token,
  read_frame, read_past_watches, read_reply, request, stop, stored, with_controller, with_running,
  with_tool, words, words_of,
}

// ## The controller's cells
//
// Tools write the cells below 4,096. Above those are 8,193 pairs, each of which holds the number of
// the trip that read it, and then 12,286 gaps, on every other cell. That fills a layout's frame.

const max_read = 125
const first_pair = 4096
const pair_count = 8193
const first_gap = 32_768
const gap_count = 12_286

fn is_inside_pair(at: Int) -> Bool {
  first_pair < at < first_pair + 2 * pair_count and at % 2 == 1
}

// ## The controller

fn press_hello() -> List<u8> {
  gaps = List.filled_by(gap_count, i => (first_gap + 2 * i, first_gap + 2 * i))
  pairs = List.filled_by(pair_count, i => first_pair + 2 * i)
  hello = controller_hello(press_token, max_read, gaps, pairs)
  check(hello.be16(3 + press_token.size) == 0xffff, "the layout is the largest")
  hello
}

fn answer_trips(edit connection: Connection) {
  var memory = List.filled(first_pair, 0)
  loop {
    body = read_frame(edit connection) catch _ { return }
    _ = tasks.sleep(1ms)
    [_, trip, start, ..] = words_of(body[1..]) else panic("a short request")
    rest = words_of(body[7..])
    if body[0] == 0xa1 {
      for i, value in rest { memory[start + i] = value }
      connection.send(stored(body))
      continue
    }

    count = rest[0]
    check(count <= max_read, "no read is too large")
    check(not is_inside_pair(start) and not is_inside_pair(start + count), "no read cuts a pair")
    check(start + count <= first_gap or (count == 1 and start % 2 == 1), "no read touches a gap")
    values =
      List.filled_by(count, i => if start + i < first_pair { memory[start + i] } else { trip })
    connection.send(fetched(body, words(values)))
  }
}

// ## The tools

fn with_tools<E>(port: net.Port, count: Size, use: concurrent fn(Int, edit Connection) fails E) {
  _ = tasks.map_index(count, i => with_tool(port, (edit tool) => use(i, edit tool)))
}

fn check_pairs(start: Int, count: Int, values: [Int]) {
  check(values.size == count, "a reply has as many cells as were asked for")
  for i in 1..count {
    if is_inside_pair(start + i) { check(values[i - 1] == values[i], "a pair is from one read") }
  }
}

// Each tool writes a cell of its own, reads it back, and reads cells that the others read too.
fn write_and_read(index: Int, edit tool: Connection) {
  for round in 1..=5 {
    tool.send(request(0x11, 0, [index, round]))
    _ = read_reply(edit tool, 0x91)
    tool.send(request(0x10, 1, [index, 1]))
    check(words_of(read_reply(edit tool, 0x90)) == [round], "a read sees a confirmed write")
    tool.send(request(0x10, 2, [first_pair + index, 200]))
    check_pairs(first_pair + index, 200, words_of(read_reply(edit tool, 0x90)))
    tool.send(request(0x10, 3, [first_gap + 1 + index % 4 * 2, 1]))
    _ = read_reply(edit tool, 0x90)
  }
}

// Sixteen of these fill the line with the longest reads.
fn flood_reads(index: Int, edit tool: Connection) {
  tool.send(List
    .filled_by(256, tag => tag)
    .flat_map(tag => request(0x10, tag, [first_pair + index, 2048])))
  for _ in 0..256 {
    check_pairs(first_pair + index, 2048, words_of(read_reply(edit tool, 0x90)))
  }
}

// Sixteen of these fill it with writes.
fn flood_writes(edit tool: Connection, cell_count: Size) {
  write = request(0x11, 0, List.filled(1 + cell_count, 0))
  for _ in 0..256 { tool.send(write) }
  for _ in 0..256 { _ = read_reply(edit tool, 0x91) }
}

fn write_the_most(edit tool: Connection) {
  values = List.filled_by(2048, i => 65_535 - i)
  tool.send(concat([request(0x11, 0, [2048] + values), request(0x10, 1, [2048, 2048])]))
  _ = read_reply(edit tool, 0x91)
  check(words_of(read_reply(edit tool, 0x90)) == values, "a read sees the write before it")
}

fn check_savings(edit tool: Connection) {
  tool.send(request(0x12, 0, []))
  stats = read_reply(edit tool, 0x92)
  (some(trips), some(saved)) = (stats.be64(0), stats.be64(8)) else panic("short stats")
  Console.print("{trips} trips, and {saved} saved")
  check(10 * trips < saved < 1_000_000, "most trips are saved")
}

fn time_write_flood(port: net.Port, cell_count: Size) -> Duration {
  start = Clock.monotonic()
  with_tools(port, 16, (_, edit tool) => flood_writes(edit tool, cell_count))
  Clock.monotonic() - start
}

// Long writes once stalled the relay, since each change to the line copied all their values. They
// are timed against short ones, so that this holds on a slow machine too.
fn check_write_floods(port: net.Port, shortest: Duration) {
  longest = time_write_flood(port, 2048)
  Console.print("a line of the shortest writes took {shortest}, and of the longest {longest}")
  check(longest < shortest * 3, "the longest writes don't stall the relay")
}

// Each of these reads lies between two gaps, and so takes a trip of its own, as each write does.
// The highest are sent first, so the relay goes past all the others to plan each trip.
fn check_reads_between_gaps(port: net.Port, time_for_writes: Duration) {
  start = Clock.monotonic()
  with_tools(port, 16, (index, edit tool) => {
    highest = first_gap + 2 * (gap_count - 256 * index) - 1
    tool.send(
      List.filled_by(256, i => request(0x10, 0, [highest - 2 * i, 1])).flat_map(each => each)
    )
    for _ in 0..256 { _ = read_reply(edit tool, 0x90) }
  })

  taken = Clock.monotonic() - start
  Console.print("a line of reads between gaps took {taken}")
  check(taken < time_for_writes * 5, "many gaps don't stall the relay")
}

// ## A full line
//
// The lathe doesn't answer here, so its line stays as full as it's made. It forbids cell 9.

fn lathe_hello() -> List<u8> { controller_hello(lathe_token, max_read, gaps: [(9, 9)]) }

// Leaves 4,096 writes waiting. The reply to the last request shows that the others were accepted.
fn fill_lathe(port: net.Port) {
  with_tools(port, 32, (_, edit tool) => {
    tool.send(request(0x11, 0, [0, 0], "lathe").repeat(128) + request(0x12, 1, [], "lathe"))
    _ = read_reply(edit tool, 0x92)
  })
}

// Times 64 tools that each send 1,024 of a request that gets its reply at once.
fn time_burst(port: net.Port, sent: [u8], reply_kind: u8) -> Duration {
  start = Clock.monotonic()
  with_tools(
    port,
    64,
    (_, edit tool) => for _ in 0..4 {
      tool.send(sent.repeat(256))
      for _ in 0..256 { _ = read_reply(edit tool, reply_kind) }
    },
  )

  Clock.monotonic() - start
}

// While the relay works on a burst, every other controller and tool waits. So a full line mustn't
// add to the cost of any request that it can be sent without limit.
fn check_bursts(port: net.Port) {
  with_controller(port, lathe_hello(), (edit _) => {
    stats = request(0x12, 0, [], "lathe")
    when_empty = time_burst(port, stats, 0x92)
    fill_lathe(port)
    bursts: List<(Text, List<u8>, u8)> = [
      ("statistics", stats, 0x92),
      ("reads with no room", request(0x10, 0, [0, 1], "lathe"), 0x9f),
      ("writes with no room", request(0x11, 0, [0, 1], "lathe"), 0x9f),
      ("recent reads with no room", request(0x15, 0, [0, 1, 65_535], "lathe"), 0x9f),
      ("forbidden reads", request(0x10, 0, [9, 1], "lathe"), 0x9f),
      ("reads of no cells", request(0x10, 0, [0, 0], "lathe"), 0x9f),
    ]
    for (name, sent, reply_kind) in bursts {
      when_full = time_burst(port, sent, reply_kind)
      Console.print("{name} took {when_full} at a full line, against {when_empty}")
      check(when_full < when_empty * 3 + 1s, "a full line doesn't slow a burst of requests")
    }
  })
}

// ## Tools that leave

type Parting = closes | stops_sending

// The tool sends more writes than a line holds, and leaves before the lathe has answered any.
fn check_parting_writes(port: net.Port, parting: Parting) {
  with_controller(port, lathe_hello(), (edit lathe) => {
    with_tool(port, (edit tool) => {
      tool.send(List.filled_by(5000, i => request(0x11, i, [10 + i, i], "lathe")).join([]))
      if parting is :stops_sending { Net.shutdown(tool.socket) } else { Net.close(tool.socket) }
      _ = tasks.sleep(500ms)
      for i in 0..5000 {
        body = read_frame(edit lathe)
        check(body == concat([[0xa1], words([0, i + 1, 10 + i, i])]), "no write is lost")
        lathe.send(stored(body))
      }

      lathe.flush()
    })
  })
}

// ## Trip numbers

fn check_trip_numbers(port: net.Port) {
  with_controller(port, lathe_hello(), (edit lathe) => {
    with_tool(port, (edit tool) => {
      for batch in 0..280 {
        tool.send(request(0x11, 0, [0, 0], "lathe").repeat(250))
        for i in 1..=250 {
          body = read_frame(edit lathe)
          check(body.be32(1) == u32(250 * batch + i), "trips are numbered from 1 to 70,000")
          lathe.send(stored(body))
        }

        for _ in 0..250 { _ = read_reply(edit tool, 0x91) }
      }
    })
  })
}

// ## Long reads that wait through many trips

// Leaves these requests waiting in order, on as many connections as that takes.
fn queue(port: net.Port, requests: [List<u8>]) -> List<Peer> {
  var tools = List<Peer>()
  for batch in requests.chunks(255) {
    var tool = new_tool(port, batch.join([]) + request(0x12, 0, [], "lathe"))
    _ = read_reply(edit tool.connection, 0x92)
    tools.push(tool)
  }

  tools
}

// Answers at once that each cell holds its address, until it's sent a write. Returns how many
// reads that was.
fn answer_reads(edit lathe: Connection) -> Int {
  var trips = 0
  loop {
    body = read_frame(edit lathe)
    if body[0] == 0xa1 { return trips }
    trips += 1
    [start, count] = words_of(body[5..]) else panic("a read has two fields")
    lathe.send(fetched(body, words(List.filled_by(count, i => start + i))))
  }
}

data Timing { taken: Duration, trips: Int }

fn Timing.per_trip(self) -> Duration { @taken / @trips }

// Times the reads, each a start and a count, once they're all waiting behind a write.
fn time_reads(port: net.Port, largest_read: Int, reads: [(Int, Int)]) -> Timing {
  write = request(0x11, 0, [0, 0], "lathe")
  var timing = Timing { taken: 0s, trips: 0 }
  with_controller(port, controller_hello(lathe_token, largest_read), (edit lathe) => {
    var writers = queue(port, [write])
    var tools = queue(
      port,
      List.filled_by(reads.size, tag => request(0x10, tag, [reads[tag].0, reads[tag].1], "lathe")),
    )
    start = Clock.monotonic()
    lathe.send(stored(read_frame(edit lathe)))
    lathe.flush()
    _ = read_reply(edit writers[0].connection, 0x91)
    writers[0].connection.send(write)  // This one marks the end.
    trips = answer_reads(edit lathe)
    timing = Timing { taken: Clock.monotonic() - start, trips }

    for index, batch in reads.chunks(255).list() {
      for _ in batch {
        fields = words_of(read_frame(edit tools[index].connection)[3..])
        (first, count) = reads[fields[0]]
        check(fields[1..] == List.filled_by(count, i => first + i), "a read gets its own cells")
      }
    }
  })

  timing
}

fn check_long_reads(port: net.Port) {
  reads = List.filled_by(2048, start => (start, 2)) + List.filled(2047, (0, 2048))
  taken = time_reads(port, 2, reads).taken
  Console.print("a line of long reads behind short ones took {taken}")
  check(taken < 20s, "long reads don't stall the relay")
}

// Every other connection waits while a trip is planned and shared out. So that mustn't take longer
// for reads that have many trips to go, whatever order their cells come in, or wherever they are.
fn check_time_per_trip(port: net.Port) {
  short = time_reads(port, 2, List.filled_by(1536, i => (i / 3, 2))).per_trip()
  long = List.filled(1024, (63_488, 2048))
  lines: List<(Text, Int, List<(Int, Int)>)> = [
    ("rising", 2, List.filled_by(512, i => (63_488 + i, 2)) + long),
    ("falling", 2, List.filled_by(512, i => (65_534 - i, 2)) + long),
    ("scattered", 1, List.filled_by(512, i => (63_488 + i * 389 % 512 * 4, 1)) + long),
    ("end to end", 8, List.filled_by(32, i => (63_488 - 2048 * i, 2048))),
  ]
  for (name, largest_read, reads) in lines {
    taken = time_reads(port, largest_read, reads).per_trip()
    Console.print("a trip for {name} reads took {taken}, against {short}")
    check(taken < short * 20, "long reads don't slow each trip many times over")
  }
}

// ## Recent reads

// Every cell is fetched once. Then 16 tools each ask for all of them eight times over, in the
// longest reads, while the lathe answers nothing.
fn check_recent_reads(port: net.Port) {
  starts = List.filled_by(32, i => 2048 * i)
  with_controller(port, controller_hello(lathe_token, 32_000), (edit lathe) => {
    var readers = queue(port, starts.map(start => request(0x10, 0, [start, 2048], "lathe")))
    cells = words(List.filled_by(65_536, cell => cell))
    var cells_read = 0, trips = 0
    while cells_read < 65_536 {
      body = read_frame(edit lathe)
      [start, count] = words_of(body[5..]) else panic("a read has two fields")
      lathe.send(fetched(body, cells[2 * start..2 * (start + count)]))
      (cells_read, trips) = (cells_read + count, trips + 1)
    }

    lathe.flush()
    for _ in starts { _ = read_reply(edit readers[0].connection, 0x90) }
    with_tools(port, 16, (_, edit tool) => {
      tool.send(
        starts.flat_map(start => request(0x15, 0, [start, 2048, 65_535], "lathe")).repeat(8)
      )
      for start in starts.repeat(8) {
        values = read_reply(edit tool, 0x90)
        check(values == cells[2 * start..2 * (start + 2048)], "a recent read gets its own cells")
      }
    })

    readers[0].connection.send(request(0x12, 0, [], "lathe"))
    saved = 32 - trips + 16 * 256
    stats = words_of(read_reply(edit readers[0].connection, 0x92))
    check(stats == [0, 0, 0, trips, 0, 0, 0, saved], "each recent read saves a trip")
  })
}

// ## Watches

// Four tools have all the watches that a name can, as long and as frequent as they can be. Three of
// them read nothing for a while, and the fourth always has updates waiting.
fn check_largest_watches(port: net.Port) {
  sevens = concat([[0x00], words([7]).repeat(2048)])
  with_running(port, lathe_token, () => with_tools(port, 5, (index, edit tool) => {
    if index == 4 { return read_and_then_write_sevens(edit tool) }
    tool.send(longest_watches(0, 1024, 10))
    if index == 3 { return stop_while_reading(edit tool) }
    _ = tasks.sleep(3s)
    var settled = Set<u32?>()
    while settled.size < 1024 {
      body = read_past_watches(edit tool, 0x95)
      check(not settled.has(body.be32(1)), "a watch's last update is the cells' last values")
      if body[5..] == sevens { settled.add(body.be32(1)) }
    }
  }))
}

fn read_and_then_write_sevens(edit tool: Connection) {
  start = Clock.monotonic()
  while Clock.monotonic() - start < 2s {
    tool.send(request(0x10, 0, [5000, 1], "lathe"))
    _ = read_reply(edit tool, 0x90)
  }

  tool.send(request(0x11, 0, [0, 7], "lathe"))
  _ = read_reply(edit tool, 0x91)
}

fn stop_while_reading(edit tool: Connection) {
  for _ in 0..1024 { _ = read_past_watches(edit tool, 0x95) }
  for tag in 0..1024 { tool.send(stop(tag)) }
  for _ in 0..1024 { _ = read_past_watches(edit tool, 0x94) }
  tool.send(request(0x12, 0, [], "lathe"))
  _ = read_reply(edit tool, 0x92)
}

// Times 64 tools that each start and stop a watch 512 times.
fn time_watch_burst(port: net.Port) -> Duration {
  start = Clock.monotonic()
  with_tools(
    port,
    64,
    (_, edit tool) => for _ in 0..4 {
      tool.send((longest_watches(0, 1, 10) + stop(0)).repeat(128))
      for _ in 0..128 { _ = read_past_watches(edit tool, 0x94) }
    },
  )

  Clock.monotonic() - start
}

// A tool can start and stop watches without limit, while every other connection waits.
fn check_watch_bursts(port: net.Port) {
  with_controller(port, controller_hello(lathe_token), (edit _) => {
    when_empty = time_watch_burst(port)
    fill_lathe(port)
    with_watches_waiting(port, 4, () => {
      when_full = time_watch_burst(port)
      Console.print("watches and stops took {when_full} at a full line, against {when_empty}")
      check(when_full < when_empty * 3 + 1s, "a full line doesn't slow a burst of watches")
    })
  })
}

// Runs `use` while this many tools each have 1,000 watches.
fn with_watches_waiting<E>(port: net.Port, tool_count: Size, use: fn() fails E) {
  var tools = List<Peer>()
  for _ in 0..tool_count {
    var tool = new_tool(port, longest_watches(0, 1000, 10))
    for _ in 0..1000 { _ = read_frame(edit tool.connection) }
    tools.push(tool)
  }

  use()
  _ = take tools
}

fn run_tools(port: net.Port) {
  with_tools(port, 100, (index, edit tool) => write_and_read(index, edit tool))
  with_tools(port, 16, (index, edit tool) => flood_reads(index, edit tool))
  with_tool(port, (edit tool) => check_savings(edit tool))
  shortest_writes = time_write_flood(port, 1)
  check_write_floods(port, shortest_writes)
  check_reads_between_gaps(port, shortest_writes)
  check_bursts(port)
  check_trip_numbers(port)
  check_time_per_trip(port)
  check_long_reads(port)
  for parting in Parting.all { check_parting_writes(port, parting) }
  check_recent_reads(port)
  check_watch_bursts(port)
  check_largest_watches(port)
  with_tool(port, (edit tool) => write_the_most(edit tool))
}

fn main() {
  port = harness.port()
  relay = harness.start_relay()
  with_controller(port, press_hello(), (edit controller) => {
    tasks.cancel_when_with(
      edit controller,
      () => run_tools(port),
      (edit lent) => {
        answer_trips(edit lent) catch e { panic("the controller was cut off: {e}") }
      },
    )
  })

  // On Windows, :term is a kill.
  if Process.system() is :windows { return }
  check(exec.stop(relay, :term, 10s) is :exited(0), "the relay stops cleanly")
}
