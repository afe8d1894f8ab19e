// Runs random requests, answers and departures through the hub, and checks the rules in NOTES.md
// against a model that knows nothing about how reads are combined.
import sim
import tasks
import ./layout { ReadSize }
import ./messages { Action, Outcome }
import ./span { Span }

// ## The controllers

// Each has 16 cells that anyone uses. Cell 10 is a gap, and it may also refuse to read cell 5,
// which it hasn't declared. Its pairs begin at 2, 7 and 11.
const cell_count = 16
const gap = 10
const bad_cell = 5
const pairs = [2, 7, 11]

fn splits_a_pair(start: Int, end: Int) -> Bool {
  pairs.any(first => first + 1 == start or first + 1 == end)
}

// A fetched value says where it's from, which trip fetched it, and how many writes came before.
data Origin { cell: Int, trip: Int, writes: Int, session: SessionId, set_out: MonotonicTime }

// ## The model

// An accepted request, with the number of writes that were accepted before it.
data Sent { ticket: Ticket, start: Int, end: Int, is_write: Bool, writes_before: Int }

type Relay {
  hub: Hub = Hub {},
  tx: Tx = Tx.for_test(),
  tools: List<SessionId> = [],
  next_tag: u32 = 0,
}

// One controller and its requests. Nothing that happens to another makes any difference to it.
type Machine {
  name: Text,
  max_read: ReadSize,
  has_bad_cell: Bool,
  session: SessionId = SessionId(0),
  is_online: Bool = false,
  waiting: List<Sent> = [],
  accepted_writes: List<Trip> = [],
  writes_done: Size = 0,
  trip: Trip? = none,
  trip_count: Int = 0,
  trip_set_out: MonotonicTime = MonotonicTime.distant_past(),
  origins: List<Origin> = [],  // Indexed by the value.
}

fn outcome_of(reply: Message) -> Outcome {
  :outcome(outcome) = reply.content else panic("only reads and writes were sent")
  outcome
}

fn Machine.dial_in(edit self, edit relay: Relay) {
  earlier = @session
  layout = Layout.declare(@max_read, [Span { start: gap, end: gap + 1 }], Set.of(pairs))
  @session = relay.hub.attach(edit relay.tx, @name, layout else panic("a valid layout"))
  @is_online = true
  @check_abandoned(edit relay)

  // The earlier connection no longer speaks for it, and its end changes nothing.
  expect relay.hub.start_trip(@name, earlier) fails Replaced {}
  expect relay.hub.finish_trip(edit relay.tx, @name, earlier, :stored) fails Replaced {}
  relay.hub.detach(edit relay.tx, @name, earlier)
}

fn Machine.hang_up(edit self, edit relay: Relay) {
  relay.hub.detach(edit relay.tx, @name, @session)
  @is_online = false
  @check_abandoned(edit relay)
}

fn Machine.send(
  edit self,
  edit relay: Relay,
  tool: SessionId,
  start: Int,
  end: Int,
  is_write: Bool,
  age_ms: u16? = none,  // A recent read has one.
) {
  relay.next_tag += 1
  tag = relay.next_tag
  values = List.filled(end - start, u16(tag))
  action: Action = if is_write {
    :write(u16(start), values)
  } else if age_ms is some(age) {
    :recent_read(u16(start), u16(end - start), age)
  } else {
    :read(u16(start), u16(end - start))
  }

  relay.hub.submit(edit relay.tx, tool, Request { tag, controller: @name, action })

  outcomes = relay.hub.take_messages(tool).map(outcome_of)
  if not @is_online {
    expect outcomes == [:failed(:offline)]
  } else if start <= gap < end {
    expect outcomes == [:failed(:forbidden)]
  } else if is_write and splits_a_pair(start, end) {
    expect outcomes == [:failed(:splits_pair)]
  } else if age_ms is some(age) and @recent_values(start, end, 1ms * age) is some(found) {
    expect outcomes == [:cells(found)]
    origins = found.map(value => @origins[value])
    for i in 1..origins.size {
      if pairs.has(origins[i - 1].cell) { expect origins[i - 1].trip == origins[i].trip }
    }
  } else {
    expect outcomes == []
    ticket = Ticket { tool, tag }
    @waiting.push(Sent { ticket, start, end, is_write, writes_before: @accepted_writes.size })
    if is_write { @accepted_writes.push(:write(Span { start, end }, values)) }
  }
}

// The newest value of each cell, if they're all young enough, from this connection, and from after
// every write that has been accepted.
fn Machine.recent_values(self, start: Int, end: Int, age: Duration) -> List<u16>? {
  var values = List<u16>()
  for cell in start..end {
    value = try @origins.find_last_where(origin => origin.cell == cell)
    Origin { writes, session, set_out, .. } = @origins[value]
    if session != @session or writes != @accepted_writes.size { return none }
    if set_out + age <= Clock.monotonic() { return none }
    values.push(u16(value))
  }

  values
}

fn Machine.start_trip(edit self, edit relay: Relay) {
  if not @is_online { return }
  trip = relay.hub.start_trip(@name, @session) else return
  expect @trip is none
  match trip {
    :read(cells) => {
      expect cells.end - cells.start <= @max_read and not (cells.start <= gap < cells.end)
      expect not splits_a_pair(cells.start, cells.end)
      oldest = @waiting.first_where(sent => not sent.is_write) else panic("a trip for nobody")
      expect cells.start < oldest.end and oldest.start < cells.end
      if @fits_in_one_trip(oldest) {
        expect cells.start <= oldest.start and oldest.end <= cells.end
      }
    }
    :write(_, _) => { expect trip == @accepted_writes[@writes_done] }
  }

  @trip = trip
  @trip_count += 1
  @trip_set_out = Clock.monotonic()
}

fn Machine.answer_trip(edit self, edit relay: Relay) {
  answer: Answer = match (@trip.take() else return) {
    :read(cells) if @has_bad_cell and cells.start <= bad_cell < cells.end => :refused(2)
    :read(cells) => {
      first_value = @origins.size
      for cell in cells.start..cells.end {
        @origins.push(Origin {
          cell,
          trip: @trip_count,
          writes: @writes_done,
          session: @session,
          set_out: @trip_set_out,
        })
      }

      :fetched(List.filled_by(cells.end - cells.start, i => u16(first_value + i)))
    }
    :write(_, _) => {
      @writes_done += 1
      :stored
    }
  }

  relay.hub.finish_trip(edit relay.tx, @name, @session, answer)
  for (sent, outcome) in @take_replies(edit relay) { @check_reply(sent, outcome) }
}

// Pairs each reply with its request, which mustn't have had one before.
fn Machine.take_replies(edit self, edit relay: Relay) -> List<(Sent, Outcome)> {
  var replied = List<(Sent, Outcome)>()
  for tool in relay.tools {
    for reply in relay.hub.take_messages(tool) {
      expect reply.ticket.tool == tool
      at = @waiting.find_where(sent => sent.ticket == reply.ticket) else panic("a stray reply")
      replied.push((@waiting.remove(at), outcome_of(reply)))
    }
  }

  replied
}

// A read that starts or ends inside a pair needs room for the other half.
fn Machine.fits_in_one_trip(self, sent: Sent) -> Bool {
  other_halves = pairs.count(first => first + 1 == sent.start or first + 1 == sent.end)
  sent.end - sent.start + other_halves <= @max_read
}

fn Machine.check_reply(self, sent: Sent, outcome: Outcome) {
  if sent.is_write {
    expect outcome == :written and @writes_done == sent.writes_before + 1
  } else if @has_bad_cell and sent.start <= bad_cell < sent.end {
    expect outcome == :refused(2)
  } else {
    :cells(values) = outcome else panic("a good read failed")
    origins = values.map(value => @origins[value])
    expect origins.map(origin => origin.cell)
      == List.filled_by(sent.end - sent.start, i => sent.start + i)
    expect origins.all(origin => origin.writes == sent.writes_before)
    for i in 1..origins.size {
      if pairs.has(origins[i - 1].cell) or @fits_in_one_trip(sent) {
        expect origins[i - 1].trip == origins[i].trip
      }
    }
  }
}

fn Machine.check_abandoned(edit self, edit relay: Relay) {
  is_writing = @trip.take() is some(:write(_, _))
  for (sent, outcome) in @take_replies(edit relay) {
    was_sent = is_writing and sent.is_write and sent.writes_before == @writes_done
    expect outcome == :failed(if was_sent { :unconfirmed } else { :offline })
  }

  expect @waiting == []
  @accepted_writes.truncate(@writes_done)
}

fn Relay.replace_tool(edit self, index: Size, edit machines: [Machine]) {
  tool = @tools[index]
  @hub.remove_tool(tool)
  for edit machine in machines { machine.waiting.retain(sent => sent.ticket.tool != tool) }
  @tools[index] = @hub.add_tool()
}

// ## The test

type MachineIndex = Int where 0 <= it < 2
type ToolIndex = Int where 0 <= it < 3
type Cell = Int where 0 <= it < cell_count
type Count = Int where 1 <= it <= 9
type MaxRead = Int where 2 <= it <= 12
type Milliseconds = Int where 0 <= it <= 8

type Step =
  | read(List<(ToolIndex, Cell, Count)>)
  | recent_reads(ToolIndex, Count, Milliseconds)
  | time_passes
  | write(ToolIndex, Cell, Count)
  | start_trip
  | answer_trip
  | whole_trip
  | tool_leaves(ToolIndex)
  | hang_up
  | dial_in

test "every request gets the reply that it would get if each went alone, in order" (
  max_reads: (MaxRead, MaxRead),
  has_bad_cell: Bool,
  steps: List<(MachineIndex, Step)>,
) {
  var relay = Relay {}
  var machines = [
    Machine { name: "press", max_read: max_reads.0, has_bad_cell },
    Machine { name: "lathe", max_read: max_reads.1, has_bad_cell: false },
  ]
  for edit machine in machines { machine.dial_in(edit relay) }
  for _ in 0..3 { relay.tools.push(relay.hub.add_tool()) }

  for (index, step) in steps {
    edit machine = machines[index]
    match step {
      :read(reads) => for (tool, start, count) in reads {
        machine.send(edit relay, relay.tools[tool], start, start + count, is_write: false)
      }
      :recent_reads(tool, count, age) => for start in 0..cell_count {
        machine.send(edit relay, relay.tools[tool], start, start + count, false, age_ms: u16(age))
      }
      :time_passes => _ = tasks.sleep(1ms)
      :write(tool, start, count) =>
        machine.send(edit relay, relay.tools[tool], start, start + count, is_write: true)
      :start_trip => machine.start_trip(edit relay)
      :answer_trip => machine.answer_trip(edit relay)
      :whole_trip => {
        machine.start_trip(edit relay)
        machine.answer_trip(edit relay)
      }
      :tool_leaves(tool) => relay.replace_tool(tool, edit machines)
      :hang_up => machine.hang_up(edit relay)
      :dial_in => machine.dial_in(edit relay)
    }
  }

  for edit machine in machines {
    // Every request needs at most one trip for each cell, and one that's refused and tried again.
    for _ in 0..=10 * relay.next_tag {
      machine.start_trip(edit relay)
      machine.answer_trip(edit relay)
    }

    expect machine.waiting == [] and machine.writes_done == machine.accepted_writes.size
  }
}

// ## Watches
//
// A cell's value is its address plus 32 times the number of the step that last changed it. The
// tools know only what they sent and what they've been told.

// A watch, from the `watching` that a tool has read until the `stopped`.
data Gauge {
  cells: Span,
  last: WatchResult? = none,
  values: List<u16> = [],
  times_offline: Int = 0,
}

type Dashboard {
  session: SessionId,
  asked: List<Span> = [],         // The watches whose replies it hasn't read.
  writes: Map<u32, u16> = Map(),  // The values that it has sent, by their tags.
  stored: List<u16> = [],
  shown: Map<u32, Gauge> = Map(),
}

fn Dashboard.listen(edit self, edit hub: Hub) {
  while hub.has_messages(@session) {
    for message in hub.take_messages(@session) {
      tag = message.ticket.tag
      match message.content {
        :watching => {
          expect @shown.put(tag, Gauge { cells: @asked.remove(0) }) is none
        }
        :outcome(:failed(:tag_in_use)) => {
          expect @shown.has(tag)
          _ = @asked.remove(0)
        }
        :stopped => @shown.swap_remove(tag)
        :outcome(:written) => @stored.push(@writes[tag])
        :update(watch_result) => @check_update(tag, watch_result)
        else => { expect not message.ticket.is_watch }
      }
    }
  }
}

fn Dashboard.check_update(edit self, tag: u32, watch_result: WatchResult) {
  edit shown = @shown.get(tag) else panic("an update outside its watch")
  expect shown.last != watch_result
  shown.last = watch_result
  if watch_result == :failed(:offline) { shown.times_offline += 1 }
  :values(values) = watch_result else return
  expect values.size == shown.cells.size()
  for i, value in values.value {
    expect value % 32 == shown.cells.start + i
    expect shown.values.is_empty() or value >= shown.values[i]
    expect @stored.all(written => written % 32 != value % 32 or value >= written)
  }

  shown.values = values.value
}

type Plant {
  relay: Relay = Relay {},
  max_read: ReadSize,
  session: SessionId = SessionId(0),
  is_online: Bool = false,
  has_gap: Bool = false,
  has_bad_cell: Bool = false,
  memory: List<u16> = List.filled_by(32, cell => u16(cell)),
  trip: Trip? = none,
  time: Duration = 0s,
}

fn Plant.dial_in(edit self, has_gap: Bool) {
  gaps: List<Span> = if has_gap { [Span { start: gap, end: gap + 1 }] } else { [] }
  layout = Layout.declare(@max_read, gaps, Set.of(pairs)) else panic("a valid layout")
  @session = @relay.hub.attach(edit @relay.tx, "press", layout)
  (@is_online, @has_gap, @trip) = (true, has_gap, none)
}

fn Plant.pass_time(edit self, time: Duration) {
  @relay.hub.pass_time(edit @relay.tx, "press", @session, @time, @time + time)
  @time += time
}

// Answers the trip that's under way, and starts the next. A cell's value never falls, so a write
// of an older one leaves it as it is.
fn Plant.next_trip(edit self) {
  if not @is_online { return }
  if @trip is some(trip) {
    answer: Answer = match trip {
      :read(cells) if @has_bad_cell and cells.has(bad_cell) => :refused(2)
      :read(cells) => :fetched(@memory[cells.start..cells.end])
      :write(cells, values) => {
        @memory[cells.start] = max(@memory[cells.start], values[0])
        :stored
      }
    }

    @relay.hub.finish_trip(edit @relay.tx, "press", @session, answer)
  }

  @trip = @relay.hub.start_trip("press", @session)
}

fn Plant.settle(edit self) {
  @next_trip()
  while @trip is not none { @next_trip() }
}

fn Plant.truth(self, cells: Span) -> WatchResult {
  if not @is_online { return :failed(:offline) }
  if @has_gap and cells.has(gap) { return :failed(:forbidden) }
  if @has_bad_cell and cells.has(bad_cell) { return :refused(2) }
  :values(Frozen.of(copy @memory[cells.start..cells.end]))
}

// The schedule and the outboxes have the same watches, and the line has a poll for no other.
fn expect_watches_in_step(hub: Hub) {
  scheduled = hub.schedule.on("press").map(each => each.ticket)
  fed = hub.outboxes.keys().flat_map(tool => hub.outboxes.at(tool).watches())
  expect scheduled.size == fed.size and Set.of(scheduled) == Set.of(fed)
  controller = hub.controllers.get("press") else return
  for waiting in controller.line.abandon() {
    if waiting.ticket.is_watch { expect scheduled.has(waiting.ticket) }
  }
}

type Tag = Int where 0 <= it < 3
type Period = Int where 10 <= it <= 40

type WatchStep =
  | watch(Tag, Cell, Count, Period)
  | stop(Tag)
  | read(Tag, Cell, Count)
  | write(Cell)
  | listen
  | leave
  | cells_change
  | time_passes(Period)
  | trips(Count)
  | starts_or_stops_refusing
  | hang_up
  | dial_in(has_gap: Bool)

type WatchSteps = List<(ToolIndex, WatchStep)> where it.size <= 1000

test "a watch never goes backward or behind a confirmed write, and is never left wrong" (
  max_read: MaxRead,
  steps: WatchSteps,
) {
  var plant = Plant { max_read }
  plant.dial_in(false)
  var tools = List.filled_by(3, _ => Dashboard { session: plant.relay.hub.add_tool() })
  for at, (index, step) in steps {
    plant.act(edit tools[index], step, at + 1)
    expect_watches_in_step(plant.relay.hub)
  }

  plant.settle()
  plant.pass_time(40ms)
  plant.settle()
  for edit tool in tools {
    tool.listen(edit plant.relay.hub)
    for _, shown in tool.shown { expect shown.last == plant.truth(shown.cells) }
    for tag in 0..3 { plant.act(edit tool, :stop(tag), 0) }
  }

  plant.pass_time(40ms)
  plant.next_trip()
  expect plant.trip is none and plant.relay.hub.schedule.is_empty()
}

type FewWatchSteps = List<WatchStep> where it.size <= 6
type WatchRounds = List<FewWatchSteps> where it.size <= 100

// Even a tool that reads promptly is sent nothing until its own task runs, and the relay may do
// several things before that.
test "a watch is told that its controller was lost, whatever happens before it's next sent anything" (
  max_read: MaxRead,
  start: Cell,
  count: Count,
  rounds: WatchRounds,
) {
  var plant = Plant { max_read }
  plant.dial_in(false)
  var tool = Dashboard { session: plant.relay.hub.add_tool() }
  var other = Dashboard { session: plant.relay.hub.add_tool() }
  plant.act(edit tool, :watch(0, start, count, 10), 0)
  tool.listen(edit plant.relay.hub)
  for at, steps in rounds {
    was_offline = tool.shown[0].last == :failed(:offline)
    times_offline = tool.shown[0].times_offline
    for i, step in steps { plant.act(edit other, step, 6 * at + i + 1) }
    tool.listen(edit plant.relay.hub)
    is_news = not was_offline and steps.any(step => step is :hang_up | :dial_in(_))
    expect tool.shown[0].times_offline == times_offline + if is_news { 1 } else { 0 }
  }
}

fn Plant.act(edit self, edit tool: Dashboard, step: WatchStep, number: Int) {
  match step {
    :watch(tag, start, count, period) => {
      tool.asked.push(Span { start, end: start + count })
      @relay.hub.start_watch(edit @relay.tx, tool.session, WatchRequest {
        tag: u32(tag),
        controller: "press",
        start: u16(start),
        count: u16(count),
        period: u16(period),
      })
    }
    :stop(tag) => @relay.hub.stop_watch(edit @relay.tx, tool.session, u32(tag))
    :read(tag, start, count) => @submit(tool.session, tag, :read(u16(start), u16(count)))
    :write(cell) => {
      tool.writes[u32(number)] = u16(32 * number + cell)
      @submit(tool.session, number, :write(u16(cell), [u16(32 * number + cell)]))
    }
    :listen => tool.listen(edit @relay.hub)
    :leave => {
      @relay.hub.remove_tool(tool.session)
      tool = Dashboard { session: @relay.hub.add_tool() }
    }
    :cells_change => @memory = List.filled_by(32, cell => u16(32 * number + cell))
    :time_passes(time) => @pass_time(1ms * time)
    :trips(count) => for _ in 0..count { @next_trip() }
    :starts_or_stops_refusing => @has_bad_cell = not @has_bad_cell
    :hang_up => {
      @relay.hub.detach(edit @relay.tx, "press", @session)
      (@is_online, @trip) = (false, none)
    }
    :dial_in(has_gap) => @dial_in(has_gap)
  }
}

fn Plant.submit(edit self, tool: SessionId, tag: Int, take action: Action) {
  @relay.hub.submit(edit @relay.tx, tool, Request { tag: u32(tag), controller: "press", action })
}

// ## The cost of a change
//
// A change copies the line that it edits, and holds up every connection meanwhile. So it mustn't
// copy the cells in that line, its layout, or anything of the other connections.

type Load = writes | half_done_reads | gaps | neighbors

// Returns a hub with 64 requests waiting for the press, and `size` of whatever the load is.
fn loaded_hub(load: Load, size: u16) -> Hub {
  var hub = Hub {}, tx = Tx.for_test()
  gaps = List.filled_by(if load is :gaps { size } else { 0 }, i => Span {
    start: 9000 + i,
    end: 9001 + i,
  })

  layout = Layout.declare(ReadSize(size - 1), gaps, Set()) else panic("a valid layout")
  session = hub.attach(edit tx, "press", layout)
  if load is :neighbors {
    for i in 0..size {
      _ = hub.add_tool()
      _ = hub.attach(edit tx, "lathe-{i}", layout)
    }
  }

  tool = hub.add_tool()
  action: Action = if load is :writes {
    :write(0, List.filled(size, u16(0)))
  } else {
    :read(0, size)
  }

  for tag in 0..64 {
    hub.submit(edit tx, tool, Request { tag: u32(tag), controller: "press", action })
  }

  if load is :half_done_reads {
    _ = hub.start_trip("press", session)
    hub.finish_trip(edit tx, "press", session, :fetched(List.filled(size - 1, u16(0))))
  }

  expect not hub.has_messages(tool)
  hub
}

fn bytes_to_add_a_read(take hub: Hub) -> Int {
  request = Request { tag: 0, controller: "press", action: :read(0, 1) }
  with Shared = shared_state.new(hub, Hub.visit_tables) {
    tool = shared_state.change(Shared, (state, _) => state.add_tool())
    sim.bytes_allocated(
      () => shared_state.change(Shared, (state, tx) => state.submit(edit tx, tool, request))
    )
  }
}

test "a change copies no more for long requests, a large layout or many connections" {
  load = each(Load.all)
  expect bytes_to_add_a_read(loaded_hub(load, 2048)) == bytes_to_add_a_read(loaded_hub(load, 2))
}

test "a short trip copies only a few of the values that are kept" {
  var hub = Hub {}, setup = Tx.for_test()
  layout = Layout.declare(1, [], Set()) else panic("a valid layout")
  session = hub.attach(edit setup, "press", layout)
  tool = hub.add_tool()
  hub.submit(edit setup, tool, Request { tag: 0, controller: "press", action: :read(0, 1) })
  _ = hub.start_trip("press", session)
  with Shared = shared_state.new(hub, Hub.visit_tables) {
    bytes = sim.bytes_allocated(
      () => shared_state.change(
        Shared,
        (state, tx) => state.finish_trip(edit tx, "press", session, :fetched([7])),
      )
    )
    expect bytes < 32_768  // One value for each cell would take four times that.
  }
}

// Anything that can happen to a tool while it isn't reading.
type Event = new_values | offline | dial_in | request | reply | watch | stop

// Returns what `event` allocates, for a tool with an unsent update and this many unsent replies of
// this many cells. A poll for it is under way.
fn bytes_for(event: Event, reply_count: Int, reply_size: u16) -> Int {
  var plant = Plant { max_read: 2048, memory: List.filled(2048, u16(0)) }
  plant.dial_in(false)
  var tool = Dashboard { session: plant.relay.hub.add_tool() }
  plant.act(edit tool, :watch(0, 0, 1, 10), 0)
  for _ in 0..reply_count { plant.submit(tool.session, 0, :read(0, reply_size)) }
  plant.settle()
  plant.pass_time(10ms)
  if event is :reply { plant.submit(tool.session, 0, :read(0, 1)) }
  plant.next_trip()

  layout = Layout.declare(1, [], Set()) else panic("a valid layout")
  watch = WatchRequest { tag: 1, controller: "press", start: 0, count: 1, period: 10 }
  stats = Request { tag: 0, controller: "press", action: :stats }
  with Shared = shared_state.new(plant.relay.hub, Hub.visit_tables) {
    sim.bytes_allocated(() => shared_state.change(Shared, (state, tx) => match event {
      :new_values | :reply => state.finish_trip(edit tx, "press", plant.session, :fetched([7]))
      :offline => state.detach(edit tx, "press", plant.session)
      :dial_in => _ = state.attach(edit tx, "press", layout)
      :request => state.submit(edit tx, tool.session, stats)
      :watch => state.start_watch(edit tx, tool.session, watch)
      :stop => state.stop_watch(edit tx, tool.session, 0)
    }))
  }
}

test "no change copies the cells that a tool has yet to be sent" {
  event = each(Event.all)
  expect bytes_for(event, 250, 2048) == bytes_for(event, 250, 1)
}

// Those come without limit, unlike its requests. Replies are frozen 16 at a time, so both of these
// tools have as many that aren't.
test "a watch's newer result costs no more for a tool that's owed many replies" {
  event = each(Event.new_values, Event.offline, Event.dial_in)
  expect bytes_for(event, 241, 1) == bytes_for(event, 1, 1)
}
