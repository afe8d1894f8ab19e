// The bytes of each message. A frame is a two-byte size and then a body of that many bytes, whose
// first byte says what kind of message it is. Numbers are big-endian.
import cursor
import ./layout { Layout, ReadSize }
import ./messages {
  Action, Answer, Command, Content, Message, Request, Trip, WatchRequest, WatchResult,
}
import ./span { Span }

pub const max_body_size = 0xffff
pub const max_token_size = 255
pub const max_hello_size = 1 + max_token_size

// Why the relay closes a connection.
pub table Goodbye | code: u8 {
  bad_frame       | 1
  bad_token       | 2
  bad_layout      | 3
  replaced        | 4
  too_slow        | 5
  full            | 6
  shutting_down   | 7
}

// ## Fields, as README.md writes them

spec fn field(number: Int, size: Size) -> [u8] { big_endian_bytes(number, size) }

spec fn value_fields(values: [u16]) -> [u8] { values.flat_map(value => field(value, 2)) }

// The two-byte number at this position, or -1 if the body is too short.
spec fn number_at(body: [u8], at: Int) -> Int {
  if body.be16(at) is some(number) { number } else { -1 }
}

// Whether `bytes` are just these values, two bytes each.
spec fn holds_values(bytes: [u8], values: [u16]) -> Bool {
  bytes.size == 2 * values.size and every i, value in values { bytes.be16(2 * i) == value }
}

spec fn is_frame_of(bytes: [u8], body: [u8]) -> Bool {
  body.size <= 0xffff and bytes == field(body.size, 2) + body
}

// ## Fields, as the relay writes and reads them

fn frame(body: [u8]) -> List<u8> {
  claim is_frame_of(result, body)

  concat([u16(body.size).be_bytes(), body])
}

fn numbered_frame(kind: u8, number: u32, rest: [u8]) -> List<u8> {
  claim is_frame_of(result, [kind] + field(number, 4) + rest)

  frame(concat([[kind], number.be_bytes(), rest]))
}

fn cell_bytes(values: [u16]) -> List<u8> {
  claim result == value_fields(values)

  var bytes = List<u8>()
  for value in values { bytes.put_be16(value) }
  bytes
}

fn read_cells_to_end(edit input: cursor.Cursor) -> List<u16> {
  claim succeeds == (old input.rest.size % 2 == 0)
  claim if succeeds {
    input.rest.is_empty() and holds_values(old input.rest, result)
  }

  var values = List<u16>()
  while not input.is_at_end() {
    invariant 2 * values.size <= old input.rest.size
      and input.rest == (old input.rest)[2 * values.size..]

    values.push(input.be16())
  }

  values
}

// ## Signing in

pub type Hello = tool(token: Text) | controller(token: Text)

pub fn parse_hello(body: [u8]) -> Hello? {
  claim never panics
  claim if result is some(:tool(token)) { body == [0x01] + token.bytes }
  claim if result is some(:controller(token)) { body == [0x02] + token.bytes }

  match try body.first() {
    0x01 => :tool(try body[1..].utf8())
    0x02 => :controller(try body[1..].utf8())
    else => none
  }
}

// Whether `layout` has the largest read, and just the gaps and pairs, that `body` declares.
spec fn spells_layout(body: [u8], layout: Layout) -> Bool {
  pairs_at = 5 + 4 * layout.gaps.size
  if body.size < pairs_at or (body.size - pairs_at) % 2 != 0 { return false }
  body[0] == 0x03
    and number_at(body, 1) == layout.max_read
    and number_at(body, 3) == layout.gaps.size
    and every i, gap in layout.gaps {
      number_at(body, 5 + 4 * i) == gap.start and number_at(body, 7 + 4 * i) == gap.end - 1
    }
    and every first: Int {
      layout.pairs.has(first)
        == any i in 0..(body.size - pairs_at) / 2 { number_at(body, pairs_at + 2 * i) == first }
    }
}

// Returns none if the frame is malformed, or the layout contradicts itself.
pub fn parse_layout(body: [u8]) -> Layout? {
  claim never panics
  claim if result is some(layout) { spells_layout(body, layout) }

  var input = cursor.new(body), gaps = List<Span>(), pairs = Set<Int>()
  {
    if input.u8() != 0x03 { return none }
    max_read = try ReadSize.of(input.be16())
    for done in 0..input.be16() {
      invariant gaps.size == done
        and 5 + 4 * done <= body.size
        and input.rest == body[5 + 4 * done..]
      invariant every i, gap in gaps {
        number_at(body, 5 + 4 * i) == gap.start and number_at(body, 7 + 4 * i) == gap.end - 1
      }

      first = input.be16()
      last = input.be16()
      if last < first { return none }
      gaps.push(Span { start: first, end: Int(last) + 1 })
    }

    spec pairs_at = 5 + 4 * gaps.size
    spec var pair_count = 0
    while not input.is_at_end() {
      invariant 0 <= pair_count
        and pairs_at + 2 * pair_count <= body.size
        and input.rest == body[pairs_at + 2 * pair_count..]
      invariant every first: Int {
        pairs.has(first) == any i in 0..pair_count { number_at(body, pairs_at + 2 * i) == first }
      }

      pairs.add(input.be16())
      spec pair_count += 1
    }

    Layout.declare(max_read, gaps, pairs)
  } catch cursor.Error(_) {
    none
  }
}

pub fn welcome() -> List<u8> { frame([0x80]) }

pub fn goodbye(reason: Goodbye) -> List<u8> { frame([0xff, reason.code]) }

// ## With a tool

spec fn spells_request(body: [u8], request: Request) -> Bool {
  name = request.controller.bytes
  if body.size < 6 + name.size { return false }
  rest = body[6 + name.size..]
  body.be32(1) == request.tag
    and body[5] == name.size
    and body[6..6 + name.size] == name
    and match request.action {
      :read(start, count) =>
        body[0] == 0x10 and rest.size == 4 and rest.be16(0) == start and rest.be16(2) == count
      :recent_read(start, count, age_ms) => body[0] == 0x15
        and rest.size == 6
        and (rest.be16(0) == start and rest.be16(2) == count and rest.be16(4) == age_ms)
      :write(start, values) => body[0] == 0x11
        and rest.size >= 2
        and rest.be16(0) == start
        and holds_values(rest[2..], values)
      :stats => body[0] == 0x12 and rest.is_empty()
    }
}

fn parse_request(body: [u8]) -> Request? {
  claim never panics
  claim if result is some(request) { spells_request(body, request) }
  claim every request: Request {
    if spells_request(body, request) { result is not none }
  }

  var input = cursor.new(body)
  {
    kind = input.u8()
    tag = input.be32()
    name_size = input.u8()
    controller = try input.bytes(name_size).utf8()
    action: Action = match kind {
      0x10 => :read(input.be16(), input.be16())
      0x11 => :write(input.be16(), read_cells_to_end(edit input))
      0x12 => :stats
      0x15 => :recent_read(input.be16(), input.be16(), input.be16())
      else => return none
    }

    if input.is_at_end() { Request { tag, controller, action } } else { none }
  } catch cursor.Error(_) {
    none
  }
}

spec fn spells_watch(body: [u8], request: WatchRequest) -> Bool {
  name = request.controller.bytes
  body.size == 12 + name.size
    and body[0] == 0x13
    and body.be32(1) == request.tag
    and body[5] == name.size
    and body[6..6 + name.size] == name
    and body.be16(6 + name.size) == request.start
    and body.be16(8 + name.size) == request.count
    and body.be16(10 + name.size) == request.period
}

fn parse_watch(body: [u8]) -> WatchRequest? {
  claim never panics
  claim if result is some(request) { spells_watch(body, request) }
  claim every request: WatchRequest {
    if spells_watch(body, request) { result is not none }
  }

  var input = cursor.new(body)
  {
    if input.u8() != 0x13 { return none }
    tag = input.be32()
    name_size = input.u8()
    controller = try input.bytes(name_size).utf8()
    (start, count, period) = (input.be16(), input.be16(), input.be16())
    if input.is_at_end() { WatchRequest { tag, controller, start, count, period } } else { none }
  } catch cursor.Error(_) {
    none
  }
}

spec fn spells_command(body: [u8], command: Command) -> Bool {
  match command {
    :request(request) => spells_request(body, request)
    :watch(request) => spells_watch(body, request)
    :stop(tag) => body.size == 5 and body[0] == 0x14 and body.be32(1) == tag
  }
}

pub fn parse_command(body: [u8]) -> Command? {
  claim never panics
  claim if result is some(command) { spells_command(body, command) }
  claim every command: Command {
    if spells_command(body, command) { result is not none }
  }

  match try body.first() {
    0x13 => :watch(try parse_watch(body))
    0x14 => if body.size == 5 { :stop(try body.be32(1)) } else { none }
    else => :request(try parse_request(body))
  }
}

spec fn watch_result_fields(watch_result: WatchResult) -> [u8] {
  match watch_result {
    :values(values) => [0x00] + value_fields(values)
    :failed(failure) => [0x01, failure.code]
    :refused(code) => [0x02, code]
  }
}

fn watch_result_bytes(watch_result: WatchResult) -> List<u8> {
  claim result == watch_result_fields(watch_result)

  match watch_result {
    :values(values) => concat([[0x00], cell_bytes(values)])
    :failed(failure) => [0x01, failure.code]
    :refused(code) => [0x02, code]
  }
}

spec fn message_body(tag: u32, content: Content) -> [u8] {
  match content {
    :outcome(:cells(values)) => [0x90] + field(tag, 4) + value_fields(values)
    :outcome(:written) => [0x91] + field(tag, 4)
    :outcome(:refused(code)) => [0x9e] + field(tag, 4) + [code]
    :outcome(:failed(failure)) => [0x9f] + field(tag, 4) + [failure.code]
    :stats(stats) =>
      [0x92] + field(tag, 4) + field(stats.trips, 8) + field(stats.saved.floor_mod(1 << 64), 8)
    :watching => [0x93] + field(tag, 4)
    :stopped => [0x94] + field(tag, 4)
    :update(watch_result) => [0x95] + field(tag, 4) + watch_result_fields(watch_result)
  }
}

pub fn message(message: Message) -> List<u8> {
  claim is_frame_of(result, message_body(message.ticket.tag, message.content))

  tag = message.ticket.tag
  match message.content {
    :outcome(:cells(values)) => numbered_frame(0x90, tag, cell_bytes(values))
    :outcome(:written) => numbered_frame(0x91, tag, [])
    :outcome(:refused(code)) => numbered_frame(0x9e, tag, [code])
    :outcome(:failed(failure)) => numbered_frame(0x9f, tag, [failure.code])
    :stats(stats) => numbered_frame(0x92, tag, concat([
      u64(stats.trips).be_bytes(),
      u64.wrap(stats.saved).be_bytes(),
    ]))
    :watching => numbered_frame(0x93, tag, [])
    :stopped => numbered_frame(0x94, tag, [])
    :update(watch_result) => numbered_frame(0x95, tag, watch_result_bytes(watch_result))
  }
}

// ## With a controller

spec fn trip_body(number: u32, trip: Trip) -> [u8] {
  match trip {
    :read(cells) =>
      [0xa0] + field(number, 4) + field(cells.start, 2) + field(cells.end - cells.start, 2)
    :write(cells, values) =>
      [0xa1] + field(number, 4) + field(cells.start, 2) + value_fields(values)
  }
}

pub fn trip(number: u32, trip: Trip) -> List<u8> {
  claim is_frame_of(result, trip_body(number, trip))

  match trip {
    :read(cells) => numbered_frame(0xa0, number, cell_bytes([u16(cells.start), u16(cells.size())]))
    :write(cells, values) =>
      numbered_frame(0xa1, number, concat([u16(cells.start).be_bytes(), cell_bytes(values)]))
  }
}

spec fn spells_answer(body: [u8], trip_number: u32, answer: Answer) -> Bool {
  body.size >= 5 and body.be32(1) == trip_number and match answer {
    :fetched(values) => body[0] == 0x20 and holds_values(body[5..], values)
    :stored => body[0] == 0x21 and body.size == 5
    :refused(code) => body[0] == 0x2e and body[5..] == [code]
  }
}

// Returns none if the frame is malformed, or answers some trip other than this one.
pub fn parse_answer(trip_number: u32, body: [u8]) -> Answer? {
  claim never panics
  claim if result is some(answer) { spells_answer(body, trip_number, answer) }
  claim every answer: Answer {
    if spells_answer(body, trip_number, answer) { result is not none }
  }

  var input = cursor.new(body)
  {
    kind = input.u8()
    if input.be32() != trip_number { return none }
    answer: Answer = match kind {
      0x20 => :fetched(read_cells_to_end(edit input))
      0x21 => :stored
      0x2e => :refused(input.u8())
      else => return none
    }

    if input.is_at_end() { answer } else { none }
  } catch cursor.Error(_) {
    none
  }
}
