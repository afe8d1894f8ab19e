// The bytes of each message. A frame is a two-byte size and then a body of that many bytes, whose
// first byte says what kind of message it is. Numbers are big-endian.
import cursor
import ./layout { Layout, ReadSize }
import ./span { Span }

pub const max_body_size = 0xffff
pub const max_hello_size = 256

// Why the relay closes a connection.
pub table Goodbye | code: u8 {
  bad_frame       | 1
  bad_token       | 2
  bad_layout      | 3
  replaced        | 4
  too_slow        | 5
  full            | 6
  shutting_down   | 7
}

fn frame(body: [u8]) -> List<u8> { concat([u16(body.size).be_bytes(), body]) }

// ## Signing in

pub type Hello = controller(token: Text)

pub fn parse_hello(body: [u8]) -> Hello? {
  match try body.first() {
    0x02 => :controller(try body[1..].utf8())
    else => none
  }
}

// Returns none if the frame is malformed, or the layout contradicts itself.
pub fn parse_layout(body: [u8]) -> Layout? {
  var input = cursor.new(body), gaps = List<Span>(), pairs = Set<Int>()
  {
    if input.u8() != 0x03 { return none }
    max_read = try ReadSize.of(input.be16())
    for _ in 0..input.be16() {
      first = input.be16()
      last = input.be16()
      if last < first { return none }
      gaps.push(Span { start: first, end: Int(last) + 1 })
    }

    while not input.is_at_end() { pairs.add(input.be16()) }
    Layout.declare(max_read, gaps, pairs)
  } catch cursor.Error(_) {
    none
  }
}

pub fn welcome() -> List<u8> { frame([0x80]) }

pub fn goodbye(reason: Goodbye) -> List<u8> { frame([0xff, reason.code]) }
