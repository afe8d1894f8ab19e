// The frames that the scenes send and expect. Each body is written in hex, as README.md gives it,
// and none of the relay's own code reads or writes one.
import codec

// Spaces are ignored.
pub fn from_hex(hex: Str) -> List<u8> { codec.from_hex(hex.replace(" ", "")) else panic("bad hex") }

pub fn framed(hex: Str) -> List<u8> {
  body = from_hex(hex)
  concat([u16(body.size).be_bytes(), body])
}

pub fn all_framed(bodies: [Text]) -> List<u8> { bodies.flat_map(body => framed(body)) }

// ## Signing in

pub const press_token = "press-token-0123456789"
pub const lathe_token = "lathe-token-0123456789"
pub const tool_token = "tool-token-0123456789"

// It reads at most 8 cells, forbids 0x20 and 0x21, and has pairs at 0x07 and 0x12.
pub const usual_layout = "03 0008 0001 0020 0021 0007 0012"

// It reads at most 125 cells, and has no gaps or pairs.
pub const plain_layout = "03 007d 0000"

pub fn tool_hello(token: Str = tool_token) -> Text { "01 {codec.hex(token)}" }

pub fn controller_hello(token: Str) -> Text { "02 {codec.hex(token)}" }

// ## What a tool sends

pub fn request(kind: Str, tag: Int, rest: Str, to: Str = "press") -> Text {
  "{kind} {tag.hex(8)} {to.size.hex(2)} {codec.hex(to)} {rest}"
}

pub fn read(tag: Int, start: Int, count: Int, to: Str = "press") -> Text {
  request("10", tag, "{start.hex(4)} {count.hex(4)}", to)
}

pub fn recent(tag: Int, start: Int, count: Int, age: Int = 5000, to: Str = "press") -> Text {
  request("15", tag, "{start.hex(4)} {count.hex(4)} {age.hex(4)}", to)
}

pub fn write(tag: Int, start_and_values: Str, to: Str = "press") -> Text {
  request("11", tag, start_and_values, to)
}

pub fn stats(tag: Int, to: Str = "press") -> Text { request("12", tag, "", to) }

// The usual period doesn't come round during a test.
pub fn watch(
  tag: Int,
  start: Int,
  count: Int = 1,
  period: Int = 60_000,
  to: Str = "press",
) -> Text {
  request("13", tag, "{start.hex(4)} {count.hex(4)} {period.hex(4)}", to)
}

pub fn stop(tag: Int) -> Text { "14 {tag.hex(8)}" }

// ## What a tool is sent

// The values of cells that each hold their own address.
pub fn addresses(start: Int, count: Int) -> Text {
  List.filled_by(count, i => (start + i).hex(4)).join("")
}

pub fn own_cells(tag: Int, start: Int, count: Int) -> Text {
  "90{tag.hex(8)}{addresses(start, count)}"
}

pub fn watching(tag: Int) -> Text { "93{tag.hex(8)}" }

pub fn update(tag: Int, result: Str) -> Text { "95{tag.hex(8)}{result.replace(" ", "")}" }

// ## What a controller is sent

// The start and count of a read that the press was sent.
pub fn cells_of(trip: Str) -> (Int, Int) {
  [start, count] = [trip[10..14], trip[14..]].filter_map(field => field.parse_digits(16))
    else panic("a read has two fields")
  (Int(start), Int(count))
}
