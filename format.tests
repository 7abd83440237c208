import codec
import ./envelope { inspect, wrap }

fn sample_header() -> Header {
  sections = [
    Section { name: "a", need: :ignorable, bytes: [0xff, 0] },
    Section { name: "b", need: :for_writing },
    Section { name: "c", need: :for_reading, bytes: ['z'] },
  ]

  Header { kind: "note", version: 258, sections }
}

fn sample() -> List<u8> { encode(sample_header(), "hi") }

// Gives any bytes the right start and checksum, so that they reach the parser.
fn sealed(body: [u8]) -> List<u8> {
  var out = concat([preamble, body])
  out.put_be32(crc.crc32(0, out))
  out
}

fn sample_body() -> List<u8> {
  saved = sample()
  copy saved[5..saved.size - 4]
}

fn bytes_of(hex: Str) -> List<u8> {
  codec.from_hex(hex.replace(" ", "")) else panic("it's written in hex")
}

// Saved data depends on these bytes. The checksum was worked out by zlib.
test "the layout, worked by hand" {
  fields = [
    "89454e56 01",
    "0000000000000004 6e6f7465",
    "00000102",
    "0000000000000003",
    "00 0000000000000001 61 0000000000000002 ff00",
    "01 0000000000000001 62 0000000000000000",
    "02 0000000000000001 63 0000000000000001 7a",
    "0000000000000002 6869",
    "16094159",
  ]

  saved = bytes_of(fields.join(""))
  expect sample() == saved
  expect decode(saved) == Decoded { header: sample_header(), payload: "hi" }
}

test "the smallest envelope, with the highest version" {
  saved = wrap("", 4294967295, "")
  expect saved.size == 37
  expect saved
    == bytes_of("89454e5601 0000000000000000 ffffffff 0000000000000000 0000000000000000 8186bcd7")
  expect inspect(saved) == Header { kind: "", version: 4294967295, sections: [] }
}

test "what's encoded reads back" (header: Header, payload: List<u8>) {
  saved = encode(header, payload)
  expect decode(saved) == Decoded { header, payload }
}

test "a flipped bit is damage, wherever it is" {
  for at in 0..sample().size {
    for bit in 0..8 {
      var saved = sample()
      saved[at] ^= u8(1 << bit)
      expect decode(saved) fails :damaged
    }
  }
}

test "an envelope that's cut short or has more after it is refused" {
  saved = sample()
  expect decode([]) fails :not_an_envelope
  for size in 1..saved.size { expect decode(saved[..size]) fails :damaged }
  expect decode(saved + [0]) fails :damaged
}

test "a cut is refused even where the payload holds the checksum of what's before it" {
  header = sample_header()
  start = encode(header, [0; 8])
  payload_at = start.size - 12
  cut = sealed(start[5..payload_at])
  saved = encode(header, cut[payload_at..] + [1, 2, 3, 4])
  expect saved.starts_with(cut) and decode(saved) succeeds
  expect decode(cut) fails :malformed
}

test "a right checksum doesn't excuse a body of the wrong length" {
  body = sample_body()
  for size in 0..body.size { expect decode(sealed(body[..size])) fails :malformed }
  expect decode(sealed(body + [0])) fails :malformed
}

test "a right checksum doesn't excuse a bad field" {
  (at, byte) = each(
    (0, 0xff),   // The kind's size doesn't fit in an Int.
    (8, 0xff),   // The kind isn't UTF-8.
    (18, 1),     // There are 2^40 sections.
    (24, 3),     // There's no such need.
    (33, 0xff),  // A section's name isn't UTF-8.
  )

  var body = sample_body()
  body[at] = u8(byte)
  expect decode(sealed(body)) fails :malformed
}

test "whatever is accepted encodes to the same bytes" (changes: [(u8, u8)]) {
  var body = sample_body()
  for (at, byte) in changes { body[Int(at) % body.size] = byte }
  saved = sealed(body)
  found = decode(saved) catch :malformed { return }
  expect encode(found.header, found.payload) == saved
}

test "a revision or a wrong first byte is only judged where there's room for a checksum" {
  (hex, words) = each(
    ("89454e5602000000", "the envelope is damaged or cut short"),
    ("89454e560200000000", "the envelope's layout has the unknown revision 2"),
    ("89454e560137fce77f", "the envelope was written wrongly"),
    ("88454e560137fce77f", "the envelope is damaged or cut short"),
    ("88454e5601", "the bytes aren't an envelope"),
  )

  expect inspect(bytes_of(hex)) fails why and "{why}" == words
}
