import codec

fn sample_header() -> Header {
  sections = [
    Section { name: "a", need: :ignorable, bytes: [0xff, 0] },
    Section { name: "b", need: :for_writing },
    Section { name: "c", need: :for_reading, bytes: ['z'] },
  ]

  Header { kind: "note", version: 258, sections }
}

fn sample() -> List<u8> { encode(sample_header(), "hi") }

// Gives any bytes the right start and checksum, so that they reach the parser.
fn sealed(body: [u8]) -> List<u8> {
  var out = concat([magic, [revision], body])
  out.put_be32(crc.crc32(0, out))
  out
}

fn sample_body() -> List<u8> {
  saved = sample()
  copy saved[5..saved.size - 4]
}

// Saved data depends on these bytes. The checksum was worked out by zlib.
test "the layout, worked by hand" {
  fields = [
    "89454e56 01",
    "0000000000000004 6e6f7465",
    "00000102",
    "0000000000000003",
    "00 0000000000000001 61 0000000000000002 ff00",
    "01 0000000000000001 62 0000000000000000",
    "02 0000000000000001 63 0000000000000001 7a",
    "0000000000000002 6869",
    "16094159",
  ]

  saved = try codec.from_hex(fields.join("").replace(" ", ""))
  expect sample() == saved
  expect decode(saved) == Decoded { header: sample_header(), payload: "hi" }
}

test "what's encoded reads back" (header: Header, payload: List<u8>) {
  saved = encode(header, payload)
  expect decode(saved) == Decoded { header, payload }
}

test "a flipped bit is damage, wherever it is" {
  for at in 0..sample().size {
    for bit in 0..8 {
      var saved = sample()
      saved[at] ^= u8(1 << bit)
      expect decode(saved) fails :damaged
    }
  }
}

test "an envelope that's cut short or has more after it is refused" {
  saved = sample()
  expect decode([]) fails :not_an_envelope
  for size in 1..saved.size { expect decode(saved[..size]) fails :damaged }
  expect decode(saved + [0]) fails :damaged
}

test "a cut is refused even where the payload holds the checksum of what's before it" {
  header = sample_header()
  start = encode(header, [0; 8])
  payload_at = start.size - 12
  cut = sealed(start[5..payload_at])
  saved = encode(header, cut[payload_at..] + [1, 2, 3, 4])
  expect saved.starts_with(cut) and decode(saved) succeeds
  expect decode(cut) fails :malformed
}

test "a right checksum doesn't excuse a body of the wrong length" {
  body = sample_body()
  for size in 0..body.size { expect decode(sealed(body[..size])) fails :malformed }
  expect decode(sealed(body + [0])) fails :malformed
}

test "a right checksum doesn't excuse a bad field" {
  (at, byte) = each(
    (0, 0xff),   // The kind's size doesn't fit in an Int.
    (8, 0xff),   // The kind isn't UTF-8.
    (18, 1),     // There are 2^40 sections.
    (24, 3),     // There's no such need.
    (33, 0xff),  // A section's name isn't UTF-8.
  )

  var body = sample_body()
  body[at] = u8(byte)
  expect decode(sealed(body)) fails :malformed
}

test "whatever is accepted encodes to the same bytes" (changes: [(u8, u8)]) {
  var body = sample_body()
  for (at, byte) in changes { body[Int(at) % body.size] = byte }
  saved = sealed(body)
  found = decode(saved) catch :malformed { return }
  expect encode(found.header, found.payload) == saved
}
