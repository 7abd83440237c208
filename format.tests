import codec
import ./envelope { inspect, wrap }

fn sample_header() -> Header {
  sections = [
    Section { name: "a", need: :ignorable, bytes: [0xff, 0] },
    Section { name: "b", need: :for_writing },
    Section { name: "c", need: :for_reading, bytes: ['z'] },
  ]

  Header { kind: "note", version: 258, sections }
}

fn sample() -> List<u8> { encode(sample_header(), "hi") }

fn small_sample() -> List<u8> { wrap("note", 1, "tea") }

// Adds the right checksum to any bytes.
fn sealed(bytes: [u8]) -> List<u8> {
  var out = copy bytes
  out.put_be32(crc.crc32(0, out))
  out
}

fn sample_body() -> List<u8> {
  saved = sample()
  copy saved[preamble.size..saved.size - checksum_size]
}

fn bytes_of(hex: Str) -> List<u8> {
  codec.from_hex(hex.replace(" ", "")) else panic("it's written in hex")
}

// Saved data depends on these bytes. The checksum was worked out by zlib.
test "the layout, worked by hand" {
  fields = [
    "89454e56 01",
    "0000000000000004 6e6f7465",
    "00000102",
    "0000000000000003",
    "00 0000000000000001 61 0000000000000002 ff00",
    "01 0000000000000001 62 0000000000000000",
    "02 0000000000000001 63 0000000000000001 7a",
    "0000000000000002 6869",
    "16094159",
  ]

  saved = bytes_of(fields.join(""))
  expect sample() == saved
  expect decode(saved) == Decoded { header: sample_header(), payload: "hi" }
}

test "the smallest envelope, with the highest version" {
  saved = wrap("", 4294967295, "")
  expect saved.size == 37
  expect saved
    == bytes_of("89454e5601 0000000000000000 ffffffff 0000000000000000 0000000000000000 8186bcd7")
  expect inspect(saved) == Header { kind: "", version: 4294967295, sections: [] }
}

test "what's encoded reads back" (header: Header, payload: List<u8>) {
  saved = encode(header, payload)
  expect decode(saved) == Decoded { header, payload }
}

test "a flipped bit is damage, wherever it is" {
  for at in 0..sample().size {
    for bit in 0..8 {
      var saved = sample()
      saved[at] ^= u8(1 << bit)
      expect decode(saved) fails :damaged
    }
  }
}

test "an envelope with any one byte changed is damaged" {
  expect small_sample().size == 44
  for at in 0..44 {
    for byte in u8(0)..=255 {
      var saved = small_sample()
      if saved[at] == byte { continue }
      saved[at] = byte
      expect inspect(saved) fails :damaged
    }
  }
}

test "a damaged envelope isn't taken for something else, whatever its size" {
  var saved = wrap("note", 3, List.filled(each(1, 5000), u8(0)))
  saved[saved.size - 5] = 1
  expect inspect(saved) fails :damaged
}

test "an envelope that's cut to any length but 0, or has more after it, is damaged" {
  saved = each(sample(), small_sample())
  for size in 1..saved.size { expect inspect(saved[..size]) fails :damaged }
  expect inspect(saved + [0]) fails :damaged
}

test "a cut is refused even where the payload holds the checksum of what's before it" {
  header = sample_header()
  blank = encode(header, [0; 8])
  payload_at = blank.size - 8 - checksum_size
  cut = sealed(blank[..payload_at])
  saved = encode(header, cut[payload_at..] + [1, 2, 3, 4])
  expect saved.starts_with(cut) and decode(saved) succeeds
  expect decode(cut) fails :malformed
}

test "a right checksum doesn't excuse a body of the wrong length" {
  body = sample_body()
  for size in 0..body.size {
    expect decode(sealed(preamble + body[..size])) fails :malformed
  }

  expect decode(sealed(preamble + body + [0])) fails :malformed
}

test "a right checksum doesn't excuse a bad field" {
  (at, byte) = each(
    (0, 0xff),   // The kind's size doesn't fit in an Int.
    (8, 0xff),   // The kind isn't UTF-8.
    (18, 1),     // There are 2^40 sections.
    (24, 3),     // There's no such need.
    (33, 0xff),  // A section's name isn't UTF-8.
  )

  var body = sample_body()
  body[at] = u8(byte)
  expect decode(sealed(preamble + body)) fails :malformed
}

test "whatever is accepted encodes to the same bytes" (changes: [(u8, u8)]) {
  var body = sample_body()
  for (at, byte) in changes { body[Int(at) % body.size] = byte }
  saved = sealed(preamble + body)
  found = decode(saved) catch :malformed { return }
  expect encode(found.header, found.payload) == saved
}

test "a revision or a wrong first byte is only judged where there's room for a checksum" {
  (hex, words) = each(
    ("89454e5602000000", "the envelope is damaged or cut short"),
    ("89454e560200000000", "the envelope's layout has the unknown revision 2"),
    ("89454e560137fce77f", "the envelope was written wrongly"),
    ("88454e560137fce77f", "the envelope is damaged or cut short"),
    ("88454e5601", "the bytes aren't an envelope"),
  )

  expect inspect(bytes_of(hex)) fails why and "{why}" == words
}

// Changes a byte, and works the checksum out again.
fn resealed(at: Size, byte: u8) -> List<u8> {
  var saved = small_sample()
  saved[at] = byte
  sealed(saved[..saved.size - checksum_size])
}

test "other data and other revisions aren't taken for damaged envelopes" {
  png: List<u8> = [0x89, 0x50, 0x4e, 0x47, 0x0d, 0x0a, 0x1a, 0x0a]
  other = each<List<u8>>([], "tea", png, png[..2], resealed(0, 0x88))
  expect inspect(other) fails :not_an_envelope
  expect inspect(resealed(4, 2)) fails :unknown_revision(2)
}

test "a wrong preamble with other damage too is judged by that preamble" {
  (first, second) = each((0, 1), (3, 4), (0, 20), (4, 20), (4, 43))
  var saved = small_sample()
  saved[first] ^= 2
  saved[second] ^= 2
  expected: Invalid = if first == 4 { :unknown_revision(3) } else { :not_an_envelope }
  expect inspect(saved) fails problem and problem == expected
}
