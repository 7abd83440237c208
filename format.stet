// The bytes of an envelope. README.md has the layout.
//
// Every number has a fixed width, so a header has only one encoding. That's what lets a section be
// decoded and encoded again without changing a byte.
//
// Each part has a spec function that gives its bytes. Its writer claims to append those, and its
// reader claims to accept just those, to return the same value, and to move past them.

import crc
import cursor

// What every envelope starts with: the magic, and then the revision of this layout, which has
// nothing to do with a payload's version. The first byte isn't ASCII, so that no text file is
// mistaken for an envelope.
const preamble: [u8; 5] = [0x89, 'E', 'N', 'V', 1]

const magic_size = 4
const checksum_size = 4

// Fewer bytes than this have no room for a checksum.
const least_sealed_size = preamble.size + checksum_size

// The version of a payload. The numbers needn't be consecutive.
pub type Version = u32

// What a program that doesn't know a section has to give up.
pub type Need = ignorable | for_writing | for_reading

// An extension to a payload. One that only marks a required feature has no bytes.
pub data Section { name: Text, need: Need, bytes: List<u8> = [] }

// All that an envelope says about its payload.
pub data Header { kind: Text, version: Version, sections: List<Section> }

// The bytes aren't a sound envelope. `malformed` means that the checksum is right and the layout
// isn't, which points to a fault in the program that wrote them.
pub type Invalid = not_an_envelope | unknown_revision(u8) | damaged | malformed

Invalid is Shown {
  fn text(self) -> Text {
    match self {
      :not_an_envelope => "the bytes aren't an envelope"
      :unknown_revision(found) => "the envelope's layout has the unknown revision {found}"
      :damaged => "the envelope is damaged or cut short"
      :malformed => "the envelope was written wrongly"
    }
  }
}

pub data Decoded { header: Header, payload: [u8] }

pub spec fn envelope_bytes(header: Header, payload: [u8]) -> List<u8> {
  with_checksum(preamble + body_bytes(header, payload))
}

spec fn with_checksum(bytes: [u8]) -> List<u8> {
  bytes + big_endian_bytes(Int(crc.crc32_of(0, bytes)), checksum_size)
}

spec fn body_bytes(header: Header, payload: [u8]) -> List<u8> {
  header_bytes(header) + sized_bytes(payload)
}

pub fn encode(header: Header, payload: [u8]) -> List<u8> {
  claim result == envelope_bytes(header, payload)

  var out = List<u8>()
  out.extend(preamble)
  put_header(edit out, header)

  // Without room for its size and the checksum too, a large payload would be moved again.
  out.reserve(8 + payload.size + checksum_size)
  put_sized(edit out, payload)
  out.put_be32(crc.crc32(0, out))
  out
}

pub fn decode(saved: [u8]) -> Decoded fails Invalid {
  claim if succeeds {
    is_sealed(saved) and saved == envelope_bytes(result.header, result.payload)
  }

  claim every header: Header {
    every payload: List<u8> {
      if saved == envelope_bytes(header, payload) {
        succeeds and result.header == header and result.payload == payload
      }
    }
  }

  // An envelope says where it ends, so no other one starts with it.
  claim every header: Header {
    every payload: List<u8> {
      if succeeds and saved.starts_with(envelope_bytes(header, payload)) {
        result.header == header and result.payload == payload
      }
    }
  }

  claim if fails Invalid(why) { is_first_fault(why, saved) }

  var input = cursor.new(checked_body(saved))
  header = read_header(edit input)
  payload = read_sized(edit input)
  if not input.is_at_end() { fail :malformed }

  spec end = saved.size - checksum_size
  prove saved[preamble.size..end] == body_bytes(header, payload)

  // The preamble and the body are all that the checksum covers.
  prove saved[..end] == preamble + saved[preamble.size..end]
  prove saved[end..] == big_endian_bytes(Int(crc.crc32_of(0, saved[..end])), checksum_size)
  Decoded { header, payload }
}

// An envelope's size is what it would be with no sections, and what each of them adds.
pub proof fn sections_add_to_size(header: Header, payload: [u8]) {
  claim envelope_bytes(header, payload).size
    == envelope_bytes(Header { ..header, sections: [] }, payload).size + total_size(header.sections)

  sections_have_total_size(header.sections)
}

// This calls no ordinary code, such as `need_code`. If it did, a caller's release would have to
// assume that a `proved require` which uses it returns, and then couldn't rule out a panic.
pub spec fn total_size(sections: [Section]) -> Int {
  claim result >= 0

  sections.sum(section => 1 + text_bytes(section.name).size + sized_bytes(section.bytes).size)
}

proof fn sections_have_total_size(sections: [Section]) {
  claim sections.flat_map(section_bytes).size == total_size(sections)
}

// If any one byte of a sound envelope is changed, it's refused as damaged.
pub proof fn a_changed_byte_is_damage(saved: [u8], damaged: [u8], at: Size, byte: u8) {
  require at < saved.size and byte != saved[at] and damaged == saved.with_item_at(at, byte)

  claim if decode(saved) succeeds { decode(damaged) fails :damaged }

  end = saved.size - checksum_size
  if at < end { crc.crc32_shows_change(0, saved[..end], at, byte) }
}

// If a sound envelope is cut short, or has more after it, it's refused whatever its last bytes are.
pub proof fn a_changed_length_is_refused(shorter: [u8], longer: [u8]) {
  require shorter.size < longer.size and longer.starts_with(shorter)

  claim if decode(longer) succeeds { decode(shorter) fails }
  claim if decode(shorter) succeeds { decode(longer) fails }

  // What's left of one is never taken for other data or another revision.
  claim if decode(longer) succeeds and not shorter.is_empty() {
    decode(shorter) fails why and why is :damaged | :malformed
  }
}

spec fn is_sealed(saved: [u8]) -> Bool {
  end = saved.size - checksum_size
  saved.size >= least_sealed_size
    and saved[..preamble.size] == preamble
    and big_endian(saved[end..]) == crc.crc32_of(0, saved[..end])
}

// Whether the bytes end within the magic, or would be sealed but for one byte of the preamble.
spec fn is_damaged_in_preamble(saved: [u8]) -> Bool {
  (0 < saved.size < magic_size and preamble.starts_with(saved))
    or any at in 0..min(preamble.size, saved.size) {
      saved[at] != preamble[at] and is_sealed(saved.with_item_at(at, preamble[at]))
    }
}

// Whether this is the first thing that's wrong with bytes that were refused. A caller may take
// `not_an_envelope` for data from before it used envelopes, so damage that shows is never that.
spec fn is_first_fault(why: Invalid, saved: [u8]) -> Bool {
  if is_damaged_in_preamble(saved) { return why == :damaged }
  has_magic = saved.starts_with(preamble[..magic_size])
  match why {
    :not_an_envelope => not has_magic
    :unknown_revision(found) =>
      has_magic and saved.get(magic_size) == found and found != preamble[magic_size]
    :damaged => has_magic
      and (saved.size < least_sealed_size or saved.starts_with(preamble))
      and not is_sealed(saved)
    :malformed => is_sealed(saved)
  }
}

// Returns what's between the preamble and the checksum.
fn checked_body(saved: [u8]) -> [u8] fails Invalid {
  claim succeeds == is_sealed(saved)
  claim if succeeds { result == saved[preamble.size..saved.size - checksum_size] }
  claim if fails Invalid(why) { is_first_fault(why, saved) }

  // With no checksum to go by, it's a cut envelope if it has the magic, or as much as fits.
  if saved.size < least_sealed_size {
    if not saved.is_empty() and preamble.starts_with(saved.first_items(magic_size)) {
      fail :damaged
    }

    fail :not_an_envelope
  }

  // A wrong preamble comes before the checksum, which another revision may work out differently.
  if not saved.starts_with(preamble) {
    at = saved.common_prefix(preamble).size
    if is_only_wrong_byte(saved, at) { fail :damaged }
    if at < magic_size { fail :not_an_envelope }
    fail :unknown_revision(saved[at])
  }

  end = saved.size - checksum_size
  if saved.be32(end) != crc.crc32(0, saved[..end]) { fail :damaged }
  saved[preamble.size..end]
}

// Whether the checksum is right once the preamble's first wrong byte, which is `at`, is put right.
// That tells a slip there from other data.
fn is_only_wrong_byte(saved: [u8], at: Size) -> Bool {
  proved require saved.size >= least_sealed_size and at < preamble.size
  proved require saved[..at] == preamble[..at] and saved[at] != preamble[at]
  claim result == is_damaged_in_preamble(saved)

  if saved[at + 1..preamble.size] != preamble[at + 1..] { return false }

  end = saved.size - checksum_size
  spec mended = saved.with_item_at(at, preamble[at])
  is_right = saved.be32(end) == crc.crc32(crc.crc32(0, preamble), saved[preamble.size..end])
  prove is_right == is_sealed(mended)
  is_right
}

spec fn header_bytes(header: Header) -> List<u8> {
  text_bytes(header.kind)
    + big_endian_bytes(Int(header.version), 4)
    + sections_bytes(header.sections)
}

fn put_header(edit out: List<u8>, header: Header) {
  claim out == old out + header_bytes(header)

  put_sized(edit out, header.kind.bytes)
  out.put_be32(header.version)
  put_sections(edit out, header.sections)
}

fn read_header(edit input: cursor.Cursor) -> Header fails Invalid {
  claim if succeeds { old input.rest == header_bytes(result) + input.rest }
  claim if fails Invalid(why) { why == :malformed }
  claim every header: Header {
    if (old input.rest).starts_with(header_bytes(header)) {
      succeeds and result == header and old input.rest == header_bytes(header) + input.rest
    }
  }

  kind = read_text(edit input)
  version = input.be32() catch _ { fail :malformed }
  Header { kind, version, sections: read_sections(edit input) }
}

spec fn sections_bytes(sections: [Section]) -> List<u8> {
  big_endian_bytes(sections.size, 8) + sections.flat_map(section_bytes)
}

fn put_sections(edit out: List<u8>, sections: [Section]) {
  claim out == old out + sections_bytes(sections)

  out.put_be64(u64(sections.size))
  for i, section in sections {
    invariant out
      == old out + big_endian_bytes(sections.size, 8) + sections[..i].flat_map(section_bytes)

    put_section(edit out, section)
  }
}

fn read_sections(edit input: cursor.Cursor) -> List<Section> fails Invalid {
  claim if succeeds { old input.rest == sections_bytes(result) + input.rest }
  claim if fails Invalid(why) { why == :malformed }
  claim every sections: List<Section> {
    if (old input.rest).starts_with(sections_bytes(sections)) {
      succeeds and result == sections and old input.rest == sections_bytes(sections) + input.rest
    }
  }

  count = read_size(edit input)
  var found = List<Section>()
  for i in 0..count {
    invariant found.size == i
    invariant old input.rest
      == big_endian_bytes(count, 8) + found.flat_map(section_bytes) + input.rest
    invariant every sections: List<Section> {
      if (old input.rest).starts_with(sections_bytes(sections)) {
        count == sections.size
          and found == sections[..i]
          and old input.rest
            == big_endian_bytes(count, 8) + sections[..i].flat_map(section_bytes) + input.rest
      }
    }

    found.push(read_section(edit input))
  }

  found
}

spec fn section_bytes(section: Section) -> List<u8> {
  [need_code(section.need)] + text_bytes(section.name) + sized_bytes(section.bytes)
}

// Returns how many bytes a section adds to an envelope: its need, and two sized fields.
pub fn section_size(section: Section) -> Int {
  claim result == section_bytes(section).size

  1 + (8 + section.name.size) + (8 + section.bytes.size)
}

fn put_section(edit out: List<u8>, section: Section) {
  claim out == old out + section_bytes(section)

  out.push(need_code(section.need))
  put_sized(edit out, section.name.bytes)
  put_sized(edit out, section.bytes)
}

fn read_section(edit input: cursor.Cursor) -> Section fails Invalid {
  claim if succeeds { old input.rest == section_bytes(result) + input.rest }
  claim if fails Invalid(why) { why == :malformed }
  claim every section: Section {
    if (old input.rest).starts_with(section_bytes(section)) {
      succeeds and result == section and old input.rest == section_bytes(section) + input.rest
    }
  }

  code = input.u8() catch _ { fail :malformed }

  // Guessing what another code means could open a payload that it guards.
  need = need_of(code) else fail :malformed
  name = read_text(edit input)
  Section { name, need, bytes: copy read_sized(edit input) }
}

table need_code(need: Need) -> u8 {
  :ignorable   => 0
  :for_writing => 1
  :for_reading => 2
}

table need_of(code: u8) -> Need? {
  0    => :ignorable
  1    => :for_writing
  2    => :for_reading
  else => none
}

spec fn sized_bytes(bytes: [u8]) -> List<u8> { big_endian_bytes(bytes.size, 8) + bytes }

fn put_sized(edit out: List<u8>, bytes: [u8]) {
  claim out == old out + sized_bytes(bytes)

  out.put_be64(u64(bytes.size))
  out.extend(bytes)
}

fn read_sized(edit input: cursor.Cursor) -> [u8] fails Invalid {
  from input
  claim if succeeds { old input.rest == sized_bytes(result) + input.rest }
  claim if fails Invalid(why) { why == :malformed }
  claim every bytes: List<u8> {
    if (old input.rest).starts_with(sized_bytes(bytes)) {
      succeeds and result == bytes and old input.rest == sized_bytes(bytes) + input.rest
    }
  }

  size = read_size(edit input)
  input.bytes(size) catch _ { fail :malformed }
}

spec fn text_bytes(text: Str) -> List<u8> { sized_bytes(text.bytes) }

fn read_text(edit input: cursor.Cursor) -> Text fails Invalid {
  claim if succeeds { old input.rest == text_bytes(result) + input.rest }
  claim if fails Invalid(why) { why == :malformed }
  claim every text: Text {
    if (old input.rest).starts_with(text_bytes(text)) {
      succeeds and result == text and old input.rest == text_bytes(text) + input.rest
    }
  }

  copy (read_sized(edit input).utf8() else fail :malformed)
}

fn read_size(edit input: cursor.Cursor) -> Size fails Invalid {
  claim if succeeds { old input.rest == big_endian_bytes(result, 8) + input.rest }
  claim if fails Invalid(why) { why == :malformed }
  claim every size: Size {
    if (old input.rest).starts_with(big_endian_bytes(size, 8)) {
      succeeds and result == size and old input.rest == big_endian_bytes(size, 8) + input.rest
    }
  }

  number = input.be64() catch _ { fail :malformed }
  Size.of(number) else fail :malformed
}
