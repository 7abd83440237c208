// The bytes of an envelope. README.md has the layout.
//
// Every number has a fixed width, so a header has only one encoding. That's what lets a section be
// decoded and encoded again without changing a byte.

import crc
import cursor

// The first byte isn't ASCII, so that no text file is mistaken for an envelope.
const magic: [u8; 4] = [0x89, 'E', 'N', 'V']

// The revision of this layout, which has nothing to do with a payload's version.
const revision: u8 = 1

// The version of a payload. The numbers needn't be consecutive.
pub type Version = u32

// What a program that doesn't know a section has to give up.
pub type Need = ignorable | for_writing | for_reading

// An extension to a payload. One that only marks a required feature has no bytes.
pub data Section { name: Text, need: Need, bytes: List<u8> = [] }

// All that an envelope says about its payload.
pub data Header { kind: Text, version: Version, sections: List<Section> }

// The bytes aren't a sound envelope. `malformed` means that the checksum is right and the layout
// isn't, which points to a fault in the program that wrote them.
pub type Invalid = not_an_envelope | unknown_revision(u8) | damaged | malformed

Invalid is Shown {
  fn text(self) -> Text {
    match self {
      :not_an_envelope => "the bytes aren't an envelope"
      :unknown_revision(found) => "the envelope's layout has the unknown revision {found}"
      :damaged => "the envelope is damaged or cut short"
      :malformed => "the envelope was written wrongly"
    }
  }
}

pub data Decoded { header: Header, payload: [u8] }

pub fn encode(header: Header, payload: [u8]) -> List<u8> {
  var out = List<u8>()
  out.extend(magic)
  out.push(revision)
  put_header(edit out, header)

  // Without room for its size and the checksum too, a large payload would be moved again.
  out.reserve(8 + payload.size + 4)
  put_sized(edit out, payload)
  out.put_be32(crc.crc32(0, out))
  out
}

pub fn decode(saved: [u8]) -> Decoded fails Invalid {
  var input = cursor.new(checked_body(saved))
  header = read_header(edit input)
  payload = read_sized(edit input)
  if not input.is_at_end() { fail :malformed }
  Decoded { header, payload }
}

// Returns what's between the revision and the checksum.
fn checked_body(saved: [u8]) -> [u8] fails Invalid {
  if not saved.starts_with(magic) { fail :not_an_envelope }
  if saved.size < 9 { fail :damaged }

  // This comes before the checksum, which another revision may work out differently.
  if saved[4] != revision { fail :unknown_revision(saved[4]) }
  end = saved.size - 4
  if saved.be32(end) != crc.crc32(0, saved[..end]) { fail :damaged }
  saved[5..end]
}

fn put_header(edit out: List<u8>, header: Header) {
  put_sized(edit out, header.kind.bytes)
  out.put_be32(header.version)
  put_sections(edit out, header.sections)
}

fn read_header(edit input: cursor.Cursor) -> Header fails Invalid {
  kind = read_text(edit input)
  version = input.be32() catch _ { fail :malformed }
  Header { kind, version, sections: read_sections(edit input) }
}

fn put_sections(edit out: List<u8>, sections: [Section]) {
  out.put_be64(u64(sections.size))
  for section in sections { put_section(edit out, section) }
}

fn read_sections(edit input: cursor.Cursor) -> List<Section> fails Invalid {
  count = read_size(edit input)
  var found = List<Section>()
  for _ in 0..count { found.push(read_section(edit input)) }
  found
}

fn put_section(edit out: List<u8>, section: Section) {
  out.push(need_code(section.need))
  put_sized(edit out, section.name.bytes)
  put_sized(edit out, section.bytes)
}

fn read_section(edit input: cursor.Cursor) -> Section fails Invalid {
  code = input.u8() catch _ { fail :malformed }

  // Guessing what another code means could open a payload that it guards.
  need = need_of(code) else fail :malformed
  name = read_text(edit input)
  Section { name, need, bytes: copy read_sized(edit input) }
}

table need_code(need: Need) -> u8 {
  :ignorable   => 0
  :for_writing => 1
  :for_reading => 2
}

table need_of(code: u8) -> Need? {
  0    => :ignorable
  1    => :for_writing
  2    => :for_reading
  else => none
}

fn put_sized(edit out: List<u8>, bytes: [u8]) {
  out.put_be64(u64(bytes.size))
  out.extend(bytes)
}

fn read_sized(edit input: cursor.Cursor) -> [u8] fails Invalid {
  from input

  size = read_size(edit input)
  input.bytes(size) catch _ { fail :malformed }
}

fn read_text(edit input: cursor.Cursor) -> Text fails Invalid {
  copy (read_sized(edit input).utf8() else fail :malformed)
}

fn read_size(edit input: cursor.Cursor) -> Size fails Invalid {
  size = input.be64() catch _ { fail :malformed }
  Size.of(size) else fail :malformed
}
