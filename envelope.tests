import crc

test "a header can be inspected without a reader" {
  sections = [Section { name: "zipped", need: :for_reading }]
  saved = wrap("note", 3, "hello", sections)
  expect inspect(saved) == Header { kind: "note", version: 3, sections }
  expect inspect("hello") fails :not_an_envelope
}

test "a damaged envelope isn't taken for something else, whatever its size" {
  var saved = wrap("note", 3, List.filled(each(1, 5000), u8(0)))
  saved[saved.size - 5] = 1
  expect inspect(saved) fails :damaged
}

test "a verdict shows the steps, and whether they lose anything" {
  reader = Reader { kind: "note", versions: [2], conversions: [lossless(1, 2), lossy(3, 2)] }
  (version, step) = each((1, lossless(1, 2)), (3, lossy(3, 2)))
  verdict = reader.verdict(inspect(wrap("note", u32(version), "")), :rewriting)
  expect verdict is :upgrade_first(route)
    and route.steps == [step]
    and route.is_lossy() == (version == 3)
}

test "each failure says what went wrong" {
  expect "{Invalid.not_an_envelope}" == "the bytes aren't an envelope"
  expect "{Invalid.unknown_revision(2)}" == "the envelope's layout has the unknown revision 2"
  expect "{Invalid.damaged}" == "the envelope is damaged or cut short"
  expect "{Invalid.malformed}" == "the envelope was written wrongly"
  expect "{Refusal.wrong_kind("song")}" == "the envelope holds another kind of payload, song"
  expect "{Refusal.unknown_section("index")}" == "the envelope needs the unknown section index"
  expect "{Refusal.no_route(4)}" == "no conversions lead from version 4 to one that can be used"
  expect "{UndeclaredSection { name: "new" }}" == "the reader doesn't declare the section new"
  expect "{NoConverter { step: lossless(1, 2) }}"
    == "no function was given to convert version 1 to version 2"
  expect "{LossNotAllowed { step: lossy(3, 2) }}"
    == "converting version 3 to version 2 may lose data, and the call doesn't allow that"
}

fn tea() -> List<u8> { wrap("note", 1, "tea") }

test "an envelope with any one byte changed is damaged" {
  expect tea().size == 44
  for at in 0..44 {
    for byte in u8(0)..=255 {
      var saved = tea()
      if saved[at] == byte { continue }
      saved[at] = byte
      expect inspect(saved) fails :damaged
    }
  }
}

test "an envelope that's cut to any length but 0 is damaged" {
  for size in 1..44 { expect inspect(tea()[..size]) fails :damaged }
}

// Changes a byte, and works the checksum out again.
fn resealed_tea(at: Size, byte: u8) -> List<u8> {
  var saved = copy tea()[..40]
  saved[at] = byte
  saved.put_be32(crc.crc32(0, saved))
  saved
}

test "other data and other revisions aren't taken for damaged envelopes" {
  png: List<u8> = [0x89, 0x50, 0x4e, 0x47, 0x0d, 0x0a, 0x1a, 0x0a]
  other = each<List<u8>>([], "tea", png, png[..2], resealed_tea(0, 0x88))
  expect inspect(other) fails :not_an_envelope
  expect inspect(resealed_tea(4, 2)) fails :unknown_revision(2)
}

test "a wrong start with other damage too is judged by that start" {
  (first, second) = each((0, 1), (3, 4), (0, 20), (4, 20), (4, 43))
  var saved = tea()
  saved[first] ^= 2
  saved[second] ^= 2
  expected: Invalid = if first == 4 { :unknown_revision(3) } else { :not_an_envelope }
  expect inspect(saved) fails problem and problem == expected
}
