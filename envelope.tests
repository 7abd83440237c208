test "a header can be inspected without a reader" {
  sections = [Section { name: "zipped", need: :for_reading }]
  saved = wrap("note", 3, "hello", sections)
  expect inspect(saved) == Header { kind: "note", version: 3, sections }
  expect inspect("hello") fails :not_an_envelope
}

test "a damaged envelope isn't taken for something else, whatever its size" {
  var saved = wrap("note", 3, List.filled(each(1, 5000), u8(0)))
  saved[saved.size - 5] = 1
  expect inspect(saved) fails :damaged
}

test "a verdict shows the steps, and whether they lose anything" {
  reader = Reader { kind: "note", versions: [2], conversions: [lossless(1, 2), lossy(3, 2)] }
  (version, step) = each((1, lossless(1, 2)), (3, lossy(3, 2)))
  verdict = reader.verdict(inspect(wrap("note", u32(version), "")), :rewriting)
  expect verdict is :upgrade_first(route)
    and route.steps == [step]
    and route.is_lossy() == (version == 3)
}

test "each failure says what went wrong" {
  expect "{Invalid.not_an_envelope}" == "the bytes aren't an envelope"
  expect "{Invalid.unknown_revision(2)}" == "the envelope's layout has the unknown revision 2"
  expect "{Invalid.damaged}" == "the envelope is damaged or cut short"
  expect "{Invalid.malformed}" == "the envelope was written wrongly"
  expect "{Refusal.wrong_kind("song")}" == "the envelope holds another kind of payload, song"
  expect "{Refusal.unknown_section("index")}" == "the envelope needs the unknown section index"
  expect "{Refusal.no_route(4)}" == "no conversions lead from version 4 to one that can be used"
  expect "{UndeclaredSection { name: "new" }}" == "the reader doesn't declare the section new"
  expect "{NoConverter { step: lossless(1, 2) }}"
    == "no function was given to convert version 1 to version 2"
  expect "{LossNotAllowed { step: lossy(3, 2) }}"
    == "converting version 3 to version 2 may lose data, and the call doesn't allow that"
}
