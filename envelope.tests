test "a header can be inspected without a reader" {
  sections = [Section { name: "zipped", need: :for_reading }]
  saved = wrap("note", 3, "hello", sections)
  expect inspect(saved) == Header { kind: "note", version: 3, sections }
  expect inspect("hello") fails :not_an_envelope
}

test "a verdict shows the steps, and whether they lose anything" {
  reader = Reader { kind: "note", versions: [2], conversions: [lossless(1, 2), lossy(3, 2)] }
  (version, step) = each((1, lossless(1, 2)), (3, lossy(3, 2)))
  verdict = reader.verdict(inspect(wrap("note", u32(version), "")), :rewriting)
  expect verdict is :upgrade_first(route)
    and route.steps == [step]
    and route.is_lossy() == (version == 3)
}
