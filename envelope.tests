test "a header can be inspected without a reader" {
  sections = [Section { name: "zipped", need: :for_reading }]
  saved = wrap("note", 3, "hello", sections)
  expect inspect(saved) == Header { kind: "note", version: 3, sections }
  expect inspect("hello") fails :not_an_envelope
}
