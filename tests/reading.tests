import envelope { Content, NoConverter, Refusal, Section, UndeclaredSection, lossless, wrap }
import ./helpers { Broken, broken_step, ignorable, mark_step, note_reader, zip_step }

test "a version that the reader understands is read as it is" {
  version = u32(each(2, 3))
  opened = note_reader().read(wrap("note", version, "hi"))
  expect opened.version == version and opened.route.steps == []
  expect opened.content == Content { payload: "hi" }
}

test "an old version goes through each step once, in order" {
  opened = note_reader().read(wrap("note", 0, "hi"), mark_step)
  expect opened.version == 2 and opened.route.steps == [lossless(0, 1), lossless(1, 2)]
  expect opened.content.payload == "hi 0>1 1>2".bytes
}

test "the reader is shown only the sections that it knows" {
  sections = [ignorable("new", "?"), ignorable("tags", "a"), ignorable("tags", "b")]
  content = note_reader().read(wrap("note", 3, "", sections)).content
  expect content.sections == sections[1..]
  expect content.section("tags") == "a".bytes and content.section("new") is none
}

test "a section is found only by its whole name" {
  sections = [ignorable("tags", "1"), ignorable("Tag", "2"), ignorable("", "3"), ignorable("tag")]
  content = Content { payload: "", sections }
  expect content.section("tag") is some(bytes) and bytes.is_empty()
  expect content.section("") == "3".bytes
  expect content.section(each("ta", "ags", "tags ", "TAGS")) is none
}

test "a refused payload isn't shown to the conversions either" {
  saved = wrap("note", 0, "hi", [Section { name: "cipher", need: :for_reading }])
  expect note_reader().read(saved, broken_step) fails Refusal.unknown_section("cipher")
}

test "a section that guards writing lets an old version be read" {
  saved = wrap("note", 1, "hi", [Section { name: "index", need: :for_writing }])
  expect note_reader().read(saved, mark_step).content == Content { payload: "hi 1>2" }
}

test "a step that fails is the last one run, and the caller gets its failure" {
  var calls = 0
  expect note_reader().read(wrap("note", 0, "hi"), (step, edit content) => {
    calls += 1
    broken_step(step, edit content)
  }) fails Broken { at: step } and step == lossless(0, 1)

  expect calls == 1
}

test "an old version isn't passed off as a new one when there's no converter" {
  expect note_reader().read(wrap("note", 1, "hi")) fails NoConverter { step }
    and step == lossless(1, 2)
}

test "a damaged payload isn't read" {
  var saved = wrap("note", 3, "hi")
  saved[saved.size - 5] = 'o'
  expect note_reader().read(saved) fails envelope.Invalid.damaged
}

test "a conversion may add a section that's known, or that doesn't guard reading" {
  section = each(
    Section { name: "tags", need: :for_reading },
    Section { name: "index", need: :for_writing },
    ignorable("new"),
  )

  saved = wrap("note", 1, "hi")
  opened = note_reader().read(saved, (_, edit content) => content.sections.push(section))
  expect opened.content == Content { payload: "hi", sections: [section] }
}

test "a payload isn't read if a conversion leaves it needing a section that the reader lacks" {
  saved = wrap("note", 1, "hi")
  expect note_reader().read(saved, zip_step) fails UndeclaredSection { name: "zipped" }
}
