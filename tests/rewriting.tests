import envelope { Need, Refusal, Section, UndeclaredSection, inspect, lossless, lossy, wrap }
import ./helpers { Broken, broken_step, editor, ignorable, mark_step, note_reader, zip_step }

test "an upgrade runs the route, and carries unknown sections along" {
  sections = [ignorable("new", [0, 0xff]), ignorable("title", "T"), ignorable("new", "2")]
  upgraded = note_reader().upgrade(wrap("note", 1, "hi", sections), mark_step)
  expect upgraded == wrap("note", 3, "hi 1>2 2>3", sections)
}

test "an upgrade takes the long way rather than lose something" {
  var reader = note_reader()
  reader.conversions.insert(0, lossy(0, 3))
  expect reader.upgrade(wrap("note", 0, "hi"), mark_step) == wrap("note", 3, "hi 0>1 1>2 2>3")
}

test "an allowed lossy route is taken if it's the only one, and the draft says so" {
  var reader = note_reader()
  reader.conversions.push(lossy(4, 3))
  draft = reader.draft(wrap("note", 4, "hi"), mark_step, allow_loss: true)
  expect draft.route.is_lossy() and draft.wrap() == wrap("note", 3, "hi 4>3")
}

test "an upgrade that's allowed a lossy route loses no section on the way" {
  var reader = note_reader()
  reader.conversions.push(lossy(4, 3))
  sections = [Section { name: "title", need: each(Need.all), bytes: "T" }, ignorable("new")]
  expect reader.upgrade(wrap("note", 4, "hi", sections), mark_step, allow_loss: true)
    == wrap("note", 3, "hi 4>3", sections)
}

test "a conversion can move data between a known section and the payload" {
  saved = wrap("note", 2, "body", [ignorable("title", "T: "), ignorable("new")])
  upgraded = note_reader().upgrade(saved, (_, edit content) => {
    content.payload = concat([content.section("title") else "", content.payload])
    content.sections.clear()
  })

  expect upgraded == wrap("note", 3, "T: body", [ignorable("new")])
}

test "an edit changes the payload and the known sections, and nothing else" {
  var draft = note_reader().draft(wrap("note", 3, "a", [ignorable("title"), ignorable("new")]))
  tags = Section { name: "tags", need: :for_reading, bytes: "x" }
  draft.content.payload.push('b')
  draft.content.sections[0].bytes.push('T')
  draft.content.sections.push(tags)
  expect draft.wrap() == wrap("note", 3, "ab", [ignorable("title", "T"), ignorable("new"), tags])
}

test "an unknown necessary section stops an edit and an upgrade, before any step is run" {
  section = Section { name: "index", need: each(Need.for_writing, Need.for_reading) }
  saved = wrap("note", u32(each(1, 3)), "hi", [section])
  expect note_reader().draft(saved) fails Refusal.unknown_section("index")
  expect note_reader().upgrade(saved, broken_step) fails Refusal.unknown_section("index")
}

test "an old version isn't drafted as a new one when there's no converter" {
  expect note_reader().draft(wrap("note", 2, "hi")) fails envelope.NoConverter { step }
    and step == lossless(2, 3)
}

test "a new version isn't opened as an old one when there's no converter" {
  var reader = note_reader()
  reader.conversions.push(lossy(4, 3))
  saved = wrap("note", 4, "hi")
  expect reader.read(saved) fails envelope.NoConverter { step } and step == lossy(4, 3)
  expect reader.draft(saved, allow_loss: true) fails envelope.NoConverter { step }
    and step == lossy(4, 3)
}

test "a section that the reader doesn't declare can't be written" {
  saved = wrap("note", 2, "hi", [ignorable("new", "theirs")])
  expect note_reader().upgrade(saved, (_, edit content) => {
    content.sections.push(ignorable("new", "mine"))
  }) fails UndeclaredSection { name: "new" }
}

test "a payload isn't drafted if a conversion leaves it needing a section that the reader lacks" {
  saved = wrap("note", 2, "hi")
  expect note_reader().draft(saved, zip_step) fails UndeclaredSection { name: "zipped" }
}

test "no step follows one that adds an unknown necessary section" {
  var calls = 0
  expect note_reader().upgrade(wrap("note", 0, "hi"), (step, edit content) => {
    calls += 1
    content.sections.clear()
    if step.from == 0 { zip_step(step, edit content) }
  }) fails UndeclaredSection { name: "zipped" }

  expect calls == 1
}

test "a conversion that fails halfway leaves the original, which can be tried again" {
  var saved = wrap("note", 0, "hi", [ignorable("title", "T")]), failed_at = List<u32>()
  bad = u32(each(0..3))
  saved = note_reader().upgrade(saved, (step, edit content) => {
    content.payload.clear()
    content.sections.clear()
    if step.from == bad { broken_step(step, edit content) }
  }) catch Broken { at } {
    failed_at.push(at.from)
    saved
  }

  expect failed_at == [bad] and saved == wrap("note", 0, "hi", [ignorable("title", "T")])
  expect note_reader().upgrade(saved, mark_step)
    == wrap("note", 3, "hi 0>1 1>2 2>3", [ignorable("title", "T")])
}

test "a step's failure is passed on as it is, even if it's one of the package's" {
  expect editor.upgrade(wrap("note", 1, "tea"), (_, edit content) => {
    _ = inspect(content.payload)
  }) fails envelope.Invalid(why) and "{why}" == "the bytes aren't an envelope"
}

// With so few names, generated sections often share one.
type Known = title | tags
type Unknown = newer | newest
type Sample = known(Known, Need, List<u8>) | unknown(Unknown, List<u8>)

fn section_of(sample: Sample) -> Section {
  match sample {
    :known(known, need, bytes) => Section { name: known.name, need, bytes }
    :unknown(unknown, bytes) => ignorable(unknown.name, bytes)
  }
}

test "rewriting with no change gives the same bytes" (samples: [Sample], payload: List<u8>) {
  saved = wrap("note", 3, payload, samples.map(section_of))
  expect note_reader().upgrade(saved, mark_step) == saved
}

test "unknown sections survive any edit of the known ones" (before: [Sample], after: [Sample]) {
  own = after.filter(sample => sample is :known(_, _, _)).map(section_of)
  foreign = before.filter(sample => sample is :unknown(_, _)).map(section_of)
  var draft = note_reader().draft(wrap("note", 1, "", before.map(section_of)), mark_step)
  draft.content.sections = own
  sections = inspect(draft.wrap()).sections
  expect sections.filter(section => section.name.starts_with("new")) == foreign
  expect sections.filter(section => not section.name.starts_with("new")) == own
}
