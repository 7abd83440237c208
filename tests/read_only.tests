import envelope {
  Content, Conversion, Need, Reader, Refusal, Section, UndeclaredSection, inspect, lossless, wrap,
}
import random
import ./helpers { broken_step, color, editor, ignorable }
import ./model/cases { names }
import ./model/drawing { some_read_only_case }
import ./model/plain { disturbed_names }

// It can check a signature and use a unit, but can't write either.
const weigher = Reader {
  kind: "note",
  versions: [2],
  sections: ["title"],
  read_only_sections: ["signature", "unit"],
  conversions: [lossless(1, 2), lossless(2, 1)],
}

const kilograms = ignorable("unit", " kg")

fn add_unit(_step: Conversion, edit content: Content) {
  content.payload = concat([content.payload, content.section("unit") else " g"])
}

test "a necessary read-only section is read, and stops any rewriting before any step" {
  needed = Section { ..kilograms, need: each(Need.for_writing, Need.for_reading) }
  (version, payload) = each<(u32, Str)>((2, "tea 2"), (1, "tea 2 kg"))
  saved = wrap("note", version, "tea 2", [needed])
  expect (weigher.verdict(inspect(saved), :reading) == :allowed) == (version == 2)
  expect weigher.read(saved, add_unit).content
    == Content { payload: payload.bytes, sections: [needed] }
  expect weigher.verdict(inspect(saved), :rewriting) == :refused(:unknown_section("unit"))

  allow_loss = each(false, true)
  expect weigher.draft(saved, broken_step, allow_loss) fails Refusal(why)
    and "{why}" == "the envelope needs the unknown section unit"
  expect weigher.upgrade(saved, broken_step, allow_loss) fails Refusal.unknown_section("unit")
  expect weigher.upgrade_for(saved, :version(2), broken_step) fails Refusal.unknown_section("unit")
}

test "a section that's in both lists is fully known" {
  signer = Reader { ..weigher, sections: ["title", "signature"] }
  signature = Section { name: "signature", need: each(Need.all), bytes: "s" }
  saved = wrap("note", 2, "tea", [signature])
  expect signer.verdict(inspect(saved), :rewriting) == :allowed
  expect signer.read(saved).content.sections == [signature]

  var draft = signer.draft(saved)
  expect draft.content.sections == [signature]
  draft.content.sections.clear()
  expect draft.wrap() == wrap("note", 2, "tea")
}

test "an ignorable read-only section is read in its place, and is carried past an edit" {
  sections = [kilograms, ignorable("title", "a")]
  saved = wrap("note", 2, "tea", sections)
  expect weigher.read(saved).content.sections == sections

  var draft = weigher.draft(saved)
  expect draft.content.sections == [ignorable("title", "a")]
  draft.content.sections[0].bytes = "b"
  expect draft.wrap() == wrap("note", 2, "tea", [kilograms, ignorable("title", "b")])

  draft.content.sections.push(ignorable("unit", "mine"))
  expect draft.wrap() fails UndeclaredSection { name: "unit" }
}

test "a draft and an upgrade give the payload that reading gives" {
  (reader, payload) =
    each((weigher, "tea 2 kg"), (Reader { ..weigher, read_only_sections: [] }, "tea 2 g"))
  saved = wrap("note", 1, "tea 2", [kilograms])
  expect reader.read(saved, add_unit).content.payload == payload.bytes

  draft = reader.draft(saved, add_unit)
  expect draft.content == Content { payload: payload.bytes }

  upgraded = wrap("note", 2, payload, [kilograms])
  expect draft.wrap() == upgraded
  expect reader.upgrade(saved, add_unit) == upgraded
  expect reader.upgrade_for(saved, :version(2), add_unit) == upgraded
}

test "the step of a save gets the sections as if the draft had been saved and read" {
  var draft = weigher.draft(wrap("note", 2, "tea 2", [kilograms, color, ignorable("title", "a")]))
  draft.content.sections[0].bytes = "b"
  title = ignorable("title", "b")

  var given = List<List<Section>>()
  saved = draft.wrap_for(:version(1), (step, edit content) => {
    given.push(content.sections)
    add_unit(step, edit content)
  })

  expect given == [[kilograms, title]]
  expect saved == wrap("note", 1, "tea 2 kg", [kilograms, color, title])
  expect draft.wrap_for_within(:version(1), 1000, add_unit).bytes == saved
  expect draft.content == Content { payload: "tea 2", sections: [title] }
}

fn add_unit_and_leave(step: Conversion, edit content: Content, sections: [Section]) {
  add_unit(step, edit content)
  content.sections = sections
}

test "a step that removes, changes or adds a read-only section is only good for reading" {
  (sections, left) = each<(List<Section>, List<Section>)>(
    ([kilograms], []),
    ([kilograms, ignorable("title", "a")], []),
    ([kilograms], [ignorable("unit", " lb")]),
    ([kilograms], [kilograms, kilograms]),
    ([], [kilograms]),
    ([], [Section { ..kilograms, need: :for_writing }]),
    ([], [Section { ..kilograms, need: :for_reading }]),
  )

  saved = wrap("note", 1, "tea 2", sections)
  payload = if sections.is_empty() { "tea 2 g" } else { "tea 2 kg" }
  opened = weigher.read(saved, (step, edit it) => add_unit_and_leave(step, edit it, left))
  expect opened.content == Content { payload: payload.bytes, sections: left }

  expect weigher.draft(saved, (step, edit it) => {
    add_unit_and_leave(step, edit it, left)
  }) fails UndeclaredSection(why) and "{why}" == "the reader doesn't declare the section unit"

  expect weigher.upgrade(saved, (step, edit it) => {
    add_unit_and_leave(step, edit it, left)
  }) fails UndeclaredSection { name: "unit" }

  expect weigher.upgrade_for(saved, :version(2), (step, edit it) => {
    add_unit_and_leave(step, edit it, left)
  }) fails UndeclaredSection { name: "unit" }

  expect weigher.draft(saved, add_unit).wrap_for(:version(1), (step, edit it) => {
    add_unit_and_leave(step, edit it, left)
  }) fails UndeclaredSection { name: "unit" }
}

test "the failure names a section that the step disturbed, and not one that just moved up" {
  reader = Reader { ..weigher, read_only_sections: ["a", "b", "c"] }
  (a, b, c) = (ignorable("a"), ignorable("b"), ignorable("c"))
  (left, expected) = each<(List<Section>, Str)>(
    ([b], "a"),
    ([a], "b"),
    ([c, a, b], "c"),
    ([b, a, b], "b"),
    ([a, b, c], "c"),
    ([a, ignorable("b", "new")], "b"),
    ([b, a], "a"),
  )

  expect reader.draft(wrap("note", 1, "", [a, b]), (_, edit content) => {
    content.sections = left
  }) fails UndeclaredSection { name } and name == expected
}

test "a step may remove its own sections or move them past a read-only one, which keeps its place" {
  sections = [kilograms, ignorable("title")]
  saved = wrap("note", 1, "", sections)
  expect weigher.upgrade(saved, (_, edit it) => it.sections.reverse())
    == wrap("note", 2, "", sections)
  expect weigher.upgrade(saved, (_, edit it) => it.sections.truncate(1))
    == wrap("note", 2, "", [kilograms])
}

// It reaches version 2 in two steps.
const older_weigher = Reader { ..weigher, conversions: [lossless(0, 1), lossless(1, 2)] }

test "a read-only section that one step changes can be put back by the last" {
  saved = wrap("note", 0, "tea 2", [kilograms])
  expect older_weigher.upgrade(saved, (step, edit it) => {
    add_unit_and_leave(step, edit it, if step.to == 1 { [] } else { [kilograms] })
  }) == wrap("note", 2, "tea 2 kg g", [kilograms])
}

test "no step of a rewrite follows one that made a read-only section necessary" {
  need = each(Need.for_writing, Need.for_reading)
  expect older_weigher.upgrade(wrap("note", 0, "tea 2", [kilograms]), (step, edit content) => {
    if step.to == 2 { broken_step(step, edit content) }
    content.sections[0].need = need
  }) fails UndeclaredSection { name: "unit" }
}

test "a necessary undeclared section is named first, then a read-only one, and then any other" {
  (unit, log) = (ignorable("unit"), ignorable("log"))
  (left, name) = each<(List<Section>, Str)>(
    ([log, Section { name: "lock", need: :for_writing }], "lock"),
    ([log], "unit"),
    ([log, unit], "log"),
  )

  expect editor.upgrade(wrap("note", 1, "tea", [unit]), (_, edit content) => {
    content.sections = left
  }) fails UndeclaredSection(why) and "{why}" == "the reader doesn't declare the section {name}"

  expect editor.draft(wrap("note", 2, "tea", [unit])).wrap_for(:version(1), (_, edit content) => {
    content.sections = left
  }) fails UndeclaredSection(why) and why.name == name
}

test "a draft opens with a step's undeclared section, and is saved once that's removed" {
  (unit, log) = (ignorable("unit"), ignorable("log"))
  saved = wrap("note", 1, "tea", [unit])
  var draft = editor.draft(saved, (_, edit content) => content.sections.insert(0, log))
  expect draft.content.sections == [log]
  expect draft.wrap() fails why and "{why}" == "the reader doesn't declare the section log"

  draft.content.sections.clear()
  expect draft.wrap() == wrap("note", 2, "tea", [unit]) and draft.wrap().size == 65
}

// Returns every list of up to four of these.
fn short_lists(items: [Section]) -> List<List<Section>> {
  var lists: List<List<Section>> = [[]], longest: List<List<Section>> = [[]]
  for _ in 0..4 {
    longest = longest.flat_map(list => items.map(item => list + [item]))
    lists.extend(longest)
  }

  lists
}

test "any change to a few read-only sections stops a draft, and a section at fault is named" {
  reader = Reader {
    kind: "note",
    versions: [1],
    read_only_sections: names,
    conversions: [lossless(0, 1)],
  }

  lists = short_lists([ignorable(""), ignorable("tag"), ignorable("tag", "a"), ignorable("tags")])
  for before in lists {
    saved = wrap("note", 0, "", before)
    for after in lists {
      _ = reader.draft(saved, (_, edit it) => it.sections = after) catch UndeclaredSection(why) {
        expect disturbed_names(before, after).has(why.name)
        continue
      }

      expect before == after
    }
  }
}

// Whatever a step could depend on shows in the payload that this one leaves.
fn record_given(step: Conversion, edit content: Content) {
  content.payload.extend("{step} {content.sections}")
}

test "by the same steps, a draft and an upgrade give the payload that reading gives" (seed: u64) {
  var rng = random.new(seed)
  for _ in 0..10 {
    case = some_read_only_case(edit rng)

    // With no read-only versions, both purposes have the same route.
    reader = Reader { ..case.reader, read_only_versions: [] }
    if reader.verdict(case.header(), :reading) is :refused(_) { continue }
    shown = reader.read(case.saved(), record_given)
    expect reader.draft(case.saved(), record_given, true).content.payload == shown.content.payload
    expect reader.read(reader.upgrade(case.saved(), record_given, true)).content == shown.content
  }
}
