import envelope { Content, Need, Reader, Refusal, Section, UndeclaredSection, inspect, wrap }
import ./helpers { ignorable, mark_step }

// It can check a signature and show a thumbnail, but can't make either.
const viewer = Reader {
  kind: "list",
  versions: [2],
  sections: ["title"],
  read_only_sections: ["signature", "thumb"],
  conversions: [envelope.lossless(1, 2)],
}

fn signature(need: Need) -> Section { Section { name: "signature", need, bytes: "s" } }

test "a necessary read-only section is read, and stops any rewriting" {
  signed = signature(each(Need.for_writing, Need.for_reading))
  saved = wrap("list", 2, "tea", [signed])
  expect viewer.verdict(inspect(saved), :reading) == :allowed
  expect viewer.read(saved).content == Content { payload: "tea", sections: [signed] }
  expect viewer.verdict(inspect(saved), :rewriting) == :refused(:unknown_section("signature"))

  allow_loss = each(false, true)
  expect viewer.draft(saved, allow_loss: allow_loss) fails Refusal.unknown_section("signature")
  expect viewer.upgrade(saved, mark_step, allow_loss) fails Refusal.unknown_section("signature")
}

test "a section that's in both lists is fully known" {
  signer = Reader { ..viewer, sections: ["title", "signature"] }
  signed = signature(each(Need.all))
  saved = wrap("list", 2, "tea", [signed])
  expect signer.verdict(inspect(saved), :rewriting) == :allowed
  expect signer.read(saved).content.sections == [signed]

  var draft = signer.draft(saved)
  expect draft.content.sections == [signed]
  draft.content.sections.clear()
  expect draft.wrap() == wrap("list", 2, "tea")
}

test "an ignorable read-only section is read in its place, and is carried past an edit" {
  sections = [ignorable("thumb", "t"), ignorable("title", "a")]
  saved = wrap("list", 2, "tea", sections)
  expect viewer.read(saved).content.sections == sections

  var draft = viewer.draft(saved)
  expect draft.content.sections == [ignorable("title", "a")]
  draft.content.sections[0].bytes = "b"
  expect draft.wrap() == wrap("list", 2, "tea", [ignorable("thumb", "t"), ignorable("title", "b")])

  draft.content.sections.push(ignorable("thumb", "mine"))
  expect draft.wrap() fails UndeclaredSection { name: "thumb" }
}

test "a step can remove a read-only section from what's read, but not from what's saved" {
  saved = wrap("list", 1, "tea", [ignorable("thumb", "t"), ignorable("title", "a")])
  expect viewer.read(saved, (_, edit content) => content.sections.clear()).content.sections == []
  expect viewer.upgrade(saved, (_, edit content) => {
    content.sections.clear()
  }) fails UndeclaredSection { name: "thumb" }

  expect viewer.upgrade(saved, (_, edit content) => content.sections.truncate(1))
    == wrap("list", 2, "tea", [ignorable("thumb", "t")])
}

test "a step may add a necessary read-only section for reading, but not for rewriting" {
  saved = wrap("list", 1, "tea")
  signed = signature(each(Need.for_writing, Need.for_reading))
  opened = viewer.read(saved, (_, edit content) => content.sections.push(signed))
  expect opened.content.sections == [signed]
  expect viewer.draft(saved, (_, edit content) => {
    content.sections.push(signed)
  }) fails UndeclaredSection { name: "signature" }

  expect viewer.upgrade(saved, (_, edit content) => {
    content.sections.push(signed)
  }) fails UndeclaredSection { name: "signature" }
}

test "an ignorable read-only section that a step adds can't be written" {
  saved = wrap("list", 1, "tea")
  expect viewer.draft(saved, (_, edit content) => {
    content.sections.push(ignorable("thumb"))
  }) fails UndeclaredSection { name: "thumb" }
}
