import envelope {
  Content, Draft, Fitted, LossNotAllowed, MemberWouldRefuse, Need, NoConverter, NoSuitableVersion,
  Reader, Refusal, Section, TooLarge, UndeclaredSection, lossless, lossy, wrap,
}
import ./helpers {
  Broken, broken_step, editor, ignorable, mark_step, middle, oldest, reading, rewriting,
}

const saver = Reader {
  kind: "list",
  versions: [3],
  sections: ["undo", "thumb", "tags"],
  read_only_sections: ["preview"],
  conversions: [lossless(3, 2)],
}

fn sized(name: Str, size: Size, need: Need = :ignorable) -> Section {
  Section { name, need, bytes: List.filled(size, u8('x')) }
}

const undo = sized("undo", 40)
const thumb = sized("thumb", 100)
const tags = sized("tags", 200, :for_writing)

fn list_with(sections: [Section]) -> List<u8> { wrap("list", 3, "tea", sections) }

fn draft_of(sections: [Section]) -> Draft { saver.draft(list_with(sections)) }

test "a save that fits, even exactly, is the same as with no limit" {
  draft = draft_of([undo, thumb, tags])
  expect draft.wrap().size == 448
  expect draft.wrap_within(each(448, 1_000_000, Int.max_value()))
    == Fitted { bytes: draft.wrap(), left_out: [] }
}

test "the largest ignorable section goes first, and no more go than it takes" {
  draft = draft_of([undo, thumb, tags])
  one = draft.wrap_within(each(447, 326))
  expect one == Fitted { bytes: list_with([undo, tags]), left_out: ["thumb"] }
    and one.bytes.size == 326

  two = draft.wrap_within(each(325, 265))
  expect two == Fitted { bytes: list_with([tags]), left_out: ["thumb", "undo"] }
    and two.bytes.size == 265
}

test "a save that can't fit says how small it could be, and leaves the draft as it was" {
  draft = draft_of([undo, thumb, tags])
  expect draft.wrap_within(264) fails TooLarge(why)
    and "{why}" == "the envelope needs 265 bytes, and the limit is 264"

  limit = each(0, -1, Int.min_value())
  expect draft.wrap_within(limit) fails TooLarge(why) and why == TooLarge { needed: 265, limit }
  expect draft.content == Content { payload: "tea", sections: [undo, thumb, tags] }
  expect draft.wrap().size == 448
}

test "a name counts toward a section's size, and of two as large the later goes" {
  tied = draft_of([sized("undo", 101), thumb, tags])
  expect tied.wrap().size == 509 and tied.wrap_within(508).bytes.size == 387
  expect tied.wrap_within(508).left_out == ["thumb"]

  larger = draft_of([sized("undo", 102), thumb, tags]).wrap_within(509)
  expect larger.bytes.size == 387 and larger.left_out == ["undo"]
  expect draft_of([thumb, sized("undo", 101), tags]).wrap_within(508).left_out == ["undo"]
}

test "a name is measured in bytes, and not in characters" {
  saved = list_with([sized("éé", 0), sized("abc", 0)])
  draft = Reader { ..saver, sections: ["éé", "abc"] }.draft(saved)
  expect draft.wrap_within(saved.size - 1).left_out == ["éé"]
}

test "sections that share a name go one by one, each by its own need" {
  var draft = draft_of([undo, thumb, tags])
  draft.content.sections.push(sized("undo", 10))
  expect draft.wrap().size == 479

  fitted = draft.wrap_within(300)
  expect fitted
    == Fitted { bytes: list_with([tags, sized("undo", 10)]), left_out: ["thumb", "undo"] }
  expect fitted.bytes.size == 296

  needed = sized("undo", 50, each(Need.for_writing, Need.for_reading))
  expect draft_of([undo, needed, undo]).wrap_within(list_with([needed]).size)
    == Fitted { bytes: list_with([needed]), left_out: ["undo", "undo"] }
}

test "an unknown or read-only section is never left out, and keeps its place" {
  other = sized(each("color", "preview"), 500)
  draft = draft_of([thumb, other, undo, tags])
  expect draft.wrap_within(draft.wrap().size - 1)
    == Fitted { bytes: list_with([other, undo, tags]), left_out: ["thumb"] }
  expect draft.wrap_within(448) fails TooLarge { needed, limit: 448 }
    and needed == list_with([other, tags]).size
}

test "a limit moves no section, but removing one from the draft moves the later ones up" {
  (unknown, own) = (ignorable("color"), ignorable("undo"))
  saved = wrap("note", 2, "tea", [sized("thumb", 10), unknown, own])
  expect saved.size == 119

  var draft = editor.draft(saved)
  fitted = draft.wrap_within(118)
  expect fitted.bytes == wrap("note", 2, "tea", [unknown, own]) and fitted.bytes.size == 87

  _ = draft.content.sections.remove(0)
  expect draft.wrap() == wrap("note", 2, "tea", [own, unknown]) and draft.wrap().size == 87
}

test "once the first section of a name is left out, a lookup finds the second" {
  (first, second) = (sized("undo", 50), sized("undo", 2))
  saved = wrap("note", 2, "tea", [first, second])
  expect saved.size == 138 and editor.read(saved).content.section("undo") == first.bytes

  fitted = editor.draft(saved).wrap_within(100)
  expect fitted.bytes.size == 67 and fitted.left_out == ["undo"]
  expect editor.read(fitted.bytes).content.section("undo") == second.bytes
}

test "an undeclared section comes before the limit, and isn't left out" {
  var draft = draft_of([tags])
  draft.content.sections.push(ignorable("stray"))
  expect draft.wrap_within(each(0, 265, 1000)) fails UndeclaredSection { name: "stray" }
}

test "a save for a target is measured after its step, which is run once with every section" {
  draft = draft_of([undo, thumb, tags])
  var given = List<List<Section>>()
  fitted = draft.wrap_for_within(:version(2), 448, (step, edit content) => {
    given.push(content.sections)
    mark_step(step, edit content)
  })

  expect fitted == Fitted { bytes: wrap("list", 2, "tea 3>2", [undo, tags]), left_out: ["thumb"] }
  expect fitted.bytes.size == 330 and given == [[undo, thumb, tags]]
  expect draft.version == 3
    and draft.content == Content { payload: "tea", sections: [undo, thumb, tags] }
  expect draft.wrap_for_within(:version(2), 452, mark_step)
    == Fitted { bytes: draft.wrap_for(:version(2), mark_step), left_out: [] }
}

test "a section that a step removes isn't named" {
  expect draft_of([undo, thumb, tags]).wrap_for_within(:version(2), 448, (step, edit content) => {
    content.sections.retain(section => section.name != "thumb")
    mark_step(step, edit content)
  }) == Fitted { bytes: wrap("list", 2, "tea 3>2", [undo, tags]), left_out: [] }
}

test "a section goes by the need that the steps left it with" {
  expect draft_of([undo, thumb, tags]).wrap_for_within(:version(2), 200, (_, edit content) => {
    content.sections[1].need = :for_reading
    content.sections[2].need = :ignorable
  })
    == Fitted {
      bytes: wrap("list", 2, "tea", [sized("thumb", 100, :for_reading)]),
      left_out: ["tags", "undo"],
    }
}

test "every other failure of a save comes before its limit" {
  draft = draft_of([undo, thumb, tags])
  expect draft.wrap_for_within(:version(7), 0, mark_step) fails Refusal(why)
    and "{why}" == "no conversions lead from version 3 to one that can be used"
  expect draft.wrap_for_within(
    :audience([rewriting(middle)]),
    0,
    mark_step,
  ) fails MemberWouldRefuse(why)
    and "{why}" == "member 0 would refuse it: the envelope needs the unknown section tags"
  expect draft.wrap_for_within(:audience([reading(oldest)]), 0) fails NoSuitableVersion(_)
  expect draft.wrap_for_within(:version(2), 0) fails NoConverter(_)
  expect draft.wrap_for_within(:version(2), 0, broken_step) fails Broken(_)
  expect draft.wrap_for_within(:version(2), 0, (_, edit content) => {
    content.sections.push(ignorable("stray"))
  }) fails UndeclaredSection { name: "stray" }

  expect draft.wrap_for_within(:audience([reading(middle)]), 0, mark_step) fails TooLarge {
    needed: 269,
    limit: 0,
  }
}

test "a limit gives no consent to a lossy step" {
  draft = Reader { ..saver, conversions: [lossy(3, 2)] }.draft(list_with([undo, thumb, tags]))
  expect draft.wrap_for_within(:version(2), each(0, 448), broken_step) fails LossNotAllowed(_)
  expect draft.wrap_for_within(:version(2), 448, mark_step, allow_loss: true).left_out == ["thumb"]
}
