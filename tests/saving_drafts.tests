import envelope {
  Content, Draft, LossNotAllowed, NoConverter, Reader, Refusal, Section, UndeclaredSection,
  lossless, lossy, wrap,
}
import ./helpers {
  Broken, broken_step, color, ignorable, mark_step, newest, sample_targets, zip_step,
}

fn edited_list(allow_loss: Bool = false) -> Draft {
  var draft = newest.draft(wrap("list", 2, "tea", [color]), mark_step, allow_loss)
  draft.content.payload.extend(" jam")
  draft
}

test "a draft is saved for an older version, and stays as it was" {
  draft = edited_list()
  expect draft.route_for(:version(2)).steps == [lossless(3, 2)]
  expect draft.wrap_for(:version(2), mark_step) == wrap("list", 2, "tea 2>3 jam 3>2", [color])
  expect draft.version == 3 and draft.content == Content { payload: "tea 2>3 jam" }
  expect draft.wrap() == wrap("list", 3, "tea 2>3 jam", [color])
}

test "a draft needs no converter for its own version, and isn't passed off as another" {
  expect edited_list().wrap_for(:version(3)) == edited_list().wrap()
  expect edited_list().wrap_for(:version(2)) fails NoConverter { step } and step == lossless(3, 2)
}

test "a lossy save needs its own consent, however the draft was opened" {
  draft = edited_list(allow_loss: each(false, true))
  expect draft.route_for(:version(1)).steps == [lossless(3, 2), lossy(2, 1)]
  expect draft.wrap_for(:version(1), broken_step) fails LossNotAllowed(loss)
    and "{loss}"
      == "converting version 2 to version 1 may lose data, and the call doesn't allow that"
  expect draft.wrap_for(:version(1)) fails LossNotAllowed(_)
  expect draft.wrap_for(:version(1), mark_step, allow_loss: true)
    == wrap("list", 1, "tea 2>3 jam 3>2 2>1", [color])
}

test "a draft that was opened with loss can be saved without any more" {
  reader = Reader { ..newest, conversions: newest.conversions + [lossy(4, 3)] }
  draft = reader.draft(wrap("list", 4, "tea"), mark_step, allow_loss: true)
  expect draft.wrap_for(:version(2), mark_step) == wrap("list", 2, "tea 4>3 3>2")
}

test "a version that can't be reached is refused, with the draft's own" {
  expect edited_list().route_for(:version(7)) fails Refusal.no_route(3)
  expect edited_list().wrap_for(:version(7), broken_step) fails Refusal(why)
    and "{why}" == "no conversions lead from version 3 to one that can be used"
}

test "an undeclared section in a draft comes before its route, its loss and its steps" {
  var draft = edited_list()
  draft.content.sections.push(ignorable("stray"))
  target = each(sample_targets())
  expect draft.wrap_for(target, broken_step) fails UndeclaredSection { name: "stray" }
  expect draft.route_for(:version(2)).steps == [lossless(3, 2)]
}

test "a step that fails ends the save, which can be tried again" {
  draft = edited_list()
  expect draft.wrap_for(:version(1), allow_loss: true, convert: (step, edit content) => {
    content.payload.clear()
    if step.to == 1 { broken_step(step, edit content) }
  }) fails Broken { at } and at == lossy(2, 1)

  expect draft.content == Content { payload: "tea 2>3 jam" }
  expect draft.wrap_for(:version(2), mark_step) == wrap("list", 2, "tea 2>3 jam 3>2", [color])
}

test "the steps of a save get the edited sections, and can't add an undeclared one" {
  var draft = edited_list()
  draft.content.sections.push(Section { name: "tags", need: :for_reading, bytes: " #hot" })
  expect draft.wrap_for(:version(2), (_, edit content) => {
    content.payload = concat([content.payload, content.section("tags") else ""])
    content.sections.clear()
  }) == wrap("list", 2, "tea 2>3 jam #hot", [color])

  expect draft.wrap_for(:version(2), zip_step) fails UndeclaredSection { name: "zipped" }
  expect draft.wrap_for(:version(2), (_, edit content) => {
    content.sections.push(ignorable("color", "red"))
  }) fails UndeclaredSection { name: "color" }
}
