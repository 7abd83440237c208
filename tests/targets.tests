import envelope {
  Invalid, LossNotAllowed, Reader, Refusal, Section, UndeclaredSection, inspect, lossless, lossy,
  wrap,
}
import ./helpers {
  Broken, broken_step, color, ignorable, mark_step, newest, sample_targets, zip_step,
}

test "a reader that writes two versions can move a file between them" {
  both = Reader { kind: "list", versions: [1, 2], conversions: [lossless(1, 2)] }
  saved = wrap("list", 1, "tea")
  expect both.upgrade_for(saved, :version(2), mark_step) == wrap("list", 2, "tea 1>2")
  expect both.upgrade_for(saved, :version(1), broken_step) == saved
  expect both.upgrade(saved, broken_step) == saved
}

test "an upgrade goes straight to its target, and not by way of a listed version" {
  conversions = [lossless(1, 2), lossless(2, 3), lossy(3, 2)]
  saver = Reader { kind: "list", versions: [3], conversions }
  expect saver.upgrade_for(wrap("list", 1, "tea"), :version(2), mark_step)
    == wrap("list", 2, "tea 1>2")
}

test "an upgrade needs no route to a listed version" {
  saver = Reader { kind: "list", versions: [9], conversions: [lossless(1, 2)] }
  saved = wrap("list", 1, "tea")
  expect saver.upgrade_for(saved, :version(2), mark_step) == wrap("list", 2, "tea 1>2")
  expect saver.upgrade_for(saved, :version(1), broken_step) == saved
  expect saver.draft(saved, mark_step) fails Refusal.no_route(1)
}

test "an upgrade for a version needs consent to a lossy route, and asking doesn't" {
  saved = wrap("list", 3, "tea", [color])
  expect newest.route_for(inspect(saved), :version(1)).steps == [lossless(3, 2), lossy(2, 1)]
  expect newest.upgrade_for(saved, :version(1), broken_step) fails LossNotAllowed { step }
    and step == lossy(2, 1)
  expect newest.upgrade_for(saved, :version(1), mark_step, allow_loss: true)
    == wrap("list", 1, "tea 3>2 2>1", [color])
}

test "a version that can't be reached is refused, with the saved one" {
  saved = wrap("list", 2, "tea")
  expect newest.route_for(inspect(saved), :version(7)) fails Refusal.no_route(2)
  expect newest.upgrade_for(saved, :version(7), broken_step) fails Refusal.no_route(2)
}

test "no target gets round an unknown section, another kind or bad bytes" {
  target = each(sample_targets())
  lock = Section { name: "lock", need: :for_writing }
  locked = wrap("list", 3, "tea", [lock])
  expect newest.upgrade_for(locked, target, broken_step) fails Refusal.unknown_section("lock")
  expect newest.route_for(inspect(locked), target) fails Refusal.unknown_section("lock")

  note = wrap("note", 3, "tea", [lock])
  expect newest.upgrade_for(note, target, broken_step) fails Refusal.wrong_kind("note")
  expect newest.upgrade_for(note[..30], target, broken_step) fails Invalid.damaged
}

test "an upgrade for a version ends with whatever its steps cause" {
  saved = wrap("list", 3, "tea")
  expect newest.upgrade_for(saved, :version(2), broken_step) fails Broken(_)
  expect newest.upgrade_for(saved, :version(2), zip_step) fails UndeclaredSection { name: "zipped" }
  expect newest.upgrade_for(saved, :version(2), (_, edit content) => {
    content.sections.push(ignorable("stray"))
  }) fails UndeclaredSection { name: "stray" }
}
