import envelope {
  LossNotAllowed, MemberWouldRefuse, NoSuitableVersion, Reader, Section, Target, UndeclaredSection,
  inspect, lossless, lossy, wrap,
}
import ./helpers {
  broken_step, color, editor, ignorable, mark_step, middle, newest, oldest, reading, rewriting,
}

const newest_list = wrap("list", 3, "tea")
const tags = Section { name: "tags", need: :for_writing }

test "a draft is saved for an older release" {
  var draft = newest.draft(wrap("list", 2, "tea", [color]), mark_step)
  draft.content.payload.extend(" jam")
  target = Target.audience([rewriting(middle)])
  expect draft.route_for(target).steps == [lossless(3, 2)]
  expect draft.wrap_for(target, mark_step) == wrap("list", 2, "tea 2>3 jam 3>2", [color])
}

test "an upgrade stops at the first version that suits, with or without consent" {
  target = Target.audience([rewriting(middle)])
  expect newest.route_for(inspect(newest_list), target).steps == [lossless(3, 2)]
  expect newest.upgrade_for(newest_list, target, mark_step, allow_loss: each(false, true))
    == wrap("list", 2, "tea 3>2")
}

test "a version that suits every member may take loss" {
  target = Target.audience([rewriting(middle), reading(oldest)])
  expect newest.route_for(inspect(newest_list), target).steps == [lossless(3, 2), lossy(2, 1)]
  expect newest.upgrade_for(newest_list, target, broken_step) fails LossNotAllowed { step }
    and step == lossy(2, 1)
  expect newest.upgrade_for(newest_list, target, mark_step, allow_loss: true)
    == wrap("list", 1, "tea 3>2 2>1")
}

test "nothing is converted for no members, and the saver is only one if it's listed" {
  saved = wrap("list", u32(each(1, 3, 7)), "tea")
  expect newest.route_for(inspect(saved), :audience([])).steps == []
  expect newest.upgrade_for(saved, :audience([]), broken_step) == saved

  one_way = Reader { kind: "list", versions: [3], conversions: [lossless(3, 2)] }
  expect one_way.upgrade_for(newest_list, :audience([reading(middle)]), mark_step)
    == wrap("list", 2, "tea 3>2")
  expect one_way.route_for(
    inspect(newest_list),
    :audience([reading(middle), reading(one_way)]),
  ) fails NoSuitableVersion { member: 1 }
}

test "a saver that isn't a member may be unable to read its own save" {
  one_way = Reader { ..editor, conversions: [lossless(2, 1)] }
  target = Target.audience([reading(Reader { kind: "note", versions: [1] })])
  saved = one_way.draft(wrap("note", 2, "tea")).wrap_for(target, mark_step)
  expect saved == wrap("note", 1, "tea 2>1")
  expect one_way.read(saved, mark_step) fails envelope.Refusal(why)
    and "{why}" == "no conversions lead from version 1 to one that can be used"
}

test "a member's lossy conversion doesn't make a version suit it" {
  reader = Reader { ..middle, conversions: [lossless(1, 2), lossy(3, 2)] }
  target = Target.audience([each(reading(reader), rewriting(reader))])
  expect newest.upgrade_for(newest_list, target, mark_step) == wrap("list", 2, "tea 3>2")
}

test "a read-only version suits a member for reading only" {
  reader = Reader { ..middle, read_only_versions: [3] }
  expect newest.upgrade_for(newest_list, :audience([reading(reader)]), broken_step) == newest_list
  expect newest.upgrade_for(newest_list, :audience([rewriting(reader)]), mark_step)
    == wrap("list", 2, "tea 3>2")
}

test "the saver's routes to suitable versions are ranked by loss, length and then version" {
  conversions = [lossy(3, 9), lossless(3, 4), lossless(4, 8), lossless(3, 5), lossless(3, 6)]
  saver = Reader { kind: "list", versions: [3], conversions }
  (versions, steps) = each(([9, 8, 8], "3>4 4>8"), ([8, 5, 9], "3>5"), ([5, 6, 8], "3>6"))
  member = reading(Reader { kind: "list", versions: versions.map(version => u32(version)) })
  upgraded = saver.upgrade_for(newest_list, :audience([member]), mark_step, allow_loss: true)
  expect member.reader.read(upgraded).content.payload == "tea {steps}".bytes
}

test "the member that rules out the last reachable version is named" {
  only_two = Reader { kind: "list", versions: [2] }
  target = Target.audience([reading(oldest), rewriting(only_two), rewriting(middle)])
  expect newest.route_for(inspect(newest_list), target) fails NoSuitableVersion { member: 1 }
  expect newest.draft(newest_list).route_for(target) fails NoSuitableVersion { member: 1 }
  expect newest.upgrade_for(
    newest_list,
    target,
    broken_step,
    each(false, true),
  ) fails NoSuitableVersion(why)
    and "{why}" == "no reachable version suits member 1 and those before it"
}

test "a member rules out every version if it has another kind, or none that can be reached" {
  first = each(Reader { ..oldest, kind: "note" }, Reader { ..oldest, versions: [7] })
  target = Target.audience([reading(first), rewriting(middle)])
  expect newest.upgrade_for(newest_list, target, broken_step) fails NoSuitableVersion { member: 0 }
}

test "the first member that would refuse the finished envelope stops the save" {
  saved = wrap("list", 3, "tea", [tags])
  expect newest.upgrade_for(saved, :audience([reading(middle)]), mark_step)
    == wrap("list", 2, "tea 3>2", [tags])

  target = Target.audience([reading(middle), rewriting(middle), rewriting(middle)])
  expect newest.route_for(inspect(saved), target).steps == [lossless(3, 2)]
  var calls = 0
  expect newest.upgrade_for(saved, target, (_, edit _) => calls += 1) fails MemberWouldRefuse(why)
    and "{why}" == "member 1 would refuse it: the envelope needs the unknown section tags"
  expect calls == 1
  expect newest.upgrade_for(saved, target, (_, edit content) => content.sections.clear())
    == wrap("list", 2, "tea")
}

test "no other version is tried, even one whose step would remove the section" {
  saved = wrap("list", 3, "tea", [tags])
  target = Target.audience([rewriting(Reader { kind: "list", versions: [2, 3] })])
  expect newest.upgrade_for(saved, target, (_, edit content) => {
    content.sections.clear()
  }) fails MemberWouldRefuse { member: 0, refusal: :unknown_section("tags") }
}

test "members judge what an edit or a step adds, after the saver has" {
  target = Target.audience([rewriting(Reader { ..middle, read_only_sections: ["tags"] })])
  var draft = newest.draft(newest_list)
  expect draft.wrap_for(target, (_, edit content) => {
    content.sections.push(tags)
  }) fails MemberWouldRefuse { member: 0, refusal: :unknown_section("tags") }

  draft.content.sections.push(tags)
  expect draft.wrap_for(target, mark_step) fails MemberWouldRefuse { member: 0, .. }
  expect draft.wrap_for(target, (_, edit content) => {
    content.sections.push(ignorable("stray"))
  }) fails UndeclaredSection { name: "stray" }
}
