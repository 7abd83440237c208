// Runs a large payload, a great many sections, a very long route and large audiences through a
// built program. Work that grew with the square of any of them wouldn't finish.

import envelope { Conversion, Member, Reader, Section }

data Wrong { job: Text }

fn check<E>(job: Str, is_right: fn() -> Bool fails E) {
  start = Clock.monotonic()
  if not is_right() { fail Wrong { job } }
  Console.print("{job}: {Clock.monotonic() - start}")
}

fn upgrades_large_payload(size: Size) -> Bool {
  reader = Reader { kind: "blob", versions: [2], conversions: [envelope.lossless(1, 2)] }
  saved = envelope.wrap("blob", 1, List.filled(size, u8(7)))
  upgraded = reader.upgrade(saved, (_, edit content) => content.payload[0] = 8)
  payload = reader.read(upgraded).content.payload
  payload.size == size and payload[0] == 8 and payload[1..].all(byte => byte == 7)
}

fn carries_many_sections(count: Size) -> Bool {
  reader = Reader { kind: "blob", versions: [1], sections: ["s5", "s50"] }
  sections =
    List.filled_by(count, i => Section { name: "s{i}", need: :ignorable, bytes: "{i}".bytes })
  saved = envelope.wrap("blob", 1, "", sections)
  reader.draft(saved).wrap() == saved
}

// A tool that edits any envelope declares whatever sections it finds there.
fn knows_many_sections(count: Size) -> Bool {
  sections = List.filled_by(count, i => Section { name: "s{i}", need: :for_reading })
  saved = envelope.wrap("blob", 1, "", sections)
  names = envelope.inspect(saved).sections.map(section => section.name)
  Reader { kind: "blob", versions: [1], sections: names }.draft(saved).wrap() == saved
}

// A viewer shows them all, and carries them forward when it rewrites the payload.
fn reads_many_sections(count: Size) -> Bool {
  sections = List.filled_by(count, i => Section { name: "s{i}", need: :ignorable })
  saved = envelope.wrap("blob", 1, "", sections)
  names = sections.map(section => section.name)
  viewer = Reader { kind: "blob", versions: [1], read_only_sections: names }
  draft = viewer.draft(saved)
  viewer.read(saved).content.sections == sections
    and draft.content.sections.is_empty()
    and draft.wrap() == saved
}

// The steps of a save get them all, and one that's removed is found however late it comes.
fn converts_with_many_read_only_sections(count: Size) -> Bool {
  sections = List.filled_by(count, i => Section { name: "s{i}", need: :ignorable })
  viewer = Reader { ..downgrader(1), read_only_sections: sections.map(section => section.name) }
  draft = viewer.draft(envelope.wrap("blob", 1, "", sections))
  counted = draft.wrap_for(:version(0), (_, edit it) => it.payload.extend("{it.sections.size}"))
  _ = draft.wrap_for(:version(0), (_, edit it) => {
    _ = it.sections.remove(count - 2)
  }) catch envelope.UndeclaredSection(stray) {
    return stray.name == "s{count - 2}" and counted == envelope.wrap("blob", 0, "{count}", sections)
  }

  false
}

// Every list that's searched is long here, and so is every list that's looked up in one: known,
// read-only and unknown sections, those that a step adds, versions, read-only versions and
// conversions.
fn handles_all_at_once(count: u32) -> Bool {
  var reader = Reader { kind: "blob", versions: [] }
  var sections = List<Section>(), added = List<Section>()
  for i in u32(1)..=count {
    sections.push(Section { name: "known {i}", need: :for_reading })
    sections.push(Section { name: "unknown {i}", need: :ignorable })
    sections.push(Section { name: "read-only {i}", need: :ignorable })
    added.push(Section { name: "added {i}", need: :for_reading })
    reader.sections.extend(["known {i}", "added {i}"])
    reader.read_only_sections.push("read-only {i}")
    reader.versions.push(i)
    reader.read_only_versions.push(count + i)
    reader.conversions.extend([envelope.lossless(0, i), envelope.lossless(count + i, i)])
  }

  saved = envelope.wrap("blob", 0, "", sections)
  opened = reader.read(saved, (_, edit content) => content.sections.extend(added))
  upgraded = reader.upgrade(saved, (_, edit content) => content.sections.extend(added))
  opened.content.sections.size == 3 * count
    and upgraded == envelope.wrap("blob", count, "", sections + added)
}

// Every version also has a lossy shortcut to the last one.
fn follows_long_route(last: u32) -> Bool {
  var reader = Reader { kind: "blob", versions: [last] }
  for version in u32(0)..last {
    reader.conversions.push(envelope.lossy(version, last))
    reader.conversions.push(envelope.lossless(version, version + 1))
  }

  opened = reader.read(envelope.wrap("blob", 0, ""), (_, edit content) => content.payload.push(0))
  opened.content.payload.size == last and not opened.route.is_lossy()
}

// Only the last step is lossy, so the whole route has to be searched for it.
fn asks_before_long_route(last: u32) -> Bool {
  var reader = Reader { kind: "blob", versions: [last] }
  for version in u32(0)..last {
    step = Conversion { from: version, to: version + 1, is_lossy: version + 1 == last }
    reader.conversions.push(step)
  }

  saved = envelope.wrap("blob", 0, "")
  _ = reader.draft(saved) catch envelope.LossNotAllowed(loss) {
    upgraded = reader.upgrade(saved, (_, edit content) => content.payload.push(0), allow_loss: true)
    return loss.step.to == last and reader.read(upgraded).content.payload.size == last
  }

  false
}

// It writes `last`, and converts each version to the one before it.
fn downgrader(last: u32) -> Reader {
  conversions = List.filled_by(last, i => envelope.lossless(u32(i + 1), u32(i)))
  Reader { kind: "blob", versions: [last], conversions }
}

// Each member can convert up to its own version, so the oldest one's is the nearest that suits all.
fn saves_for_audience(count: u32, chain: u32) -> Bool {
  var members = List<Member>()
  for i in reverse u32(0)..count {
    conversions = List.filled_by(chain, at => envelope.lossless(i + u32(at), i + u32(at) + 1))
    reader = Reader { kind: "blob", versions: [i + chain], conversions }
    members.push(Member { reader, purpose: :rewriting })
  }

  target = envelope.Target.audience(members)
  saver = downgrader(2 * chain)
  saved = envelope.wrap("blob", 2 * chain, "")
  expected = envelope.wrap("blob", chain, List.filled(chain, u8(0)))
  saver.upgrade_for(saved, target, (_, edit content) => content.payload.push(0)) == expected
    and saver.draft(saved).wrap_for(target, (_, edit content) => content.payload.push(0))
      == expected
}

// The saver's conversions can't be searched again for each member.
fn names_last_of_many_members(count: Size, last: u32) -> Bool {
  var members =
    List.filled(count, Member { reader: Reader { kind: "blob", versions: [0] }, purpose: :reading })
  members[count - 1].reader.versions = [1]
  header = envelope.Header { kind: "blob", version: last, sections: [] }
  _ = downgrader(last).route_for(header, :audience(members)) catch envelope.NoSuitableVersion(why) {
    return why.member == count - 1
  }

  false
}

fn saves_large_draft(size: Size, count: Size) -> Bool {
  sections = List.filled_by(count, i => Section { name: "s{i}", need: :ignorable })
  payload = List.filled(size, u8(7))
  member = Member { reader: Reader { kind: "blob", versions: [0] }, purpose: :rewriting }
  draft = downgrader(1).draft(envelope.wrap("blob", 1, payload, sections))
  draft.wrap_for(:audience(List.filled(100, member)), (_, edit _) => {})
    == envelope.wrap("blob", 0, payload, sections)
}

// The sections have mixed sizes and many ties, and each is followed by one that has to be carried.
fn leaves_out_many_sections(size: Size, count: Size) -> Bool {
  var reader = downgrader(1), sections = List<Section>(), carried = List<Section>()
  for i in 0..count {
    name = "s{i.zero_pad(7)}"
    other = Section { name: "other {i}", need: :ignorable }
    reader.sections.push(name)
    sections.extend([Section { name, need: :ignorable, bytes: List.filled(i % 10, u8(0)) }, other])
    carried.push(other)
  }

  var names = List<Text>()
  for bytes in reverse 0..10 {
    for i in reverse 0..count {
      if i % 10 == bytes { names.push(reader.sections[i]) }
    }
  }

  payload = List.filled(size, u8(7))
  draft = reader.draft(envelope.wrap("blob", 1, payload, sections))
  smallest = envelope.wrap("blob", 1, payload, carried)
  draft.wrap_within(smallest.size) == envelope.Fitted { bytes: smallest, left_out: names }
    and draft.wrap_for_within(:version(0), smallest.size, (_, edit _) => {}).left_out == names
}

fn words_long_kind(size: Size) -> Bool {
  saved = envelope.wrap("\né".repeat(size / 3), 1, "")
  _ = downgrader(1).read(saved) catch envelope.Refusal(why) {
    return "{why}".ends_with(`\u000aé`.repeat(size / 3))
  }

  false
}

fn main() {
  check("a payload of 256 MiB", () => upgrades_large_payload(256 << 20))
  check("a million sections", () => carries_many_sections(1_000_000))
  check("a million known sections", () => knows_many_sections(1_000_000))
  check("a million read-only sections", () => reads_many_sections(1_000_000))
  check("the same through a step, twice", () => converts_with_many_read_only_sections(1_000_000))
  check("a million conversions", () => follows_long_route(500_000))
  check("a lossy route of a million steps", () => asks_before_long_route(1_000_000))
  check("half a million of everything", () => handles_all_at_once(500_000))
  check("a hundred members of ten thousand conversions", () => saves_for_audience(100, 10_000))
  check("a million members", () => names_last_of_many_members(1_000_000, 1_000_000))
  check("a large draft for a hundred members", () => saves_large_draft(256 << 20, 1_000_000))
  check("a million sections left out, twice", () => leaves_out_many_sections(256 << 20, 1_000_000))
  check("the words for a kind of 16 MiB", () => words_long_kind(16 << 20))
}
