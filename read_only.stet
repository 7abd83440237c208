// The steps of a rewrite see the sections that their reader can only read, but mustn't change them.

part of readers

// This is written apart from `declared_sections`, so that a slip in that can't change it too.
spec fn Reader.is_read_only(self, name: Text) -> Bool {
  @read_only_sections.has(name) and not @sections.has(name)
}

pub spec fn Reader.read_only_of(self, sections: [Section]) -> [Section] {
  sections.filter(section => @is_read_only(section.name))
}

pub spec fn Reader.without_read_only(self, sections: [Section]) -> [Section] {
  sections.filter(section => not @is_read_only(section.name))
}

// Whether the two have different read-only sections, and one of those has this name.
pub spec fn Reader.is_disturbed(self, name: Str, before: [Section], after: [Section]) -> Bool {
  @read_only_of(before) != @read_only_of(after)
    and (any section in @read_only_of(before) { section.name == name }
      or any section in @read_only_of(after) { section.name == name })
}

pub proof fn read_only_sections_are_unknown(sections: [Section], reader: Reader) {
  claim reader.read_only_of(sections) == reader.read_only_of(unknown_of(sections, reader.sections))
}

// Takes the read-only sections out of what the last step `left`. It's the `original` ones that are
// carried forward, so a change to them would be lost, and a payload that relied on it would be
// wrong.
fn Reader.withdraw_read_only(self, edit left: List<Section>, original: [Section])
    fails UndeclaredSection {
  claim succeeds == (@read_only_of(old left) == @read_only_of(original))
  claim if succeeds { left == @without_read_only(old left) }
  claim if fails UndeclaredSection(stray) { @is_disturbed(stray.name, original, old left) }

  if @read_only_sections.is_empty() { return }
  names = @read_only_names()
  before = original.filter(section => names.has(section.name))
  after = left.filter(section => names.has(section.name))
  if first_disturbed(before, after) is some(name) { fail UndeclaredSection { name } }
  left.retain(section => not names.has(section.name))
}

fn Reader.read_only_names(self) -> Set<Text> {
  claim every name: Text { result.has(name) == @is_read_only(name) }

  var names = Set.of(@read_only_sections)
  for name in @sections { _ = names.swap_remove(name) }
  names
}

// Returns the name of a section that was added, changed, removed or reordered.
fn first_disturbed(before: [Section], after: [Section]) -> Text? {
  claim (result is none) == (before == after)
  claim if result is some(name) {
    any section in before { section.name == name } or any section in after { section.name == name }
  }

  at = before.common_prefix(after).size
  was = before.get(at) else return after.get(at)?.name
  now = after.get(at) else return was.name

  // If the sections with this name differ, one of them was added, changed or removed.
  if named(before, now.name) != named(after, now.name) { return now.name }

  // They don't, so `now` is only here because `was` has gone, or has moved behind it.
  was.name
}

// Returns the need and the bytes of each section that has this name, without copying the bytes.
fn named(sections: [Section], name: Str) -> List<(Need, [u8])> {
  from sections

  sections.filter_map(section => {
    if section.name == name { (section.need, section.bytes[..]) } else { none }
  })
}
