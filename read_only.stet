// The steps of a rewrite see the sections that their reader can only read, but mustn't change them.

part of readers

// This is written apart from `declared_sections`, so that a slip in that can't change it too.
spec fn Reader.is_read_only(self, name: Text) -> Bool {
  @read_only_sections.has(name) and not @sections.has(name)
}

pub spec fn Reader.read_only_of(self, sections: [Section]) -> [Section] {
  sections.filter(section => @is_read_only(section.name))
}

pub spec fn Reader.without_read_only(self, sections: [Section]) -> [Section] {
  sections.filter(section => not @is_read_only(section.name))
}

// Whether the two have different read-only sections, and one of those has this name.
pub spec fn Reader.is_disturbed(self, name: Str, before: [Section], after: [Section]) -> Bool {
  @read_only_of(before) != @read_only_of(after)
    and (any section in @read_only_of(before) { section.name == name }
      or any section in @read_only_of(after) { section.name == name })
}
