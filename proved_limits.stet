// The claims about a user's edits in a save within a limit.

part of proved

// Whether the sections that the reader doesn't know, or can only read, are all as they were.
spec fn spares_others(before: [Section], after: [Section], reader: Reader) -> Bool {
  readers.unknown_of(after, reader.sections) == readers.unknown_of(before, reader.sections)
    and spares_read_only(before, after, reader)
}

spec fn necessary_of(sections: [Section]) -> [Section] {
  sections.filter(section => section.need != :ignorable)
}

// However small the limit, it costs no other program a section, and the caller nothing necessary.
pub fn save_edited_within(reader: Reader, saved: [u8], edited: Content, limit: Int) -> Fitted {
  claim if succeeds {
    format.decode(saved) returns before
      and format.decode(result.bytes) returns after
      and spares_others(before.header.sections, after.header.sections, reader)
      and after.payload == edited.payload
      and necessary_of(after.header.sections) == necessary_of(edited.sections)
  }

  var opened =
    reader.draft(saved, (step, edit content) => Converter.convert(step, edit content), true)
  opened.content = edited
  fitted = opened.wrap_within(limit)
  spec whole = format.decode(opened.wrap()).header.sections
  spec kept = format.decode(fitted.bytes).header.sections
  proof necessary_sections_are_known(whole, reader)
  proof others_and_necessary_are_fixed(whole, reader)
  proof others_and_necessary_are_fixed(kept, reader)
  proof readers.read_only_sections_are_unknown(format.decode(saved).header.sections, reader)
  proof readers.read_only_sections_are_unknown(kept, reader)
  fitted
}

proof fn others_and_necessary_are_fixed(sections: [Section], reader: Reader) {
  spec fixed = readers.fixed_of(sections, reader.sections)

  claim readers.unknown_of(sections, reader.sections) == readers.unknown_of(fixed, reader.sections)
  claim necessary_of(sections) == necessary_of(fixed)
}

proof fn necessary_sections_are_known(sections: [Section], reader: Reader) {
  require every section in readers.unknown_of(sections, reader.sections) {
    section.need == :ignorable
  }

  claim necessary_of(sections) == necessary_of(known_of(sections, reader.sections))
}
