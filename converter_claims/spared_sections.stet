// No converter, edit, target or limit costs another program one of its sections.

part of proved

// Whether no read-only section was added, changed or removed, and none guarded the payload.
spec fn spares_read_only(before: [Section], after: [Section], reader: Reader) -> Bool {
  reader.read_only_of(after) == reader.read_only_of(before)
    and every section in reader.read_only_of(before) { section.need == :ignorable }
}

// Whatever the steps do, and whatever the draft is then changed to, those sections are spared.
pub fn save_edited(reader: Reader, saved: [u8], allow_loss: Bool, edited: Content) -> List<u8> {
  claim if succeeds {
    format.decode(saved) returns before
      and format.decode(result) returns after
      and spares_read_only(before.header.sections, after.header.sections, reader)
  }

  var opened =
    reader.draft(saved, (step, edit content) => Converter.convert(step, edit content), allow_loss)
  opened.content = edited
  written = opened.wrap()
  proof readers.read_only_sections_are_unknown(format.decode(saved).header.sections, reader)
  written
}

pub fn save_upgraded(reader: Reader, saved: [u8], allow_loss: Bool) -> List<u8> {
  claim if succeeds {
    format.decode(saved) returns before
      and format.decode(result) returns after
      and spares_read_only(before.header.sections, after.header.sections, reader)
  }

  written =
    reader.upgrade(saved, (step, edit content) => Converter.convert(step, edit content), allow_loss)
  proof readers.read_only_sections_are_unknown(format.decode(saved).header.sections, reader)
  written
}

// No target, edit or step gets at the sections that the reader can't write.
pub fn save_edited_for(
  reader: Reader,
  saved: [u8],
  edited: Content,
  target: Target,
  allow_loss: Bool,
) -> List<u8> {
  claim if succeeds {
    format.decode(saved) returns before
      and format.decode(result) returns after
      and spares_read_only(before.header.sections, after.header.sections, reader)
  }

  var opened =
    reader.draft(saved, (step, edit content) => Converter.convert(step, edit content), true)
  opened.content = edited
  written = opened.wrap_for(
    target,
    (step, edit content) => Converter.convert(step, edit content),
    allow_loss,
  )
  proof readers.read_only_sections_are_unknown(format.decode(saved).header.sections, reader)
  written
}

pub fn save_upgraded_for(
  reader: Reader,
  saved: [u8],
  target: Target,
  allow_loss: Bool,
) -> List<u8> {
  claim if succeeds {
    format.decode(saved) returns before
      and format.decode(result) returns after
      and spares_read_only(before.header.sections, after.header.sections, reader)
  }

  written = reader.upgrade_for(
    saved,
    target,
    (step, edit content) => Converter.convert(step, edit content),
    allow_loss,
  )
  proof readers.read_only_sections_are_unknown(format.decode(saved).header.sections, reader)
  written
}

// Whether the sections that the reader doesn't know, or can only read, are all as they were.
spec fn spares_others(before: [Section], after: [Section], reader: Reader) -> Bool {
  readers.unknown_of(after, reader.sections) == readers.unknown_of(before, reader.sections)
    and spares_read_only(before, after, reader)
}

spec fn necessary_of(sections: [Section]) -> [Section] {
  sections.filter(section => section.need != :ignorable)
}

// However small the limit, it costs no other program a section, and the caller nothing necessary.
pub fn save_edited_within(reader: Reader, saved: [u8], edited: Content, limit: Int) -> Fitted {
  claim if succeeds {
    format.decode(saved) returns before
      and format.decode(result.bytes) returns after
      and spares_others(before.header.sections, after.header.sections, reader)
      and after.payload == edited.payload
      and necessary_of(after.header.sections) == necessary_of(edited.sections)
  }

  var opened =
    reader.draft(saved, (step, edit content) => Converter.convert(step, edit content), true)
  opened.content = edited
  fitted = opened.wrap_within(limit)
  spec whole = format.decode(opened.wrap()).header.sections
  spec kept = format.decode(fitted.bytes).header.sections
  proof necessary_sections_are_known(whole, reader)
  proof others_and_necessary_are_fixed(whole, reader)
  proof others_and_necessary_are_fixed(kept, reader)
  proof readers.read_only_sections_are_unknown(format.decode(saved).header.sections, reader)
  proof readers.read_only_sections_are_unknown(kept, reader)
  fitted
}

proof fn others_and_necessary_are_fixed(sections: [Section], reader: Reader) {
  spec fixed = readers.fixed_of(sections, reader.sections)

  claim readers.unknown_of(sections, reader.sections) == readers.unknown_of(fixed, reader.sections)
  claim necessary_of(sections) == necessary_of(fixed)
}

proof fn necessary_sections_are_known(sections: [Section], reader: Reader) {
  require every section in readers.unknown_of(sections, reader.sections) {
    section.need == :ignorable
  }

  claim necessary_of(sections) == necessary_of(known_of(sections, reader.sections))
}
