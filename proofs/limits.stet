// What leaving out sections does to an envelope's size, and to the sections that have to stay.

part of readers

proof fn all_stay(sections: [Section], stays: [Bool]) {
  require sections.size <= stays.size and every is_staying in stays { is_staying }

  claim staying(sections, stays) == sections

  if sections.size > 0 { all_stay(sections[..sections.size - 1], stays) }
}

proof fn untrimmed_is_trimmed(whole: [u8], writable: [Text]) {
  claim if format.decode(whole) returns found { is_trimmed(found, found, writable) }

  if format.decode(whole) returns found {
    all_stay(found.header.sections, List.filled(found.header.sections.size, true))
  }
}

proof fn one_goes(sections: [Section], stays: [Bool], at: Size) {
  require at < stays.size and stays[at]

  claim format.total_size(staying(sections, stays.with_item_at(at, false)))
    == format.total_size(staying(sections, stays))
      - if at < sections.size { format.total_size([sections[at]]) } else { 0 }

  if sections.size > 0 { one_goes(sections[..sections.size - 1], stays, at) }
}

proof fn fixed_sections_stay(sections: [Section], stays: [Bool], writable: [Text]) {
  require sections.size <= stays.size
  require every at, section in sections { stays[at] or not is_fixed(section, writable) }

  claim fixed_of(staying(sections, stays), writable) == fixed_of(sections, writable)
  claim format.total_size(fixed_of(sections, writable))
    <= format.total_size(staying(sections, stays))
  claim if every at, section in sections { stays[at] == is_fixed(section, writable) } {
    staying(sections, stays) == fixed_of(sections, writable)
  }

  if sections.size > 0 {
    fixed_sections_stay(sections[..sections.size - 1], stays, writable)
  }
}

proof fn trimming_serves_target(
  target: Target,
  after: format.Decoded,
  before: format.Decoded,
  writable: [Text],
) {
  require target.is_served_by(before.header) and is_trimmed(after, before, writable)

  claim if target is :audience(members) {
    every member in members {
      is_lossless_use(member.reader.verdict(after.header, member.purpose))
    }
  }

  prove every section in after.header.sections {
    section.need == :ignorable or before.header.sections.has(section)
  }

  prove target.is_served_by(after.header)
}
