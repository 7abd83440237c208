// Makes a saved draft fit a size limit, by leaving out ignorable sections that its reader knows.

part of readers

// The bytes to save, and the names of the sections that were left out, in the order that they went.
pub data Fitted { bytes: List<u8>, left_out: List<Text> }

// The envelope is over the limit even without all that may be left out, when it has `needed` bytes.
pub data TooLarge { needed: Int, limit: Int }

TooLarge is Shown {
  fn text(self) -> Text {
    "the envelope needs {@needed} bytes, and the limit is {@limit}"
  }
}

// Saves as `wrap` does, in at most `limit` bytes. Until it fits, the largest ignorable section that
// the reader can write is left out, or the later of two as large. The draft keeps them all.
pub fn Draft.wrap_within(self, limit: Int) -> Fitted fails UndeclaredSection | TooLarge {
  fit(@wrap(), @known, limit)
}

// Saves as `wrap_for` does, and then makes what the steps left fit as `wrap_within` does.
pub fn Draft.wrap_for_within<E>(
  self,
  target: Target,
  limit: Int,
  convert: fn(Conversion, edit Content) fails E = no_converter,
  allow_loss: Bool = false,
) -> Fitted
    fails UndeclaredSection | Refusal | NoSuitableVersion | LossNotAllowed | MemberWouldRefuse | TooLarge | E {
  fit(@wrap_for(target, convert, allow_loss), @known, limit)
}

// This works on the finished envelope. Taking sections out of the content instead would move the
// rest into their places, and so past the unknown ones.
fn fit(take whole: List<u8>, known: [Text], limit: Int) -> Fitted fails TooLarge {
  if whole.size <= limit { return Fitted { bytes: whole, left_out: [] } }

  found = format.decode(whole) catch _ { panic("what was just wrapped is sound") }
  sections = found.header.sections
  var size: Int = whole.size, stays = List.filled(sections.size, true), left_out = List<Text>()
  for at in leaving_order(sections, known) {
    if size <= limit { break }
    size -= format.section_size(sections[at])
    stays[at] = false
    left_out.push(sections[at].name)
  }

  if size > limit { fail TooLarge { needed: size, limit } }
  header = Header { ..found.header, sections: selected(sections, stays) }
  Fitted { bytes: format.encode(header, found.payload), left_out }
}

// Returns the positions of the sections that may be left out, starting with the first to go.
fn leaving_order(sections: [Section], known: [Text]) -> List<Size> {
  names = Set.of(known)
  var order = List<Size>()
  for at, section in reverse sections {
    // An ignorable section that the reader can't write is another program's, and has to be carried.
    if section.need == :ignorable and names.has(section.name) { order.push(at) }
  }

  // The sort is stable, so of two as large, the later is still first.
  order.sort_by_int(at => -format.section_size(sections[at]))
  order
}

fn selected(sections: [Section], stays: [Bool]) -> List<Section> {
  var kept = List<Section>()
  for at, section in sections {
    if stays[at] { kept.push(section) }
  }

  kept
}
