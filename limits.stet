// Makes a saved draft fit a size limit, by leaving out ignorable sections that its reader can
// write.

part of readers

// The bytes to save, and the names of the sections that were left out, in the order that they went.
pub data Fitted { bytes: List<u8>, left_out: List<Text> }

// The envelope is over the limit even without all that may be left out, when it has `needed` bytes.
pub data TooLarge { needed: Int, limit: Int }

TooLarge is Shown {
  fn text(self) -> Text {
    "the envelope needs {@needed} bytes, and the limit is {@limit}"
  }
}

// The sections that no limit may leave out: the necessary ones, and those that aren't `writable`.
pub spec fn fixed_of(sections: [Section], writable: [Text]) -> [Section] {
  sections.filter(section => is_fixed(section, writable))
}

spec fn is_fixed(section: Section, writable: [Text]) -> Bool {
  section.need != :ignorable or not writable.has(section.name)
}

// The sections that are marked as staying, in their order.
spec fn staying(sections: [Section], stays: [Bool]) -> [Section] {
  last = sections.last() else return []
  at = sections.size - 1
  staying(sections[..at], stays) + if stays.get(at) == true { [last] } else { [] }
}

// Whether the envelopes are the same, except that `after` may lack sections which aren't fixed.
pub spec fn is_trimmed(after: format.Decoded, before: format.Decoded, writable: [Text]) -> Bool {
  after.payload == before.payload
    and after.header.kind == before.header.kind
    and after.header.version == before.header.version
    and fixed_of(after.header.sections, writable) == fixed_of(before.header.sections, writable)
    and any stays: List<Bool> {
      after.header.sections == staying(before.header.sections, stays)
    }
}

// The size that the envelope would have with just its fixed sections.
pub spec fn least_size(found: format.Decoded, writable: [Text]) -> Int {
  format.envelope_bytes(Header { ..found.header, sections: [] }, found.payload).size
    + format.total_size(fixed_of(found.header.sections, writable))
}

// Whether this is within the limit, and is the `whole` save, trimmed only if that's over it.
pub spec fn is_fitted(fitted: Fitted, whole: [u8], writable: [Text], limit: Int) -> Bool {
  fitted.bytes.size <= limit
    and (whole.size > limit or (fitted.bytes == whole and fitted.left_out.is_empty()))
    and format.decode(whole) returns before
    and format.decode(fitted.bytes) returns after
    and is_trimmed(after, before, writable)
}

// Whether the `whole` save is over the limit, and would be with just its fixed sections too.
pub spec fn is_too_large(why: TooLarge, whole: [u8], writable: [Text], limit: Int) -> Bool {
  format.decode(whole) returns found
    and why.limit == limit
    and why.needed == least_size(found, writable)
    and limit < why.needed <= whole.size
}

// Saves as `wrap` does, in at most `limit` bytes. Until it fits, the largest ignorable section that
// the reader can write is left out, or the later of two as large. The draft keeps them all.
pub fn Draft.wrap_within(self, limit: Int) -> Fitted fails UndeclaredSection | TooLarge {
  claim never panics
  claim terminates
  claim if @wrap() returns whole {
    (succeeds and is_fitted(result, whole, @reader.sections, limit))
      or (fails TooLarge(why) and is_too_large(why, whole, @reader.sections, limit))
  }

  claim if @wrap() fails problem { fails UndeclaredSection(stray) and stray == problem }

  fit(@wrap(), @reader.sections, limit)
}

// Saves as `wrap_for` does, and then makes what the steps left fit as `wrap_within` does.
pub fn Draft.wrap_for_within<E>(
  self,
  target: Target,
  limit: Int,
  convert: fn(Conversion, edit Content) fails E = no_converter,
  allow_loss: Bool = false,
) -> Fitted
    fails UndeclaredSection | Refusal | NoSuitableVersion | LossNotAllowed | MemberWouldRefuse | TooLarge | E {
  claim if succeeds { result.bytes.size <= limit }
  claim if succeeds and target is :version(named) {
    format.decode(result.bytes).header.version == named
  }

  // The members judged the whole envelope, and can use it as well without some of its sections.
  claim if succeeds and target is :audience(members) {
    format.decode(result.bytes) returns after and every member in members {
      is_lossless_use(member.reader.verdict(after.header, member.purpose))
    }
  }

  whole = @wrap_for(target, convert, allow_loss)
  spec before = format.decode(whole)
  fitted = fit(whole, @reader.sections, limit)
  proof trimming_serves_target(target, format.decode(fitted.bytes), before, @reader.sections)
  fitted
}

// Fits an envelope that was just wrapped. Taking sections out of the content instead would move the
// rest into their places, and so past the unknown ones.
//
// A caller's release under `must not panic` has to rule out the panic here, and test/releasing.sh
// checks that it can. It does so from what `wrap` or `wrap_for` claims, as long as this is inline
// and has no claims of its own. It also uses no proof that has to assume that a call returns, which
// is why `wrap_within` only names `wrap` in the conditions of its claims.
inline fn fit(take whole: List<u8>, writable: [Text], limit: Int) -> Fitted fails TooLarge {
  proof untrimmed_is_trimmed(whole, writable)
  if whole.size <= limit { return Fitted { bytes: whole, left_out: [] } }

  found = format.decode(whole) catch _ { panic("what was just wrapped is sound") }
  proof format.sections_add_to_size(found.header, found.payload)
  choice = choose(found.header.sections, writable, whole.size, limit)
  Fitted { bytes: encode_staying(found, choice.stays), left_out: choice.left_out }
}

// Whether each section stays, and the names of those that don't, in the order that they went.
data Choice { stays: List<Bool>, left_out: List<Text> }

// Leaves out sections until an envelope of `whole_size` bytes is within the limit.
fn choose(sections: [Section], writable: [Text], whole_size: Size, limit: Int) -> Choice
    fails TooLarge {
  spec bare_size = whole_size - format.total_size(sections)
  proved require bare_size >= 0
  claim never panics
  claim if succeeds {
    result.stays.size == sections.size
      and fixed_of(staying(sections, result.stays), writable) == fixed_of(sections, writable)
      and bare_size + format.total_size(staying(sections, result.stays)) <= limit
  }

  claim if fails TooLarge(why) {
    why.limit == limit
      and why.needed == bare_size + format.total_size(fixed_of(sections, writable))
      and limit < why.needed <= whole_size
  }

  var size: Int = whole_size, stays = List.filled(sections.size, true), left_out = List<Text>()
  proof all_stay(sections, stays)
  proof fixed_sections_stay(sections, stays, writable)
  order = leaving_order(sections, writable)
  for turn, at in order {
    invariant every i in 0..stays.size { stays[i] == not order[..turn].has(i) }
    invariant size == bare_size + format.total_size(staying(sections, stays))

    if size <= limit { break }
    proof one_goes(sections, stays, at)
    size -= format.section_size(sections[at])
    stays[at] = false
    left_out.push(sections[at].name)
  }

  proof fixed_sections_stay(sections, stays, writable)
  if size > limit { fail TooLarge { needed: size, limit } }
  Choice { stays, left_out }
}

// Returns the positions of the sections that may be left out, starting with the first to go.
fn leaving_order(sections: [Section], writable: [Text]) -> List<Size> {
  claim every at in result { at < sections.size }
  claim every at, section in sections { result.has(at) == not is_fixed(section, writable) }
  claim result.all_distinct(at => at)

  names = Set.of(writable)
  var order = List<Size>()
  for at, section in reverse sections {
    invariant order.all_distinct(each => each)
      and every each in order { at <= each < sections.size }

    // An ignorable section that the reader can't write is another program's, and has to be carried.
    if section.need == :ignorable and names.has(section.name) { order.push(at) }
  }

  // The sort is stable, so of two as large, the later is still first.
  order.sort_by_int(at => -format.section_size(sections[at]))
  order
}

// Returns the envelope's bytes with just the sections that stay.
fn encode_staying(take found: format.Decoded, stays: [Bool]) -> List<u8> {
  proved require stays.size == found.header.sections.size
  claim never panics

  spec payload = found.payload
  header = Header { ..found.header, sections: selected(found.header.sections, stays) }
  proof format.sections_add_to_size(header, payload)
  format.encode(header, found.payload)
}

fn selected(sections: [Section], stays: [Bool]) -> List<Section> {
  proved require stays.size == sections.size
  claim result == staying(sections, stays)

  var kept = List<Section>()
  for at, section in sections {
    if stays[at] { kept.push(section) }
  }

  kept
}
