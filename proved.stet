// Stet proves a function that takes a closure only for the closures that it's given. So the files
// in converter_claims/ make each call with one that may do anything at all to the content, or fail,
// and claim what happens. This file gathers them, and has the terms that they share. None of it is
// run.

part converter_claims/opening, converter_claims/targets, converter_claims/spared_sections

import ./converter_claims/converter { Converter, StepFailed }
import ./envelope
import ./format { Invalid, Section, Version }
import ./readers {
  Content, Draft, Fitted, LossNotAllowed, MemberWouldRefuse, NoConverter, NoSuitableVersion, Opened,
  Purpose, Reader, Refusal, Target, UndeclaredSection, Verdict, known_of,
}
import ./routes { Conversion, Route }

// Whether this is what the last conversion left, or else, if none has run, the envelope's payload
// and all the sections that the reader can read. It's the same whatever the call is for, so no step
// can tell a rewrite from a read.
spec fn is_latest(content: Content, reader: Reader, found: format.Decoded) -> Bool {
  if Converter.convert called {
    last Converter.convert(_, left) returned _
      and left.payload == content.payload
      and left.sections == content.sections
  } else {
    content.payload == found.payload
      and content.sections == known_of(found.header.sections, reader.declared_sections(:reading))
  }
}

// The same for what a rewrite ends with, which lacks the read-only sections. The last conversion
// has to have left those as they were.
spec fn is_rewritten(
  payload: [u8],
  sections: [Section],
  reader: Reader,
  found: format.Decoded,
) -> Bool {
  if Converter.convert called {
    last Converter.convert(_, left) returned _
      and left.payload == payload
      and reader.without_read_only(left.sections) == sections
      and reader.read_only_of(left.sections) == reader.read_only_of(found.header.sections)
  } else {
    payload == found.payload and sections == known_of(found.header.sections, reader.sections)
  }
}

// Whether these bytes are an envelope that holds what a rewrite ends with.
spec fn is_written(bytes: [u8], reader: Reader, found: format.Decoded) -> Bool {
  format.decode(bytes) returns written
    and is_rewritten(
      written.payload,
      known_of(written.header.sections, reader.sections),
      reader,
      found,
    )
}

// Whether the last step left the read-only sections other than they were, and this is one of them.
spec fn was_disturbed(name: Str, reader: Reader, original: [Section]) -> Bool {
  last Converter.convert(_, left) returned _ and reader.is_disturbed(name, original, left.sections)
}

// Whether the route goes on with this step, after as many as have been run.
spec fn is_next(step: Conversion, route: Route) -> Bool {
  route.steps.get(Converter.convert.calls.size) == step
}

// Whether the last step left a section of this name, which is unknown and guards this purpose.
spec fn was_barred_by(name: Str, reader: Reader, purpose: Purpose) -> Bool {
  last Converter.convert(_, left) returned _ and any section in left.sections {
    section.name == name and not reader.may_pass(section, purpose)
  }
}

// Whether the last step left a section of this name, which is in neither of the reader's lists.
spec fn was_left_unlisted(name: Str, reader: Reader) -> Bool {
  not reader.sections.has(name)
    and not reader.read_only_sections.has(name)
    and last Converter.convert(_, left) returned _
    and any section in left.sections { section.name == name }
}

// Whether the last step left a necessary section of this name that the reader can't write, or else
// ended the route, and left an unlisted one or disturbed a read-only one.
spec fn was_left_undeclared(name: Str, reader: Reader, route: Route, original: [Section]) -> Bool {
  was_barred_by(name, reader, :rewriting)
    or (Converter.convert.calls.size == route.steps.size
      and (was_left_unlisted(name, reader) or was_disturbed(name, reader, original)))
}

spec fn is_first_loss(step: Conversion, route: Route) -> Bool {
  route.steps.find_where(each => each.is_lossy) is some(at) and route.steps[at] == step
}
