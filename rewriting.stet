// Wraps a payload again after an upgrade or an edit, with the sections that its reader doesn't
// know.

part of readers

// An envelope that's open for rewriting. Change its `content`, and call one of its `wrap` methods.
pub type Draft {
  pub content: Content,
  pub readonly version: Version,
  pub readonly route: Route,
  reader: Reader,
  // All the sections of the envelope that was opened.
  original: List<Section>,
}
  // No draft exists of an envelope that has an unknown necessary section.
  claim every section in @original {
    @reader.sections.has(section.name) or section.need == :ignorable
  }

// Whether this is the reader that opened it.
pub spec fn Draft.belongs_to(self, reader: Reader) -> Bool { @reader == reader }

pub spec fn Draft.original_sections(self) -> [Section] { @original }

// The only routes to a version that the reader can write, or to the call's target, may lose data,
// and the call didn't allow that. This is the first lossy step of the one that was chosen.
pub data LossNotAllowed { step: Conversion }

LossNotAllowed is Shown {
  fn text(self) -> Text {
    "converting version {@step.from} to version {@step.to} may lose data, "
      + "and the call doesn't allow that"
  }
}

fn check_consent(route: Route, allow_loss: Bool) fails LossNotAllowed {
  if not allow_loss and route.steps.first_where(step => step.is_lossy) is some(step) {
    fail LossNotAllowed { step }
  }
}

// Opens an envelope for rewriting. It calls `convert` as `read` does, until it has a version that
// the reader can write. If that takes a lossy step, it fails before running any, unless
// `allow_loss` is true. The last step has to leave the read-only sections as they were.
pub fn Reader.draft<E>(
  self,
  saved: [u8],
  convert: fn(Conversion, edit Content) fails E = no_converter,
  allow_loss: Bool = false,
) -> Draft fails Invalid | Refusal | LossNotAllowed | UndeclaredSection | E {
  claim if succeeds {
    format.decode(saved) returns found
      and @can_open_by(result.route.steps, found.header, :rewriting)
      and result.route == @route(found.header, :rewriting)
      and @versions.has(result.version)
      and result.version == routes.end_of(result.route.steps, found.header.version)
      and result.original == found.header.sections
      and result.belongs_to(self)
  }

  claim if format.decode(saved) returns found
      and @understands(found.header, :rewriting)
      and @versions.has(found.header.version) {
    succeeds
      and result.version == found.header.version
      and result.content.payload == found.payload
      and result.content.sections == known_of(found.header.sections, @sections)
  }

  found = format.decode(saved)
  route = @route(found.header, :rewriting)
  check_consent(route, allow_loss)
  content = writable_content(self, route, found.payload, found.header.sections, convert)
  version = route.end(found.header.version)

  // The two kinds are equal, and moving the header's saves a copy.
  reader = Reader { ..self, kind: found.header.kind }
  Draft { content, version, route, reader, original: found.header.sections }
}

// Returns what the steps of a rewrite make of a payload and sections, without the read-only ones.
fn writable_content<E>(
  reader: Reader,
  route: Route,
  payload: [u8],
  sections: [Section],
  convert: fn(Conversion, edit Content) fails E,
) -> Content fails UndeclaredSection | E {
  proved require reader.may_pass_all(sections, :rewriting)
  claim if succeeds { reader.may_pass_all(result.sections, :rewriting) }
  claim if route.steps.is_empty() {
    succeeds
      and result.payload == payload
      and result.sections == known_of(sections, reader.sections)
  }

  // With no step to show them to, the read-only sections needn't be copied and compared.
  if route.steps.is_empty() {
    return Content { payload, sections: reader.known_among(sections, :rewriting) }
  }

  var content = run_steps(reader, route, :rewriting, payload, sections, convert)
  reader.withdraw_read_only(edit content.sections, sections)
  content
}

// Returns the bytes to save in place of the original.
pub fn Draft.wrap(self) -> List<u8> fails UndeclaredSection {
  claim never panics
  claim terminates
  claim succeeds == @content.sections.all(section => @reader.sections.has(section.name))
  claim if fails UndeclaredSection(stray) {
    not @reader.sections.has(stray.name)
      and any section in @content.sections { section.name == stray.name }
  }

  claim if succeeds {
    format.decode(result) returns found
      and found.payload == @content.payload
      and found.header.kind == @reader.kind
      and found.header.version == @version
      and known_of(found.header.sections, @reader.sections) == @content.sections
      and unknown_of(found.header.sections, @reader.sections)
        == unknown_of(@original, @reader.sections)
  }

  // If the reader's sections are as they were, every section stays in its place.
  claim if @content.sections == known_of(@original, @reader.sections) {
    succeeds and format.decode(result).header.sections == @original
  }

  format.encode(@reader.new_header(@version, @content.sections, @original), @content.payload)
}

// Returns the envelope in a version that the reader can write. If it's in one already, that's the
// same bytes. As with `draft`, a lossy route needs `allow_loss`.
pub fn Reader.upgrade<E>(
  self,
  saved: [u8],
  convert: fn(Conversion, edit Content) fails E,
  allow_loss: Bool = false,
) -> List<u8> fails Invalid | Refusal | LossNotAllowed | UndeclaredSection | E {
  claim if succeeds {
    format.decode(saved) returns before
      and format.decode(result) returns after
      and @understands(before.header, :rewriting)
      and after.header.kind == @kind
      and @versions.has(after.header.version)
      and after.header.version
        == routes.end_of(@route(before.header, :rewriting).steps, before.header.version)
      and unknown_of(after.header.sections, @sections)
        == unknown_of(before.header.sections, @sections)
  }

  claim if format.decode(saved) returns found
      and @understands(found.header, :rewriting)
      and @versions.has(found.header.version) {
    succeeds and result == saved
  }

  @draft(saved, convert, allow_loss).wrap()
}

// Returns the header to write, with the reader's `own` sections and the `original` unknown ones.
fn Reader.new_header(self, version: Version, own: [Section], original: [Section]) -> Header
    fails UndeclaredSection {
  claim succeeds == own.all(section => @sections.has(section.name))
  claim if fails UndeclaredSection(stray) {
    not @sections.has(stray.name) and any section in own { section.name == stray.name }
  }

  claim if succeeds {
    result.kind == @kind
      and result.version == version
      and known_of(result.sections, @sections) == own
      and unknown_of(result.sections, @sections) == unknown_of(original, @sections)
  }

  claim if own == known_of(original, @sections) { succeeds and result.sections == original }

  check_declared(own, @sections)
  Header { kind: @kind, version, sections: merged(original, own, @sections) }
}

fn check_declared(sections: [Section], writable: [Text]) fails UndeclaredSection {
  names = Set.of(writable)
  for section in sections {
    if not names.has(section.name) { fail UndeclaredSection { name: section.name } }
  }
}

// Puts the reader's `own` sections in the places where its writable ones were, and any more at the
// end. So an envelope whose sections weren't edited keeps them in the same order.
fn merged(original: [Section], own: [Section], writable: [Text]) -> List<Section> {
  proved require every section in own { writable.has(section.name) }
  claim known_of(result, writable) == own
    and unknown_of(result, writable) == unknown_of(original, writable)
  claim if own == known_of(original, writable) { result == original }

  names = Set.of(writable)
  var sections = List<Section>(), placed: Size = 0
  for at, section in original {
    invariant placed <= own.size and known_of(sections, writable) == own[..placed]
    invariant unknown_of(sections, writable) == unknown_of(original[..at], writable)
    invariant if own == known_of(original, writable) { sections == original[..at] }

    if not names.has(section.name) {
      sections.push(section)
    } else if placed < own.size {
      sections.push(own[placed])
      placed += 1
    }
  }

  sections.extend(own[placed..])
  sections
}
