// Wraps a payload again after an upgrade or an edit, with the sections that its reader doesn't
// know.

part of readers

// An envelope that's open for rewriting. Change its `content`, and call one of its `wrap` methods.
pub type Draft {
  pub content: Content,
  pub readonly version: Version,
  pub readonly route: Route,
  original: Header,
  known: List<Text>,
  read_only: List<Text>,
  conversions: List<Conversion>,
}
  // No draft exists of an envelope that has an unknown necessary section.
  claim every section in @original.sections {
    @known.has(section.name) or section.need == :ignorable
  }

// Whether it's saved with this reader's sections and conversions.
pub spec fn Draft.belongs_to(self, reader: Reader) -> Bool {
  @known == reader.sections
    and @read_only == reader.read_only_sections
    and @conversions == reader.conversions
}

pub spec fn Draft.original_sections(self) -> [Section] { @original.sections }

// The only routes to a version that the reader can write, or to the call's target, may lose data,
// and the call didn't allow that. This is the first lossy step of the one that was chosen.
pub data LossNotAllowed { step: Conversion }

LossNotAllowed is Shown {
  fn text(self) -> Text {
    "converting version {@step.from} to version {@step.to} may lose data, "
      + "and the call doesn't allow that"
  }
}

fn check_consent(route: Route, allow_loss: Bool) fails LossNotAllowed {
  if not allow_loss and route.steps.first_where(step => step.is_lossy) is some(step) {
    fail LossNotAllowed { step }
  }
}

// Opens an envelope for rewriting. It calls `convert` as `read` does, until it has a version that
// the reader can write. If that takes a lossy step, it fails before running any, unless
// `allow_loss` is true. The last step has to leave the read-only sections as they were.
pub fn Reader.draft<E>(
  self,
  saved: [u8],
  convert: fn(Conversion, edit Content) fails E = no_converter,
  allow_loss: Bool = false,
) -> Draft fails Invalid | Refusal | LossNotAllowed | UndeclaredSection | E {
  claim if succeeds {
    format.decode(saved) returns found
      and @can_open_by(result.route.steps, found.header, :rewriting)
      and result.route == @route(found.header, :rewriting)
      and @versions.has(result.version)
      and result.version == routes.end_of(result.route.steps, found.header.version)
      and result.original == found.header
      and result.belongs_to(self)
  }

  claim if format.decode(saved) returns found
      and @understands(found.header, :rewriting)
      and @versions.has(found.header.version) {
    succeeds
      and result.version == found.header.version
      and result.content.payload == found.payload
      and result.content.sections == known_of(found.header.sections, @sections)
  }

  found = format.decode(saved)
  chosen = @route(found.header, :rewriting)
  check_consent(chosen, allow_loss)
  Opened { version, content, route } = take open(self, found, :rewriting, chosen, convert)
  Draft {
    content,
    version,
    route,
    original: found.header,
    known: @sections,
    read_only: @read_only_sections,
    conversions: @conversions,
  }
}

// Returns the bytes to save in place of the original.
pub fn Draft.wrap(self) -> List<u8> fails UndeclaredSection {
  claim never panics
  claim terminates
  claim succeeds == @content.sections.all(section => @known.has(section.name))
  claim if fails UndeclaredSection(stray) {
    not @known.has(stray.name) and any section in @content.sections { section.name == stray.name }
  }

  claim if succeeds {
    format.decode(result) returns found
      and found.payload == @content.payload
      and found.header.kind == @original.kind
      and found.header.version == @version
      and known_of(found.header.sections, @known) == @content.sections
      and unknown_of(found.header.sections, @known) == unknown_of(@original.sections, @known)
  }

  // If the reader's sections are as they were, every section stays in its place.
  claim if @content.sections == known_of(@original.sections, @known) {
    succeeds and format.decode(result).header.sections == @original.sections
  }

  format.encode(new_header(@original, @version, @content.sections, @known), @content.payload)
}

// Returns the envelope in a version that the reader can write. If it's in one already, that's the
// same bytes. As with `draft`, a lossy route needs `allow_loss`.
pub fn Reader.upgrade<E>(
  self,
  saved: [u8],
  convert: fn(Conversion, edit Content) fails E,
  allow_loss: Bool = false,
) -> List<u8> fails Invalid | Refusal | LossNotAllowed | UndeclaredSection | E {
  claim if succeeds {
    format.decode(saved) returns before
      and format.decode(result) returns after
      and @understands(before.header, :rewriting)
      and after.header.kind == @kind
      and @versions.has(after.header.version)
      and after.header.version
        == routes.end_of(@route(before.header, :rewriting).steps, before.header.version)
      and unknown_of(after.header.sections, @sections)
        == unknown_of(before.header.sections, @sections)
  }

  claim if format.decode(saved) returns found
      and @understands(found.header, :rewriting)
      and @versions.has(found.header.version) {
    succeeds and result == saved
  }

  @draft(saved, convert, allow_loss).wrap()
}

// Returns the header to write, with the reader's `own` sections and the original's unknown ones.
fn new_header(original: Header, version: Version, own: [Section], known: [Text]) -> Header
    fails UndeclaredSection {
  claim succeeds == own.all(section => known.has(section.name))
  claim if fails UndeclaredSection(stray) {
    not known.has(stray.name) and any section in own { section.name == stray.name }
  }

  claim if succeeds {
    result.kind == original.kind
      and result.version == version
      and known_of(result.sections, known) == own
      and unknown_of(result.sections, known) == unknown_of(original.sections, known)
  }

  claim if own == known_of(original.sections, known) {
    succeeds and result.sections == original.sections
  }

  check_declared(own, known)
  Header { kind: original.kind, version, sections: merged(original.sections, own, known) }
}

fn check_declared(sections: [Section], known: [Text]) fails UndeclaredSection {
  names = Set.of(known)
  for section in sections {
    if not names.has(section.name) { fail UndeclaredSection { name: section.name } }
  }
}

// Puts the reader's `own` sections in the places where its known ones were, and any more at the
// end. So an envelope whose sections weren't edited keeps them in the same order.
fn merged(original: [Section], own: [Section], known: [Text]) -> List<Section> {
  proved require every section in own { known.has(section.name) }
  claim known_of(result, known) == own and unknown_of(result, known) == unknown_of(original, known)
  claim if own == known_of(original, known) { result == original }

  names = Set.of(known)
  var sections = List<Section>(), placed: Size = 0
  for at, section in original {
    invariant placed <= own.size and known_of(sections, known) == own[..placed]
    invariant unknown_of(sections, known) == unknown_of(original[..at], known)
    invariant if own == known_of(original, known) { sections == original[..at] }

    if not names.has(section.name) {
      sections.push(section)
    } else if placed < own.size {
      sections.push(own[placed])
      placed += 1
    }
  }

  sections.extend(own[placed..])
  sections
}

pub spec fn known_of(sections: [Section], known: [Text]) -> [Section] {
  sections.filter(section => known.has(section.name))
}

pub spec fn unknown_of(sections: [Section], known: [Text]) -> [Section] {
  sections.filter(section => not known.has(section.name))
}
