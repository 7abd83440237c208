// Wraps a payload again after an upgrade or an edit, with the sections that its reader doesn't
// know.

part of readers

// An envelope that's open for rewriting. Change its `content`, and call `wrap`.
pub type Draft {
  pub content: Content,
  pub readonly version: Version,
  pub readonly route: Route,
  original: Header,
  known: List<Text>,
}

// A conversion or an edit added a section that its reader doesn't declare. Writing it could shadow
// another program's section, or lock the reader out of its own data.
pub data UndeclaredSection { name: Text }

UndeclaredSection is Shown {
  fn text(self) -> Text { "the reader doesn't declare the section {@name}" }
}

// Opens an envelope for rewriting. It calls `convert` as `read` does, until it has a version that
// the reader can write.
pub fn Reader.draft<E>(
  self,
  saved: [u8],
  convert: fn(Conversion, edit Content) fails E = no_converter,
) -> Draft fails Invalid | Refusal | E {
  found = format.decode(saved)
  Opened { version, content, route } = take open(self, found, :rewriting, convert)
  Draft { content, version, route, original: found.header, known: @sections }
}

// Returns the bytes to save in place of the original.
pub fn Draft.wrap(self) -> List<u8> fails UndeclaredSection {
  for section in @content.sections {
    if not @known.has(section.name) { fail UndeclaredSection { name: section.name } }
  }

  sections = merged(@original.sections, @content.sections, @known)
  format.encode(Header { kind: @original.kind, version: @version, sections }, @content.payload)
}

// Returns the envelope in a version that the reader can write. If it's in one already, that's the
// same bytes.
pub fn Reader.upgrade<E>(
  self,
  saved: [u8],
  convert: fn(Conversion, edit Content) fails E,
) -> List<u8> fails Invalid | Refusal | UndeclaredSection | E {
  @draft(saved, convert).wrap()
}

// Puts the reader's `own` sections in the places where its known ones were, and any more at the
// end. So an envelope whose sections weren't edited keeps them in the same order.
fn merged(original: [Section], own: [Section], known: [Text]) -> List<Section> {
  var sections = List<Section>(), placed: Size = 0
  for section in original {
    if not known.has(section.name) {
      sections.push(section)
    } else if placed < own.size {
      sections.push(own[placed])
      placed += 1
    }
  }

  sections.extend(own[placed..])
  sections
}
