// Opens an envelope for a reader. This is the only way to a payload from outside the package.

part of readers

// A payload, and the sections that its reader knows. Conversions and edits work on this, so they
// have no way to touch the other sections.
pub data Content { payload: List<u8>, sections: List<Section> = [] }

// Returns the bytes of the first section that has this name.
pub fn Content.section(self, name: Str) -> [u8]? {
  from self

  (try @sections.first_where(section => section.name == name)).bytes
}

// What a reader gets: content of a version that it understands, and the route that led there.
pub data Opened { version: Version, content: Content, route: Route }

// A conversion had to be run, and the call was given no function to run it.
pub data NoConverter { step: Conversion }

NoConverter is Shown {
  fn text(self) -> Text {
    "no function was given to convert version {@step.from} to version {@step.to}"
  }
}

// The default for `convert`, which suits a reader that has no conversions.
pub fn no_converter(step: Conversion, edit _content: Content) { fail NoConverter { step } }

// Opens an envelope for reading. If its version has to be converted, `convert` is called for each
// step of the route in turn, on a copy. Its first failure ends the call.
pub fn Reader.read<E>(
  self,
  saved: [u8],
  convert: fn(Conversion, edit Content) fails E = no_converter,
) -> Opened fails Invalid | Refusal | E {
  open(self, format.decode(saved), :reading, convert)
}

fn open<E>(
  reader: Reader,
  found: format.Decoded,
  purpose: Purpose,
  convert: fn(Conversion, edit Content) fails E,
) -> Opened fails Refusal | E {
  route = reader.route(found.header, purpose)
  sections = found.header.sections.filter(section => reader.knows(section))
  var content = Content { payload: found.payload, sections }, version = found.header.version
  for step in route.steps {
    convert(step, edit content)
    version = step.to
  }

  Opened { version, content, route }
}
