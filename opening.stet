// Opens an envelope for a reader. This is the only way to a payload from outside the package.

part of readers

// A payload, and the sections that its reader knows, though a draft's lacks the read-only ones.
// Conversions and edits work on this, so they have no way to touch the other sections.
pub data Content { payload: List<u8>, sections: List<Section> = [] }

// Returns the bytes of the first section that has this name.
pub fn Content.section(self, name: Str) -> [u8]? {
  from self
  claim (result is none) == every section in @sections { section.name != name }
  claim every at, section in @sections {
    if section.name == name and every earlier in @sections[..at] { earlier.name != name } {
      result is some(bytes) and bytes == section.bytes
    }
  }

  (try @sections.first_where(section => section.name == name)).bytes
}

// What a reader gets: content of a version that it understands, and the route that led there.
pub data Opened { version: Version, content: Content, route: Route }

// A step or an edit wrote a section that its reader doesn't declare for that purpose, by adding it,
// or by changing, removing or reordering a read-only one. The payload may depend on that section,
// and saving it could shadow or undo another program's.
pub data UndeclaredSection { name: Text }

UndeclaredSection is Shown {
  fn text(self) -> Text {
    claim words.is_one_line(result)

    words.with_name("the reader doesn't declare the section ", @name)
  }
}

// A conversion had to be run, and the call was given no function to run it.
pub data NoConverter { step: Conversion }

NoConverter is Shown {
  fn text(self) -> Text {
    "no function was given to convert version {@step.from} to version {@step.to}"
  }
}

// The default for `convert`, which suits a reader that has no conversions. It has to list its
// failure, or a caller in another package may not compile.
pub fn no_converter(step: Conversion, edit _content: Content) fails NoConverter {
  claim fails NoConverter(missing) and missing.step == step

  fail NoConverter { step }
}

// Opens an envelope for reading. If its version has to be converted, `convert` is called for each
// step of the route in turn, on a copy. Its first failure ends the call, and so does a step that
// adds an unknown section that's necessary for reading.
pub fn Reader.read<E>(
  self,
  saved: [u8],
  convert: fn(Conversion, edit Content) fails E = no_converter,
) -> Opened fails Invalid | Refusal | UndeclaredSection | E {
  claim if succeeds {
    format.decode(saved) returns found
      and @can_open_by(result.route.steps, found.header, :reading)
      and result.route == @route(found.header, :reading)
      and @declared_versions(:reading).has(result.version)
      and result.version == routes.end_of(result.route.steps, found.header.version)
  }

  // With nothing to convert, the caller gets the payload and every section that it knows.
  claim if format.decode(saved) returns found
      and @understands(found.header, :reading)
      and @declared_versions(:reading).has(found.header.version) {
    succeeds
      and result.version == found.header.version
      and result.content.payload == found.payload
      and result.content.sections == known_of(found.header.sections, @declared_sections(:reading))
  }

  found = format.decode(saved)
  route = @route(found.header, :reading)
  content = run_steps(self, route, :reading, found.payload, found.header.sections, convert)
  Opened { version: route.end(found.header.version), content, route }
}

// Returns what the steps make of an envelope's payload and sections. The `purpose` only decides
// which of the sections that they add will stop them.
fn run_steps<E>(
  reader: Reader,
  route: Route,
  purpose: Purpose,
  payload: [u8],
  sections: [Section],
  convert: fn(Conversion, edit Content) fails E,
) -> Content fails UndeclaredSection | E {
  proved require reader.may_pass_all(sections, purpose)
  claim if succeeds { reader.may_pass_all(result.sections, purpose) }
  claim if route.steps.is_empty() {
    succeeds
      and result.payload == payload
      and result.sections == known_of(sections, reader.declared_sections(:reading))
  }

  // Steps always start from what a read shows, or a rewrite could save another payload.
  var content = Content { payload, sections: reader.known_among(sections, :reading) }

  // In a rewrite, the read-only ones are all ignorable, or it would have been refused.
  prove reader.may_pass_all(content.sections, purpose)
  last = route.steps.last() else return content

  // The last is run apart, which lets a proof see that what's returned is what it left.
  prove route.steps == route.steps[..route.steps.size - 1] + [last]
  for step in route.steps[..route.steps.size - 1] {
    run_step(reader, step, purpose, edit content, convert)
  }

  run_step(reader, last, purpose, edit content, convert)
  content
}

fn run_step<E>(
  reader: Reader,
  step: Conversion,
  purpose: Purpose,
  edit content: Content,
  convert: fn(Conversion, edit Content) fails E,
) fails UndeclaredSection | E {
  convert(step, edit content)

  // A section that a step adds guards the payload just as a saved one does.
  if reader.first_barrier(content.sections, purpose) is some(name) {
    fail UndeclaredSection { name }
  }
}
