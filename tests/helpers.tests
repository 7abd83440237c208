import envelope { Content, Conversion, Member, Reader, Section, Target }

pub data Broken { at: Conversion }

// Writes version 3, reads version 2 too, and knows the sections "title" and "tags".
pub fn note_reader() -> Reader {
  Reader {
    kind: "note",
    versions: [3],
    read_only_versions: [2],
    sections: ["title", "tags"],
    conversions: [envelope.lossless(2, 3), envelope.lossless(1, 2), envelope.lossless(0, 1)],
  }
}

// Writes version 2 of a note, and converts between that and version 1.
pub const editor = Reader {
  kind: "note",
  versions: [2],
  sections: ["thumb", "undo"],
  read_only_sections: ["unit"],
  conversions: [envelope.lossless(1, 2), envelope.lossless(2, 1)],
}

// The newest release of a list program, which can convert back to the older ones' versions.
pub const newest = Reader {
  kind: "list",
  versions: [3],
  sections: ["tags"],
  conversions: [
    envelope.lossless(1, 2),
    envelope.lossless(2, 3),
    envelope.lossless(3, 2),
    envelope.lossy(2, 1),
  ],
}

pub const middle = Reader { kind: "list", versions: [2], conversions: [envelope.lossless(1, 2)] }
pub const oldest = Reader { kind: "list", versions: [1] }

pub fn reading(reader: Reader) -> Member { Member { reader, purpose: :reading } }
pub fn rewriting(reader: Reader) -> Member { Member { reader, purpose: :rewriting } }

// From version 3, `newest` meets these as it is, without loss, with loss and not at all.
pub fn sample_targets() -> List<Target> {
  [
    :version(3),
    :version(2),
    :version(1),
    :version(7),
    :audience([]),
    :audience([rewriting(middle)]),
    :audience([reading(oldest)]),
    :audience([reading(note_reader())]),
  ]
}

pub fn ignorable(name: Str, bytes: [u8] = []) -> Section {
  Section { name, need: :ignorable, bytes }
}

// None of these readers knows this section.
pub const color = ignorable("color", "green")

// Leaves a mark of each step in the payload.
pub fn mark_step(step: Conversion, edit content: Content) {
  content.payload.extend(" {step.from}>{step.to}")
}

// A call that ran any step would end with this failure.
pub fn broken_step(step: Conversion, edit _content: Content) { fail Broken { at: step } }

// Scrambles the payload, and says so in a section that `note_reader` doesn't know.
pub fn zip_step(_step: Conversion, edit content: Content) {
  content.payload.reverse()
  content.sections.push(Section { name: "zipped", need: :for_reading })
}
