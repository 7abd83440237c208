// Draws readers, envelopes, targets, limits and converters at random.

import envelope { Content, Conversion, Member, Need, Purpose, Reader, Section, Target }
import random
import ./cases { Case, Turn, names, version_count }
import ./plain { read_only_in }

fn some_version(edit rng: random.Rng) -> u32 { u32(rng.below(version_count)) }

fn some_bytes(edit rng: random.Rng) -> List<u8> {
  telling: [u8; 5] = [0, '\n', ' ', 'a', 0xff]
  List.filled_by(rng.below(4), _ => telling[rng.below(telling.size)])
}

pub fn some_sections(edit rng: random.Rng, among: [Text]) -> List<Section> {
  if among.is_empty() { return [] }
  List.filled_by(rng.below(5), _ => {
    need = Need.all[rng.below(3)]
    Section { name: among[rng.below(among.size)], need, bytes: some_bytes(edit rng) }
  })
}

fn some_kind(edit rng: random.Rng) -> Text {
  if rng.below(16) == 0 { "notes" } else { "note" }
}

fn some_reader(edit rng: random.Rng, kind: Str) -> Reader {
  Reader {
    kind,
    versions: List.filled_by(1 + rng.below(2), _ => some_version(edit rng)),
    read_only_versions: List.filled_by(rng.below(2), _ => some_version(edit rng)),
    sections: names.filter(_ => rng.below(4) > 0),
    read_only_sections: names.filter(_ => rng.below(2) == 0),
    conversions: List.filled_by(rng.below(10), _ => {
      from = some_version(edit rng)
      Conversion { from, to: some_version(edit rng), is_lossy: rng.below(2) == 0 }
    }),
  }
}

fn some_content(edit rng: random.Rng, reader: Reader) -> Content {
  sections = some_sections(edit rng, if rng.below(8) == 0 { names } else { reader.sections })
  Content { payload: some_bytes(edit rng), sections }
}

// Mostly puts the saved read-only sections among a step's own, as it has to for a rewrite to go on.
fn some_turn(edit rng: random.Rng, reader: Reader, saved: [Section]) -> Turn {
  var leaves = some_content(edit rng, reader), read_only = read_only_in(saved, reader), at = 0
  if rng.below(3) == 0 { rng.shuffle(edit read_only) }
  for section in read_only {
    if rng.below(16) == 0 { continue }
    at += rng.below(leaves.sections.size - at + 1)
    leaves.sections.insert(at, section)
    at += 1
  }

  Turn { leaves, is_failure: rng.below(8) == 0 }
}

fn some_target(edit rng: random.Rng) -> Target {
  if rng.below(3) == 0 { return :version(some_version(edit rng)) }
  :audience(List.filled_by(rng.below(4), _ => {
    kind = some_kind(edit rng)
    Member { reader: some_reader(edit rng, kind), purpose: Purpose.all[rng.below(2)] }
  }))
}

pub fn some_case(edit rng: random.Rng) -> Case {
  reader = some_reader(edit rng, "note")
  sections = some_sections(edit rng, names)

  // There are enough for one route to open a draft and another to save it.
  turns = List.filled_by(2 * version_count, _ => some_turn(edit rng, reader, sections))

  Case {
    reader,
    kind: some_kind(edit rng),
    version: some_version(edit rng),
    sections,
    payload: some_bytes(edit rng),
    turns,
    allow_loss: rng.below(2) == 0,
    target: some_target(edit rng),
    edited: some_content(edit rng, reader),
    allow_loss_in_save: rng.below(2) == 0,
    // These envelopes have at least 41 bytes, and about 20 more for each section.
    limit: 30 + rng.below(100),
  }
}

// Few of the drawn cases get as far as a step with read-only sections, so these have more of them.
pub fn some_read_only_case(edit rng: random.Rng) -> Case {
  var case = some_case(edit rng)
  case.kind = "note"
  case.allow_loss = true
  case.allow_loss_in_save = true
  case.reader.sections = names[..1]
  case.reader.read_only_sections = names[rng.below(2)..names.size - rng.below(2)]
  case.sections = (some_sections(edit rng, names) + some_sections(edit rng, names)).map(
    section => Section { ..section, need: :ignorable }
  )
  case.edited = some_content(edit rng, case.reader)
  case.turns = List.filled_by(case.turns.size, _ => some_turn(edit rng, case.reader, case.sections))
  case
}
