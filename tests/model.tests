// Compares `read`, `draft` and `upgrade` with a plain version that acts on the verdict, for
// readers, envelopes and converters that are drawn at random.

import envelope {
  Content, Conversion, LossNotAllowed, Need, Purpose, Reader, Refusal, Section, UndeclaredSection,
}
import random
import ./helpers { Broken }

// These are few, so that they often meet, and some are the start of others.
const names: List<Text> = ["", "tag", "tags", "Tags"]
const version_count = 4

// What the converter does at one call. It leaves this content even if it then fails.
data Turn { leaves: Content, is_failure: Bool }

data Case {
  reader: Reader,
  kind: Text,
  version: u32,
  sections: List<Section>,
  payload: List<u8>,
  turns: List<Turn>,
  allow_loss: Bool,
}

data Call { step: Conversion, given: Content }

type Outcome =
  | opened(u32, List<Conversion>, Content)
  | written(List<u8>)
  | refused(Refusal)
  | loss_not_allowed(Conversion)
  | broken(Conversion)
  | undeclared(Text)

fn some_version(edit rng: random.Rng) -> u32 { u32(rng.below(version_count)) }

fn some_bytes(edit rng: random.Rng) -> List<u8> {
  telling: [u8; 5] = [0, '\n', ' ', 'a', 0xff]
  List.filled_by(rng.below(4), _ => telling[rng.below(telling.size)])
}

fn some_sections(edit rng: random.Rng, among: [Text]) -> List<Section> {
  if among.is_empty() { return [] }
  List.filled_by(rng.below(5), _ => {
    need = Need.all[rng.below(3)]
    Section { name: among[rng.below(among.size)], need, bytes: some_bytes(edit rng) }
  })
}

fn some_case(edit rng: random.Rng) -> Case {
  reader = Reader {
    kind: "note",
    versions: List.filled_by(1 + rng.below(2), _ => some_version(edit rng)),
    read_only_versions: List.filled_by(rng.below(2), _ => some_version(edit rng)),
    sections: names.filter(_ => rng.below(4) > 0),
    read_only_sections: names.filter(_ => rng.below(2) == 0),
    conversions: List.filled_by(rng.below(10), _ => {
      from = some_version(edit rng)
      Conversion { from, to: some_version(edit rng), is_lossy: rng.below(2) == 0 }
    }),
  }

  turns = List.filled_by(version_count, _ => {
    sections = some_sections(edit rng, if rng.below(8) == 0 { names } else { reader.sections })
    leaves = Content { payload: some_bytes(edit rng), sections }
    Turn { leaves, is_failure: rng.below(8) == 0 }
  })

  Case {
    reader,
    kind: if rng.below(16) == 0 { "notes" } else { "note" },
    version: some_version(edit rng),
    sections: some_sections(edit rng, names),
    payload: some_bytes(edit rng),
    turns,
    allow_loss: rng.below(2) == 0,
  }
}

fn Case.saved(self) -> List<u8> { envelope.wrap(@kind, @version, @payload, @sections) }

fn Case.convert(self, step: Conversion, edit content: Content, edit calls: List<Call>) {
  turn = @turns[calls.size]
  calls.push(Call { step, given: content })
  content = turn.leaves
  if turn.is_failure { fail Broken { at: step } }
}

// The same reader with no read-only sections: known ones for reading, and unlisted for rewriting.
fn Case.plain_reader(self, purpose: Purpose) -> Reader {
  var reader = Reader { ..@reader, read_only_sections: [] }
  if purpose == :reading { reader.sections.extend(@reader.read_only_sections) }
  reader
}

// Returns how opening should end, and the calls that the converter should get.
fn Case.model_open(self, purpose: Purpose) -> (Outcome, List<Call>) {
  reader = @plain_reader(purpose)
  header = envelope.Header { kind: @kind, version: @version, sections: @sections }
  steps: List<Conversion> = match reader.verdict(header, purpose) {
    :allowed => []
    :upgrade_first(route) => route.steps
    :refused(why) => return (:refused(why), [])
  }

  for step in steps {
    if step.is_lossy and purpose == :rewriting and not @allow_loss {
      return (:loss_not_allowed(step), [])
    }
  }

  known = @sections.filter(section => reader.sections.has(section.name))
  var content = Content { payload: @payload, sections: known }
  var version = @version, calls = List<Call>()
  for at, step in steps {
    calls.push(Call { step, given: content })
    if @turns[at].is_failure { return (:broken(step), calls) }
    content = @turns[at].leaves
    version = step.to

    // The reader has to accept these sections as it would in an envelope.
    left = envelope.Header { kind: @kind, version, sections: content.sections }
    if reader.verdict(left, purpose) is :refused(:unknown_section(name)) {
      return (:undeclared(name), calls)
    }
  }

  (:opened(version, steps, content), calls)
}

// Returns how wrapping should end, if opening ended like this.
fn Case.model_wrap(self, opening: Outcome) -> Outcome {
  :opened(version, _, content) = opening else return opening
  stray = content.sections.first_where(section => not @reader.sections.has(section.name))
  if stray is some(section) { return :undeclared(section.name) }

  var sections = List<Section>(), own = content.sections.reversed()
  for section in @sections {
    if not @reader.sections.has(section.name) {
      sections.push(section)
    } else if own.pop() is some(replacement) {
      sections.push(replacement)
    }
  }

  :written(envelope.wrap(@kind, version, content.payload, sections + own.reversed()))
}

type Job = read | draft | upgrade

fn Case.model(self, job: Job) -> (Outcome, List<Call>) {
  (opening, calls) = @model_open(if job == :read { :reading } else { :rewriting })
  (if job == :upgrade { @model_wrap(opening) } else { opening }, calls)
}

fn Case.run(self, job: Job) -> (Outcome, List<Call>) {
  var calls = List<Call>()
  outcome: Outcome = {
    match job {
      :read => {
        got = @reader.read(@saved(), (step, edit it) => @convert(step, edit it, edit calls))
        :opened(got.version, got.route.steps, got.content)
      }
      :draft => {
        got = @reader.draft(
          @saved(),
          (step, edit it) => @convert(step, edit it, edit calls),
          @allow_loss,
        )
        :opened(got.version, got.route.steps, got.content)
      }
      :upgrade => :written(
        @reader.upgrade(
          @saved(),
          (step, edit it) => @convert(step, edit it, edit calls),
          @allow_loss,
        )
      )
    }
  } catch problem {
    match problem {
      Refusal(why) => :refused(why)
      LossNotAllowed(loss) => :loss_not_allowed(loss.step)
      Broken(broken) => :broken(broken.at)
      UndeclaredSection(stray) => :undeclared(stray.name)
      envelope.Invalid(why) => panic("a sound envelope was refused: {why}")
    }
  }

  (outcome, calls)
}

test "each call ends as the plain version does, and converts the same content" (seed: u64) {
  var rng = random.new(seed)
  for _ in 0..20 {
    case = some_case(edit rng)
    for job in Job.all { expect case.run(job) == case.model(job) }
  }
}

test "the drawn cases end in every way, and take long and lossy routes" {
  var rng = random.new(1)
  runs = List.filled_by(1000, _ => some_case(edit rng).model(:upgrade))
  expect runs.any(run => run.0 is :refused(:wrong_kind(_)))
  expect runs.any(run => run.0 is :refused(:unknown_section(_)))
  expect runs.any(run => run.0 is :refused(:no_route(_)))
  expect runs.any(run => run.0 is :loss_not_allowed(_))
  expect runs.any(run => run.0 is :undeclared(_))
  expect runs.any(run => run.0 is :broken(_) and run.1.size > 1)
  expect runs.any(run => run.0 is :written(_) and run.1.is_empty())
  expect runs.any(run => run.0 is :written(_) and run.1.count(call => call.step.is_lossy) > 1)
}
