// Compares `read`, `draft`, `upgrade` and the saves for a target or within a limit with a plain
// version that acts on verdicts, for readers, envelopes, targets, limits and converters that are
// drawn at random.

import envelope {
  Content, Conversion, Header, LossNotAllowed, Member, MemberWouldRefuse, Need, NoSuitableVersion,
  Purpose, Reader, Refusal, Section, Target, TooLarge, UndeclaredSection, Verdict,
}
import random
import ./helpers { Broken, ignorable }

// These are few, so that they often meet, and some are the start of others.
const names: List<Text> = ["", "tag", "tags", "Tags"]
const version_count = 4

// What the converter does at one call. It leaves this content even if it then fails.
data Turn { leaves: Content, is_failure: Bool }

data Case {
  reader: Reader,
  kind: Text,
  version: u32,
  sections: List<Section>,
  payload: List<u8>,
  turns: List<Turn>,
  allow_loss: Bool,
  target: Target,
  // What a draft is changed to before it's saved for the target, and that call's own consent.
  edited: Content,
  allow_loss_in_save: Bool,
  limit: Int,
}

data Call { step: Conversion, given: Content }

type Outcome =
  | opened(u32, List<Conversion>, Content)
  | written(List<u8>)
  | refused(Refusal)
  | loss_not_allowed(Conversion)
  | broken(Conversion)
  | undeclared(Text)
  // Only the model gives this. The call has to name one of these as undeclared.
  | disturbed(List<Text>)
  | route(List<Conversion>)
  | unsuited(Int)
  | member_refuses(Int, Refusal)
  | fitted(List<u8>, List<Text>)
  | too_large(Int, Int)

fn some_version(edit rng: random.Rng) -> u32 { u32(rng.below(version_count)) }

fn some_bytes(edit rng: random.Rng) -> List<u8> {
  telling: [u8; 5] = [0, '\n', ' ', 'a', 0xff]
  List.filled_by(rng.below(4), _ => telling[rng.below(telling.size)])
}

fn some_sections(edit rng: random.Rng, among: [Text]) -> List<Section> {
  if among.is_empty() { return [] }
  List.filled_by(rng.below(5), _ => {
    need = Need.all[rng.below(3)]
    Section { name: among[rng.below(among.size)], need, bytes: some_bytes(edit rng) }
  })
}

fn some_kind(edit rng: random.Rng) -> Text {
  if rng.below(16) == 0 { "notes" } else { "note" }
}

fn some_reader(edit rng: random.Rng, kind: Str) -> Reader {
  Reader {
    kind,
    versions: List.filled_by(1 + rng.below(2), _ => some_version(edit rng)),
    read_only_versions: List.filled_by(rng.below(2), _ => some_version(edit rng)),
    sections: names.filter(_ => rng.below(4) > 0),
    read_only_sections: names.filter(_ => rng.below(2) == 0),
    conversions: List.filled_by(rng.below(10), _ => {
      from = some_version(edit rng)
      Conversion { from, to: some_version(edit rng), is_lossy: rng.below(2) == 0 }
    }),
  }
}

fn some_content(edit rng: random.Rng, reader: Reader) -> Content {
  sections = some_sections(edit rng, if rng.below(8) == 0 { names } else { reader.sections })
  Content { payload: some_bytes(edit rng), sections }
}

// Mostly puts the saved read-only sections among a step's own, as it has to for a rewrite to go on.
fn some_turn(edit rng: random.Rng, reader: Reader, saved: [Section]) -> Turn {
  var leaves = some_content(edit rng, reader), read_only = read_only_in(saved, reader), at = 0
  if rng.below(3) == 0 { rng.shuffle(edit read_only) }
  for section in read_only {
    if rng.below(16) == 0 { continue }
    at += rng.below(leaves.sections.size - at + 1)
    leaves.sections.insert(at, section)
    at += 1
  }

  Turn { leaves, is_failure: rng.below(8) == 0 }
}

fn some_target(edit rng: random.Rng) -> Target {
  if rng.below(3) == 0 { return :version(some_version(edit rng)) }
  :audience(List.filled_by(rng.below(4), _ => {
    kind = some_kind(edit rng)
    Member { reader: some_reader(edit rng, kind), purpose: Purpose.all[rng.below(2)] }
  }))
}

fn some_case(edit rng: random.Rng) -> Case {
  reader = some_reader(edit rng, "note")
  sections = some_sections(edit rng, names)

  // There are enough for one route to open a draft and another to save it.
  turns = List.filled_by(2 * version_count, _ => some_turn(edit rng, reader, sections))

  Case {
    reader,
    kind: some_kind(edit rng),
    version: some_version(edit rng),
    sections,
    payload: some_bytes(edit rng),
    turns,
    allow_loss: rng.below(2) == 0,
    target: some_target(edit rng),
    edited: some_content(edit rng, reader),
    allow_loss_in_save: rng.below(2) == 0,
    // These envelopes have at least 41 bytes, and about 20 more for each section.
    limit: 30 + rng.below(100),
  }
}

fn Case.saved(self) -> List<u8> { envelope.wrap(@kind, @version, @payload, @sections) }

fn Case.convert(self, step: Conversion, edit content: Content, edit calls: List<Call>) {
  turn = @turns[calls.size]
  calls.push(Call { step, given: content })
  content = turn.leaves
  if turn.is_failure { fail Broken { at: step } }
}

// The same reader with no read-only sections: known ones for reading, and unlisted for rewriting.
fn Case.plain_reader(self, purpose: Purpose) -> Reader {
  var reader = Reader { ..@reader, read_only_sections: [] }
  if purpose == :reading { reader.sections.extend(@reader.read_only_sections) }
  reader
}

fn Case.header(self) -> Header {
  Header { kind: @kind, version: @version, sections: @sections }
}

// Returns the content that a read of these sections starts with.
fn Case.as_read(self, payload: [u8], sections: [Section]) -> Content {
  known = @plain_reader(:reading).sections
  Content { payload, sections: sections.filter(section => known.has(section.name)) }
}

fn is_read_only_for(section: Section, reader: Reader) -> Bool {
  reader.read_only_sections.has(section.name) and not reader.sections.has(section.name)
}

fn read_only_in(sections: [Section], reader: Reader) -> List<Section> {
  sections.filter(section => is_read_only_for(section, reader))
}

fn Case.without_read_only(self, content: Content) -> Content {
  sections = content.sections.filter(section => not is_read_only_for(section, @reader))
  Content { payload: content.payload, sections }
}

fn differ_in(among: [Text], before: [Section], after: [Section]) -> Bool {
  before.filter(section => among.has(section.name))
    != after.filter(section => among.has(section.name))
}

// Returns the names of those that were added, changed or removed, or that passed one that wasn't.
fn disturbed_names(before: [Section], after: [Section]) -> List<Text> {
  intact = names.filter(name => not differ_in([name], before, after))
  names.filter(name => {
    not intact.has(name) or intact.any(other => differ_in([name, other], before, after))
  })
}

fn route_in(verdict: Verdict) -> Outcome {
  match verdict {
    :allowed => :route([])
    :upgrade_first(route) => :route(route.steps)
    :refused(why) => :refused(why)
  }
}

fn with_consent(plan: Outcome, allow_loss: Bool) -> Outcome {
  :route(steps) = plan else return plan
  for step in steps {
    if step.is_lossy and not allow_loss { return :loss_not_allowed(step) }
  }

  plan
}

// Returns how following a plan should end, and adds the calls that the converter should get.
fn Case.model_steps(
  self,
  plan: Outcome,
  start: u32,
  take content: Content,
  purpose: Purpose,
  edit calls: List<Call>,
) -> Outcome {
  :route(steps) = plan else return plan
  var version = start
  for step in steps {
    turn = @turns[calls.size]
    calls.push(Call { step, given: content })
    if turn.is_failure { return :broken(step) }
    content = turn.leaves
    version = step.to

    // The reader has to accept these sections as it would in an envelope.
    left = Header { kind: @kind, version, sections: content.sections }
    if @plain_reader(purpose).verdict(left, purpose) is :refused(:unknown_section(name)) {
      return :undeclared(name)
    }
  }

  if purpose == :reading { return :opened(version, steps, content) }

  disturbed =
    disturbed_names(read_only_in(@sections, @reader), read_only_in(content.sections, @reader))
  if not disturbed.is_empty() { return :disturbed(disturbed) }
  :opened(version, steps, @without_read_only(content))
}

// Returns how opening should end.
fn Case.model_open(self, purpose: Purpose, edit calls: List<Call>) -> Outcome {
  offered = route_in(@plain_reader(purpose).verdict(@header(), purpose))
  plan = with_consent(offered, @allow_loss or purpose == :reading)
  @model_steps(plan, @version, @as_read(@payload, @sections), purpose, edit calls)
}

// Returns how wrapping should end, if opening ended like this.
fn Case.model_wrap(self, opening: Outcome) -> Outcome {
  :opened(version, _, content) = opening else return opening
  stray = content.sections.first_where(section => not @reader.sections.has(section.name))
  if stray is some(section) { return :undeclared(section.name) }

  var sections = List<Section>(), own = content.sections.reversed()
  for section in @sections {
    if not @reader.sections.has(section.name) {
      sections.push(section)
    } else if own.pop() is some(replacement) {
      sections.push(replacement)
    }
  }

  :written(envelope.wrap(@kind, version, content.payload, sections + own.reversed()))
}

// Returns the route that the saver would be given from `start`, if it wrote just these versions.
fn Case.route_to(self, start: u32, versions: [u32]) -> Outcome {
  saver = Reader { ..@plain_reader(:rewriting), versions }
  route_in(saver.verdict(Header { ..@header(), version: start }, :rewriting))
}

fn Case.suits(self, member: Member, version: u32) -> Bool {
  verdict = member.reader.verdict(Header { kind: @kind, version, sections: [] }, member.purpose)
  with_consent(route_in(verdict), false) is :route(_)
}

// Returns what asking for the target's route from `start` should give.
fn Case.model_ask(self, start: u32) -> Outcome {
  members = match @target {
    :version(version) => return @route_to(start, [version])
    :audience(members) => members
  }

  var versions = List.filled_by(version_count, version => u32(version))
  if @route_to(start, versions) is :refused(why) { return :refused(why) }
  for at, member in members {
    versions.retain(version => @suits(member, version))
    if @route_to(start, versions) is :refused(_) { return :unsuited(at) }
  }

  @route_to(start, versions)
}

// Returns how saving this content for the target should end.
fn Case.model_save(self, start: u32, content: Content, edit calls: List<Call>) -> Outcome {
  as_it_is = @model_wrap(:opened(start, [], content))
  :written(saved) = as_it_is else return as_it_is
  given = @as_read(content.payload, envelope.inspect(saved).sections)
  plan = with_consent(@model_ask(start), @allow_loss_in_save)
  outcome = @model_wrap(@model_steps(plan, start, given, :rewriting, edit calls))
  if outcome is :written(bytes) and @target is :audience(members) {
    for at, member in members {
      verdict = member.reader.verdict(envelope.inspect(bytes), member.purpose)
      if verdict is :refused(why) { return :member_refuses(at, why) }
    }
  }

  outcome
}

// Returns how a save should end with a limit, if it ends like this with none. It takes out one
// section, saves again and measures.
fn Case.model_fit(self, unlimited: Outcome) -> Outcome {
  :written(whole) = unlimited else return unlimited
  var header = envelope.inspect(whole), left_out = List<Text>()
  viewer = Reader { kind: @kind, versions: [header.version], sections: names }
  payload = viewer.read(whole).content.payload
  loop {
    bytes = envelope.wrap(@kind, header.version, payload, header.sections)
    if bytes.size <= @limit { return :fitted(bytes, left_out) }
    at = @next_to_go(header.sections) else return :too_large(bytes.size, @limit)
    left_out.push(header.sections.remove(at).name)
  }
}

fn Case.next_to_go(self, sections: [Section]) -> Int? {
  var chosen: Int? = none, largest = 0
  for at, section in sections {
    size = section.name.bytes.size + section.bytes.size
    if section.need == :ignorable and @reader.sections.has(section.name) and size >= largest {
      chosen = at
      largest = size
    }
  }

  chosen
}

type Job =
  | read
  | draft
  | upgrade
  | ask_header
  | upgrade_for
  | ask_draft
  | wrap_for
  | wrap_within
  | wrap_for_within

fn Case.model(self, job: Job) -> (Outcome, List<Call>) {
  var calls = List<Call>()
  outcome = match job {
    :read => @model_open(:reading, edit calls)
    :draft => @model_open(:rewriting, edit calls)
    :upgrade => @model_wrap(@model_open(:rewriting, edit calls))
    :ask_header => @model_ask(@version)
    :upgrade_for =>
      @model_save(@version, @without_read_only(@as_read(@payload, @sections)), edit calls)
    :ask_draft | :wrap_for | :wrap_within | :wrap_for_within => {
      opening = @model_open(:rewriting, edit calls)
      :opened(version, _, _) = opening else return (opening, calls)
      match job {
        :ask_draft => @model_ask(version)
        :wrap_for => @model_save(version, @edited, edit calls)
        :wrap_within => @model_fit(@model_wrap(:opened(version, [], @edited)))
        else => @model_fit(@model_save(version, @edited, edit calls))
      }
    }
  }

  (outcome, calls)
}

fn Case.draft(self, edit calls: List<Call>) -> envelope.Draft {
  @reader.draft(@saved(), (step, edit it) => @convert(step, edit it, edit calls), @allow_loss)
}

fn Case.edited_draft(self, edit calls: List<Call>) -> envelope.Draft {
  var draft = @draft(edit calls)
  draft.content = @edited
  draft
}

fn Case.run(self, job: Job) -> (Outcome, List<Call>) {
  var calls = List<Call>()
  outcome: Outcome = {
    match job {
      :read => {
        got = @reader.read(@saved(), (step, edit it) => @convert(step, edit it, edit calls))
        :opened(got.version, got.route.steps, got.content)
      }
      :draft => {
        got = @draft(edit calls)
        :opened(got.version, got.route.steps, got.content)
      }
      :upgrade => :written(
        @reader.upgrade(
          @saved(),
          (step, edit it) => @convert(step, edit it, edit calls),
          @allow_loss,
        )
      )
      :ask_header => :route(@reader.route_for(@header(), @target).steps)
      :upgrade_for => :written(
        @reader.upgrade_for(
          @saved(),
          @target,
          (step, edit it) => @convert(step, edit it, edit calls),
          @allow_loss_in_save,
        )
      )
      :ask_draft => :route(@edited_draft(edit calls).route_for(@target).steps)
      :wrap_for => {
        draft = @edited_draft(edit calls)
        :written(
          draft.wrap_for(
            @target,
            (step, edit it) => @convert(step, edit it, edit calls),
            @allow_loss_in_save,
          )
        )
      }
      :wrap_within => {
        got = @edited_draft(edit calls).wrap_within(@limit)
        :fitted(got.bytes, got.left_out)
      }
      :wrap_for_within => {
        draft = @edited_draft(edit calls)
        got = draft.wrap_for_within(
          @target,
          @limit,
          (step, edit it) => @convert(step, edit it, edit calls),
          @allow_loss_in_save,
        )
        :fitted(got.bytes, got.left_out)
      }
    }
  } catch problem {
    match problem {
      Refusal(why) => :refused(why)
      LossNotAllowed(loss) => :loss_not_allowed(loss.step)
      Broken(broken) => :broken(broken.at)
      UndeclaredSection(stray) => :undeclared(stray.name)
      NoSuitableVersion(why) => :unsuited(why.member)
      MemberWouldRefuse(why) => :member_refuses(why.member, why.refusal)
      TooLarge(why) => :too_large(why.needed, why.limit)
      envelope.Invalid(why) => panic("a sound envelope was refused: {why}")
    }
  }

  (outcome, calls)
}

fn Case.expect_as_modeled(self, job: Job) {
  (outcome, calls) = @run(job)
  (expected, expected_calls) = @model(job)
  expect calls == expected_calls
  if expected is :disturbed(culprits) {
    expect outcome is :undeclared(name) and culprits.has(name)
  } else {
    expect outcome == expected
  }
}

test "each call ends as the plain version does, and converts the same content" (seed: u64) {
  var rng = random.new(seed)
  for _ in 0..20 {
    case = some_case(edit rng)
    for job in Job.all { case.expect_as_modeled(job) }
  }
}

// Few of the drawn cases get as far as a step with read-only sections, so these have more of them.
fn some_read_only_case(edit rng: random.Rng) -> Case {
  var case = some_case(edit rng)
  case.kind = "note"
  case.allow_loss = true
  case.allow_loss_in_save = true
  case.reader.sections = names[..1]
  case.reader.read_only_sections = names[rng.below(2)..names.size - rng.below(2)]
  case.sections = (some_sections(edit rng, names) + some_sections(edit rng, names)).map(
    section => Section { ..section, need: :ignorable }
  )
  case.edited = some_content(edit rng, case.reader)
  case.turns = List.filled_by(case.turns.size, _ => some_turn(edit rng, case.reader, case.sections))
  case
}

test "read-only sections go through each call's steps as in the plain version" (seed: u64) {
  var rng = random.new(seed)
  for _ in 0..10 {
    case = some_read_only_case(edit rng)
    for job in Job.all { case.expect_as_modeled(job) }
  }
}

test "the drawn steps both keep and disturb several read-only sections" {
  var rng = random.new(1)
  job = each(Job.upgrade, Job.upgrade_for, Job.wrap_for)
  runs = List.filled_by(2000, _ => some_read_only_case(edit rng).model(job))
  expect runs.any(run => run.0 is :disturbed([_]))
  expect runs.any(run => run.0 is :disturbed([_, _, _]))
  expect runs.any(
    run => run.0 is :written(_) and run.1.size > 1 and run.1[0].given.sections.size > 4
  )
}

// Returns every list of up to four of these.
fn short_lists(items: [Section]) -> List<List<Section>> {
  var lists: List<List<Section>> = [[]], longest: List<List<Section>> = [[]]
  for _ in 0..4 {
    longest = longest.flat_map(list => items.map(item => list + [item]))
    lists.extend(longest)
  }

  lists
}

test "any change to a few read-only sections stops a draft, and a section at fault is named" {
  reader = Reader {
    kind: "note",
    versions: [1],
    read_only_sections: names,
    conversions: [envelope.lossless(0, 1)],
  }

  lists = short_lists([ignorable(""), ignorable("tag"), ignorable("tag", "a"), ignorable("tags")])
  for before in lists {
    saved = envelope.wrap("note", 0, "", before)
    for after in lists {
      _ = reader.draft(saved, (_, edit it) => it.sections = after) catch UndeclaredSection(why) {
        expect disturbed_names(before, after).has(why.name)
        continue
      }

      expect before == after
    }
  }
}

// Whatever a step could depend on shows in the payload that this one leaves.
fn record_given(step: Conversion, edit content: Content) {
  content.payload.extend("{step} {content.sections}")
}

test "by the same steps, a draft and an upgrade give the payload that reading gives" (seed: u64) {
  var rng = random.new(seed)
  for _ in 0..10 {
    case = some_read_only_case(edit rng)

    // With no read-only versions, both purposes have the same route.
    reader = Reader { ..case.reader, read_only_versions: [] }
    if reader.verdict(case.header(), :reading) is :refused(_) { continue }
    shown = reader.read(case.saved(), record_given)
    expect reader.draft(case.saved(), record_given, true).content.payload == shown.content.payload
    expect reader.read(reader.upgrade(case.saved(), record_given, true)).content == shown.content
  }
}

test "the drawn cases end in every way, and take long and lossy routes" {
  var rng = random.new(1)
  runs = List.filled_by(1000, _ => some_case(edit rng).model(:upgrade))
  expect runs.any(run => run.0 is :refused(:wrong_kind(_)))
  expect runs.any(run => run.0 is :refused(:unknown_section(_)))
  expect runs.any(run => run.0 is :refused(:no_route(_)))
  expect runs.any(run => run.0 is :loss_not_allowed(_))
  expect runs.any(run => run.0 is :undeclared(_))
  expect runs.any(run => run.0 is :broken(_) and run.1.size > 1)
  expect runs.any(run => run.0 is :written(_) and run.1.is_empty())
  expect runs.any(run => run.0 is :written(_) and run.1.count(call => call.step.is_lossy) > 1)
}

test "the drawn saves for a target end in every way" {
  var rng = random.new(1)
  job = each(Job.upgrade_for, Job.wrap_for)
  runs = List.filled_by(2000, _ => some_case(edit rng).model(job))
  expect runs.any(run => run.0 is :refused(:no_route(_)))
  expect runs.any(run => run.0 is :unsuited(0)) and runs.any(run => run.0 is :unsuited(2))
  expect runs.any(run => run.0 is :loss_not_allowed(_))
  expect runs.any(run => run.0 is :undeclared(_))
  expect runs.any(run => run.0 is :broken(_))
  expect runs.any(run => run.0 is :member_refuses(1, _) and not run.1.is_empty())
  expect runs.any(run => run.0 is :written(_) and run.1.is_empty())
  expect runs.any(run => run.0 is :written(_) and run.1.size > 1)
}

// Few of the drawn saves leave out several sections, so these have many, and meet every limit.
test "a crowded draft is fitted to each limit as the plain version does" (seed: u64) {
  var rng = random.new(seed)
  var case = some_case(edit rng)
  case.kind = "note"
  case.version = case.reader.versions[0]
  case.sections =
    some_sections(edit rng, names).map(section => Section { ..section, need: :ignorable })
  case.edited.sections =
    List.filled_by(5, _ => some_sections(edit rng, case.reader.sections)).join([])
  for limit in 0..=case.reader.draft(case.saved()).wrap().size + 25 * case.edited.sections.size {
    case.limit = limit
    expect case.run(:wrap_within) == case.model(:wrap_within)
  }
}

test "the drawn saves within a limit end in every way" {
  var rng = random.new(1)
  job = each(Job.wrap_within, Job.wrap_for_within)
  runs = List.filled_by(2000, _ => some_case(edit rng).model(job))
  expect runs.any(run => run.0 is :undeclared(_))
  expect runs.any(run => run.0 is :too_large(_, _))
  expect runs.any(run => run.0 is :fitted(_, left_out) and left_out.is_empty())
  expect runs.any(run => run.0 is :fitted(_, left_out) and left_out.size > 1)
}
