// A plain version of opening, rewriting and saving, which acts on verdicts. It mustn't share the
// package's code for those jobs, or one slip would change both.

import envelope { Content, Header, Member, Purpose, Reader, Section, Verdict }
import ./cases { Call, Case, Job, Outcome, names, version_count }

// The same reader with no read-only sections: known ones for reading, and unlisted for rewriting.
fn Case.plain_reader(self, purpose: Purpose) -> Reader {
  var reader = Reader { ..@reader, read_only_sections: [] }
  if purpose == :reading { reader.sections.extend(@reader.read_only_sections) }
  reader
}

// Returns the content that a read of these sections starts with.
fn Case.as_read(self, payload: [u8], sections: [Section]) -> Content {
  known = @plain_reader(:reading).sections
  Content { payload, sections: sections.filter(section => known.has(section.name)) }
}

fn is_read_only_for(section: Section, reader: Reader) -> Bool {
  reader.read_only_sections.has(section.name) and not reader.sections.has(section.name)
}

pub fn read_only_in(sections: [Section], reader: Reader) -> List<Section> {
  sections.filter(section => is_read_only_for(section, reader))
}

fn Case.without_read_only(self, content: Content) -> Content {
  sections = content.sections.filter(section => not is_read_only_for(section, @reader))
  Content { payload: content.payload, sections }
}

fn differ_in(among: [Text], before: [Section], after: [Section]) -> Bool {
  before.filter(section => among.has(section.name))
    != after.filter(section => among.has(section.name))
}

// Returns the names of those that were added, changed or removed, or that passed one that wasn't.
pub fn disturbed_names(before: [Section], after: [Section]) -> List<Text> {
  intact = names.filter(name => not differ_in([name], before, after))
  names.filter(name => {
    not intact.has(name) or intact.any(other => differ_in([name, other], before, after))
  })
}

fn route_in(verdict: Verdict) -> Outcome {
  match verdict {
    :allowed => :route([])
    :upgrade_first(route) => :route(route.steps)
    :refused(why) => :refused(why)
  }
}

fn with_consent(plan: Outcome, allow_loss: Bool) -> Outcome {
  :route(steps) = plan else return plan
  for step in steps {
    if step.is_lossy and not allow_loss { return :loss_not_allowed(step) }
  }

  plan
}

// Returns how following a plan should end, and adds the calls that the converter should get.
fn Case.model_steps(
  self,
  plan: Outcome,
  start: u32,
  take content: Content,
  purpose: Purpose,
  edit calls: List<Call>,
) -> Outcome {
  :route(steps) = plan else return plan
  var version = start
  for step in steps {
    turn = @turns[calls.size]
    calls.push(Call { step, given: content })
    if turn.is_failure { return :broken(step) }
    content = turn.leaves
    version = step.to

    // The reader has to accept these sections as it would in an envelope.
    left = Header { kind: @kind, version, sections: content.sections }
    if @plain_reader(purpose).verdict(left, purpose) is :refused(:unknown_section(name)) {
      return :undeclared(name)
    }
  }

  if purpose == :reading { return :opened(version, steps, content) }

  disturbed =
    disturbed_names(read_only_in(@sections, @reader), read_only_in(content.sections, @reader))
  if not disturbed.is_empty() { return :disturbed(disturbed) }
  :opened(version, steps, @without_read_only(content))
}

// Returns how opening should end.
fn Case.model_open(self, purpose: Purpose, edit calls: List<Call>) -> Outcome {
  offered = route_in(@plain_reader(purpose).verdict(@header(), purpose))
  plan = with_consent(offered, @allow_loss or purpose == :reading)
  @model_steps(plan, @version, @as_read(@payload, @sections), purpose, edit calls)
}

// Returns how wrapping should end, if opening ended like this.
fn Case.model_wrap(self, opening: Outcome) -> Outcome {
  :opened(version, _, content) = opening else return opening
  stray = content.sections.first_where(section => not @reader.sections.has(section.name))
  if stray is some(section) { return :undeclared(section.name) }

  var sections = List<Section>(), own = content.sections.reversed()
  for section in @sections {
    if not @reader.sections.has(section.name) {
      sections.push(section)
    } else if own.pop() is some(replacement) {
      sections.push(replacement)
    }
  }

  :written(envelope.wrap(@kind, version, content.payload, sections + own.reversed()))
}

// Returns the route that the saver would be given from `start`, if it wrote just these versions.
fn Case.route_to(self, start: u32, versions: [u32]) -> Outcome {
  saver = Reader { ..@plain_reader(:rewriting), versions }
  route_in(saver.verdict(Header { ..@header(), version: start }, :rewriting))
}

fn Case.suits(self, member: Member, version: u32) -> Bool {
  verdict = member.reader.verdict(Header { kind: @kind, version, sections: [] }, member.purpose)
  with_consent(route_in(verdict), false) is :route(_)
}

// Returns what asking for the target's route from `start` should give.
fn Case.model_ask(self, start: u32) -> Outcome {
  members = match @target {
    :version(version) => return @route_to(start, [version])
    :audience(members) => members
  }

  var versions = List.filled_by(version_count, version => u32(version))
  if @route_to(start, versions) is :refused(why) { return :refused(why) }
  for at, member in members {
    versions.retain(version => @suits(member, version))
    if @route_to(start, versions) is :refused(_) { return :unsuited(at) }
  }

  @route_to(start, versions)
}

// Returns how saving this content for the target should end.
fn Case.model_save(self, start: u32, content: Content, edit calls: List<Call>) -> Outcome {
  as_it_is = @model_wrap(:opened(start, [], content))
  :written(saved) = as_it_is else return as_it_is
  given = @as_read(content.payload, envelope.inspect(saved).sections)
  plan = with_consent(@model_ask(start), @allow_loss_in_save)
  outcome = @model_wrap(@model_steps(plan, start, given, :rewriting, edit calls))
  if outcome is :written(bytes) and @target is :audience(members) {
    for at, member in members {
      verdict = member.reader.verdict(envelope.inspect(bytes), member.purpose)
      if verdict is :refused(why) { return :member_refuses(at, why) }
    }
  }

  outcome
}

// Returns how a save should end with a limit, if it ends like this with none. It takes out one
// section, saves again and measures.
fn Case.model_fit(self, unlimited: Outcome) -> Outcome {
  :written(whole) = unlimited else return unlimited
  var header = envelope.inspect(whole), left_out = List<Text>()
  viewer = Reader { kind: @kind, versions: [header.version], sections: names }
  payload = viewer.read(whole).content.payload
  loop {
    bytes = envelope.wrap(@kind, header.version, payload, header.sections)
    if bytes.size <= @limit { return :fitted(bytes, left_out) }
    at = @next_to_go(header.sections) else return :too_large(bytes.size, @limit)
    left_out.push(header.sections.remove(at).name)
  }
}

fn Case.next_to_go(self, sections: [Section]) -> Int? {
  var chosen: Int? = none, largest = 0
  for at, section in sections {
    size = section.name.bytes.size + section.bytes.size
    if section.need == :ignorable and @reader.sections.has(section.name) and size >= largest {
      chosen = at
      largest = size
    }
  }

  chosen
}

// Returns how the job should end, and the calls that its converter should get.
pub fn model(case: Case, job: Job) -> (Outcome, List<Call>) {
  var calls = List<Call>()
  outcome = match job {
    :read => case.model_open(:reading, edit calls)
    :draft => case.model_open(:rewriting, edit calls)
    :upgrade => case.model_wrap(case.model_open(:rewriting, edit calls))
    :ask_header => case.model_ask(case.version)
    :upgrade_for => case.model_save(
      case.version,
      case.without_read_only(case.as_read(case.payload, case.sections)),
      edit calls,
    )
    :ask_draft | :wrap_for | :wrap_within | :wrap_for_within => {
      opening = case.model_open(:rewriting, edit calls)
      :opened(version, _, _) = opening else return (opening, calls)
      match job {
        :ask_draft => case.model_ask(version)
        :wrap_for => case.model_save(version, case.edited, edit calls)
        :wrap_within => case.model_fit(case.model_wrap(:opened(version, [], case.edited)))
        else => case.model_fit(case.model_save(version, case.edited, edit calls))
      }
    }
  }

  (outcome, calls)
}
