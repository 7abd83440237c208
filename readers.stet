// Decides what a reader may do with an envelope, from its header alone.
//
// In this module and its parts, a section is "known" for a purpose if the reader declared it for
// that one. The "writable" names are those in the reader's `sections`, so never a read-only one.

part opening, rewriting, read_only, targets, audiences, limits, proofs/limits

import ./format { Header, Invalid, Need, Section, Version }
import ./routes { Conversion, Route }
import ./words

// What a program understands of one kind of payload.
pub data Reader {
  kind: Text,
  // The versions that it can both read and write.
  versions: List<Version>,
  // The versions that it can read as they are, but not write.
  read_only_versions: List<Version> = [],
  // The names of the sections that it knows, which may be as many as an envelope has.
  sections: List<Text> = [],
  // The names of the sections that it can read, but not write. For rewriting, these are unknown,
  // unless they're in `sections` too.
  read_only_sections: List<Text> = [],
  conversions: List<Conversion> = [],
}

// What an envelope is opened for.
pub type Purpose = reading | rewriting

// Whether a reader may open an envelope for some purpose.
pub type Verdict = allowed | upgrade_first(Route) | refused(Refusal)

// Why it may not. Each case holds what the envelope has.
pub type Refusal = wrong_kind(Text) | unknown_section(Text) | no_route(Version)

Refusal is Shown {
  fn text(self) -> Text {
    claim words.is_one_line(result)

    match self {
      :wrong_kind(kind) => words.with_name("the envelope holds another kind of payload, ", kind)
      :unknown_section(name) => words.with_name("the envelope needs the unknown section ", name)
      :no_route(version) => {
        line = "no conversions lead from version {version} to one that can be used"
        proof words.ascii_is_one_line(line)
        line
      }
    }
  }
}

// Whether the reader has the right kind, and knows every section that guards this purpose. It's
// written apart from `first_barrier`, so that a slip in that can't change it too.
pub spec fn Reader.understands(self, header: Header, purpose: Purpose) -> Bool {
  header.kind == @kind and @may_pass_all(header.sections, purpose)
}

pub spec fn Reader.may_pass_all(self, sections: [Section], purpose: Purpose) -> Bool {
  every section in sections { @may_pass(section, purpose) }
}

pub spec fn Reader.may_pass(self, section: Section, purpose: Purpose) -> Bool {
  @declared_sections(purpose).has(section.name)
    or section.need == :ignorable
    or (section.need == :for_writing and purpose == :reading)
}

// The versions that the reader declared for this purpose.
pub spec fn Reader.declared_versions(self, purpose: Purpose) -> [Version] {
  if purpose == :reading { @versions + @read_only_versions } else { @versions }
}

// The names of the sections that the reader declared for this purpose.
pub spec fn Reader.declared_sections(self, purpose: Purpose) -> [Text] {
  if purpose == :reading { @sections + @read_only_sections } else { @sections }
}

// The sections that are known for some purpose, given the `names` that were declared for it.
pub spec fn known_of(sections: [Section], names: [Text]) -> [Section] {
  sections.filter(section => names.has(section.name))
}

pub spec fn unknown_of(sections: [Section], names: [Text]) -> [Section] {
  sections.filter(section => not names.has(section.name))
}

// Whether the reader could use the payload after taking these steps.
pub spec fn Reader.can_open_by(
  self,
  steps: [Conversion],
  header: Header,
  purpose: Purpose,
) -> Bool {
  @understands(header, purpose)
    and routes.is_route(steps, @conversions, header.version, @declared_versions(purpose))
}

// Whether this is the first reason that applies: the kind, then each section, then the version.
spec fn Reader.is_first_obstacle(self, why: Refusal, header: Header, purpose: Purpose) -> Bool {
  match why {
    :wrong_kind(kind) => kind == header.kind and kind != @kind
    :unknown_section(name) => header.kind == @kind
      and header.sections.find_where(section => not @may_pass(section, purpose)) is some(at)
      and header.sections[at].name == name
    :no_route(version) => version == header.version and @understands(header, purpose)
  }
}

// Says whether this reader may open an envelope for `purpose`, and by which steps.
pub fn Reader.verdict(self, header: Header, purpose: Purpose) -> Verdict {
  claim never panics
  claim terminates
  claim (result is :allowed)
    == (@understands(header, purpose) and @declared_versions(purpose).has(header.version))
  claim if result is :upgrade_first(route) { @can_open_by(route.steps, header, purpose) }
  claim if result is :refused(why) { @is_first_obstacle(why, header, purpose) }

  // A reader that has any way to use the payload isn't refused, and is given the best way.
  claim every other: List<Conversion> {
    if @can_open_by(other, header, purpose) {
      result is :allowed
        or (result is :upgrade_first(route) and routes.is_as_good(route.steps, other))
    }
  }

  // Nothing is lost if it needn't be.
  claim every other: List<Conversion> {
    if result is :upgrade_first(route)
        and route.is_lossy()
        and @can_open_by(other, header, purpose) {
      other.any(step => step.is_lossy)
    }
  }

  // This is the decision that `read`, `draft` and `upgrade` act on.
  claim match result {
    :allowed => @route(header, purpose).steps.is_empty()
    :upgrade_first(route) => @route(header, purpose) == route and not route.steps.is_empty()
    :refused(why) => @route(header, purpose) fails refusal and refusal == why
  }

  route = @route(header, purpose) catch refusal { return :refused(refusal) }
  if route.steps.is_empty() { :allowed } else { :upgrade_first(route) }
}

// The same decision for code that acts on it. The route is empty if no conversion is needed.
fn Reader.route(self, header: Header, purpose: Purpose) -> Route fails Refusal {
  claim if succeeds { @can_open_by(result.steps, header, purpose) }
  claim if fails Refusal(why) { @is_first_obstacle(why, header, purpose) }
  claim if @understands(header, purpose) and @declared_versions(purpose).has(header.version) {
    succeeds and result.steps.is_empty()
  }

  claim every other: List<Conversion> {
    if @can_open_by(other, header, purpose) { succeeds and routes.is_as_good(result.steps, other) }
  }

  @check_understood(header, purpose)

  // A rewrite's versions needn't be copied, as `usable_versions` would.
  route = match purpose {
    :reading => routes.best_route(@conversions, header.version, @usable_versions(:reading))
    :rewriting => routes.best_route(@conversions, header.version, @versions)
  }

  route else fail :no_route(header.version)
}

// Judges the kind and the sections, but not the version.
fn Reader.check_understood(self, header: Header, purpose: Purpose) fails Refusal {
  if header.kind != @kind { fail :wrong_kind(header.kind) }
  if @first_barrier(header.sections, purpose) is some(name) { fail :unknown_section(name) }
}

// Returns the name of the first unknown section that guards this purpose.
fn Reader.first_barrier(self, sections: [Section], purpose: Purpose) -> Text? {
  claim (result is none) == @may_pass_all(sections, purpose)
  claim if result is some(name) {
    sections.find_where(section => not @may_pass(section, purpose)) is some(at)
      and sections[at].name == name
  }

  if not sections.any(section => guards(section.need, purpose)) { return none }
  known = @known_names(purpose)
  for section in sections {
    if guards(section.need, purpose) and not known.has(section.name) { return section.name }
  }

  none
}

fn Reader.known_among(self, sections: [Section], purpose: Purpose) -> List<Section> {
  claim result == known_of(sections, @declared_sections(purpose))

  known = @known_names(purpose)
  sections.filter(section => known.has(section.name))
}

fn Reader.known_names(self, purpose: Purpose) -> Set<Text> {
  claim every name: Text { result.has(name) == @declared_sections(purpose).has(name) }

  var names = Set.of(@sections)
  if purpose == :reading { names.extend(@read_only_sections) }
  names
}

fn Reader.usable_versions(self, purpose: Purpose) -> List<Version> {
  match purpose {
    :reading => @versions + @read_only_versions
    :rewriting => @versions
  }
}

// Rewriting starts by reading, so whatever guards reading guards it too.
table guards(need: Need, purpose: Purpose) -> Bool {
  :ignorable   | _          => false
  :for_writing | :reading   => false
  :for_writing | :rewriting => true
  :for_reading | _          => true
}
