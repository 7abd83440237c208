// Saves an envelope in a version that the caller asks for, which the saver needn't list.

part of readers

// Who a save is for. An audience is met by any version that suits all of its members.
pub type Target = version(Version) | audience(List<Member>)

pub spec fn Target.is_met_by(self, kind: Str, version: Version) -> Bool {
  match self {
    :version(named) => version == named
    :audience(members) => suits_all(members, kind, version)
  }
}

// Whether these steps are among `conversions`, and lead from `start` to a version that meets it.
pub spec fn Target.is_reached_by(
  self,
  steps: [Conversion],
  kind: Str,
  start: Version,
  conversions: [Conversion],
) -> Bool {
  end = routes.end_of(steps, start)
  routes.is_route(steps, conversions, start, [end]) and @is_met_by(kind, end)
}

// Whether some reachable version suits the members before this one, and none suits this one too.
pub spec fn Target.is_ruled_out_by(
  self,
  member: Int,
  kind: Str,
  start: Version,
  conversions: [Conversion],
) -> Bool {
  self is :audience(members)
    and 0 <= member < members.size
    and can_suit(members[..member], kind, start, conversions)
    and not can_suit(members[..member + 1], kind, start, conversions)
}

// Whether the version meets the target, and no member lacks a section that guards its use.
pub spec fn Target.is_served_by(self, header: Header) -> Bool {
  @is_met_by(header.kind, header.version) and match self {
    :version(_) => true
    :audience(members) => every member in members {
      member.reader.understands(header, member.purpose)
    }
  }
}

// Whether this is the first member that one of these sections bars, and it names such a section.
pub spec fn Target.is_first_barred(self, why: MemberWouldRefuse, sections: [Section]) -> Bool {
  self is :audience(members)
    and members.get(why.member) is some(member)
    and why.refusal is :unknown_section(name)
    and (any section in sections {
      section.name == name and not member.reader.may_pass(section, member.purpose)
    })
    and every earlier in members[..why.member] {
      earlier.reader.may_pass_all(sections, earlier.purpose)
    }
}

spec fn is_lossless_use(verdict: Verdict) -> Bool {
  verdict is :allowed or (verdict is :upgrade_first(route) and routes.loss_count(route.steps) == 0)
}

// Returns the route that `upgrade_for` would take. It's empty if the envelope meets the target.
pub fn Reader.route_for(self, header: Header, target: Target) -> Route
    fails Refusal | NoSuitableVersion {
  claim never panics
  claim terminates
  claim if succeeds {
    @understands(header, :rewriting)
      and target.is_reached_by(result.steps, header.kind, header.version, @conversions)
  }

  claim if @understands(header, :rewriting) and target.is_met_by(header.kind, header.version) {
    succeeds and result.steps.is_empty()
  }

  // A saver that has any way to meet the target isn't refused, and is given the best way.
  claim every other: List<Conversion> {
    if @understands(header, :rewriting)
        and target.is_reached_by(other, header.kind, header.version, @conversions) {
      succeeds and routes.is_as_good(result.steps, other)
    }
  }

  claim if fails Refusal(why) {
    @is_first_obstacle(why, header, :rewriting)
      and (why is not :no_route(_) or target is :version(_))
  }

  claim if fails NoSuitableVersion(why) {
    @understands(header, :rewriting)
      and target.is_ruled_out_by(why.member, header.kind, header.version, @conversions)
  }

  @check_understood(header, :rewriting)
  target.route_from(header.kind, header.version, @conversions)
}

// Returns the envelope in a version that meets the target, going straight from the saved one. If
// that meets it already, these are the same bytes. A lossy route needs `allow_loss`.
pub fn Reader.upgrade_for<E>(
  self,
  saved: [u8],
  target: Target,
  convert: fn(Conversion, edit Content) fails E,
  allow_loss: Bool = false,
) -> List<u8>
    fails Invalid | Refusal | NoSuitableVersion | LossNotAllowed | UndeclaredSection | MemberWouldRefuse | E {
  claim if succeeds and target is :version(named) { format.decode(result).header.version == named }

  // Each member's own verdict lets it use what's saved, and by no lossy step.
  claim if succeeds and target is :audience(members) {
    format.decode(result) returns after and every member in members {
      is_lossless_use(member.reader.verdict(after.header, member.purpose))
    }
  }

  claim if succeeds {
    format.decode(saved) returns before
      and format.decode(result) returns after
      and @understands(before.header, :rewriting)
      and after.header.kind == @kind
      and after.header.version
        == routes.end_of(@route_for(before.header, target).steps, before.header.version)
      and unknown_of(after.header.sections, @sections)
        == unknown_of(before.header.sections, @sections)
  }

  // An envelope that serves the target already comes back as it is.
  claim if format.decode(saved) returns found
      and @understands(found.header, :rewriting)
      and target.is_served_by(found.header) {
    succeeds and result == saved
  }

  found = format.decode(saved)
  route = @route_for(found.header, target)
  check_consent(route, allow_loss)
  content = writable_content(self, route, found.payload, found.header.sections, convert)
  target.wrap(self, route.end(found.header.version), content, found.header.sections)
}

// Returns the route that `wrap_for` would take. It doesn't look at the content.
pub fn Draft.route_for(self, target: Target) -> Route fails Refusal | NoSuitableVersion {
  claim never panics
  claim terminates
  claim if succeeds {
    target.is_reached_by(result.steps, @reader.kind, @version, @reader.conversions)
  }

  claim if target.is_met_by(@reader.kind, @version) { succeeds and result.steps.is_empty() }
  claim every other: List<Conversion> {
    if target.is_reached_by(other, @reader.kind, @version, @reader.conversions) {
      succeeds and routes.is_as_good(result.steps, other)
    }
  }

  claim if fails Refusal(why) { target is :version(_) and why == :no_route(@version) }
  claim if fails NoSuitableVersion(why) {
    target.is_ruled_out_by(why.member, @reader.kind, @version, @reader.conversions)
  }

  target.route_from(@reader.kind, @version, @reader.conversions)
}

// Returns the bytes to save in place of the original, in a version that meets the target. The steps
// get a copy of the content, as if it had been saved and read, so the draft can be saved again. A
// lossy route needs `allow_loss`, however the draft was opened.
pub fn Draft.wrap_for<E>(
  self,
  target: Target,
  convert: fn(Conversion, edit Content) fails E = no_converter,
  allow_loss: Bool = false,
) -> List<u8>
    fails UndeclaredSection | Refusal | NoSuitableVersion | LossNotAllowed | MemberWouldRefuse | E {
  claim if succeeds and target is :version(named) { format.decode(result).header.version == named }

  // Each member's own verdict lets it use what's saved, and by no lossy step.
  claim if succeeds and target is :audience(members) {
    format.decode(result) returns after and every member in members {
      is_lossless_use(member.reader.verdict(after.header, member.purpose))
    }
  }

  claim if succeeds {
    format.decode(result) returns after
      and target.is_served_by(after.header)
      and after.header.kind == @reader.kind
      and after.header.version == routes.end_of(@route_for(target).steps, @version)
      and unknown_of(after.header.sections, @reader.sections)
        == unknown_of(@original, @reader.sections)
  }

  check_declared(@content.sections, @reader.sections)
  route = @route_for(target)
  check_consent(route, allow_loss)
  if route.steps.is_empty() { return target.wrap(@reader, @version, @content, @original) }

  as_saved = merged(@original, @content.sections, @reader.sections)
  proof read_only_sections_are_unknown(as_saved, @reader)
  proof read_only_sections_are_unknown(@original, @reader)

  // Saving keeps the read-only sections, so the steps are judged against the original's.
  prove @reader.read_only_of(as_saved) == @reader.read_only_of(@original)

  // A draft has no necessary section that its reader can't write.
  prove @reader.may_pass_all(as_saved, :rewriting)
  content = writable_content(@reader, route, @content.payload, as_saved, convert)
  target.wrap(@reader, route.end(@version), content, @original)
}

fn Target.route_from(self, kind: Str, start: Version, conversions: [Conversion]) -> Route
    fails Refusal | NoSuitableVersion {
  match self {
    :version(version) => routes.best_route(conversions, start, [version]) else fail :no_route(start)
    :audience(members) => audience_route(members, kind, start, conversions)
  }
}

// Returns the bytes to save for the content that a route has left.
fn Target.wrap(
  self,
  saver: Reader,
  version: Version,
  content: Content,
  original: [Section],
) -> List<u8> fails UndeclaredSection | MemberWouldRefuse {
  proved require @is_met_by(saver.kind, version)
  proved require every section in original {
    saver.sections.has(section.name) or section.need == :ignorable
  }

  claim if succeeds {
    format.decode(result) returns found
      and @is_served_by(found.header)
      and found.payload == content.payload
      and found.header.kind == saver.kind
      and found.header.version == version
      and known_of(found.header.sections, saver.sections) == content.sections
      and unknown_of(found.header.sections, saver.sections) == unknown_of(original, saver.sections)
  }

  spec unchanged = Header { kind: saver.kind, version, sections: original }
  claim if content.sections == known_of(original, saver.sections) and @is_served_by(unchanged) {
    succeeds and format.decode(result).header == unchanged
  }

  claim if fails UndeclaredSection(stray) {
    not saver.sections.has(stray.name)
      and content.sections.any(section => section.name == stray.name)
  }

  claim if fails MemberWouldRefuse(why) {
    content.sections.all(section => saver.sections.has(section.name))
      and @is_first_barred(why, content.sections)
  }

  header = saver.new_header(version, content.sections, original)

  // The carried sections are all ignorable, so only the content's can bar a member.
  prove every section in header.sections {
    section.need == :ignorable or content.sections.has(section)
  }

  @check_accepted(header)
  format.encode(header, content.payload)
}

// Steps may change the sections, so an audience can only judge those in the finished header.
fn Target.check_accepted(self, header: Header) fails MemberWouldRefuse {
  proved require @is_met_by(header.kind, header.version)
  claim succeeds == @is_served_by(header)
  claim if fails MemberWouldRefuse(why) { @is_first_barred(why, header.sections) }

  :audience(members) = self else return
  for at, member in members {
    if member.reader.verdict(header, member.purpose) is :refused(refusal) {
      fail MemberWouldRefuse { member: at, refusal }
    }
  }
}
