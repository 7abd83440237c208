// The claims about a user's converter in a read, a draft and an upgrade.

part of proved

// Whether as many steps have been run as the verdict asks for.
spec fn is_carried_out(verdict: Verdict) -> Bool {
  match verdict {
    :allowed => Converter.convert.calls.size == 0
    :upgrade_first(route) => Converter.convert.calls.size == route.steps.size
    :refused(_) => false
  }
}

// Whether the verdict's route has a lossy step, and the call doesn't allow one.
spec fn lacks_consent(verdict: Verdict, allow_loss: Bool) -> Bool {
  not allow_loss and verdict is :upgrade_first(route) and routes.loss_count(route.steps) > 0
}

pub fn read(reader: Reader, saved: [u8]) -> Opened
    fails Invalid | Refusal | StepFailed | UndeclaredSection {
  // No bytes can crash it or hang it, which would leave the other claims true.
  claim never panics
  claim terminates

  // Not even a conversion sees a payload that its reader mayn't read.
  claim before Converter.convert(_, _) {
    format.decode(saved) returns found and reader.understands(found.header, :reading)
  }

  // That holds for the sections that a conversion adds too, both for later steps and for the
  // caller.
  claim before Converter.convert(_, given) { reader.may_pass_all(given.sections, :reading) }
  claim if succeeds { reader.may_pass_all(result.content.sections, :reading) }

  // No step follows one that failed, and nothing is returned after it.
  claim before Converter.convert(_, _) { Converter.convert never failed }
  claim if succeeds { Converter.convert never failed }

  // The steps that were run are the route's, once each and in order.
  claim if succeeds {
    Converter.convert.calls.map(call => call.args.step) == result.route.steps
  }

  // The content passes untouched from the envelope, through each step, to the caller.
  claim before Converter.convert(_, given) {
    format.decode(saved) returns found and is_latest(given, reader, found)
  }

  claim if succeeds {
    format.decode(saved) returns found and is_latest(result.content, reader, found)
  }

  // It keeps to the verdict: unless that's a refusal, only a conversion can make it fail.
  claim if format.decode(saved) returns found
      and reader.verdict(found.header, :reading) is not :refused(_) {
    succeeds or Converter.convert failed _ or fails UndeclaredSection(_)
  }

  // The steps are the verdict's, even in a call that goes on to fail, and none is left out.
  claim before Converter.convert(step, _) {
    format.decode(saved) returns found
      and reader.verdict(found.header, :reading) is :upgrade_first(route)
      and is_next(step, route)
  }

  claim if succeeds {
    format.decode(saved) returns found and is_carried_out(reader.verdict(found.header, :reading))
  }

  // It only fails for a true reason: the bytes' fault, the verdict's refusal or a step's failure.
  claim if fails Invalid(why) { format.decode(saved) fails problem and problem == why }
  claim if fails Refusal(why) {
    format.decode(saved) returns found and reader.verdict(found.header, :reading) == :refused(why)
  }

  claim if fails StepFailed(why) { Converter.convert failed why }

  // Or else a step added a section that the reader would have to know.
  claim if fails UndeclaredSection(stray) { was_barred_by(stray.name, reader, :reading) }

  reader.read(saved, (step, edit content) => Converter.convert(step, edit content))
}

pub fn draft(reader: Reader, saved: [u8], allow_loss: Bool) -> Draft
    fails Invalid | Refusal | LossNotAllowed | StepFailed | UndeclaredSection {
  claim never panics
  claim terminates

  claim before Converter.convert(_, _) {
    format.decode(saved) returns found and reader.understands(found.header, :rewriting)
  }

  claim before Converter.convert(_, given) { reader.may_pass_all(given.sections, :rewriting) }
  claim if succeeds { reader.may_pass_all(result.content.sections, :rewriting) }
  claim before Converter.convert(_, _) { Converter.convert never failed }
  claim if succeeds { Converter.convert never failed }
  claim if succeeds {
    Converter.convert.calls.map(call => call.args.step) == result.route.steps
  }

  claim before Converter.convert(_, given) {
    format.decode(saved) returns found and is_latest(given, reader, found)
  }

  claim if succeeds {
    format.decode(saved) returns found
      and is_rewritten(result.content.payload, result.content.sections, reader, found)
  }

  claim if format.decode(saved) returns found
      and reader.verdict(found.header, :rewriting) is not :refused(_)
      and not lacks_consent(reader.verdict(found.header, :rewriting), allow_loss) {
    succeeds or Converter.convert failed _ or fails UndeclaredSection(_)
  }

  claim before Converter.convert(step, _) {
    format.decode(saved) returns found
      and reader.verdict(found.header, :rewriting) is :upgrade_first(route)
      and is_next(step, route)
  }

  claim if succeeds {
    format.decode(saved) returns found and is_carried_out(reader.verdict(found.header, :rewriting))
  }

  claim if fails Invalid(why) { format.decode(saved) fails problem and problem == why }
  claim if fails Refusal(why) {
    format.decode(saved) returns found and reader.verdict(found.header, :rewriting) == :refused(why)
  }

  claim if fails StepFailed(why) { Converter.convert failed why }
  claim if fails UndeclaredSection(stray) {
    was_barred_by(stray.name, reader, :rewriting)
      or (format.decode(saved) returns found
        and is_carried_out(reader.verdict(found.header, :rewriting))
        and was_disturbed(stray.name, reader, found.header.sections))
  }

  // No lossy step is ever run in a call that doesn't allow loss.
  claim before Converter.convert(step, _) { allow_loss or not step.is_lossy }

  // Such a call is stopped just when its route is lossy, before any step, and names the first loss.
  claim if format.decode(saved) returns found
      and lacks_consent(reader.verdict(found.header, :rewriting), allow_loss) {
    fails LossNotAllowed(_) and Converter.convert never called
  }

  claim if fails LossNotAllowed(loss) {
    not allow_loss
      and format.decode(saved) returns found
      and reader.verdict(found.header, :rewriting) is :upgrade_first(route)
      and is_first_loss(loss.step, route)
  }

  opened =
    reader.draft(saved, (step, edit content) => Converter.convert(step, edit content), allow_loss)
  prove Converter.convert.calls.size == opened.route.steps.size
  prove every at, step in opened.route.steps { Converter.convert.calls[at].args.step == step }
  opened
}

pub fn upgrade(reader: Reader, saved: [u8], allow_loss: Bool) -> List<u8>
    fails Invalid | Refusal | LossNotAllowed | StepFailed | UndeclaredSection {
  claim never panics
  claim terminates

  claim before Converter.convert(_, _) {
    format.decode(saved) returns found and reader.understands(found.header, :rewriting)
  }

  claim before Converter.convert(_, given) { reader.may_pass_all(given.sections, :rewriting) }
  claim before Converter.convert(_, _) { Converter.convert never failed }
  claim if succeeds { Converter.convert never failed }
  claim before Converter.convert(_, given) {
    format.decode(saved) returns found and is_latest(given, reader, found)
  }

  // What's written is what the last step left.
  claim if succeeds {
    format.decode(saved) returns found and is_written(result, reader, found)
  }

  claim before Converter.convert(step, _) {
    format.decode(saved) returns found
      and reader.verdict(found.header, :rewriting) is :upgrade_first(route)
      and is_next(step, route)
  }

  claim if succeeds {
    format.decode(saved) returns found and is_carried_out(reader.verdict(found.header, :rewriting))
  }

  claim if fails Invalid(why) { format.decode(saved) fails problem and problem == why }
  claim if fails Refusal(why) {
    format.decode(saved) returns found and reader.verdict(found.header, :rewriting) == :refused(why)
  }

  claim if fails StepFailed(why) { Converter.convert failed why }
  claim if fails UndeclaredSection(stray) {
    format.decode(saved) returns found
      and reader.verdict(found.header, :rewriting) is :upgrade_first(route)
      and was_left_undeclared(stray.name, reader, route, found.header.sections)
  }

  claim before Converter.convert(step, _) { allow_loss or not step.is_lossy }
  claim if format.decode(saved) returns found
      and lacks_consent(reader.verdict(found.header, :rewriting), allow_loss) {
    fails LossNotAllowed(_) and Converter.convert never called
  }

  claim if fails LossNotAllowed(loss) {
    not allow_loss
      and format.decode(saved) returns found
      and reader.verdict(found.header, :rewriting) is :upgrade_first(route)
      and is_first_loss(loss.step, route)
  }

  reader.upgrade(saved, (step, edit content) => Converter.convert(step, edit content), allow_loss)
}

// With no converter, a payload that needs a step is never passed off as converted.
pub fn read_as_is(reader: Reader, saved: [u8]) -> Opened
    fails Invalid | Refusal | UndeclaredSection | NoConverter {
  claim if format.decode(saved) returns found
      and reader.verdict(found.header, :reading) is :upgrade_first(route) {
    fails NoConverter(missing) and route.steps.first() == missing.step
  }

  reader.read(saved)
}

pub fn draft_as_is(reader: Reader, saved: [u8], allow_loss: Bool) -> Draft
    fails Invalid | Refusal | LossNotAllowed | UndeclaredSection | NoConverter {
  // These two lead the prover to the third, by saying which step the default converter is given.
  claim if fails NoConverter(missing) { readers.no_converter(missing.step, _) called }
  claim before readers.no_converter(step, _) {
    format.decode(saved) returns found
      and reader.verdict(found.header, :rewriting) is :upgrade_first(route)
      and route.steps.first() == step
  }

  claim if format.decode(saved) returns found
      and reader.verdict(found.header, :rewriting) is :upgrade_first(route)
      and (allow_loss or not route.is_lossy()) {
    fails NoConverter(missing) and route.steps.first() == missing.step
  }

  // Loss that isn't allowed is reported first.
  claim if format.decode(saved) returns found
      and lacks_consent(reader.verdict(found.header, :rewriting), allow_loss) {
    fails LossNotAllowed(_)
  }

  reader.draft(saved, allow_loss: allow_loss)
}

// What's wrapped comes back whole to a reader that declares its kind, version and sections.
pub fn wrap_and_read(
  reader: Reader,
  version: Version,
  payload: [u8],
  sections: [Section],
) -> Opened {
  proved require reader.declared_versions(:reading).has(version)
  proved require every section in sections { reader.declared_sections(:reading).has(section.name) }
  claim succeeds
    and result.version == version
    and result.content.payload == payload
    and result.content.sections == sections

  reader.read(envelope.wrap(reader.kind, version, payload, sections))
}
