// The claims about a user's converter in a save for a target.

part of proved

pub fn upgrade_for(reader: Reader, saved: [u8], target: Target, allow_loss: Bool) -> List<u8> {
  claim never panics
  claim terminates

  // No step sees a payload that the saver mayn't rewrite, and none follows one that failed.
  claim before Converter.convert(_, _) {
    format.decode(saved) returns found and reader.understands(found.header, :rewriting)
  }

  claim before Converter.convert(_, given) { reader.may_pass_all(given.sections, :rewriting) }
  claim before Converter.convert(_, _) { Converter.convert never failed }
  claim if Converter.convert failed _ { fails StepFailed(_) }

  // The content passes untouched from the envelope, through each step, to what's written.
  claim before Converter.convert(_, given) {
    format.decode(saved) returns found and is_latest(given, reader, found)
  }

  claim if succeeds {
    format.decode(saved) returns found and is_written(result, reader, found)
  }

  // The steps are those that asking gives, and all are run before the members judge the result.
  claim before Converter.convert(step, _) {
    format.decode(saved) returns found
      and reader.route_for(found.header, target) returns route
      and is_next(step, route)
  }

  claim if succeeds or fails MemberWouldRefuse(_) {
    format.decode(saved) returns found
      and reader.route_for(found.header, target) returns route
      and Converter.convert.calls.size == route.steps.size
  }

  // A lossy route is stopped before any step, unless the call allows loss.
  claim before Converter.convert(step, _) { allow_loss or not step.is_lossy }
  claim if not allow_loss
      and format.decode(saved) returns found
      and reader.route_for(found.header, target) returns route
      and routes.loss_count(route.steps) > 0 {
    fails LossNotAllowed(_) and Converter.convert never called
  }

  // It only fails for a true reason.
  claim if fails Invalid(why) { format.decode(saved) fails problem and problem == why }
  claim if fails Refusal(why) {
    format.decode(saved) returns found
      and reader.route_for(found.header, target) fails Refusal(asked)
      and asked == why
  }

  claim if fails NoSuitableVersion(why) {
    format.decode(saved) returns found
      and reader.route_for(found.header, target) fails NoSuitableVersion(asked)
      and asked == why
  }

  claim if fails LossNotAllowed(loss) {
    not allow_loss
      and format.decode(saved) returns found
      and reader.route_for(found.header, target) returns route
      and is_first_loss(loss.step, route)
  }

  claim if fails StepFailed(why) { Converter.convert failed why }
  claim if fails UndeclaredSection(stray) {
    format.decode(saved) returns found
      and reader.route_for(found.header, target) returns route
      and was_left_undeclared(stray.name, reader, route, found.header.sections)
  }

  claim if fails MemberWouldRefuse(why) {
    if Converter.convert called {
      last Converter.convert(_, left) returned _
        and target.is_first_barred(why, reader.without_read_only(left.sections))
    } else {
      format.decode(saved) returns found
        and target.is_first_barred(why, known_of(found.header.sections, reader.sections))
    }
  }

  reader.upgrade_for(
    saved,
    target,
    (step, edit content) => Converter.convert(step, edit content),
    allow_loss,
  )
}

spec fn is_all_declared(opened: Draft, reader: Reader) -> Bool {
  every section in opened.content.sections { reader.sections.has(section.name) }
}

// The draft is any that the reader has opened, with any content.
pub fn wrap_for(reader: Reader, opened: Draft, target: Target, allow_loss: Bool) -> List<u8> {
  proved require opened.belongs_to(reader)
  claim never panics
  claim terminates

  // An undeclared section in the draft comes before all else.
  claim if not is_all_declared(opened, reader) {
    fails UndeclaredSection(_) and Converter.convert never called
  }

  claim before Converter.convert(_, given) { reader.may_pass_all(given.sections, :rewriting) }
  claim before Converter.convert(_, _) { Converter.convert never failed }
  claim if Converter.convert failed _ { fails StepFailed(_) }

  // The steps get what they would if the draft had been saved and read.
  claim before Converter.convert(_, given) {
    opened.wrap() returns saved
      and format.decode(saved) returns found
      and is_latest(given, reader, found)
  }

  claim if succeeds {
    opened.wrap() returns saved
      and format.decode(saved) returns found
      and is_written(result, reader, found)
  }

  claim before Converter.convert(step, _) {
    opened.route_for(target) returns route and is_next(step, route)
  }

  claim if succeeds or fails MemberWouldRefuse(_) {
    opened.route_for(target) returns route and Converter.convert.calls.size == route.steps.size
  }

  claim before Converter.convert(step, _) { allow_loss or not step.is_lossy }
  claim if not allow_loss
      and is_all_declared(opened, reader)
      and opened.route_for(target) returns route
      and routes.loss_count(route.steps) > 0 {
    fails LossNotAllowed(_) and Converter.convert never called
  }

  claim if fails Refusal(why) {
    opened.route_for(target) fails Refusal(asked) and asked == why
  }

  claim if fails NoSuitableVersion(why) {
    opened.route_for(target) fails NoSuitableVersion(asked) and asked == why
  }

  claim if fails LossNotAllowed(loss) {
    not allow_loss and opened.route_for(target) returns route and is_first_loss(loss.step, route)
  }

  claim if fails StepFailed(why) { Converter.convert failed why }
  claim if fails UndeclaredSection(stray) {
    if Converter.convert called {
      opened.route_for(target) returns route
        and was_left_undeclared(stray.name, reader, route, opened.original_sections())
    } else {
      not reader.sections.has(stray.name)
        and opened.content.sections.any(section => section.name == stray.name)
    }
  }

  claim if fails MemberWouldRefuse(why) {
    if Converter.convert called {
      last Converter.convert(_, left) returned _
        and target.is_first_barred(why, reader.without_read_only(left.sections))
    } else {
      target.is_first_barred(why, opened.content.sections)
    }
  }

  opened.wrap_for(target, (step, edit content) => Converter.convert(step, edit content), allow_loss)
}
