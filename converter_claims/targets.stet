// The claims about a user's converter in a save for a target.

part of proved

// Whether the route goes on with this step, after as many as have been run.
spec fn is_next_on(step: Conversion, route: Route) -> Bool {
  route.steps.get(Converter.convert.calls.size) == step
}

spec fn is_first_loss_on(step: Conversion, route: Route) -> Bool {
  route.steps.find_where(each => each.is_lossy) is some(at) and route.steps[at] == step
}

// Whether the last step left a necessary section of this name that the reader can't write, or else
// ended the route, and left an unlisted one or disturbed a read-only one.
spec fn was_left_undeclared(name: Str, reader: Reader, route: Route, original: [Section]) -> Bool {
  was_barred_by(name, reader, :rewriting)
    or (Converter.convert.calls.size == route.steps.size
      and (was_left_unlisted(name, reader) or was_disturbed(name, reader, original)))
}

pub fn upgrade_for(reader: Reader, saved: [u8], target: Target, allow_loss: Bool) -> List<u8> {
  claim never panics
  claim terminates

  // No step sees a payload that the saver mayn't rewrite, and none follows one that failed.
  claim before Converter.convert(_, _) {
    format.decode(saved) returns found and reader.understands(found.header, :rewriting)
  }

  claim before Converter.convert(_, given) { reader.may_pass_all(given.sections, :rewriting) }
  claim before Converter.convert(_, _) { Converter.convert never failed }
  claim if Converter.convert failed _ { fails StepFailed(_) }

  // The content passes untouched from the envelope, through each step, to what's written.
  claim before Converter.convert(_, given) {
    format.decode(saved) returns found and is_latest(given, reader, found)
  }

  claim if succeeds {
    format.decode(saved) returns found
      and format.decode(result) returns written
      and is_rewritten(
        written.payload,
        known_of(written.header.sections, reader.sections),
        reader,
        found,
      )
  }

  // The steps are those that asking gives, and all are run before the members judge the result.
  claim before Converter.convert(step, _) {
    format.decode(saved) returns found
      and reader.route_for(found.header, target) returns route
      and is_next_on(step, route)
  }

  claim if succeeds or fails MemberWouldRefuse(_) {
    format.decode(saved) returns found
      and reader.route_for(found.header, target) returns route
      and Converter.convert.calls.size == route.steps.size
  }

  // A lossy route is stopped before any step, unless the call allows loss.
  claim before Converter.convert(step, _) { allow_loss or not step.is_lossy }
  claim if not allow_loss
      and format.decode(saved) returns found
      and reader.route_for(found.header, target) returns route
      and routes.loss_count(route.steps) > 0 {
    fails LossNotAllowed(_) and Converter.convert never called
  }

  // It only fails for a true reason.
  claim if fails Invalid(why) { format.decode(saved) fails problem and problem == why }
  claim if fails Refusal(why) {
    format.decode(saved) returns found
      and reader.route_for(found.header, target) fails Refusal(asked)
      and asked == why
  }

  claim if fails NoSuitableVersion(why) {
    format.decode(saved) returns found
      and reader.route_for(found.header, target) fails NoSuitableVersion(asked)
      and asked == why
  }

  claim if fails LossNotAllowed(loss) {
    not allow_loss
      and format.decode(saved) returns found
      and reader.route_for(found.header, target) returns route
      and is_first_loss_on(loss.step, route)
  }

  claim if fails StepFailed(why) { Converter.convert failed why }
  claim if fails UndeclaredSection(stray) {
    format.decode(saved) returns found
      and reader.route_for(found.header, target) returns route
      and was_left_undeclared(stray.name, reader, route, found.header.sections)
  }

  claim if fails MemberWouldRefuse(why) {
    if Converter.convert called {
      last Converter.convert(_, left) returned _
        and target.is_first_barred(why, reader.without_read_only(left.sections))
    } else {
      format.decode(saved) returns found
        and target.is_first_barred(why, known_of(found.header.sections, reader.sections))
    }
  }

  reader.upgrade_for(
    saved,
    target,
    (step, edit content) => Converter.convert(step, edit content),
    allow_loss,
  )
}

// Whether this is what the last conversion left, without the read-only sections, which it left as
// they were. If none has run, it's the draft's content.
spec fn is_rewritten_from(
  payload: [u8],
  sections: [Section],
  reader: Reader,
  draft: Draft,
) -> Bool {
  if Converter.convert called {
    last Converter.convert(_, left) returned _
      and left.payload == payload
      and reader.without_read_only(left.sections) == sections
      and reader.read_only_of(left.sections) == reader.read_only_of(draft.original_sections())
  } else {
    payload == draft.content.payload and sections == draft.content.sections
  }
}

spec fn is_all_declared(opened: Draft, reader: Reader) -> Bool {
  every section in opened.content.sections { reader.sections.has(section.name) }
}

// The draft is any that the reader has opened, with any content.
pub fn wrap_for(reader: Reader, opened: Draft, target: Target, allow_loss: Bool) -> List<u8> {
  proved require opened.belongs_to(reader)
  claim never panics
  claim terminates

  // An undeclared section in the draft comes before all else.
  claim if not is_all_declared(opened, reader) {
    fails UndeclaredSection(_) and Converter.convert never called
  }

  claim before Converter.convert(_, given) { reader.may_pass_all(given.sections, :rewriting) }
  claim before Converter.convert(_, _) { Converter.convert never failed }
  claim if Converter.convert failed _ { fails StepFailed(_) }

  // The steps get what they would if the draft had been saved and read.
  claim before Converter.convert(_, given) {
    opened.wrap() returns saved
      and format.decode(saved) returns found
      and is_latest(given, reader, found)
  }

  claim if succeeds {
    format.decode(result) returns written
      and is_rewritten_from(
        written.payload,
        known_of(written.header.sections, reader.sections),
        reader,
        opened,
      )
  }

  claim before Converter.convert(step, _) {
    opened.route_for(target) returns route and is_next_on(step, route)
  }

  claim if succeeds or fails MemberWouldRefuse(_) {
    opened.route_for(target) returns route and Converter.convert.calls.size == route.steps.size
  }

  claim before Converter.convert(step, _) { allow_loss or not step.is_lossy }
  claim if not allow_loss
      and is_all_declared(opened, reader)
      and opened.route_for(target) returns route
      and routes.loss_count(route.steps) > 0 {
    fails LossNotAllowed(_) and Converter.convert never called
  }

  claim if fails Refusal(why) {
    opened.route_for(target) fails Refusal(asked) and asked == why
  }

  claim if fails NoSuitableVersion(why) {
    opened.route_for(target) fails NoSuitableVersion(asked) and asked == why
  }

  claim if fails LossNotAllowed(loss) {
    not allow_loss and opened.route_for(target) returns route and is_first_loss_on(loss.step, route)
  }

  claim if fails StepFailed(why) { Converter.convert failed why }
  claim if fails UndeclaredSection(stray) {
    if Converter.convert called {
      opened.route_for(target) returns route
        and was_left_undeclared(stray.name, reader, route, opened.original_sections())
    } else {
      not reader.sections.has(stray.name)
        and opened.content.sections.any(section => section.name == stray.name)
    }
  }

  claim if fails MemberWouldRefuse(why) {
    if Converter.convert called {
      last Converter.convert(_, left) returned _
        and target.is_first_barred(why, reader.without_read_only(left.sections))
    } else {
      target.is_first_barred(why, opened.content.sections)
    }
  }

  wrapped = opened.wrap_for(
    target,
    (step, edit content) => Converter.convert(step, edit content),
    allow_loss,
  )
  prove format.decode(wrapped) succeeds
  spec written = format.decode(wrapped)
  spec own = known_of(written.header.sections, reader.sections)
  prove if Converter.convert never called { written.payload == opened.content.payload }
  prove if Converter.convert never called { own == opened.content.sections }
  prove if Converter.convert called {
    last Converter.convert(_, left) returned _ and left.payload == written.payload
  }

  prove if Converter.convert called {
    last Converter.convert(_, left) returned _ and reader.without_read_only(left.sections) == own
  }

  wrapped
}
