// Makes a case's call on the real package, and records what its converter is given.

import envelope {
  Content, Conversion, LossNotAllowed, MemberWouldRefuse, NoSuitableVersion, Refusal, TooLarge,
  UndeclaredSection,
}
import ../helpers { Broken }
import ./cases { Call, Case, Job, Outcome }

fn Case.convert(self, step: Conversion, edit content: Content, edit calls: List<Call>) {
  turn = @turns[calls.size]
  calls.push(Call { step, given: content })
  content = turn.leaves
  if turn.is_failure { fail Broken { at: step } }
}

fn Case.draft(self, edit calls: List<Call>) -> envelope.Draft {
  @reader.draft(@saved(), (step, edit it) => @convert(step, edit it, edit calls), @allow_loss)
}

fn Case.edited_draft(self, edit calls: List<Call>) -> envelope.Draft {
  var draft = @draft(edit calls)
  draft.content = @edited
  draft
}

// Returns how the job ended, and the calls that its converter got.
pub fn run_job(case: Case, job: Job) -> (Outcome, List<Call>) {
  var calls = List<Call>()
  outcome: Outcome = {
    match job {
      :read => {
        got = case.reader.read(
          case.saved(),
          (step, edit it) => case.convert(step, edit it, edit calls),
        )
        :opened(got.version, got.route.steps, got.content)
      }
      :draft => {
        got = case.draft(edit calls)
        :opened(got.version, got.route.steps, got.content)
      }
      :upgrade => :written(
        case.reader.upgrade(
          case.saved(),
          (step, edit it) => case.convert(step, edit it, edit calls),
          case.allow_loss,
        )
      )
      :ask_header => :route(case.reader.route_for(case.header(), case.target).steps)
      :upgrade_for => :written(
        case.reader.upgrade_for(
          case.saved(),
          case.target,
          (step, edit it) => case.convert(step, edit it, edit calls),
          case.allow_loss_in_save,
        )
      )
      :ask_draft => :route(case.edited_draft(edit calls).route_for(case.target).steps)
      :wrap_for => {
        draft = case.edited_draft(edit calls)
        :written(
          draft.wrap_for(
            case.target,
            (step, edit it) => case.convert(step, edit it, edit calls),
            case.allow_loss_in_save,
          )
        )
      }
      :wrap_within => {
        got = case.edited_draft(edit calls).wrap_within(case.limit)
        :fitted(got.bytes, got.left_out)
      }
      :wrap_for_within => {
        draft = case.edited_draft(edit calls)
        got = draft.wrap_for_within(
          case.target,
          case.limit,
          (step, edit it) => case.convert(step, edit it, edit calls),
          case.allow_loss_in_save,
        )
        :fitted(got.bytes, got.left_out)
      }
    }
  } catch problem {
    match problem {
      Refusal(why) => :refused(why)
      LossNotAllowed(loss) => :loss_not_allowed(loss.step)
      Broken(broken) => :broken(broken.at)
      UndeclaredSection(stray) => :undeclared(stray.name)
      NoSuitableVersion(why) => :unsuited(why.member)
      MemberWouldRefuse(why) => :member_refuses(why.member, why.refusal)
      TooLarge(why) => :too_large(why.needed, why.limit)
      envelope.Invalid(why) => panic("a sound envelope was refused: {why}")
    }
  }

  (outcome, calls)
}
