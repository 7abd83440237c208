// This file is only here to prove that `wrap_for_within` fits what `wrap_for` saves, whatever the
// converter does. It's apart from proved.stet, since claims that name the calls of `wrap_for` stop
// the prover from finding the proofs about `wrap_for` there.

import ./readers { Content, Draft, Fitted, Reader, Target, TooLarge }
import ./routes { Conversion }

pub data StepFailed { code: Int }

// Nothing is assumed about what a provider does.
pub port Converter {
  convert(step: Conversion, edit content: Content) fails StepFailed
}

// The draft is any that the reader has opened, with any content.
pub fn wrap_for_within(
  reader: Reader,
  opened: Draft,
  target: Target,
  limit: Int,
  allow_loss: Bool,
) -> Fitted {
  proved require opened.belongs_to(reader)
  claim never panics
  claim terminates

  // It saves once, as with no limit, and then only fits what that gave.
  claim Draft.wrap_for.calls.size == 1
  claim before Draft.wrap_for(from, to, _, consent) {
    identical(from, opened) and to == target and consent == allow_loss
  }

  claim if succeeds {
    last Draft.wrap_for returned whole and readers.is_fitted(result, whole, reader.sections, limit)
  }

  claim if fails TooLarge(why) {
    last Draft.wrap_for returned whole and readers.is_too_large(why, whole, reader.sections, limit)
  }

  claim if Draft.wrap_for returned _ { succeeds or fails TooLarge(_) }

  opened.wrap_for_within(
    target,
    limit,
    (step, edit content) => Converter.convert(step, edit content),
    allow_loss,
  )
}
