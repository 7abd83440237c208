// Proves that `wrap_for_within` fits what `wrap_for` saves, whatever the converter does. It isn't a
// part of proved.stet, since claims that name the calls of `wrap_for` stop the prover from finding
// the proofs about `wrap_for` there.

import ./converter { Converter }
import ../readers { Draft, Fitted, Reader, Target, TooLarge }

// The draft is any that the reader has opened, with any content.
pub fn wrap_for_within(
  reader: Reader,
  opened: Draft,
  target: Target,
  limit: Int,
  allow_loss: Bool,
) -> Fitted {
  proved require opened.belongs_to(reader)
  claim never panics
  claim terminates

  // It saves once, as with no limit, and then only fits what that gave.
  claim Draft.wrap_for.calls.size == 1
  claim before Draft.wrap_for(from, to, _, consent) {
    identical(from, opened) and to == target and consent == allow_loss
  }

  claim if succeeds {
    last Draft.wrap_for returned whole and readers.is_fitted(result, whole, reader.sections, limit)
  }

  claim if fails TooLarge(why) {
    last Draft.wrap_for returned whole and readers.is_too_large(why, whole, reader.sections, limit)
  }

  claim if Draft.wrap_for returned _ { succeeds or fails TooLarge(_) }

  opened.wrap_for_within(
    target,
    limit,
    (step, edit content) => Converter.convert(step, edit content),
    allow_loss,
  )
}
