// Wraps a payload in a checked header that gives its kind, its version and its extension sections,
// and decides whether a reader may read it, may rewrite it or must first upgrade it.
//
// `wrap` makes an envelope. To open one, declare a `Reader`, and call its `verdict`, `read`,
// `draft` or `upgrade`. To save for other programs, give a `Target` to `upgrade_for` or `wrap_for`.
// To make a draft fit a size limit, call its `wrap_within` or `wrap_for_within`.

pub module

must only panic explicitly

import ./format
import ./readers
import ./routes

pub type Version = format.Version
pub type Need = format.Need
pub type Section = format.Section
pub type Header = format.Header
pub type Invalid = format.Invalid
pub type Conversion = routes.Conversion
pub type Route = routes.Route
pub type Reader = readers.Reader
pub type Purpose = readers.Purpose
pub type Verdict = readers.Verdict
pub type Refusal = readers.Refusal
pub type Content = readers.Content
pub type Opened = readers.Opened
pub type NoConverter = readers.NoConverter
pub type Draft = readers.Draft
pub type LossNotAllowed = readers.LossNotAllowed
pub type UndeclaredSection = readers.UndeclaredSection
pub type Target = readers.Target
pub type Member = readers.Member
pub type NoSuitableVersion = readers.NoSuitableVersion
pub type MemberWouldRefuse = readers.MemberWouldRefuse
pub type Fitted = readers.Fitted
pub type TooLarge = readers.TooLarge

// Returns the bytes to save for a new payload. To change a saved one, use `Reader.draft`, which
// keeps the sections that you don't know.
pub fn wrap(kind: Str, version: Version, payload: [u8], sections: [Section] = []) -> List<u8> {
  claim never panics
  claim terminates
  claim format.decode(result) returns found
    and found.header.kind == kind
    and found.header.version == version
    and found.header.sections == sections
    and found.payload == payload

  format.encode(Header { kind, version, sections }, payload)
}

// Checks a whole envelope and returns its header, without opening the payload.
pub fn inspect(saved: [u8]) -> Header fails Invalid {
  claim never panics
  claim terminates
  claim succeeds == (format.decode(saved) succeeds)
  claim if succeeds { result == format.decode(saved).header }
  claim if fails Invalid(why) { format.decode(saved) fails problem and problem == why }

  format.decode(saved).header
}

// Declares a conversion that keeps all that the payload says.
pub fn lossless(from: Version, to: Version) -> Conversion {
  claim result.from == from and result.to == to and not result.is_lossy

  Conversion { from, to, is_lossy: false }
}

// Declares a conversion that may lose something. It's only used where no lossless route exists, and
// for rewriting, only by a call that allows loss.
pub fn lossy(from: Version, to: Version) -> Conversion {
  claim result.from == from and result.to == to and result.is_lossy

  Conversion { from, to, is_lossy: true }
}
