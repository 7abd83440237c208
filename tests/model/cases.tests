// What a call is given, and the ways that it can end.

import envelope { Content, Conversion, Header, Reader, Refusal, Section, Target }

// These are few, so that they often meet, and some are the start of others.
pub const names: List<Text> = ["", "tag", "tags", "Tags"]
pub const version_count = 4

// What the converter does at one call. It leaves this content even if it then fails.
pub data Turn { leaves: Content, is_failure: Bool }

pub data Case {
  reader: Reader,
  kind: Text,
  version: u32,
  sections: List<Section>,
  payload: List<u8>,
  turns: List<Turn>,
  allow_loss: Bool,
  target: Target,
  // What a draft is changed to before it's saved for the target, and that call's own consent.
  edited: Content,
  allow_loss_in_save: Bool,
  limit: Int,
}

pub type Job =
  | read
  | draft
  | upgrade
  | ask_header
  | upgrade_for
  | ask_draft
  | wrap_for
  | wrap_within
  | wrap_for_within

pub data Call { step: Conversion, given: Content }

pub type Outcome =
  | opened(u32, List<Conversion>, Content)
  | written(List<u8>)
  | refused(Refusal)
  | loss_not_allowed(Conversion)
  | broken(Conversion)
  | undeclared(Text)
  // Only the model gives this. The call has to name one of these as undeclared.
  | disturbed(List<Text>)
  | route(List<Conversion>)
  | unsuited(Int)
  | member_refuses(Int, Refusal)
  | fitted(List<u8>, List<Text>)
  | too_large(Int, Int)

pub fn Case.saved(self) -> List<u8> { envelope.wrap(@kind, @version, @payload, @sections) }

pub fn Case.header(self) -> Header {
  Header { kind: @kind, version: @version, sections: @sections }
}
