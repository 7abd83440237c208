// Finds a version that every member of an audience can use.

part of readers

// A program that a save is for, and what it has to be able to do with it.
pub data Member { reader: Reader, purpose: Purpose }

// The saver can reach no version that suits the whole audience, even with loss. This is the
// position of the member that rules out the last one.
pub data NoSuitableVersion { member: Size }

NoSuitableVersion is Shown {
  fn text(self) -> Text {
    "no reachable version suits member {@member} and those before it"
  }
}

// The version suits the audience, but the finished envelope has a section that a member would have
// to know. This is the position of the first such member.
pub data MemberWouldRefuse { member: Size, refusal: Refusal }

MemberWouldRefuse is Shown {
  fn text(self) -> Text { "member {@member} would refuse it: {@refusal}" }
}

// Returns the saver's best route from `start` to a version that suits every member.
fn audience_route(members: [Member], kind: Str, start: Version, conversions: [Conversion]) -> Route
    fails NoSuitableVersion {
  var goals = routes.reachable_from(conversions, start)
  for at, member in members {
    suitable = member.suitable_versions(kind)
    goals.retain(version => suitable.has(version))
    if goals.is_empty() { fail NoSuitableVersion { member: at } }
  }

  routes.best_route(conversions, start, goals) else panic("each goal is reachable")
}

// Returns the versions of this kind that the member can open, as they are or without loss.
fn Member.suitable_versions(self, kind: Str) -> Set<Version> {
  if @reader.kind != kind { return Set() }
  routes.lossless_starts(@reader.conversions, @reader.usable_versions(@purpose))
}
