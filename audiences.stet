// Finds a version that every member of an audience can use.

part of readers

// A program that a save is for, and what it has to be able to do with it.
pub data Member { reader: Reader, purpose: Purpose }

// The saver can reach no version that suits the whole audience, even with loss. This is the
// position of the member that rules out the last one.
pub data NoSuitableVersion { member: Size }

NoSuitableVersion is Shown {
  fn text(self) -> Text {
    "no reachable version suits member {@member} and those before it"
  }
}

// The version suits the audience, but the finished envelope has a section that a member would have
// to know. This is the position of the first such member.
pub data MemberWouldRefuse { member: Size, refusal: Refusal }

MemberWouldRefuse is Shown {
  fn text(self) -> Text {
    claim words.is_one_line(result)

    opening = "member {@member} would refuse it: "
    reason = @refusal.text()
    proof words.ascii_is_one_line(opening)
    opening + reason
  }
}

// Whether each member has this kind, and can open this version as it is or without loss.
spec fn suits_all(members: [Member], kind: Str, version: Version) -> Bool {
  every member in members { suits(member, kind, version) }
}

spec fn suits(member: Member, kind: Str, version: Version) -> Bool {
  reader = member.reader
  reader.kind == kind
    and routes.leads_without_loss(
      reader.conversions,
      version,
      reader.declared_versions(member.purpose),
    )
}

// Whether the conversions lead to any version that suits these members.
spec fn can_suit(members: [Member], kind: Str, start: Version, conversions: [Conversion]) -> Bool {
  any version: Version {
    routes.leads_to(conversions, start, version) and suits_all(members, kind, version)
  }
}

// Returns the saver's best route from `start` to a version that suits every member.
fn audience_route(members: [Member], kind: Str, start: Version, conversions: [Conversion]) -> Route
    fails NoSuitableVersion {
  claim never panics
  claim terminates
  claim if succeeds {
    Target.audience(members).is_reached_by(result.steps, kind, start, conversions)
  }

  claim every other: List<Conversion> {
    if Target.audience(members).is_reached_by(other, kind, start, conversions) {
      succeeds and routes.is_as_good(result.steps, other)
    }
  }

  claim if fails NoSuitableVersion(why) {
    Target.audience(members).is_ruled_out_by(why.member, kind, start, conversions)
  }

  var goals = routes.reachable_from(conversions, start)
  prove routes.is_route([], conversions, start, [start])
  prove goals.has(start)
  for at, member in members {
    invariant goals.size > 0
    invariant every version: Version {
      goals.has(version)
        == (routes.leads_to(conversions, start, version)
          and suits_all(members[..at], kind, version))
    }

    prove goals.has(goals[0])
    prove can_suit(members[..at], kind, start, conversions)
    suitable = member.suitable_versions(kind)
    goals.retain(version => suitable.has(version))
    if goals.is_empty() { fail NoSuitableVersion { member: at } }
  }

  prove goals.has(goals[0])
  prove routes.leads_to(conversions, start, goals[0])
  routes.best_route(conversions, start, goals) else panic("each goal is reachable")
}

// Returns the versions of this kind that the member can open, as they are or without loss.
fn Member.suitable_versions(self, kind: Str) -> Set<Version> {
  claim every version: Version { result.has(version) == suits(self, kind, version) }

  if @reader.kind != kind { return Set() }
  routes.lossless_starts(@reader.conversions, @reader.usable_versions(@purpose))
}
