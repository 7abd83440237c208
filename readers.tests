const one_to_two = Conversion { from: 1, to: 2, is_lossy: false }
const two_to_three = Conversion { from: 2, to: 3, is_lossy: false }

fn sample_reader() -> Reader {
  Reader {
    kind: "note",
    versions: [3],
    read_only_versions: [2],
    sections: ["known"],
    conversions: [one_to_two, two_to_three],
  }
}

// Returns the verdicts for reading and for rewriting.
fn both(version: Version, sections: [Section] = [], kind: Str = "note") -> (Verdict, Verdict) {
  header = Header { kind, version, sections }
  (sample_reader().verdict(header, :reading), sample_reader().verdict(header, :rewriting))
}

fn by_steps(steps: [Conversion]) -> Verdict { :upgrade_first(Route { steps }) }

test "each purpose gets the route that it needs" {
  expect both(3) == (:allowed, :allowed)
  expect both(2) == (:allowed, by_steps([two_to_three]))
  expect both(1) == (by_steps([one_to_two]), by_steps([one_to_two, two_to_three]))
  expect both(4) == (:refused(:no_route(4)), :refused(:no_route(4)))
}

test "a tie goes to the highest version, even a read-only one, and then to the first declared" {
  to_four = Conversion { from: 1, to: 4, is_lossy: false }
  four_to_three = Conversion { from: 4, to: 3, is_lossy: false }
  header = Header { kind: "note", version: 1, sections: [] }
  var reader = sample_reader()
  reader.read_only_versions.push(4)
  reader.conversions.extend([to_four, four_to_three])
  expect reader.verdict(header, :reading) == by_steps([to_four])
  expect reader.verdict(header, :rewriting) == by_steps([one_to_two, two_to_three])
  reader.conversions.reverse()
  expect reader.verdict(header, :rewriting) == by_steps([to_four, four_to_three])
}

test "an unknown section stops just the uses that it guards" {
  refused = Verdict.refused(:unknown_section("new"))
  expect both(3, [Section { name: "new", need: :ignorable }]) == (:allowed, :allowed)
  expect both(3, [Section { name: "new", need: :for_writing }]) == (:allowed, refused)
  expect both(3, [Section { name: "new", need: :for_reading }]) == (refused, refused)
}

test "a known section stops nothing" {
  expect both(3, [Section { name: "known", need: each(Need.all) }]) == (:allowed, :allowed)
}

test "an ignorable section doesn't hide a necessary one of the same name" {
  sections = [
    Section { name: "new", need: :ignorable },
    Section { name: "new", need: :for_reading },
  ]
  expect both(3, sections).0 == :refused(:unknown_section("new"))
}

test "a route doesn't get round a section" {
  expect both(1, [Section { name: "new", need: :for_writing }])
    == (by_steps([one_to_two]), :refused(:unknown_section("new")))
}

test "the kind is judged first, and then the sections" {
  sections = [Section { name: "Known", need: :for_reading }]
  expect both(9, sections, "Note").0 == :refused(:wrong_kind("Note"))
  expect both(9, sections).0 == :refused(:unknown_section("Known"))
}

test "a refusal names the first section that guards the purpose" {
  sections = [
    Section { name: "color", need: :ignorable },
    Section { name: "known", need: :for_reading },
    Section { name: "index", need: :for_writing },
    Section { name: "cipher", need: :for_reading },
    Section { name: "zipped", need: :for_reading },
  ]
  expect both(3, sections)
    == (:refused(:unknown_section("cipher")), :refused(:unknown_section("index")))
}

test "a reader that writes no version may only read" {
  viewer = Reader { kind: "note", versions: [], read_only_versions: [1] }
  header = Header { kind: "note", version: 1, sections: [] }
  expect viewer.verdict(header, :reading) == :allowed
  expect viewer.verdict(header, :rewriting) == :refused(:no_route(1))
}
