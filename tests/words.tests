import envelope {
  Invalid, LossNotAllowed, MemberWouldRefuse, NoConverter, Reader, Refusal, Section,
  UndeclaredSection, lossless, lossy, wrap,
}
import ./helpers { ignorable, reading }

const notes = Reader { kind: "note", versions: [2] }

test "each failure says what went wrong" {
  expect "{Invalid.not_an_envelope}" == "the bytes aren't an envelope"
  expect "{Invalid.unknown_revision(2)}" == "the envelope's layout has the unknown revision 2"
  expect "{Invalid.damaged}" == "the envelope is damaged or cut short"
  expect "{Invalid.malformed}" == "the envelope was written wrongly"
  expect "{Refusal.wrong_kind("song")}" == "the envelope holds another kind of payload, song"
  expect "{Refusal.unknown_section("index")}" == "the envelope needs the unknown section index"
  expect "{Refusal.no_route(4)}" == "no conversions lead from version 4 to one that can be used"
  expect "{UndeclaredSection { name: "new" }}" == "the reader doesn't declare the section new"
  expect "{NoConverter { step: lossless(1, 2) }}"
    == "no function was given to convert version 1 to version 2"
  expect "{LossNotAllowed { step: lossy(3, 2) }}"
    == "converting version 3 to version 2 may lose data, and the call doesn't allow that"
}

test "a kind's line feed is shown as an escape, and the refusal holds it as it is" {
  expect notes.read(wrap("x\nforged line", 2, "tea")) fails Refusal(why)
    and "{why}" == `the envelope holds another kind of payload, x\u000aforged line`
    and why == :wrong_kind("x\nforged line")
}

test "a control character in a section's name is shown as an escape in each failure" {
  name = "{Char(0x1b)}[2Jé"
  saved = wrap("note", 2, "tea", [Section { name, need: :for_reading }])
  expect notes.read(saved) fails Refusal(why)
    and "{why}" == `the envelope needs the unknown section \u001b[2Jé`
    and why == :unknown_section(name)

  expect Reader { ..notes, sections: [name] }.draft(saved)
      .wrap_for(:audience([reading(notes)])) fails MemberWouldRefuse(why)
    and "{why}" == `member 0 would refuse it: the envelope needs the unknown section \u001b[2Jé`
    and why.refusal == :unknown_section(name)

  var draft = notes.draft(wrap("note", 2, "tea"))
  draft.content.sections.push(ignorable(name))
  expect draft.wrap() fails UndeclaredSection(why)
    and "{why}" == `the reader doesn't declare the section \u001b[2Jé`
    and why.name == name
}

// Returns the words of each failure that shows an envelope's text.
fn words_with(text: Str) -> List<Text> {
  kind = Refusal.wrong_kind(text)
  section = Refusal.unknown_section(text)
  [
    "{kind}",
    "{section}",
    "{UndeclaredSection { name: text }}",
    "{MemberWouldRefuse { member: 0, refusal: kind }}",
    "{MemberWouldRefuse { member: 0, refusal: section }}",
  ]
}

fn expected_for(code: Int, character: Char) -> Text {
  is_escaped = code <= 31 or 127 <= code <= 159 or code == 8232 or code == 8233
  if is_escaped { `\u` + code.to_radix(16, 4) } else { "{character}" }
}

test "each failure escapes every line break and control character, and nothing else" {
  for block in 0..0x1100 {
    var text = "", expected = ""
    for code in block * 256..(block + 1) * 256 {
      character = Char.of(u32(code)) else continue
      text.push_char(character)
      expected.add(expected_for(code, character))
    }

    expect words_with(text) == words_with("").map(start => start + expected)
  }
}
