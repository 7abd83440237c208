import envelope { MemberWouldRefuse, Reader, Refusal, Section, UndeclaredSection, wrap }
import ./helpers { ignorable, reading }

const notes = Reader { kind: "note", versions: [2] }

test "a kind's line feed is shown as an escape, and the refusal holds it as it is" {
  expect notes.read(wrap("x\nforged line", 2, "tea")) fails Refusal(why)
    and "{why}" == `the envelope holds another kind of payload, x\u000aforged line`
    and why == :wrong_kind("x\nforged line")
}

test "a control character in a section's name is shown as an escape in each failure" {
  name = "{Char(0x1b)}[2Jé"
  saved = wrap("note", 2, "tea", [Section { name, need: :for_reading }])
  expect notes.read(saved) fails Refusal(why)
    and "{why}" == `the envelope needs the unknown section \u001b[2Jé`
    and why == :unknown_section(name)

  expect Reader { ..notes, sections: [name] }.draft(saved)
      .wrap_for(:audience([reading(notes)])) fails MemberWouldRefuse(why)
    and "{why}" == `member 0 would refuse it: the envelope needs the unknown section \u001b[2Jé`
    and why.refusal == :unknown_section(name)

  var draft = notes.draft(wrap("note", 2, "tea"))
  draft.content.sections.push(ignorable(name))
  expect draft.wrap() fails UndeclaredSection(why)
    and "{why}" == `the reader doesn't declare the section \u001b[2Jé`
    and why.name == name
}
