// Puts a kind or a section's name into a failure's words. Whoever made the envelope chose those, so
// as they are, they could forge a line of a log or take over a terminal.

// Whether it has no line break and no control character.
pub spec fn is_one_line(text: [u8]) -> Bool {
  every code in utf8_chars(text) {
    32 <= code < 127 or (code >= 160 and code != 8232 and code != 8233)
  }
}

spec fn is_plain_ascii(text: [u8]) -> Bool {
  every byte in text { 32 <= byte < 127 }
}

// Returns the `opening` and then the `name`, which gets escapes such as \u000a where it needs them.
pub fn with_name(opening: Str, name: Str) -> Text {
  claim never panics
  claim terminates
  claim if is_plain_ascii(opening) { is_one_line(result) }

  var words = copy opening
  for character in name.chars {
    // Neither an escape nor a character that needs none can break the line.
    invariant if is_plain_ascii(opening) { is_one_line(words) }

    code = Int(character)
    if code is 0..=0x1f | 0x7f..=0x9f | 0x2028 | 0x2029 {
      escape = "\\u{code.hex(4)}"
      prove is_plain_ascii(escape)
      proof ascii_is_one_line(escape)
      words.add(escape)
    } else {
      proof utf8_push(words, code)
      words.push_char(character)
    }
  }

  words
}

pub proof fn ascii_is_one_line(text: [u8]) {
  claim if is_plain_ascii(text) { is_one_line(text) }

  if text.size > 0 { ascii_is_one_line(text[1..]) }
}
