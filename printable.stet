// Makes a text safe to print in a terminal or a log.

// Writes each character that could steer either of those as `\u` and four hex digits.
pub fn printable(text: Str) -> Text {
  var printed = ""
  for char in text.chars {
    if is_control(Int(char)) {
      printed.add("\\u{Int(char).hex(4)}")
    } else {
      printed.push_char(char)
    }
  }

  printed
}

// JSON can't have a raw character below U+0020, so those aren't here.
fn is_control(code: Int) -> Bool {
  match code {
    // Delete, and a terminal's own controls.
    0x7F..=0x9F => true
    // The line separator and the paragraph separator.
    0x2028 | 0x2029 => true
    // These change the direction of text.
    0x61C | 0x200E | 0x200F | 0x202A..=0x202E | 0x2066..=0x2069 => true
    else => false
  }
}
