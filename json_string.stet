// Decodes what JSON has between quotes, a byte at a time.
//
// A code point's bits come highest first, so those that have come leave a block of code points
// open. A byte is invalid if it leaves a block that has none that could be written this way.

// How many bytes or hex digits of a code are still to come.
type Missing = Int where 1 <= it <= 4

// The first half of a surrogate pair.
type HighSurrogate = u32 where 0xD800 <= it <= 0xDBFF

// What has been read of the next character. A code is the first of its block.
pub type PartialChar =
  | nothing
  // The last number is the least code point that takes this many bytes.
  | utf8(u32, Missing, u32)
  | backslash
  | hex(u32, Missing)
  | high(HighSurrogate)
  | high_and_backslash(HighSurrogate)
  | high_and_hex(HighSurrogate, u32, Missing)

pub type Decoded = partial(PartialChar) | char(Char) | closing_quote | invalid

pub fn decode(partial: PartialChar, byte: u8) -> Decoded {
  match partial {
    :nothing => begin_char(byte)
    :utf8(code, missing, least) => {
      if byte is not 0x80..=0xBF { return :invalid }
      after_utf8(code | (u32(byte - 0x80) << (6 * (missing - 1))), missing - 1, least)
    }
    :backslash => if byte == 'u' {
      :partial(:hex(0, 4))
    } else {
      :char(escaped(byte) else return :invalid)
    }
    :hex(code, missing) =>
      after_hex(with_hex_digit(code, missing, byte) else return :invalid, missing - 1)
    :high(high) => if byte == '\\' { :partial(:high_and_backslash(high)) } else { :invalid }
    :high_and_backslash(high) => if byte == 'u' {
      :partial(:high_and_hex(high, 0, 4))
    } else {
      :invalid
    }
    :high_and_hex(high, code, missing) =>
      after_low_hex(high, with_hex_digit(code, missing, byte) else return :invalid, missing - 1)
  }
}

fn begin_char(byte: u8) -> Decoded {
  match byte {
    '"' => :closing_quote
    '\\' => :partial(:backslash)
    0x20..=0x7F => :char(Char(byte))
    0xC0..=0xDF => after_utf8(u32(byte - 0xC0) << 6, 1, 0x80)
    0xE0..=0xEF => after_utf8(u32(byte - 0xE0) << 12, 2, 0x800)
    0xF0..=0xF7 => after_utf8(u32(byte - 0xF0) << 18, 3, 0x1_0000)
    else => :invalid
  }
}

fn after_utf8(code: u32, missing: Int, least: u32) -> Decoded {
  require 0 <= missing <= 3

  // A block that begins with a surrogate, or past the last code point, has nothing else.
  char = Char.of(code) else return :invalid
  is_overlong = Int(code) + (1 << (6 * missing)) <= least
  if is_overlong { return :invalid }
  if missing == 0 { :char(char) } else { :partial(:utf8(code, missing, least)) }
}

table escaped(letter: u8) -> Char? {
  '"'  => '"'
  '\\' => '\\'
  '/'  => '/'
  'b'  => '\u{8}'
  'f'  => '\u{c}'
  'n'  => '\n'
  'r'  => '\r'
  't'  => '\t'
  else => none
}

fn with_hex_digit(code: u32, missing: Missing, byte: u8) -> u32? {
  code | (u32(try byte.to_digit(16)) << (4 * (missing - 1)))
}

fn after_hex(code: u32, missing: Int) -> Decoded {
  require 0 <= missing <= 3

  if HighSurrogate.of(code) is some(high) {
    return :partial(if missing == 0 { :high(high) } else { :hex(code, missing) })
  }

  // This refuses a low surrogate, which has no high one before it.
  char = Char.of(code) else return :invalid
  if missing == 0 { :char(char) } else { :partial(:hex(code, missing)) }
}

fn after_low_hex(high: HighSurrogate, code: u32, missing: Int) -> Decoded {
  require 0 <= missing <= 3

  if code > 0xDFFF or Int(code) + (1 << (4 * missing)) <= 0xDC00 { return :invalid }
  if missing > 0 { return :partial(:high_and_hex(high, code, missing)) }
  :char(Char(0x1_0000 + (high - 0xD800) * 0x400 + (code - 0xDC00)))
}
