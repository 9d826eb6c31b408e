// Says how the bytes end up, if the last of them is the first that isn't just part of a character.
fn decode_all(bytes: [u8]) -> Decoded {
  var decoded: Decoded = :partial(:nothing)
  for byte in bytes {
    :partial(partial) = decoded else panic("only the last byte may settle it")
    decoded = decode(partial, byte)
  }

  decoded
}

test "each character of any text is decoded from its UTF-8, and from its escapes" (text: Text) {
  for char in text.chars {
    written = "{char}"
    if char >= ' ' and char is not '"' | '\\' { expect decode_all(written) == :char(char) }

    units = written.to_utf16().map(unit => Int(unit).hex(4))
    expect decode_all(units.map(unit => `\u` + unit).join("")) == :char(char)
    expect decode_all(units.map(unit => `\u` + unit.upper_ascii()).join("")) == :char(char)
  }
}

test "a byte of UTF-8 is invalid just if no character begins that way" {
  for lead in 0x80..=0xFF {
    var can_begin = false
    for second in 0..=0xFF {
      bytes = [u8(lead), u8(second), 0x80, 0xBF]
      if bytes.decode_char(0) is some((char, size)) {
        can_begin = true
        expect decode_all(bytes[..size]) == :char(char)
        expect decode_all(concat([bytes[..size - 1], [0x7F]])) == :invalid
        expect decode_all(concat([bytes[..size - 1], [0xC0]])) == :invalid
      } else if decode_all(bytes[..1]) is :partial(_) {
        expect decode_all(bytes[..2]) == :invalid
      }
    }

    expect (decode_all([u8(lead)]) is :partial(_)) == can_begin
  }
}
