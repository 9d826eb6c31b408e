// Where a byte is in an upload.

import ./events { count_is_full }

// The byte is an offset from 0. Only a line feed ends a line, and the column is one more than the
// characters that were begun earlier on that line.
pub data Place { byte: Size, line: Size, column: Size }

pub const first_place = Place { byte: 0, line: 1, column: 1 }

// Returns the next place, given the byte that's at this one.
internal fn Place.after(self, byte: u8) -> Place {
  offset = plus_one(@byte)
  match byte {
    '\n' => Place { byte: offset, line: plus_one(@line), column: 1 }
    // In UTF-8, these only continue a character.
    0x80..=0xBF => Place { ..self, byte: offset }
    else => Place { ..self, byte: offset, column: plus_one(@column) }
  }
}

fn plus_one(count: Size) -> Size { Size.of(count + 1) else count_is_full() }

pub Place is Shown {
  fn text(self) -> Text { "line {@line}, column {@column} (byte {@byte})" }
}
