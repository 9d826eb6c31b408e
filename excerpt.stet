// Keeps the latest token of a JSON upload as it was written, so that a rejection can show it.

import ./printable { printable }

// The upload's own bytes, from a rejection's place on. It's partial if it stops before the end of
// its key or value. Printing the excerpt escapes control characters, but printing its text doesn't.
pub data Excerpt { text: Text, is_partial: Bool }

pub Excerpt is Shown {
  fn text(self) -> Text {
    if @is_partial { "{printable(@text)}..." } else { printable(@text) }
  }
}

// A text may be any length, and a reader mustn't grow with it, so only its start is kept. This
// counts bytes as they're written, without the quotes.
pub const max_excerpt_text_bytes = 4_096

// An excerpt has the quotes too.
pub const quote_bytes = 2

pub type Transcript {
  // A text's room is set aside at the start. Only a key or a number that's longer can add to it.
  pub readonly room: List<u8>,
  // How much of the room is in use, and where a text's last whole character ends.
  pub readonly size: Size = 0,
  char_end: Size = 0,
  // A text has outgrown its room, so no more of it is kept.
  pub readonly is_cut: Bool = false,
}
  claim @char_end <= @size <= @room.size
  claim @room.size >= max_excerpt_text_bytes + quote_bytes

pub spec fn Transcript.kept(self) -> [u8] { @room[..@size] }

// Like each `items_held`, this names every field.
pub spec fn Transcript.items_held(self) -> Int {
  Transcript { room, size: _, char_end: _, is_cut: _ } = self
  room.size
}

pub fn Transcript.new() -> Transcript {
  Transcript { room: List.filled(max_excerpt_text_bytes + quote_bytes, u8(0)) }
}

// Forgets the token before, and keeps the next one's first byte.
pub fn Transcript.begin(edit self, byte: u8) {
  @room[0] = byte
  @size = 1
  @char_end = 1
  @is_cut = false
}

// Keeps a byte that isn't between a text's quotes. It's for the caller to limit these.
pub fn Transcript.add(edit self, byte: u8) {
  if @is_cut { return }
  if @size < @room.size { @room[@size] = byte } else { @room.push(byte) }
  @size += 1
}

// Keeps a byte of a text's character. If it doesn't fit, none of that character is kept.
pub inline fn Transcript.add_to_text(edit self, byte: u8, ends_char: Bool) {
  if @is_cut { return }
  if @size <= max_excerpt_text_bytes {
    @room[@size] = byte
    @size += 1
    if ends_char { @char_end = @size }
  } else {
    @size = @char_end
    @is_cut = true
  }
}

pub fn Transcript.excerpt(self, is_unfinished: Bool) -> Excerpt {
  // Nothing is lost here, since a token is only judged at the end of a valid character.
  Excerpt { text: @room[..@size].utf8_lossy(), is_partial: is_unfinished or @is_cut }
}
