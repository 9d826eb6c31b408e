// The terms that json_reader.stet's claims use, their lemmas, and the limit on a reader's memory.
// None of this runs.

part of json_reader

// Limits what's kept of a token by how much of it has been counted.
spec fn JsonReader.has_sizes_for(self, state: State) -> Bool {
  @token_fits(state) and @transcript_fits(state)
}

// Allows the token 3 bytes for each that was written. Decoding never really makes a key longer, but
// this bound needs only two facts about it: a character that's written with one byte is kept as
// one, and any other as at most 4. Its last byte pays for 3 of those, and the fourth is set aside
// while the character is unfinished.
spec fn JsonReader.token_fits(self, state: State) -> Bool {
  is_in_char = state is :in_key(partial) and partial is not :nothing
  @token.size + Int(is_in_char) <= 3 * @written
}

// An opening quote isn't counted, so a key or a text may have one byte more.
spec fn JsonReader.transcript_fits(self, state: State) -> Bool {
  match state {
    :in_word(_, letters) => @transcript.size <= letters
    :in_number(_) | :in_key(_) => @transcript.size <= @written + 1
    :in_text(_) => @transcript.size <= max_excerpt_text_bytes + 1
    :between_tokens(_) | :not_json | :too_long => true
  }
}

// Says that the draft has a place for any event that the state can lead to.
spec fn State.fits(self, draft: Draft) -> Bool {
  match self {
    :between_tokens(:value | :colon) | :in_word(_, _) | :in_number(_) => draft.wants_value()
    :between_tokens(:value_or_close) => draft is :inside(_, :list(_))
    :between_tokens(:key | :key_or_close) | :in_key(_) => draft is :inside(_, :object(_))
    :in_text(_) => draft is :inside(_, :text(_))
    :between_tokens(:comma_or_close) | :not_json | :too_long => true
  }
}

spec fn JsonReader.is_at(self, state: State) -> Bool { @state == state and not @is_rejected() }

// What a reader becomes when it's given these bytes, one call for each.
pub spec fn fed(start: JsonReader, bytes: [u8]) -> JsonReader {
  last = bytes.last() else return start
  before = fed(start, bytes[..bytes.size - 1])
  if before.is_rejected() { before } else { fed_byte(before, last) }
}

fn fed_byte(start: JsonReader, byte: u8) -> JsonReader {
  proved require not start.is_rejected()

  var next = copy start
  next.read(byte)
  next
}

proof fn rejection_lasts(start: JsonReader, bytes: [u8], count: Int) {
  require 0 <= count <= bytes.size and fed(start, bytes[..count]).is_rejected()
  claim identical(fed(start, bytes), fed(start, bytes[..count]))

  if count < bytes.size { rejection_lasts(start, bytes[..bytes.size - 1], count) }
}

pub proof fn fed_in_two(start: JsonReader, bytes: [u8], cut: Int) {
  require 0 <= cut <= bytes.size
  claim identical(fed(fed(start, bytes[..cut]), bytes[cut..]), fed(start, bytes))

  if cut < bytes.size { fed_in_two(start, bytes[..bytes.size - 1], cut) }
}

// Says that the transcript could still be added to.
spec fn JsonReader.is_transcribing(self) -> Bool {
  @state is not :between_tokens(_) and not @transcript.is_cut and not @is_rejected()
}

// Says that a byte began a new transcript or went on the old one's end, unless that one is over.
spec fn JsonReader.took_down(self, before: JsonReader, byte: u8) -> Bool {
  kept = @transcript.kept()
  earlier = before.transcript.kept()
  is_new = @token_start == before.next and kept == [byte]
  is_longer = before.is_transcribing() and kept == earlier + [byte]
  is_over = not @is_transcribing() and earlier.starts_with(kept)
  is_new or (@token_start == before.token_start and (is_longer or is_over))
}

// Says that the transcript is a part of this upload, from the latest token's first byte, and that
// it's up to date wherever it could be added to.
pub spec fn JsonReader.has_read(self, upload: [u8]) -> Bool {
  start = @token_start.byte
  end = start + @transcript.size
  end <= upload.size
    and @transcript.kept() == upload[start..end]
    and (@is_rejected() or @next.byte == upload.size)
    and (end == upload.size or not @is_transcribing())
}

proof fn byte_is_read(before: JsonReader, after: JsonReader, upload: [u8]) {
  require upload.size > 0 and not before.is_rejected()
  require before.has_read(upload[..upload.size - 1])
  require after.took_down(before, upload[upload.size - 1])
  require after.is_rejected() or after.next.byte == before.next.byte + 1
  claim after.has_read(upload)
}

// Counts the items in all of a reader's Lists, Sets and Texts. It names every field, with no `..`,
// so a new field doesn't compile until it's counted or is seen to have a fixed size.
spec fn JsonReader.items_held(self) -> Int {
  JsonReader {
    buffered,
    token,
    transcript,
    max_key_or_number_bytes: _,
    state: _,
    written: _,
    next: _,
    token_start: _,
  } = self

  buffered.items_held() + token.size + transcript.items_held()
}

// All that a reader holds is limited by its schema, its budget's depth and its limit on keys and
// numbers, whatever it was fed. The figures are written out, and not taken from the constants, so
// that this fails if a limit is raised. The four terms are:
// - its validator;
// - a text's latest bytes, where 256 is `spare_held_bytes`;
// - a text's first bytes, where 4,098 is `max_excerpt_text_bytes` plus `quote_bytes`;
// - a key or a number, with 3 for each byte in its token and 1 in its transcript.
pub proof fn reader_memory_is_limited(reader: JsonReader) {
  spec checker = reader.buffered.validator
  spec depth = checker.meter.budget.depth
  spec tables = checker.matcher.prepared.tables
  claim reader.items_held()
    <= (depth + (depth + 2) * (tables.nodes.size + tables.field_names.size))
      + (tables.nodes.size + 256)
      + 4_098
      + 4 * reader.max_key_or_number_bytes

  memory_is_limited(checker)
}
