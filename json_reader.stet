// Reads one upload of JSON, and gives its events to a validator.
//
// It takes a byte at a time, and does nothing at a chunk's end, so where the chunks are cut can't
// matter. The validator knows which lists and objects are open, so only punctuation is kept here.
// Begin at `JsonReader.read`. The terms that the claims use are in json_reader_claims.stet.

part json_reader_claims

import ./budget { Budget }
import ./buffered { BufferedValidator }
import ./events { Event, count_is_full }
import ./excerpt { Transcript, max_excerpt_text_bytes, quote_bytes }
import ./json_number { NumberPart, next_part, number_event }
import ./json_string { PartialChar, decode }
import ./json_verdict { JsonReason, JsonRejection, JsonVerdict }
import ./place { Place, first_place }
import ./schema { Schema }
import ./spec/document { Draft, step_of }
import ./validator { memory_is_limited }
import ./verdict { Verdict }

// A token is a bracket, a brace, a key, or a value that has no others in it.
type State =
  | between_tokens(Due)
  // It has had this many of the word's letters.
  | in_word(Word, Size)
  | in_number(NumberPart)
  | in_text(PartialChar)
  | in_key(PartialChar)
  // These two are final. Any other rejection is the validator's to keep.
  | not_json
  | too_long

// What may come next, apart from whitespace. After the whole document, a comma or a close can't.
type Due = value | value_or_close | key | key_or_close | colon | comma_or_close

table Word | spelling: Str {
  yes      | "true"
  no       | "false"
  null     | "null"
}

pub type JsonReader {
  buffered: BufferedValidator,
  max_key_or_number_bytes: Size,
  state: State = :between_tokens(:value),
  // The number or the decoded key that it's in, and how many bytes that was written with so far.
  token: Text = "",
  written: Size = 0,
  transcript: Transcript,
  // The places of the next byte, and of the latest token's first byte. A rejection freezes them.
  next: Place = first_place,
  token_start: Place = first_place,
}
  claim if @buffered.validator.refusal is none { @state.fits(@buffered.draft()) }
  claim @buffered.validator.refusal is not some(:out_of_place)
  claim @written <= @max_key_or_number_bytes and @has_sizes_for(@state)
  claim @transcript.room.size <= max(max_excerpt_text_bytes, @max_key_or_number_bytes) + quote_bytes

// This isn't the limit on an excerpt's text, though the two happen to be equal.
const usual_max_key_or_number_bytes = 4_096

// The limit counts a key's or a number's bytes as they're written, without a key's quotes. It's
// 4,096 unless you give another.
pub fn JsonReader.new(
  schema: Schema,
  budget: Budget,
  max_key_or_number_bytes: Size = usual_max_key_or_number_bytes,
) -> JsonReader {
  claim never panics
  claim result.has_read([])
  claim result.max_key_or_number_bytes == max_key_or_number_bytes
  claim result.buffered.validator.meter.budget == budget
  claim identical(result.buffered.validator.matcher.prepared, schema.prepared)

  JsonReader {
    buffered: BufferedValidator.new(schema, budget),
    max_key_or_number_bytes,
    transcript: Transcript.new(),
  }
}

// Reads the next chunk, which may be empty or cut anywhere. Returns false if the upload is
// rejected, by this chunk or an earlier one. True only means "so far": `finish` has the verdict.
pub fn JsonReader.feed(edit self, chunk: [u8]) -> Bool {
  // No upload, however broken, crashes the caller or keeps it waiting forever.
  claim never panics except [count_is_full]
  claim terminates

  // A rejection is final.
  claim result == not @is_rejected()
  claim if (old self).is_rejected() { identical(self, old self) }

  // No upload can raise a limit.
  claim @max_key_or_number_bytes == old @max_key_or_number_bytes
    and @buffered.validator.has_setup_of(old @buffered.validator)

  // A chunk does just what its bytes would, one at a time.
  claim identical(self, fed(old self, chunk))

  // What's kept for an excerpt is the upload's own bytes.
  spec was_new = (old self).has_read([])
  claim if was_new { @has_read(chunk) }

  for at, byte in chunk {
    invariant identical(self, fed(old self, chunk[..at]))
    invariant if (old self).is_rejected() { at == 0 }
    invariant if was_new { @has_read(chunk[..at]) }

    if @is_rejected() {
      proof rejection_lasts(old self, chunk, at)
      break
    }

    spec before = self
    @read(byte)
    proof if was_new { byte_is_read(before, self, chunk[..at + 1]) }
  }

  not @is_rejected()
}

fn JsonReader.is_rejected(self) -> Bool {
  @state is :not_json | :too_long or @buffered.validator.refusal is not none
}

// Reads one byte. Between tokens it may begin one, and otherwise it goes on with the one that's
// open.
fn JsonReader.read(edit self, byte: u8) {
  proved require not @is_rejected()
  claim @took_down(old self, byte)
  claim @is_rejected() or @next.byte == old @next.byte + 1

  match @state {
    :between_tokens(due) => @read_between_tokens(due, byte)
    :in_word(word, letters) => @read_word(word, letters, byte)
    :in_number(part) => @read_number(part, byte)
    :in_text(partial) => @read_text(partial, byte)
    :in_key(partial) => @read_key(partial, byte)
    :not_json | :too_long => {}
  }

  if not @is_rejected() { @next = @next.after(byte) }
}

fn JsonReader.read_between_tokens(edit self, due: Due, byte: u8) {
  proved require @is_at(:between_tokens(due))

  if byte is ' ' | '\t' | '\n' | '\r' { return }

  @token_start = @next
  @token.clear()
  @written = 0
  @transcript.begin(byte)

  is_in_list = @buffered.validator.nesting.allows(:close_list)
  is_in_object = @buffered.validator.nesting.allows(:close_object)
  match (byte, due) {
    (']', :value_or_close | :comma_or_close) if is_in_list => @end_value(:close_list)
    ('}', :key_or_close | :comma_or_close) if is_in_object => @end_value(:close_object)
    (',', :comma_or_close) if is_in_list => @state = :between_tokens(:value)
    (',', :comma_or_close) if is_in_object => @state = :between_tokens(:key)
    (':', :colon) => @state = :between_tokens(:value)
    ('"', :key | :key_or_close) => @state = :in_key(:nothing)
    (_, :value | :value_or_close) => @begin_value(byte)
    else => @state = :not_json
  }
}

fn JsonReader.begin_value(edit self, byte: u8) {
  proved require not @is_rejected() and @buffered.draft().wants_value()
  proved require @transcript.size == 1 and @token.size == 0

  match byte {
    '[' => @judge(:open_list, :between_tokens(:value_or_close))
    '{' => @judge(:open_object, :between_tokens(:key_or_close))
    '"' => @judge(:open_text, :in_text(:nothing))
    't' => @state = :in_word(:yes, 1)
    'f' => @state = :in_word(:no, 1)
    'n' => @state = :in_word(:null, 1)
    else => if next_part(:start, byte) is some(part) {
      @extend_token(Char(byte), :in_number(part))
    } else {
      @state = :not_json
    }
  }
}

fn JsonReader.read_word(edit self, word: Word, letters: Size, byte: u8) {
  proved require @is_at(:in_word(word, letters))

  if word.spelling.get(letters) != byte {
    @state = :not_json
  } else if letters + 1 < word.spelling.size {
    @state = :in_word(word, letters + 1)
    @transcript.add(byte)
  } else {
    @end_value(if word is :null { :null } else { :bool(word is :yes) })
    @transcript.add(byte)
  }
}

fn JsonReader.read_number(edit self, part: NumberPart, byte: u8) {
  proved require @is_at(:in_number(part))

  if next_part(part, byte) is some(next) {
    @extend_token(Char(byte), :in_number(next))
    @transcript.add(byte)
  } else if part.can_end() {
    // This byte shows that the number is complete, so the number is judged first.
    @end_value(number_event(@token))
    if not @is_rejected() { @read_between_tokens(:comma_or_close, byte) }
  } else {
    @state = :not_json
  }
}

inline fn JsonReader.read_text(edit self, partial: PartialChar, byte: u8) {
  proved require @is_at(:in_text(partial))

  match decode(partial, byte) {
    :partial(more) => {
      @transcript.add_to_text(byte, ends_char: false)
      @state = :in_text(more)
    }
    :char(char) => {
      @transcript.add_to_text(byte, ends_char: true)
      @buffered.feed_char(char)
      @state = :in_text(:nothing)
    }
    :closing_quote => {
      @end_value(:close_text)
      @transcript.add(byte)
    }
    :invalid => @state = :not_json
  }
}

fn JsonReader.read_key(edit self, partial: PartialChar, byte: u8) {
  proved require @is_at(:in_key(partial))

  match decode(partial, byte) {
    :partial(more) => @extend_token(none, :in_key(more))
    :char(char) => @extend_token(char, :in_key(:nothing))
    :closing_quote => {
      @buffered.feed(:key(@token))
      @state = :between_tokens(:colon)
    }
    :invalid => @state = :not_json
  }

  @transcript.add(byte)
}

// Counts a byte of a key or a number, and keeps the character that it completes, if any.
fn JsonReader.extend_token(edit self, completed: Char?, next: State) {
  proved require next is :in_number(_) | :in_key(_) and next.fits(@buffered.draft())
  proved require @transcript.size <= @written + 1
  proved require if completed is some(char) {
    next is :in_number(_) | :in_key(:nothing) and @token.size + char.utf8_size() <= 3 * @written + 3
  }

  if @written >= @max_key_or_number_bytes {
    @state = :too_long
    return
  }

  @written += 1
  if completed is some(char) { @token.push_char(char) }
  @state = next
}

fn JsonReader.end_value(edit self, event: Event) {
  proved require not @is_rejected() and @buffered.draft().after(step_of(event)) is not :broken

  @judge(event, :between_tokens(:comma_or_close))
}

fn JsonReader.judge(edit self, event: Event, next: State) {
  proved require not @is_rejected() and @buffered.draft().after(step_of(event)) is not :broken
  proved require next.fits(@buffered.draft().after(step_of(event))) and @has_sizes_for(next)

  @buffered.feed(event)
  @state = next
}

// Returns the verdict on an upload that ends here. It changes nothing, so you can feed more later.
pub fn JsonReader.finish(self) -> JsonVerdict {
  // Once a call has said to stop, the verdict is a rejection, and not for stopping.
  claim if @is_rejected() {
    result is :rejected(rejection) and rejection.reason is not :document(:truncated)
  }

  // There's an excerpt just if the schema or a budget is the reason, and it's of the latest token.
  claim if result is :rejected(rejection) {
    (rejection.excerpt is not none)
      == (rejection.reason is :document(why) and (why.is_mismatch() or why.is_over_budget()))
  }

  claim if result is :rejected(rejection) and rejection.excerpt is some(found) {
    rejection.place == @token_start and found.text == @transcript.kept().utf8_lossy()
  }

  // An event that no document could have there is always found not to be JSON first.
  claim result is not :rejected(JsonRejection { reason: :document(:out_of_place), .. })
  claim never panics except [count_is_full]
  claim terminates

  reason: JsonReason = match @state {
    :not_json => :not_json
    :too_long => :too_long
    else => match @verdict_on_events() {
      :accepted => return :accepted
      :rejected(rejection) => :document(rejection.reason)
    }
  }

  :rejected(match reason {
    :not_json | :document(:truncated) => JsonRejection { place: @next, reason }
    :too_long => JsonRejection { place: @token_start, reason }
    :document(_) => {
      // Only a text is judged before its end.
      excerpt = @transcript.excerpt(is_unfinished: @state is :in_text(_))
      JsonRejection { place: @token_start, reason, excerpt }
    }
  })
}

fn JsonReader.verdict_on_events(self) -> Verdict {
  validator = @buffered.validator
  is_lone_number = @state is :in_number(part) and part.can_end() and validator.nesting.depth() == 0
  if not is_lone_number { return validator.finish() }

  // The end completes a number that's the whole document. More digits may yet be fed, though.
  var ended = copy validator
  _ = ended.feed(number_event(@token))
  ended.finish()
}
