// Reads one upload of JSON, and gives its events to a validator.
//
// It takes a byte at a time, and does nothing at a chunk's end, so where the chunks are cut can't
// matter. The validator knows which lists and objects are open, so only punctuation is kept here.

import ./budget { Budget }
import ./buffered { BufferedValidator }
import ./events { Event }
import ./json_number { NumberPart, next_part, number_event }
import ./json_string { PartialChar, decode }
import ./json_verdict { JsonReason, JsonRejection, JsonVerdict }
import ./place { Place, first_place }
import ./schema { Schema }

// A token is a bracket, a brace, a key, or a value that has no others in it.
type State =
  | between_tokens(Due)
  // It has had this many of the word's letters.
  | in_word(Word, Size)
  | in_number(NumberPart)
  | in_text(PartialChar)
  | in_key(PartialChar)

// What may come next, apart from whitespace. After the whole document, a comma or a close can't.
type Due = value | value_or_close | key | key_or_close | colon | comma_or_close

table Word | spelling: Str {
  yes      | "true"
  no       | "false"
  null     | "null"
}

pub type JsonReader {
  buffered: BufferedValidator,
  max_key_or_number_bytes: Size,
  state: State = :between_tokens(:value),
  // The number or the decoded key that it's in, so far.
  token: Text = "",
  // The places of the next byte, and of the latest token's first byte.
  next: Place = first_place,
  token_start: Place = first_place,
  rejection: JsonRejection? = none,
}

// The limit counts a key's or a number's bytes as they're written, without a key's quotes.
pub fn JsonReader.new(
  schema: Schema,
  budget: Budget,
  max_key_or_number_bytes: Size = 4_096,
) -> JsonReader {
  JsonReader { buffered: BufferedValidator.new(schema, budget), max_key_or_number_bytes }
}

// Reads the next chunk, which may be empty or cut anywhere. Returns false if the upload is
// rejected, by this chunk or an earlier one. True only means "so far": `finish` has the verdict.
pub fn JsonReader.feed(edit self, chunk: [u8]) -> Bool {
  for byte in chunk {
    if @rejection is not none { break }
    @feed_byte(byte)
  }

  @rejection is none
}

// Returns the verdict on an upload that ends here. It changes nothing, so you can feed more later.
pub fn JsonReader.finish(self) -> JsonVerdict {
  if @rejection is some(rejection) { return :rejected(rejection) }

  verdict = if @state is :in_number(part)
      and part.can_end()
      and @buffered.validator.nesting.depth() == 0 {
    // The end completes a number that's the whole document. More digits may yet be fed, though.
    var ended = copy @buffered.validator
    _ = ended.feed(number_event(@token))
    ended.finish()
  } else {
    @buffered.validator.finish()
  }

  match verdict {
    :accepted => :accepted
    :rejected(rejection) => :rejected(@blame(:document(rejection.reason)))
  }
}

fn JsonReader.feed_byte(edit self, byte: u8) {
  refusal = match @state {
    :between_tokens(due) => @read_between_tokens(due, byte)
    :in_word(word, letters) => @read_word(word, letters, byte)
    :in_number(part) => @read_number(part, byte)
    :in_text(partial) => @read_text(partial, byte)
    :in_key(partial) => @read_key(partial, byte)
  }

  if refusal is some(reason) { @rejection = @blame(reason) } else { @next = @next.after(byte) }
}

fn JsonReader.blame(self, take reason: JsonReason) -> JsonRejection {
  place = if reason is :not_json | :document(:truncated) { @next } else { @token_start }
  JsonRejection { place, reason }
}

// Like the other `read` methods, this takes one byte, and says why if that rejects the upload.
fn JsonReader.read_between_tokens(edit self, due: Due, byte: u8) -> JsonReason? {
  if byte is ' ' | '\t' | '\n' | '\r' { return none }

  @token_start = @next
  @token.clear()
  is_in_list = @buffered.validator.nesting.allows(:close_list)
  is_in_object = @buffered.validator.nesting.allows(:close_object)
  match (byte, due) {
    (']', :value_or_close | :comma_or_close) if is_in_list => @end_value(:close_list)
    ('}', :key_or_close | :comma_or_close) if is_in_object => @end_value(:close_object)
    (',', :comma_or_close) if is_in_list => @move_to(:between_tokens(:value))
    (',', :comma_or_close) if is_in_object => @move_to(:between_tokens(:key))
    (':', :colon) => @move_to(:between_tokens(:value))
    ('"', :key | :key_or_close) => @move_to(:in_key(:nothing))
    (_, :value | :value_or_close) => @begin_value(byte)
    else => :not_json
  }
}

fn JsonReader.begin_value(edit self, byte: u8) -> JsonReason? {
  match byte {
    '[' => @judge(:open_list, :between_tokens(:value_or_close))
    '{' => @judge(:open_object, :between_tokens(:key_or_close))
    '"' => @judge(:open_text, :in_text(:nothing))
    't' => @move_to(:in_word(:yes, 1))
    'f' => @move_to(:in_word(:no, 1))
    'n' => @move_to(:in_word(:null, 1))
    else => @extend_number(next_part(:start, byte) else return :not_json, byte)
  }
}

fn JsonReader.read_word(edit self, word: Word, letters: Size, byte: u8) -> JsonReason? {
  if word.spelling.get(letters) != byte { return :not_json }
  if letters + 1 < word.spelling.size { return @move_to(:in_word(word, letters + 1)) }
  @end_value(if word is :null { :null } else { :bool(word is :yes) })
}

fn JsonReader.read_number(edit self, part: NumberPart, byte: u8) -> JsonReason? {
  if next_part(part, byte) is some(next) { return @extend_number(next, byte) }
  if not part.can_end() { return :not_json }

  // This byte shows that the number is complete, so the number is judged first.
  @end_value(number_event(@token)) else @read_between_tokens(:comma_or_close, byte)
}

fn JsonReader.extend_number(edit self, part: NumberPart, byte: u8) -> JsonReason? {
  if @token.size >= @max_key_or_number_bytes { return :too_long }
  @token.push_char(Char(byte))
  @move_to(:in_number(part))
}

fn JsonReader.read_text(edit self, partial: PartialChar, byte: u8) -> JsonReason? {
  match decode(partial, byte) {
    :partial(more) => @move_to(:in_text(more))
    :char(char) => {
      @buffered.feed_char(char)
      @move_to(:in_text(:nothing))
    }
    :closing_quote => @end_value(:close_text)
    :invalid => :not_json
  }
}

fn JsonReader.read_key(edit self, partial: PartialChar, byte: u8) -> JsonReason? {
  // This leaves out the opening quote, and counts this byte.
  written = @next.byte - @token_start.byte
  match decode(partial, byte) {
    :invalid => :not_json
    :closing_quote => {
      @buffered.feed(:key(@token))
      @move_to(:between_tokens(:colon))
    }
    _ if written > @max_key_or_number_bytes => :too_long
    :partial(more) => @move_to(:in_key(more))
    :char(char) => {
      @token.push_char(char)
      @move_to(:in_key(:nothing))
    }
  }
}

fn JsonReader.end_value(edit self, event: Event) -> JsonReason? {
  @judge(event, :between_tokens(:comma_or_close))
}

fn JsonReader.judge(edit self, event: Event, next: State) -> JsonReason? {
  @buffered.feed(event)
  @move_to(next)
}

// Goes on in a new state, unless the validator has just refused an event.
fn JsonReader.move_to(edit self, state: State) -> JsonReason? {
  @state = state
  :document(try @buffered.validator.refusal)
}
