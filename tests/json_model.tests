// A slow JSON reader, written from the spec's words. It holds the whole upload, parses it by
// recursive descent, and then gives the events to `validate`. It calls none of the reader's code.

import streamcheck { Budget, Event, Excerpt, JsonReason, JsonVerdict, Schema, validate }
import ./json_helpers { Outcome, rejected_at }

// An event that owns its text.
type Token = mark(u8) | word(Text) | number(Text) | key(Text) | open_text | char(Text) | close_text

// A token, its first byte, and the byte that it's judged at.
data Found { token: Token, first: Int, judged_at: Int }

// Why parsing can't go on, the byte to blame, and the byte that decides it.
data Fault { reason: JsonReason, blamed: Int, judged_at: Int }

type Parser { upload: [u8], limit: Int, at: Int = 0, found: List<Found> = [] }

pub fn model_outcome(schema: Schema, budget: Budget, limit: Int, upload: [u8]) -> Outcome {
  var parser = Parser { upload, limit }, fault: Fault? = none, excerpt: Excerpt? = none
  parser.document() catch e { fault = e }

  events = parser.found.map(found => event_for(found.token))
  if validate(schema, budget, events) is :rejected(rejection)
      and parser.found.get(rejection.position) is some(found) {
    excerpt = parser.excerpt_of(found)
    fault = Fault {
      reason: :document(rejection.reason),
      blamed: found.first,
      judged_at: found.judged_at,
    }
  }

  first = fault else return Outcome { verdict: :accepted, stop: none }
  Outcome {
    verdict: verdict_after(upload[..first.blamed], first.reason, excerpt),
    stop: if first.judged_at < upload.size { first.judged_at } else { none },
  }
}

fn verdict_after(before: [u8], reason: JsonReason, excerpt: Excerpt?) -> JsonVerdict {
  line = before[(before.find_last('\n') else -1) + 1..]

  // A character that's cut off becomes one replacement character.
  column = line.utf8_lossy().char_count() + 1
  rejected_at(before.size, before.count(byte => byte == '\n') + 1, column, reason, excerpt)
}

fn Parser.excerpt_of(self, found: Found) -> Excerpt {
  // A text is cut before the first of its characters that ends past 4,096 bytes.
  chars = @found.filter(other => {
    other.token is :char(_) and other.first == found.first and other.judged_at <= found.judged_at
  })

  cut = chars.find_where(char => char.judged_at - found.first > 4_096)
  last = if cut is some(at) { chars[at - 1].judged_at } else { found.judged_at }
  end = if found.token is :number(_) { last } else { last + 1 }
  Excerpt {
    text: @upload[found.first..end].utf8() else panic("an excerpt has only whole characters"),
    is_partial: cut is not none or found.token is :open_text | :char(_),
  }
}

fn event_for(token: Token) -> Event {
  match token {
    :mark('[') => :open_list
    :mark(']') => :close_list
    :mark('{') => :open_object
    :mark(_) => :close_object
    :word(word) => if word == "null" { :null } else { :bool(word == "true") }
    :number(written) => {
      is_whole = written.bytes.all(byte => byte is not '.' | 'e' | 'E')
      if is_whole and written.to_int() is some(int) { return :int(int) }
      :float(written.to_float() else (if written[0] == '-' { -1.0 } else { 1.0 }) * F64.infinity())
    }
    :key(name) => :key(name)
    :open_text => :open_text
    :char(char) => :piece(char)
    :close_text => :close_text
  }
}

fn Parser.document(edit self) fails Fault {
  @value(true)
  if @at < @upload.size { fail @stuck() }
}

// Reads a value, and the whitespace around it.
fn Parser.value(edit self, is_document: Bool = false) fails Fault {
  @skip_whitespace()
  match @upload.get(@at) else fail @stuck() {
    '[' => @container('[', ']')
    '{' => @container('{', '}')
    '"' => @string(false)
    't' => @word("true")
    'f' => @word("false")
    'n' => @word("null")
    else => @number(is_document)
  }

  @skip_whitespace()
}

fn Parser.container(edit self, open: u8, close: u8) fails Fault {
  @mark(open)
  @skip_whitespace()
  if @upload.get(@at) != close {
    @member(open == '{')
    while @eat(",") { @member(open == '{') }
  }

  @mark(close)
}

fn Parser.member(edit self, has_key: Bool) fails Fault {
  if has_key {
    @skip_whitespace()
    @string(true)
    @skip_whitespace()
    @need(":")
  }

  @value()
}

fn Parser.mark(edit self, mark: u8) fails Fault {
  @need([mark])
  @add(:mark(mark), @at - 1)
}

fn Parser.word(edit self, word: Str) fails Fault {
  for letter in word.bytes { @need([letter]) }
  @add(:word(word), @at - word.size)
}

fn Parser.number(edit self, is_document: Bool) fails Fault {
  first = @at
  is_complete = @eat_number()
  @check_length(first, first)
  if not is_complete or (@at == @upload.size and not is_document) { fail @stuck() }
  @found.push(Found { token: :number(@upload[first..@at].utf8_lossy()), first, judged_at: @at })
}

fn Parser.eat_number(edit self) -> Bool {
  _ = @eat("-")
  if not (@eat("0") or @eat_digits()) { return false }
  if @eat(".") and not @eat_digits() { return false }
  if not @eat("eE") { return true }
  _ = @eat("+-")
  @eat_digits()
}

fn Parser.eat_digits(edit self) -> Bool {
  first = @at
  while @eat("0123456789") {}
  @at > first
}

fn Parser.string(edit self, is_key: Bool) fails Fault {
  first = @at
  @need(`"`)
  if not is_key { @add(:open_text, first) }

  var decoded = ""
  while not @eat(`"`) {
    char = @eat_char()
    if is_key { @check_length(first, first + 1) }
    text = char else fail @stuck()
    if is_key { decoded.add(text) } else { @add(:char(text), first) }
  }

  @add(if is_key { :key(decoded) } else { :close_text }, first)
}

// Goes past a character, or else past as many bytes as could begin one.
fn Parser.eat_char(edit self) -> Text? {
  first = @at
  while @at < @upload.size and can_begin_char(@upload[first..@at + 1]) {
    @at += 1
    if char_for(@upload[first..@at]) is some(char) { return char }
  }

  none
}

// Between them, the ends of these finish any character that can be finished.
const whole_chars: List<List<u8>> = [
  copy `\n`.bytes,
  copy `\u0000`.bytes,
  copy `\ud800\udc00`.bytes,
  [0xC2, 0x80],
  [0xE1, 0x80, 0x80],
  [0xE1, 0xBF, 0xBF],
  [0xF1, 0x80, 0x80, 0x80],
  [0xF1, 0xBF, 0xBF, 0xBF],
]

fn can_begin_char(start: [u8]) -> Bool {
  char_for(start) is not none or whole_chars.any(whole => {
    start.size < whole.size and char_for(concat([start, whole[start.size..]])) is not none
  })
}

// Returns the one character that's written as just these bytes.
fn char_for(written: [u8]) -> Text? {
  if written[0] != '\\' {
    (char, size) = try written.decode_char(0)
    return if size == written.size and char >= ' ' { "{char}" } else { none }
  }

  if written.size == 2 {
    return "{Char("\"\\/\u{8}\u{c}\n\r\t"[try `"\/bfnrt`.bytes.find(written[1])])}"
  }

  var units = List<u16>()
  for escape in written.chunks(6) {
    if escape.size != 6 { return none }
    units.push(u16(try (try escape.strip_prefix(`\u`)).parse_digits(16)))
  }

  // An unpaired surrogate would come back as a replacement character.
  text = Text.from_utf16(units)
  if text.char_count() == 1 and text.to_utf16() == units { text } else { none }
}

// Fails if the bytes from `counted_from` to here, which are all JSON, are more than the limit.
fn Parser.check_length(self, first: Int, counted_from: Int) fails Fault {
  if @at - counted_from > @limit {
    fail Fault { reason: :too_long, blamed: first, judged_at: counted_from + @limit }
  }
}

// Adds a token that's judged at the byte that was just read.
fn Parser.add(edit self, take token: Token, first: Int) {
  @found.push(Found { token, first, judged_at: @at - 1 })
}

fn Parser.skip_whitespace(edit self) {
  while @eat(" \t\r\n") {}
}

// Goes past the next byte, if it's one of these.
fn Parser.eat(edit self, choices: [u8]) -> Bool {
  is_next = @upload.get(@at) is some(byte) and choices.has(byte)
  if is_next { @at += 1 }
  is_next
}

fn Parser.need(edit self, choices: [u8]) fails Fault {
  if not @eat(choices) { fail @stuck() }
}

fn Parser.stuck(self) -> Fault {
  reason: JsonReason = if @at == @upload.size { :document(:truncated) } else { :not_json }
  Fault { reason, blamed: @at, judged_at: @at }
}
