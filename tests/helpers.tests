import streamcheck { Budget, Event, Reason, Rejection, Schema, Verdict, validate }
import streamcheck/shape { Shape }

pub const roomy = Budget { depth: 1_000, keys: 1_000_000, text_bytes: 1_000_000 }

// Reads events from words, as in `{ name: 'Ann tags: [ 1 2.5 true null ] }`. A word that begins
// with ' is a whole text, and `( ~An ~n )` is a text in pieces.
pub fn stream(words: Str) -> List<Event> { words.words().map(word => event_for(word)) }

fn event_for(word: Str) -> Event {
  if word.strip_prefix("'") is some(text) { return :text(text) }
  if word.strip_prefix("~") is some(text) { return :piece(text) }
  if word.strip_suffix(":") is some(name) { return :key(name) }
  if word.to_int() is some(number) { return :int(number) }

  match word {
    "null" => :null
    "true" => :bool(true)
    "false" => :bool(false)
    "[" => :open_list
    "]" => :close_list
    `{` => :open_object
    `}` => :close_object
    "(" => :open_text
    ")" => :close_text
    else => :float(word.to_float() else panic("{word} isn't an event"))
  }
}

pub fn rejected(position: Int, reason: Reason) -> Verdict {
  :rejected(Rejection { position, reason })
}

pub fn any_document() -> Schema { Schema.new(shape.anything()) }

pub fn judge(root: Shape, words: Str) -> Verdict {
  validate(Schema.new(root), roomy, stream(words))
}
