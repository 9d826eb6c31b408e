// Judges a text a character at a time, without going through every alternative for each one.
//
// A character is sure to pass if the budget has room for it and one alternative, the witness, can
// go on with it. Such characters are held back, and fed as one piece along with the first that
// isn't sure. Only that last character can be at fault, so the piece gets the answer that it would.

import ./budget { Budget }
import ./events { Event }
import ./node { NodeId, Progress }
import ./schema { Schema }
import ./validator { Validator }

pub type BufferedValidator {
  pub readonly validator: Validator,
  held: Text = "",
  held_chars: Size = 0,
  witness: NodeId = 0,
}

pub fn BufferedValidator.new(schema: Schema, budget: Budget) -> BufferedValidator {
  BufferedValidator { validator: Validator.new(schema, budget) }
}

pub fn BufferedValidator.feed(edit self, event: Event) {
  if not @held.is_empty() { @flush() }
  _ = @validator.feed(event)
}

// Feeds the next character of an open text. If it's refused, the validator says so at once.
pub fn BufferedValidator.feed_char(edit self, char: Char) {
  tables = @validator.matcher.tables
  level = @validator.matcher.innermost
  if @held.is_empty() { @witness = level.likely_survivor(tables) }

  start = @held.size
  so_far = Progress {
    length: level.progress.length + @held_chars,
    bytes: level.progress.bytes + start,
  }

  @held.push_char(char)
  @held_chars += 1

  is_sure = @held.size <= @validator.meter.text_bytes_left()
    and tables.node(@witness).can_extend(so_far, @held[start..], 1)
  if not is_sure or @held.size > most_held(tables.nodes.size) { @flush() }
}

// A piece costs a step for each alternative, so a full one has more bytes than there can be of
// those. The rest spreads the cost that any event has.
fn most_held(nodes: Size) -> Int { nodes + 256 }

fn BufferedValidator.flush(edit self) {
  _ = @validator.feed(:piece(@held))
  @held.clear()
  @held_chars = 0
}
