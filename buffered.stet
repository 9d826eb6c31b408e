// Judges a text a character at a time, without going through every alternative for each one.
//
// A character is sure to pass if the budget has room for it and one alternative, the witness, can
// go on with it. Such characters are held back, and fed as one piece along with the first that
// isn't sure. Only that last character can be at fault, so the piece gets the answer that it would.

import ./budget { Budget, depth_change, text_of }
import ./events { Event, count_is_full }
import ./node { NodeId, Progress }
import ./proofs/completing { live_means_allowed }
import ./proofs/live { is_live }
import ./proofs/progress { chars_add_up }
import ./proofs/steps { piece_keeps }
import ./schema { Schema }
import ./spec/document { Draft, step_of }
import ./validator { Validator }
import ./witness { likely_survivor }

// A piece costs a step for each alternative, so a byte is held for each of the schema's nodes. This
// many more are held to spread the cost that any event has.
const spare_held_bytes = 256

pub type BufferedValidator {
  pub readonly validator: Validator,
  held: Text = "",
  // These two only mean something while characters are held.
  held_chars: Size = 0,
  witness: NodeId = 0,
}
  claim @held.size <= @validator.matcher.prepared.tables.nodes.size + spare_held_bytes
  claim @text_bytes() <= @validator.meter.budget.text_bytes
  claim if @held.size > 0 {
    @is_in_text()
      and @held_chars == @held.char_count()
      and is_live(@validator.matcher.prepared.tables, @draft(), @witness)
  }

// These two count the held characters as fed.
pub spec fn BufferedValidator.draft(self) -> Draft {
  if @held.size > 0 { @validator.draft.after(:piece(@held.bytes)) } else { @validator.draft }
}

spec fn BufferedValidator.text_bytes(self) -> Int { @validator.meter.text_bytes + @held.size }

// Counts the validator's items and the held bytes. Like each `items_held`, it names every field.
pub spec fn BufferedValidator.items_held(self) -> Int {
  BufferedValidator { validator, held, held_chars: _, witness: _ } = self
  validator.items_held() + held.size
}

pub spec fn BufferedValidator.is_in_text(self) -> Bool {
  @validator.refusal is none and @validator.draft is :inside(_, :text(_))
}

pub fn BufferedValidator.new(schema: Schema, budget: Budget) -> BufferedValidator {
  claim never panics
  claim result.draft() is :empty and result.validator.refusal is none

  BufferedValidator { validator: Validator.new(schema, budget) }
}

pub fn BufferedValidator.feed(edit self, event: Event) {
  spec before = old @validator
  spec budget = before.meter.budget
  spec next = (old self).draft().after(step_of(event))
  spec text_bytes = (old self).text_bytes() + text_of(event)
  proved require @validator.refusal is none
  claim never panics except [count_is_full]
  claim terminates

  // The event gets the answer that it would have had if nothing were held back.
  claim (@validator.refusal is none)
    == (before.rules.may_yet_allow(next)
      and before.nesting.depth() + depth_change(event) <= budget.depth
      and before.meter.keys + Int(event is :key(_)) <= budget.keys
      and text_bytes <= budget.text_bytes)
  claim (@validator.refusal is some(:out_of_place)) == (next is :broken)
  claim if @validator.refusal is none { identical(@draft(), next) and @text_bytes() == text_bytes }
  claim @validator.has_setup_of(before)

  if not @held.is_empty() {
    flush(edit @validator, edit @held)

    // The witness is still alive and the budget has room, so what was held can't be refused.
    prove @validator.refusal is none
  }

  _ = @validator.feed(event)
}

// Feeds the next character of an open text. If it's refused, the validator says so at once.
pub fn BufferedValidator.feed_char(edit self, char: Char) {
  spec before = old @validator
  spec piece = "{char}".bytes
  spec next = (old self).draft().after(:piece(piece))
  spec text_bytes = (old self).text_bytes() + piece.size
  spec is_over = text_bytes > before.meter.budget.text_bytes
  proved require @is_in_text()
  claim never panics except [count_is_full]
  claim terminates

  // The character gets the answer that it would as an event, so the budget is blamed on a tie.
  claim (@validator.refusal is none) == (not is_over and before.rules.may_yet_allow(next))
  claim if @validator.refusal is some(reason) {
    reason is not :out_of_place and reason.is_over_budget() == is_over
  } else {
    identical(@draft(), next) and @text_bytes() == text_bytes and @is_in_text()
  }

  claim @validator.has_setup_of(before)

  spec earlier = @held.bytes
  spec (outer, fed) = if before.draft is :inside(a, :text(b)) { (a, b) } else { never }

  tables = @validator.matcher.prepared.tables
  level = @validator.matcher.innermost
  if @held.is_empty() {
    @witness = likely_survivor(level, @validator.matcher.prepared)
    @held_chars = 0
  }

  proof chars_add_up(fed, earlier)
  prove is_live(tables, :inside(outer, :text(fed + earlier)), @witness)
  start = @held.size
  so_far = Progress {
    length: level.progress.length + @held_chars,
    bytes: level.progress.bytes + start,
  }

  @held.push_char(char)
  @held_chars += 1

  proof {
    utf8_one(Int(char))
    utf8_chars_size(piece)
    prove piece.char_count() == 1
    chars_add_up(earlier, piece)
    prove @held.bytes == earlier + piece
    prove @held.bytes[start..] == piece
    prove fed + @held.bytes == fed + earlier + piece
    prove identical(before.draft.after(:piece(@held.bytes)), next)
    piece_keeps(tables, outer, fed + earlier, @held[start..], so_far, @witness)
    live_means_allowed(tables, before.rules, next)
  }

  is_sure = @held.size <= @validator.meter.text_bytes_left()
    and tables.node(@witness).can_extend(so_far, @held[start..], 1)
  if not is_sure or @held.size > tables.nodes.size + spare_held_bytes {
    flush(edit @validator, edit @held)
  }
}

inline fn flush(edit validator: Validator, edit held: Text) {
  _ = validator.feed(:piece(held))
  held.clear()
}
