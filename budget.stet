// Counts what a document uses against what its reader allows.

import ./events { Event }
import ./verdict { Reason }

// A document may use exactly its budget, and no more.
pub data Budget {
  // How many lists and objects may be open at once.
  depth: Size,
  // How many keys the whole document may have.
  keys: Size,
  // How many bytes of UTF-8 the whole document's texts and keys may add up to.
  text_bytes: Size,
}

pub type Meter { pub readonly budget: Budget, keys: Size = 0, text_bytes: Size = 0 }

pub fn Meter.new(budget: Budget) -> Meter { Meter { budget } }

// Counts an event that comes inside `depth` lists and objects. If the budget doesn't cover it, this
// changes nothing and says what ran out.
pub fn Meter.charge(edit self, event: Event, depth: Size) -> Reason? {
  keys = if event is :key(_) { 1 } else { 0 }
  text_bytes = match event {
    :key(text) | :text(text) | :piece(text) => text.size
    else => 0
  }

  if event is :open_list | :open_object and depth >= @budget.depth { return :too_deep }
  if keys > @budget.keys - @keys { return :too_many_keys }
  if text_bytes > @budget.text_bytes - @text_bytes { return :too_much_text }

  @keys += keys
  @text_bytes += text_bytes
  none
}
