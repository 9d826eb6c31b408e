// Counts what a document uses against what its reader allows.

import ./events { Event }
import ./verdict { Reason }

// A document may use exactly its budget, and no more.
pub data Budget {
  // How many lists and objects may be open at once.
  depth: Size,
  // How many keys the whole document may have.
  keys: Size,
  // How many bytes of UTF-8 the whole document's texts and keys may add up to.
  text_bytes: Size,
}

// Says whether a document that has got to the end of these events is within the budget there.
pub spec fn covers(budget: Budget, events: [Event]) -> Bool {
  depth_after(events) <= budget.depth
    and keys_in(events) <= budget.keys
    and text_in(events) <= budget.text_bytes
}

pub spec fn depth_after(events: [Event]) -> Int { events.sum(event => depth_change(event)) }

pub spec fn keys_in(events: [Event]) -> Int { events.count(event => event is :key(_)) }

pub spec fn text_in(events: [Event]) -> Int { events.sum(event => text_of(event)) }

pub spec fn depth_change(event: Event) -> Int {
  match event {
    :open_list | :open_object => 1
    :close_list | :close_object => -1
    else => 0
  }
}

pub spec fn text_of(event: Event) -> Int {
  if event is :key(text) | :text(text) | :piece(text) { text.size } else { 0 }
}

pub type Meter {
  pub readonly budget: Budget,
  pub readonly keys: Size = 0,
  pub readonly text_bytes: Size = 0,
}
  claim @keys <= @budget.keys and @text_bytes <= @budget.text_bytes

pub fn Meter.new(budget: Budget) -> Meter { Meter { budget } }

pub fn Meter.text_bytes_left(self) -> Int { @budget.text_bytes - @text_bytes }

// Counts an event that comes inside `depth` lists and objects. If the budget doesn't cover it, this
// changes nothing and says what ran out.
pub fn Meter.charge(edit self, event: Event, depth: Size) -> Reason? {
  keys = if event is :key(_) { 1 } else { 0 }
  text_bytes = match event {
    :key(text) | :text(text) | :piece(text) => text.size
    else => 0
  }

  if event is :open_list | :open_object and depth >= @budget.depth { return :too_deep }
  if keys > @budget.keys - @keys { return :too_many_keys }
  if text_bytes > @budget.text_bytes - @text_bytes { return :too_much_text }

  @keys += keys
  @text_bytes += text_bytes
  none
}
