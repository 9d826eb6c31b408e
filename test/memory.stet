// Feeds a built program long streams, and watches the process's memory. tests/memory.tests weighs a
// validator, but can't see spare capacity, or memory that's leaked.

import streamcheck { Budget, Event, Schema, Validator }
import streamcheck/shape {
  any_of, anything, define, int, list, named, object, required, text, tuple,
}
import ./support/process_memory { resident_bytes }

const unlimited = Budget { depth: 1 << 56, keys: 1 << 56, text_bytes: 1 << 56 }

// One byte for each item would be twice the slack.
const items = 2_000_000
const slack = 1_000_000

fn stays_flat(schema: Schema, opening: Event, item: [Event], closing: Event) -> Bool {
  var validator = Validator.new(schema, unlimited)
  _ = validator.feed(opening)
  for _ in 0..1_000 { _ = validator.feed_all(item) }
  before = resident_bytes()
  for _ in 0..items { _ = validator.feed_all(item) }
  growth = resident_bytes() - before
  _ = validator.feed(closing)

  Console.print("{validator.finish()} after {validator.position} events, and grew {growth} bytes")
  validator.finish() is :accepted and growth <= slack
}

// Opens lists 100 deep, with 300 kinds alive in each. Every kind wants its child by a definition
// of its own, which includes all of the kinds. That's 30,000 ids of 8 bytes to hold.
fn levels_stay_small() -> Bool {
  kinds = List.filled_by(300, n => tuple([named("child{n}"), int(n, n)]))
  children = List.filled_by(300, n => define("child{n}", any_of([named("node"), int()])))
  schema = Schema.new(named("node"), children + [define("node", any_of(kinds))])
  var validator = Validator.new(schema, unlimited)
  before = resident_bytes()
  for _ in 0..100 { _ = validator.feed(:open_list) }
  growth = resident_bytes() - before

  Console.print("{validator.position} levels took {growth} bytes")
  validator.position == 100 and growth <= 100 * 300 * 8 + slack
}

fn main() -> u8 {
  record = object([required("tags", list(text()))])
  lists = Schema.new(any_of([list(any_of([int(), record])), list(anything())]))
  tags: List<Event> = [
    :open_object,
    :key("tags"),
    :open_list,
    :text("a"),
    :close_list,
    :close_object,
  ]
  results = [
    stays_flat(lists, :open_list, [:int(7)], :close_list),
    stays_flat(lists, :open_list, tags, :close_list),
    stays_flat(
      Schema.new(object([], others: int())),
      :open_object,
      [:key("a"), :int(7)],
      :close_object,
    ),
    stays_flat(Schema.new(text()), :open_text, [:piece("é")], :close_text),
    levels_stay_small(),
  ]

  if results.all(is_flat => is_flat) { 0 } else { 1 }
}
