// Checks uploads of drawings as they arrive. In a service, a parser would make the events.

import streamcheck { Budget, Event, Schema, Validator }
import streamcheck/shape { any_of, define, list, literal, named, number, object, required }

const budget = Budget { depth: 8, keys: 1_000, text_bytes: 10_000 }

// A figure is a line through some numbers, or a group of figures.
fn drawing_schema() -> Schema {
  line = object([required("kind", literal("line")), required("parts", list(number(), min: 2))])
  group = object([required("kind", literal("group")), required("parts", list(named("figure")))])
  Schema.new(named("figure"), [define("figure", any_of([line, group]))])
}

// A line of a million numbers, whose kind comes last. Nothing holds the numbers meanwhile.
fn send_long_line(edit validator: Validator, kind: Str) {
  if not validator.feed_all([:open_object, :key("parts"), :open_list]) { return }
  for n in 0..1_000_000 {
    if not validator.feed(:int(n)) { return }
  }

  _ = validator.feed_all([:close_list, :key("kind"), :text(kind), :close_object])
}

// Groups inside groups, for as long as the validator will take them.
fn send_endless_groups(edit validator: Validator) {
  group: List<Event> = [:open_object, :key("parts"), :open_list]
  while validator.feed_all(group) {}
}

fn main() {
  schema = drawing_schema()

  for kind in ["line", "group"] {
    var validator = Validator.new(schema, budget)
    send_long_line(edit validator, kind)
    Console.print("A million numbers, called a {kind}: {validator.finish()}")
  }

  var validator = Validator.new(schema, budget)
  send_endless_groups(edit validator)
  Console.print("Endless groups: {validator.finish()}")
}
