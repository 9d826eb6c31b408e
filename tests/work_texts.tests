// A text's length adds to an event's work, and doesn't multiply with the alternatives.

import streamcheck { Event, Schema }
import streamcheck/shape {
  Shape, any_of, anything, define, int, list, literal, named, null, object, text, tuple,
}
import ./helpers { stream }
import ./work_helpers { steps_for_events, tagged_last }

test "a long text isn't read again for each alternative" {
  events: List<Event> = [:open_list, :text("é".repeat(50_000)), :text("kind0"), :close_list]
  one = steps_for_events(Schema.new(any_of(tagged_last(1, text()))), events)
  expect steps_for_events(Schema.new(any_of(tagged_last(100, text()))), events) <= 2 * one
}

// The kinds of event that can have a text.
type Carrier = whole_text | piece | key

// Returns the events of a value that has these words in that kind of event.
fn carrying(words: Str, carrier: Carrier) -> List<Event> {
  match carrier {
    :whole_text => [:text(words)]
    :piece => [:open_text, :piece(words), :close_text]
    :key => [:open_object, :key(words), :null, :close_object]
  }
}

// Returns what a text's length adds to a document's steps, when this many kinds want that shape.
fn steps_for_length(kinds: Int, wanted: Shape, carrier: Carrier) -> Int {
  schema = Schema.new(any_of(tagged_last(kinds, any_of([wanted, anything()]))))
  steps = [100, 20_000].map(length => {
    words = "é".repeat(length)
    steps_for_events(schema, stream("[") + carrying(words, carrier) + stream("'kind0 ]"))
  })

  steps[1] - steps[0]
}

test "a text's length and the alternatives add up, whichever event has it and whatever is wanted" {
  wanted = each(text(), text(1, 5), text(min: 50), literal("é"), int(), object([], others: null()))
  carrier = each(Carrier.all)
  expect steps_for_length(50, wanted, carrier) <= 2 * steps_for_length(1, wanted, carrier)
}

// Returns the steps for three texts of this length, each of which that many alternatives name.
fn steps_for_named_literal(kinds: Int, length: Int) -> Int {
  long = "x".repeat(length)
  root = list(any_of(List.filled_by(kinds, n => tuple([any_of([named("long"), int(n, n)])]))))
  item: List<Event> = [:open_list, :text(long), :close_list]
  events = stream("[") + item.repeat(3) + stream("]")
  steps_for_events(Schema.new(root, [define("long", literal(long))]), events)
}

test "a long literal adds as much when 1,000 alternatives name it as when one does" {
  added = [1, 1_000].map(kinds => {
    steps_for_named_literal(kinds, 100_000) - steps_for_named_literal(kinds, 1)
  })

  expect added[1] <= 3 * added[0]
}

// The ways that the nth of many alternatives can lead to the one definition `word`.
type Route = directly | by_another_name | among_many | by_a_common_choice | by_its_own_choice

fn shape_by(route: Route, n: Int) -> Shape {
  match route {
    :directly => named("word")
    :by_another_name => named("other name")
    :among_many => any_of([named("word")] + List.filled_by(9, more => int(n + more, n + more)))
    :by_a_common_choice => any_of([named("choice0"), int(n, n)])
    :by_its_own_choice => named("choice{n}")
  }
}

// Returns the steps for a text that agrees with `word` as far as its last letter, or to the end.
fn steps_by_route(route: Route, kinds: Int, length: Int, last: Str, carrier: Carrier) -> Int {
  start = "x".repeat(length)
  words = [define("word", literal(start + "x")), define("other name", named("word"))]
  choices = List.filled_by(kinds, n => define("choice{n}", shape_by(:among_many, n)))
  shapes = List.filled_by(kinds, n => tuple([shape_by(route, n), int(n, n)]))
  schema = Schema.new(any_of(shapes + [anything()]), choices + words)
  steps_for_events(schema, stream("[") + carrying(start + last, carrier) + stream("0 ]"))
}

test "a text's length adds the same, however many alternatives lead to a literal, by any route" {
  (route, last) = (each(Route.all), each("x", "y"))
  carrier = each(Carrier.whole_text, :piece)
  added = [1, 1_000].map(kinds => {
    steps_by_route(route, kinds, 20_000, last, carrier)
      - steps_by_route(route, kinds, 0, last, carrier)
  })

  expect added[1] <= 3 * added[0]
}
