// Counts the steps that a hostile upload takes. Unlike a time, that's the same on every machine.

import random { Rng }
import runtime
import streamcheck { Event, Schema, SchemaError, Validator }
import streamcheck/shape {
  Definition, Shape, any_of, anything, define, int, list, literal, named, null, object, required,
  text, tuple,
}
import ./helpers { roomy, stream }

// A tree whose every node could be any of `kinds` kinds until after its child.
fn tagged_last(kinds: Int, child: Shape) -> List<Shape> {
  List.filled_by(kinds, kind => tuple([child, literal("kind{kind}")]))
}

fn one_definition(kinds: Int) -> Schema {
  Schema.new(named("node"), [define("node", any_of(tagged_last(kinds, named("node")) + [null()]))])
}

// No two kinds have the same alternatives for their child, though they all share a definition.
fn optional_children(kinds: Int) -> Schema {
  child = any_of([named("node"), null()])
  Schema.new(named("node"), [define("node", any_of(tagged_last(kinds, child)))])
}

fn definition_for_each_kind(kinds: Int) -> Schema {
  shapes = tagged_last(kinds, named("node"))
  node = define("node", any_of(List.filled_by(kinds, kind => named("kind{kind}")) + [null()]))
  Schema.new(named("node"), List.filled_by(kinds, n => define("kind{n}", shapes[n])) + [node])
}

// Each kind names its child by a definition of its own, and those all include the large one. Given
// enough extra alternatives, a child's definition is too large to be copied.
fn definition_for_each_child(kinds: Int, extras: Int) -> Schema {
  shapes = List.filled_by(kinds, n => tuple([named("child{n}"), literal("kind{n}")]))
  children = List.filled_by(kinds, n => {
    ints = List.filled_by(extras, more => int(n, n + more))
    define("child{n}", any_of([named("node"), null()] + ints))
  })

  Schema.new(named("node"), children + [define("node", any_of(shapes))])
}

pub fn steps_so_far() -> Int {
  runtime.read(:test_steps) else panic("a test's steps are counted")
}

// Returns the steps of each event, in an upload that keeps every kind alive at every depth.
fn steps_by_event(schema: Schema, kinds: Int) -> List<Int> {
  var validator = Validator.new(schema, roomy)
  tag = "'kind{kinds - 1}"
  stream("[ [ [ null {tag} ] {tag} ] {tag} ]").map(event => {
    before = steps_so_far()
    expect validator.feed(event)
    steps_so_far() - before
  })
}

// Eight times the alternatives make their sum 8 times as large, and their product 64 times.
fn expect_work_adds_up(schema_for: fn(Int) -> Schema fails SchemaError) {
  few = steps_by_event(schema_for(50), 50)
  many = steps_by_event(schema_for(400), 400)
  for at, steps in many { expect 0 < steps <= 16 * few[at] }
}

test "an event costs about the sum of the alternatives, and not their product" {
  expect_work_adds_up(one_definition)
}

test "so does one where a definition is only one of a place's alternatives" {
  expect_work_adds_up(optional_children)
}

test "so does one where each alternative is a definition" {
  expect_work_adds_up(definition_for_each_kind)
}

test "so does one where many definitions include the same large one" {
  expect_work_adds_up(kinds => definition_for_each_child(kinds, extras: 0))
  expect_work_adds_up(kinds => definition_for_each_child(kinds, extras: 4))
}

// Each kind is a definition, whose child is a random one. It includes the next kind, so that all of
// them are alive at every depth, and up to three random others, so there are diamonds and cycles.
fn tangled(edit rng: Rng, kinds: Int) -> List<Definition> {
  var definitions = List.filled_by(kinds, n => {
    own = tuple([named("kind{rng.below(kinds)}"), literal("kind{n}")])
    others = List.filled_by(rng.below(4), _ => named("kind{rng.below(kinds)}"))
    next = if n + 1 < kinds { named("kind{n + 1}") } else { any_of([null(), named("kind0")]) }
    define("kind{n}", any_of([own, next] + others))
  })

  rng.shuffle(edit definitions)
  definitions
}

test "so does one where the definitions include each other at random" {
  var rng = random.new(each(0..10))
  few = steps_by_event(Schema.new(named("kind0"), tangled(edit rng, 50)), 50)
  many = steps_by_event(Schema.new(named("kind0"), tangled(edit rng, 400)), 400)
  expect many.sum() <= 16 * few.sum()
}

test "preparing such a schema costs about its size" {
  var rng = random.new(each(0..10))
  steps = [50, 400].map(kinds => {
    definitions = tangled(edit rng, kinds)
    before = steps_so_far()
    _ = Schema.new(named("kind0"), definitions)
    steps_so_far() - before
  })

  expect steps[1] <= 16 * steps[0]
}

// Returns the steps that a whole document takes, which has to be accepted.
fn steps_for(schema: Schema, events: [Event]) -> Int {
  var validator = Validator.new(schema, roomy)
  before = steps_so_far()
  expect validator.feed_all(events) and validator.finish() == :accepted
  steps_so_far() - before
}

fn in_order(count: Int) -> List<Int> { List.filled_by(count, n => n) }

// Each alternative wants a definition of its own, and they want those in this order.
fn steps_for_definitions(order: [Int]) -> Int {
  digit = any_of(List.filled_by(5, n => int(n, n)) + [tuple([])])
  definitions = List.filled_by(order.size, n => define("digit{n}", any_of([digit, literal("{n}")])))
  root = any_of(order.map(n => tuple([named("digit{n}"), named("digit{n}")])))
  steps_for(Schema.new(root, definitions), stream("[ 0 [ ] ]"))
}

// An object has all of its fields, in this order.
fn steps_for_keys(order: [Int]) -> Int {
  root = object(List.filled_by(order.size, n => required("field{n}", null())))
  entries = order.map(n => "field{n}: null").join(" ")
  steps_for(Schema.new(root), stream("\{ {entries} }"))
}

test "definitions cost no more if they're wanted last to first" {
  order = in_order(4_000)
  expect steps_for_definitions(order.reversed()) <= 2 * steps_for_definitions(order)
}

test "keys cost no more if they come last to first" {
  order = in_order(4_000)
  expect steps_for_keys(order.reversed()) <= 2 * steps_for_keys(order)
}

fn shuffled(edit rng: Rng, count: Int) -> List<Int> {
  var order = in_order(count)
  rng.shuffle(edit order)
  order
}

test "in any order, 16 times the definitions or keys cost about 16 times as much" {
  var rng = random.new(each(0..4))
  few = shuffled(edit rng, 250)
  many = shuffled(edit rng, 4_000)
  if each(true, false) {
    expect steps_for_definitions(many) <= 24 * steps_for_definitions(few)
  } else {
    expect steps_for_keys(many) <= 24 * steps_for_keys(few)
  }
}

test "a long text isn't read again for each alternative" {
  events: List<Event> = [:open_list, :text("é".repeat(50_000)), :text("kind0"), :close_list]
  one = steps_for(Schema.new(any_of(tagged_last(1, text()))), events)
  expect steps_for(Schema.new(any_of(tagged_last(100, text()))), events) <= 2 * one
}

// Returns the events of a value that has a text in the nth of the ways that an event can.
fn carrying(words: Str, way: Int) -> List<Event> {
  match way {
    0 => [:text(words)]
    1 => [:open_text, :piece(words), :close_text]
    else => [:open_object, :key(words), :null, :close_object]
  }
}

// Returns what a text's length adds to a document's steps, when this many kinds want that shape.
fn steps_for_length(kinds: Int, wanted: Shape, way: Int) -> Int {
  schema = Schema.new(any_of(tagged_last(kinds, any_of([wanted, anything()]))))
  steps = [100, 20_000].map(length => {
    words = "é".repeat(length)
    steps_for(schema, stream("[") + carrying(words, way) + stream("'kind0 ]"))
  })

  steps[1] - steps[0]
}

test "a text's length and the alternatives add up, whichever event has it and whatever is wanted" {
  wanted = each(text(), text(1, 5), text(min: 50), literal("é"), int(), object([], others: null()))
  way = each(0..3)
  expect steps_for_length(50, wanted, way) <= 2 * steps_for_length(1, wanted, way)
}

// Returns the steps for three texts of this length, each of which that many alternatives name.
fn steps_for_named_literal(kinds: Int, length: Int) -> Int {
  long = "x".repeat(length)
  root = list(any_of(List.filled_by(kinds, n => tuple([any_of([named("long"), int(n, n)])]))))
  item: List<Event> = [:open_list, :text(long), :close_list]
  events = stream("[") + item.repeat(3) + stream("]")
  steps_for(Schema.new(root, [define("long", literal(long))]), events)
}

test "a long literal adds as much when 1,000 alternatives name it as when one does" {
  added = [1, 1_000].map(kinds => {
    steps_for_named_literal(kinds, 100_000) - steps_for_named_literal(kinds, 1)
  })

  expect added[1] <= 3 * added[0]
}

// The ways that the nth of many alternatives can lead to the one definition `word`.
type Route = directly | by_another_name | among_many | by_a_shared_list | by_its_own_list

fn shape_by(route: Route, n: Int) -> Shape {
  match route {
    :directly => named("word")
    :by_another_name => named("other name")
    :among_many => any_of([named("word")] + List.filled_by(9, more => int(n + more, n + more)))
    :by_a_shared_list => any_of([named("list0"), int(n, n)])
    :by_its_own_list => named("list{n}")
  }
}

// Returns the steps for a text that agrees with `word` as far as its last letter, or to the end.
fn steps_by_route(route: Route, kinds: Int, length: Int, last: Str, way: Int) -> Int {
  start = "x".repeat(length)
  words = [define("word", literal(start + "x")), define("other name", named("word"))]
  lists = List.filled_by(kinds, n => define("list{n}", shape_by(:among_many, n)))
  shapes = List.filled_by(kinds, n => tuple([shape_by(route, n), int(n, n)]))
  schema = Schema.new(any_of(shapes + [anything()]), lists + words)
  steps_for(schema, stream("[") + carrying(start + last, way) + stream("0 ]"))
}

test "a text's length adds the same, however many alternatives lead to a literal, by any route" {
  (route, last, way) = (each(Route.all), each("x", "y"), each(0..2))
  added = [1, 1_000].map(kinds => {
    steps_by_route(route, kinds, 20_000, last, way) - steps_by_route(route, kinds, 0, last, way)
  })

  expect added[1] <= 3 * added[0]
}

// Each definition up to the last is a link to the next.
fn chain(links: Int, link: fn(Int) -> Shape, last: Shape) -> List<Definition> {
  List.filled_by(links, n => define("d{n}", link(n))) + [define("d{links}", last)]
}

test "a name for a name costs nothing, whichever is defined first" {
  is_reversed = each(false, true)
  steps = [1, 1_000].map(links => {
    var definitions = chain(links, n => named("d{n + 1}"), int())
    if is_reversed { definitions.reverse() }
    steps_for(Schema.new(list(named("d0")), definitions), stream("[ {"1 ".repeat(100)}]"))
  })

  expect steps[1] <= 3 * steps[0]
}

// Returns a shape that adds no alternative to the next link's, though it may seem to.
fn idle_link(n: Int, way: Int) -> Shape {
  next = named("d{n + 1}")
  match way {
    0 => any_of([any_of([next]), shape.nothing()])
    1 => any_of([next, next])
    2 => any_of([named("d{n}"), next])
    3 => any_of([next, named("endless"), tuple([shape.nothing()])])
    else => next
  }
}

test "links that add no alternative cost nothing, in any order, and whatever they lead to" (
  seed: u32,
) {
  var rng = random.new(seed)
  ending = [named("d0"), named("d1")] + List.filled_by(6, n => text(n))
  last = any_of([int(), list(int())] + rng.sample(ending, rng.below(ending.size)))
  steps = [1, 200].map(links => {
    var definitions = chain(links, n => idle_link(n, rng.below(8)), last)
    definitions.push(define("endless", tuple([named("endless")])))
    rng.shuffle(edit definitions)
    schema = Schema.new(list(named("d{rng.below(links)}")), definitions)
    steps_for(schema, stream("[ 1 [ 2 ] ]"))
  })

  expect steps[1] <= 3 * steps[0]
}

test "a shape that's written many times is one alternative" {
  leaves = [int(), shape.number(0.5, 1.5), literal("b"), literal("c".repeat(5_000))]
  item = object([required("a", list(any_of(leaves)))])
  steps = [1, 1_000].map(times => {
    steps_for(Schema.new(any_of(List.filled(times, item))), stream(`{ a: [ 1 'b ] }`))
  })

  expect steps[1] <= 2 * steps[0]
}
