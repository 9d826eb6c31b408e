// An event costs about the sum of the live alternatives, however their definitions are written.

import random { Rng }
import streamcheck { Schema, SchemaError, Validator }
import streamcheck/shape {
  Definition, any_of, define, int, list, literal, named, null, object, required, tuple,
}
import ./helpers { roomy, stream }
import ./work_helpers { steps_for_events, steps_so_far, tagged_last }

fn one_definition(kinds: Int) -> Schema {
  Schema.new(named("node"), [define("node", any_of(tagged_last(kinds, named("node")) + [null()]))])
}

// No two kinds have the same alternatives for their child, though they all share a definition.
fn optional_children(kinds: Int) -> Schema {
  child = any_of([named("node"), null()])
  Schema.new(named("node"), [define("node", any_of(tagged_last(kinds, child)))])
}

fn definition_for_each_kind(kinds: Int) -> Schema {
  shapes = tagged_last(kinds, named("node"))
  node = define("node", any_of(List.filled_by(kinds, kind => named("kind{kind}")) + [null()]))
  Schema.new(named("node"), List.filled_by(kinds, n => define("kind{n}", shapes[n])) + [node])
}

// Each kind names its child by a definition of its own, and those all include the large one. Given
// enough extra alternatives, a child's definition is too large to be copied.
fn definition_for_each_child(kinds: Int, extras: Int) -> Schema {
  shapes = List.filled_by(kinds, n => tuple([named("child{n}"), literal("kind{n}")]))
  children = List.filled_by(kinds, n => {
    ints = List.filled_by(extras, more => int(n, n + more))
    define("child{n}", any_of([named("node"), null()] + ints))
  })

  Schema.new(named("node"), children + [define("node", any_of(shapes))])
}

// Returns the steps of each event, in an upload that keeps every kind alive at every depth.
fn steps_by_event(schema: Schema, kinds: Int) -> List<Int> {
  var validator = Validator.new(schema, roomy)
  tag = "'kind{kinds - 1}"
  stream("[ [ [ null {tag} ] {tag} ] {tag} ]").map(event => {
    before = steps_so_far()
    expect validator.feed(event)
    steps_so_far() - before
  })
}

// Eight times the alternatives make their sum 8 times as large, and their product 64 times.
fn expect_work_adds_up(schema_for: fn(Int) -> Schema fails SchemaError) {
  few = steps_by_event(schema_for(50), 50)
  many = steps_by_event(schema_for(400), 400)
  for at, steps in many { expect 0 < steps <= 16 * few[at] }
}

test "an event costs about the sum of the alternatives, and not their product" {
  expect_work_adds_up(one_definition)
}

test "an event's work adds up where a definition is only one of a place's alternatives" {
  expect_work_adds_up(optional_children)
}

test "an event's work adds up where each alternative is a definition" {
  expect_work_adds_up(definition_for_each_kind)
}

test "an event's work adds up where many definitions include the same large one" {
  expect_work_adds_up(kinds => definition_for_each_child(kinds, extras: 0))
  expect_work_adds_up(kinds => definition_for_each_child(kinds, extras: 4))
}

// Each kind is a definition, whose child is a random one. It includes the next kind, so that all of
// them are alive at every depth, and up to three random others, so there are diamonds and cycles.
fn tangled(edit rng: Rng, kinds: Int) -> List<Definition> {
  var definitions = List.filled_by(kinds, n => {
    own = tuple([named("kind{rng.below(kinds)}"), literal("kind{n}")])
    others = List.filled_by(rng.below(4), _ => named("kind{rng.below(kinds)}"))
    next = if n + 1 < kinds { named("kind{n + 1}") } else { any_of([null(), named("kind0")]) }
    define("kind{n}", any_of([own, next] + others))
  })

  rng.shuffle(edit definitions)
  definitions
}

test "an event's work adds up where the definitions include each other at random" {
  var rng = random.new(each(0..10))
  few = steps_by_event(Schema.new(named("kind0"), tangled(edit rng, 50)), 50)
  many = steps_by_event(Schema.new(named("kind0"), tangled(edit rng, 400)), 400)
  expect many.sum() <= 16 * few.sum()
}

test "preparing definitions that include each other at random costs about their size" {
  var rng = random.new(each(0..10))
  steps = [50, 400].map(kinds => {
    definitions = tangled(edit rng, kinds)
    before = steps_so_far()
    _ = Schema.new(named("kind0"), definitions)
    steps_so_far() - before
  })

  expect steps[1] <= 16 * steps[0]
}

test "a shape that's written many times is one alternative" {
  leaves = [int(), shape.number(0.5, 1.5), literal("b"), literal("c".repeat(5_000))]
  item = object([required("a", list(any_of(leaves)))])
  steps = [1, 1_000].map(times => {
    steps_for_events(Schema.new(any_of(List.filled(times, item))), stream(`{ a: [ 1 'b ] }`))
  })

  expect steps[1] <= 2 * steps[0]
}
