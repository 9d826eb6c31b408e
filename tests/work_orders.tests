// The order that definitions are wanted in, or that keys come in, doesn't add to the work.

import random { Rng }
import streamcheck { Schema }
import streamcheck/shape { any_of, define, int, literal, named, null, object, required, tuple }
import ./helpers { stream }
import ./work_helpers { steps_for_events }

fn in_order(count: Int) -> List<Int> { List.filled_by(count, n => n) }

// Each alternative wants a definition of its own, and they want those in this order.
fn steps_for_definitions(order: [Int]) -> Int {
  digit = any_of(List.filled_by(5, n => int(n, n)) + [tuple([])])
  definitions = List.filled_by(order.size, n => define("digit{n}", any_of([digit, literal("{n}")])))
  root = any_of(order.map(n => tuple([named("digit{n}"), named("digit{n}")])))
  steps_for_events(Schema.new(root, definitions), stream("[ 0 [ ] ]"))
}

// An object has all of its fields, in this order.
fn steps_for_keys(order: [Int]) -> Int {
  root = object(List.filled_by(order.size, n => required("field{n}", null())))
  entries = order.map(n => "field{n}: null").join(" ")
  steps_for_events(Schema.new(root), stream("\{ {entries} }"))
}

test "definitions cost no more if they're wanted last to first" {
  order = in_order(4_000)
  expect steps_for_definitions(order.reversed()) <= 2 * steps_for_definitions(order)
}

test "keys cost no more if they come last to first" {
  order = in_order(4_000)
  expect steps_for_keys(order.reversed()) <= 2 * steps_for_keys(order)
}

fn shuffled(edit rng: Rng, count: Int) -> List<Int> {
  var order = in_order(count)
  rng.shuffle(edit order)
  order
}

test "in any order, 16 times the definitions or keys cost about 16 times as much" {
  var rng = random.new(each(0..4))
  few = shuffled(edit rng, 250)
  many = shuffled(edit rng, 4_000)
  if each(true, false) {
    expect steps_for_definitions(many) <= 24 * steps_for_definitions(few)
  } else {
    expect steps_for_keys(many) <= 24 * steps_for_keys(few)
  }
}
