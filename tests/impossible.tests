import streamcheck { Schema }
import streamcheck/shape { Shape, any_of, int, list, nothing, object, optional, required, tuple }
import ./helpers { judge, rejected }

fn dead_end() -> Shape { tuple([int(), object([required("a", nothing())])]) }

test "an alternative that can't be completed doesn't put off a rejection" {
  expect judge(any_of([int(), dead_end()]), "[ 1") == rejected(0, :unexpected_value)
  expect judge(list(dead_end()), "[ [ 1") == rejected(1, :unexpected_value)
  expect judge(object([optional("b", dead_end())]), `{ b: [ 1`) == rejected(1, :unexpected_key)
  expect judge(object([], others: dead_end()), `{ b: [ 1`) == rejected(1, :unexpected_key)
}

test "a value may still leave out an impossible part" {
  expect judge(list(dead_end()), "[ ]") == :accepted
  expect judge(object([optional("b", dead_end())]), `{ }`) == :accepted
}

test "a schema that no document matches is refused" {
  expect Schema.new(each(nothing(), dead_end(), list(dead_end(), min: 1))) fails :matches_nothing
}
