import streamcheck { Schema, Validator, Verdict }
import streamcheck/shape { any_of, anything, int, list, literal, null, text, tuple }
import ./helpers { judge, rejected, roomy, stream }

fn verdict_after(take validator: Validator, words: Str) -> Verdict {
  _ = validator.feed_all(stream(words))
  validator.finish()
}

test "every item has to match" {
  expect judge(list(int()), each("[ ]", "[ 1 2 3 ]")) == :accepted
  expect judge(list(int()), "[ 1 2 'a 3 ]") == rejected(3, :unexpected_value)
  expect judge(list(list(int())), "[ [ 1 ] [ [ ] ] ]") == rejected(5, :unexpected_value)
}

test "a long list is rejected as its extra item begins, and a short one as it closes" {
  pair = list(anything(), min: 2, max: 2)
  expect judge(pair, "[ 1 [ 2 3 ] ]") == :accepted
  expect judge(pair, "[ 1 2 [ 3 ] ]") == rejected(3, :unexpected_value)
  expect judge(pair, "[ [ 1 2 ] ]") == rejected(5, :too_few_items)
  expect Schema.new(list(int(), min: 3, max: 2)) fails :bad_bounds
}

test "a list's bounds are exact, however large they are" {
  limit = 70_000
  var validator = Validator.new(Schema.new(list(null(), min: limit, max: limit)), roomy)
  expect validator.feed(:open_list)
  for _ in 1..limit { expect validator.feed(:null) }
  expect verdict_after(validator, "]") == rejected(limit, :too_few_items)
  expect verdict_after(validator, "null ]") == :accepted
  expect verdict_after(validator, "null null") == rejected(limit + 1, :unexpected_value)
}

test "a tuple has a shape for each item" {
  row = tuple([text(), int()])
  expect judge(row, "[ ( ~a ) 1 ]") == :accepted
  expect judge(row, "[ 1 'a ]") == rejected(1, :unexpected_value)
  expect judge(row, "[ 'a ]") == rejected(2, :too_few_items)
  expect judge(row, "[ 'a 1 1 ]") == rejected(3, :unexpected_value)
}

test "a list has to follow one alternative all the way" {
  root = any_of([list(int(0, 5)), list(int(3, 9))])
  expect judge(root, each("[ 3 4 0 ]", "[ 3 4 9 ]")) == :accepted
  expect judge(root, "[ 3 0 4 9 ]") == rejected(4, :unexpected_value)
}

test "what's inside an item decides which outer alternatives go on" {
  root = any_of([tuple([list(int()), literal("ints")]), tuple([list(null()), literal("nulls")])])
  expect judge(root, each("[ [ 1 ] 'ints ]", "[ [ ] 'ints ]", "[ [ ] 'nulls ]")) == :accepted
  expect judge(root, "[ [ 1 ] 'nulls ]") == rejected(4, :unexpected_value)
  expect judge(root, "[ [ 1 null ] 'nulls ]") == rejected(3, :unexpected_value)
}

test "a validator's position stops at the item that's rejected" {
  var validator = Validator.new(Schema.new(list(int())), roomy)
  positions = stream("[ 1 null 2").map(event => {
    _ = validator.feed(event)
    validator.position
  })

  expect positions == [1, 2, 2, 2]
}
