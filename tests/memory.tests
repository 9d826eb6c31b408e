// Weighs the whole validator, so these notice a part that grows even if no claim counts it.

import bytes
import streamcheck { Budget, JsonReader, Schema, Validator }
import streamcheck/shape { Shape, any_of, anything, list, literal, number, object, optional, text }
import ./helpers { roomy, stream }

fn weight(validator: Validator) -> Int {
  bytes.memory_size(validator) else panic("a validator is plain data")
}

// Feeds `opening` and then a long run of items, which may add nothing to what the first one left.
fn expect_no_growth(root: Shape, opening: Str, item: fn(Int) -> Text) {
  var validator = Validator.new(Schema.new(root), roomy)
  expect validator.feed_all(stream("{opening} {item(0)}"))
  at_first = weight(validator)
  for n in 1..2_000 { expect validator.feed_all(stream(item(n))) }
  expect weight(validator) <= at_first
}

test "memory doesn't grow with a list, whatever its items are" {
  record = object([optional("a", list(number()))], others: anything())
  item = any_of([number(), text(), literal("ab"), list(number()), record, anything()])
  root = each(anything(), any_of([list(item), list(anything())]))
  words = each("null", "true", "1", "1.5", "'ab", "( ~a ~b )", "[ 1 2 ]", `{ a: [ 1 ] b: { } }`)
  expect_no_growth(root, "[", _ => words)
}

test "memory doesn't grow with a list of distinct items, or with one inside other values" {
  expect_no_growth(anything(), each("[", `[ { a: [`), n => "{n} 'item{n}")
}

test "memory doesn't grow with an object's other keys" {
  root = object([optional("a", number())], others: anything())
  expect_no_growth(root, `{ a: 1`, n => "key{n}: {n}")
}

test "memory doesn't grow with a text in pieces" {
  expect_no_growth(each(text(), anything()), "(", n => "~piece{n}")
}

test "memory doesn't grow after a rejection" {
  var validator = Validator.new(Schema.new(anything()), Budget { ..roomy, depth: 2 })
  expect not validator.feed_all(stream("[ [ ["))
  at_rejection = weight(validator)
  for _ in 0..2_000 { expect not validator.feed(:open_list) }
  expect weight(validator) == at_rejection
}

// Returns the most that a reader weighs while it's given a part so many times, a chunk for each.
fn heaviest(root: Shape, opening: Str, part: Str, times: Int) -> Int {
  var reader = JsonReader.new(Schema.new(root), roomy), most = 0
  expect reader.feed(opening)
  for _ in 0..times {
    _ = reader.feed(part)
    most = max(most, bytes.memory_size(reader) else panic("a reader is plain data"))
  }

  most
}

test "a reader's memory doesn't grow with a list, an object, a text or whitespace" {
  (opening, part) =
    each(("[", `1.5,"a",{"b":[null]},`), (`{`, `"key":1,`), (`"`, "a"), (`"`, `\n`), ("[", " \n"))

  expect heaviest(anything(), opening, part, 10_000) <= heaviest(anything(), opening, part, 1_000)
}

test "a reader's memory doesn't grow with a key or a number that never ends" {
  opening = each(`{"`, "[")
  expect heaviest(anything(), opening, "1", 20_000) <= heaviest(anything(), opening, "1", 4_096)
}

test "a reader's memory doesn't grow with a chunk" {
  expect heaviest(text(), `"`, `\n`.repeat(50_000), 1) <= heaviest(text(), `"`, `\n`, 1_000)
}

test "a reader's memory doesn't grow with an excerpt's text, even if keys have no limit" {
  var reader = JsonReader.new(Schema.new(text(max: 20_000)), roomy, 1 << 56)
  expect reader.feed(`"a`)
  at_first = bytes.memory_size(reader) else panic("a reader is plain data")
  expect not reader.feed("a".repeat(20_000))
  expect bytes.memory_size(reader) is some(at_last) and at_last <= at_first
}
