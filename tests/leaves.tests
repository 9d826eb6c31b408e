import streamcheck { Schema, validate }
import streamcheck/shape { any_of, anything, bool, exact_bool, int, literal, null, number, text }
import ./helpers { judge, rejected, roomy }

test "a value of another type is rejected at its first event" {
  root = each(null(), bool(), int(), number(), text(), literal("a"))
  expect judge(root, each("[ ]", `{ }`)) == rejected(0, :unexpected_value)
}

test "null and the bools match only themselves" {
  expect judge(null(), "null") == :accepted
  expect judge(bool(), each("true", "false")) == :accepted
  expect judge(null(), "false") == rejected(0, :unexpected_value)
  expect judge(exact_bool(true), each("false", "1", "null")) == rejected(0, :unexpected_value)
}

test "an int's bounds are included, and a float isn't an int" {
  expect judge(int(1, 3), each("1", "3")) == :accepted
  expect judge(int(1, 3), each("0", "4", "2.0", "'2")) == rejected(0, :unexpected_value)
  expect judge(int(), each("-9223372036854775808", "9223372036854775807")) == :accepted
}

test "a number is an int or a float" {
  expect judge(number(0.5, 2.0), each("0.5", "1", "2", "2.0")) == :accepted
  expect judge(number(0.5, 2.0), each("0", "0.49", "2.01", "3")) == rejected(0, :unexpected_value)
}

test "a large int is compared as its nearest float" {
  expect judge(number(min: 1e18), "9223372036854775807") == :accepted
  expect judge(number(max: -1e18), "-9223372036854775808") == :accepted
  expect judge(number(-1e6, 1e6), each("1000001", "-1000001")) == rejected(0, :unexpected_value)

  // Floats are 2 apart from 2^53 on, and a tie goes to the even one.
  up_to_2_53 = number(max: 9007199254740992.0)
  expect judge(up_to_2_53, "9007199254740993") == :accepted
  expect judge(up_to_2_53, "9007199254740994") == rejected(0, :unexpected_value)
}

test "NaN and the infinities aren't numbers by default" {
  odd = each(0.0 / 0.0, F64.infinity(), -F64.infinity())
  expect validate(Schema.new(number()), roomy, [:float(odd)]) == rejected(0, :unexpected_value)
  expect validate(Schema.new(anything()), roomy, [:float(odd)]) == :accepted
}

test "a text's length is in characters, however it arrives" {
  expect judge(text(2, 3), each("'ab", "'ééé", "( ~é ~ ~éé )")) == :accepted
  expect judge(text(2, 3), each("'é", "'abcd")) == rejected(0, :unexpected_value)
  expect judge(text(2, 3), "( ~ab ~cd ~e )") == rejected(2, :unexpected_value)
  expect judge(text(2, 3), "( ~é )") == rejected(2, :unexpected_value)
}

test "literals are followed together until a piece tells them apart" {
  animal = any_of([literal("cat"), literal("cattle"), literal("cow")])
  expect judge(animal, each("'cow", "( ~c ~at )", "( ~c ~at ~tle )")) == :accepted
  expect judge(animal, "'ca") == rejected(0, :unexpected_value)
  expect judge(animal, "( ~c ~o ~t )") == rejected(3, :unexpected_value)
  expect judge(animal, "( ~cat ~t )") == rejected(3, :unexpected_value)
  expect judge(animal, "( ~cow ~s )") == rejected(2, :unexpected_value)
}

test "a literal is compared byte for byte" {
  other = each("Café", "CAFÉ", "cafe", "cafe\u{301}", " café", "café ", "café\0")
  schema = Schema.new(literal("café"))
  expect validate(schema, roomy, [:text(other)]) == rejected(0, :unexpected_value)
  expect validate(schema, roomy, [:open_text, :piece(other)]) == rejected(1, :unexpected_value)
}

test "a schema with impossible bounds is refused" {
  root = each(int(2, 1), number(2.0, 1.0), number(max: 0.0 / 0.0), text(2, 1), text(-2, -1))
  expect Schema.new(any_of([null(), root])) fails :bad_bounds
}

test "NaN is refused as either bound of a number" {
  nan = 0.0 / 0.0
  root = each(number(min: nan), number(max: nan), number(nan, nan), number(nan, F64.infinity()))
  expect Schema.new(root) fails :bad_bounds
}
