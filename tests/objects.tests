import streamcheck { Schema, validate }
import streamcheck/shape {
  Shape, any_of, anything, int, list, literal, nothing, object, optional, required, text,
}
import ./helpers { judge, rejected, roomy, stream }

fn person() -> Shape { object([required("name", text()), optional("age", int())]) }

test "fields come in any order, and an optional one may be left out" {
  words = each(`{ name: 'a age: 1 }`, `{ age: 1 name: 'a }`, `{ name: 'a }`)
  expect judge(person(), words) == :accepted
  expect judge(person(), `{ name: 'a age: null }`) == rejected(4, :unexpected_value)
}

test "a missing field is named when the object closes" {
  expect judge(person(), `{ age: 1 }`) == rejected(3, :missing_field("name"))
}

test "an unknown key is rejected before its value, even if another object has that field" {
  root = object([optional("owner", person())])
  expect judge(root, each(`{ color: 1 }`, `{ name: 'a }`)) == rejected(1, :unexpected_key)
}

test "a key is compared byte for byte" {
  schema = Schema.new(object([optional("café", int()), optional("ID", int())]))
  expect validate(schema, roomy, stream(`{ café: 1 ID: 2 }`)) == :accepted

  other = each("Café", "cafe\u{301}", " café", "café\0", "caf", "id", "")
  expect validate(schema, roomy, [:open_object, :key(other)]) == rejected(1, :unexpected_key)
}

test "a field can't be given twice" {
  expect judge(person(), `{ name: 'a age: 1 name: 'a }`) == rejected(5, :repeated_key)
}

test "each object has its own fields" {
  expect judge(list(person()), `[ { name: 'a } { name: 'b } ]`) == :accepted
  expect judge(list(person()), `[ { name: 'a } { } ]`) == rejected(6, :missing_field("name"))

  root = object([required("name", text()), required("owner", person())])
  expect judge(root, `{ owner: { name: 'a } }`) == rejected(6, :missing_field("name"))
}

test "other keys may repeat, and each of their values is checked" {
  root = object([optional("id", text()), optional("admin", nothing())], others: int())
  expect judge(root, `{ x: 1 id: 'a x: 2 }`) == :accepted
  expect judge(root, `{ x: 1 x: 'a }`) == rejected(4, :unexpected_value)
  expect judge(root, `{ id: 1 }`) == rejected(2, :unexpected_value)
  expect judge(root, `{ id: 'a id: 1 }`) == rejected(3, :repeated_key)
  expect judge(root, `{ admin: 1 }`) == rejected(1, :unexpected_key)
}

test "the field that tells alternatives apart may come last" {
  root = any_of([
    object([required("kind", literal("sum")), required("data", list(int()))]),
    object([required("kind", literal("join")), required("data", list(text()))]),
  ])

  expect judge(root, `{ data: [ 1 ] kind: 'sum }`) == :accepted
  expect judge(root, `{ data: [ ] kind: 'join }`) == :accepted
  expect judge(root, `{ data: [ 1 ] kind: 'join }`) == rejected(6, :unexpected_value)
  expect judge(root, `{ kind: 'join data: [ 1 ] }`) == rejected(5, :unexpected_value)
}

test "a repeated key only eliminates the alternatives that name it" {
  root = any_of([person(), object([], others: anything())])
  expect judge(root, `{ name: 'a name: 'b }`) == :accepted
}

test "a schema that names a field twice is refused" {
  root = object([required("a", int()), optional("a", text())])
  expect Schema.new(root) fails :duplicate_field("a")
}
