import streamcheck { Budget, JsonVerdict, Schema, Verdict, validate }
import streamcheck/shape {
  Definition, Shape, anything, define, int, list, named, nothing, null, object, optional, required,
}
import ./helpers { any_document, rejected }
import ./json_helpers { judge_json, read, reader_for, rejected_at, usual }

test "a verdict reads as a sentence" {
  expect "{Verdict.accepted}" == "accepted"
  expect "{rejected(3, :missing_field("id"))}"
    == "rejected at event 3: the object has no field named id"
}

test "a verdict on JSON says where to look" {
  expect "{JsonVerdict.accepted}" == "accepted"
  expect "{rejected_at(19, 2, 9, :document(:missing_field("id")))}"
    == "rejected at line 2, column 9 (byte 19): the object has no field named id"
  expect "{rejected_at(0, 1, 1, :not_json)}"
    == "rejected at line 1, column 1 (byte 0): this isn't JSON"
  expect "{rejected_at(1, 1, 2, :too_long)}"
    == "rejected at line 1, column 2 (byte 1): the key or number is too long"
}

test "a rejection says which budget ran out, or that the event is out of place" {
  budget = Budget { ..usual, depth: 1, keys: 1 }
  reader = reader_for(anything(), budget)
  expect "{read(reader, "[[").verdict}"
    == "rejected at line 1, column 2 (byte 1): the nesting is over the budget's depth (found [)"
  expect "{read(reader, `{"a":1,"b":2}`).verdict}"
    == "rejected at line 1, column 8 (byte 7): there are more keys than the budget's keys"
      + ` (found "b")`
  expect "{validate(any_document(), budget, [:close_list])}"
    == "rejected at event 0: no document can have this event here"
}

test "a rejection says that a list is too short, or that a key is repeated" {
  expect "{judge_json(list(int(), min: 1), "[]")}"
    == "rejected at line 1, column 2 (byte 1): the list has too few items (found ])"
  expect "{judge_json(object([required("a", int())]), `{"a":1,"a":2}`)}"
    == `rejected at line 1, column 8 (byte 7): the object already has this key (found "a")`
}

fn printed_error(root: Shape, definitions: [Definition] = []) -> Text? {
  _ = Schema.new(root, definitions) catch e { return "{e}" }
  none
}

test "a schema's error names what's wrong" {
  bad_bounds = "a shape's min is above its max, or is NaN or a negative length"
  expect printed_error(int(2, 1)) == bad_bounds
  expect printed_error(null(), [define("unused", int(2, 1))]) == bad_bounds
  expect printed_error(object([required("a", int()), optional("a", int())]))
    == "an object has two fields named a"
  expect printed_error(null(), [define("a", int()), define("a", int())])
    == "two definitions are named a"
  expect printed_error(named("tree")) == "no definition is named tree"
  expect printed_error(nothing()) == "no document matches the schema"
}
