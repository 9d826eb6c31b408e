import streamcheck { JsonVerdict, Schema, Verdict }
import streamcheck/shape { named }
import ./helpers { rejected }
import ./json_helpers { rejected_at }

test "a verdict reads as a sentence" {
  expect "{Verdict.accepted}" == "accepted"
  expect "{rejected(3, :missing_field("id"))}"
    == "rejected at event 3: the object has no field named id"
}

test "a verdict on JSON says where to look" {
  expect "{JsonVerdict.accepted}" == "accepted"
  expect "{rejected_at(19, 2, 9, :document(:missing_field("id")))}"
    == "rejected at line 2, column 9 (byte 19): the object has no field named id"
  expect "{rejected_at(0, 1, 1, :not_json)}"
    == "rejected at line 1, column 1 (byte 0): this isn't JSON"
  expect "{rejected_at(1, 1, 2, :too_long)}"
    == "rejected at line 1, column 2 (byte 1): the key or number is too long"
}

test "a schema's error names what's wrong" {
  _ = Schema.new(named("tree")) catch e {
    expect "{e}" == "no definition is named tree"
    return
  }

  expect false
}
