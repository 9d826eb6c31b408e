import streamcheck { Schema, Verdict }
import streamcheck/shape { named }
import ./helpers { rejected }

test "a verdict reads as a sentence" {
  expect "{Verdict.accepted}" == "accepted"
  expect "{rejected(3, :missing_field("id"))}"
    == "rejected at event 3: the object has no field named id"
}

test "a schema's error names what's wrong" {
  _ = Schema.new(named("tree")) catch e {
    expect "{e}" == "no definition is named tree"
    return
  }

  expect false
}
