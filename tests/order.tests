import streamcheck { Validator, Verdict, validate }
import ./helpers { any_document, rejected, roomy, stream }

// The schema takes anything, so only the order of the events can be at fault.
fn judge_order(words: Str) -> Verdict { validate(any_document(), roomy, stream(words)) }

test "one whole value is accepted" {
  words = each("null", "1.5", "'a", "( )", "( ~a ~b )", "[ ]", `{ }`, `[ { a: [ 1 ] b: ( ) } 2 ]`)
  expect judge_order(words) == :accepted
}

test "an event that no document could have there is out of place" {
  expect judge_order(each("]", `}`, ")", "a:", "~a")) == rejected(0, :out_of_place)
  expect judge_order(each(`[ }`, "[ a:", `{ ]`, `{ 1`, "( 'a", "( [")) == rejected(1, :out_of_place)
  expect judge_order(each(`{ a: }`, `{ a: b:`, `{ a: ]`, "[ ( ]")) == rejected(2, :out_of_place)
}

test "nothing may follow the document" {
  expect judge_order("1 2") == rejected(1, :out_of_place)
  expect judge_order("[ ] ]") == rejected(2, :out_of_place)
}

test "a stream that stops early is truncated" {
  expect judge_order("") == rejected(0, :truncated)
  expect judge_order(each("[ 1", `{ a:`, "( ~a")) == rejected(2, :truncated)
}

test "the first rejection stands" {
  var validator = Validator.new(any_document(), roomy)
  expect validator.feed(:open_list)
  expect not validator.feed(:close_object)
  expect not validator.feed(:close_list) and not validator.feed_all([])
  expect validator.finish() == rejected(1, :out_of_place)
}

test "asking for the verdict early doesn't end the stream" {
  var validator = Validator.new(any_document(), roomy)
  expect validator.feed_all(stream("[ 1"))
  expect validator.finish() == rejected(2, :truncated)
  expect validator.feed(:close_list)
  expect validator.finish() == :accepted
}
