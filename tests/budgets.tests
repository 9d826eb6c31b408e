import streamcheck { Budget, Verdict, validate }
import ./helpers { any_document, rejected, roomy, stream }

fn judge_within(budget: Budget, words: Str) -> Verdict {
  validate(any_document(), budget, stream(words))
}

test "depth counts the lists and objects that are open at once" {
  budget = Budget { ..roomy, depth: 2 }
  expect judge_within(budget, `[ [ ] { a: ( ~b ) } [ 1 ] ]`) == :accepted
  expect judge_within(budget, each("[ [ [", `[ [ {`)) == rejected(2, :too_deep)
  expect judge_within(budget, `[ { a: [`) == rejected(3, :too_deep)
}

test "keys are counted over the whole document" {
  budget = Budget { ..roomy, keys: 2 }
  expect judge_within(budget, `[ { a: 1 } { a: 2 } ]`) == :accepted
  expect judge_within(budget, `[ { a: 1 } { a: { a: 2 } } ]`) == rejected(8, :too_many_keys)
}

test "text is counted in bytes, over keys, whole texts and pieces" {
  budget = Budget { ..roomy, text_bytes: 6 }
  expect judge_within(budget, `{ ab: [ 'é ( ~c ~d ) ' ] }`) == :accepted
  expect judge_within(budget, `{ ab: [ 'é ( ~c ~de ) ] }`) == rejected(6, :too_much_text)
  expect judge_within(budget, `{ abcdefg: 1 }`) == rejected(1, :too_much_text)
  expect judge_within(budget, "'éééé") == rejected(0, :too_much_text)
}

test "a budget of nothing still allows a number or an empty text" {
  budget = Budget { depth: 0, keys: 0, text_bytes: 0 }
  expect judge_within(budget, each("1", "'", "( ~ )")) == :accepted
  expect judge_within(budget, "[ ]") == rejected(0, :too_deep)
}

test "an event with several faults is rejected for its place first, and then for its key" {
  budget = Budget { depth: 1, keys: 0, text_bytes: 0 }
  expect judge_within(budget, "[ a:") == rejected(1, :out_of_place)
  expect judge_within(budget, `{ a:`) == rejected(1, :too_many_keys)
}
