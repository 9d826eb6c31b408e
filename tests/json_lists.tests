// Lists, words and whitespace, as JSON.

import streamcheck/shape { anything, exact_bool, list, null, tuple }
import ./json_helpers {
  Outcome, expect_not_json, expect_truncated, judge_json, read, reader_for, rejected_at, whole,
}

test "words and lists are read, with any whitespace around them" {
  root = tuple([exact_bool(true), exact_bool(false), tuple([null(), tuple([])])])
  expect judge_json(root, "[true,false,[null,[]]]") == :accepted
  expect judge_json(root, " \t\r\n[ true ,\nfalse , [ null , [ ] ] ] \n") == :accepted
}

test "a badly written word or list isn't JSON, from the first byte that can't be" {
  expect_not_json("[null,]", 6)
  expect_not_json("[,null]", 1)
  expect_not_json("[null null]", 6)
  expect_not_json("[null,,null]", 6)
  expect_not_json("[]]", 2)
  expect_not_json("]", 0)
  expect_not_json("null,", 4)
  expect_not_json("nulll", 4)
  expect_not_json("tRue", 1)
  expect_not_json("fals e", 4)
  expect_not_json([0x0C, '[', ']'], 0)
  expect_not_json([0xEF, 0xBB, 0xBF, 0x31], 0)
}

test "an upload that stops early is truncated at its end" {
  expect_truncated(each("", "  ", "nul", "[", "[null", "[null, ", "[[]"))
}

test "a word or a bracket is judged at its last byte, and blamed at its first" {
  expect read(reader_for(list(null())), "[ false]") == Outcome {
    verdict: rejected_at(2, 1, 3, :document(:unexpected_value), whole("false")),
    stop: 6,
  }

  expect judge_json(list(null()), "[ falsy]") == rejected_at(6, 1, 7, :not_json)
  expect read(reader_for(list(null(), min: 2)), "[null ] ")
    == Outcome { verdict: rejected_at(6, 1, 7, :document(:too_few_items), whole("]")), stop: 6 }
}

test "one item too many is blamed on the item, and not on its comma" {
  expect read(reader_for(tuple([null()])), "[null, null]") == Outcome {
    verdict: rejected_at(7, 1, 8, :document(:unexpected_value), whole("null")),
    stop: 10,
  }
}

test "only a line feed ends a line" {
  expect judge_json(anything(), "\r\r\tx") == rejected_at(3, 1, 4, :not_json)
  expect judge_json(anything(), "[\r\n\n x") == rejected_at(5, 3, 2, :not_json)
  expect judge_json(anything(), "[\n") == rejected_at(2, 2, 1, :document(:truncated))
}

test "nesting is rejected at the bracket that's too deep, and that's final" {
  too_deep = rejected_at(8, 1, 9, :document(:too_deep), whole("["))
  expect read(reader_for(anything()), "[".repeat(20)) == Outcome { verdict: too_deep, stop: 8 }

  var reader = reader_for(anything())
  expect not reader.feed("[".repeat(20))
  for chunk in ["", "]".repeat(20), "x", "\n"] {
    expect not reader.feed(chunk) and reader.finish() == too_deep
  }
}
