import streamcheck { JsonReader, JsonVerdict, Schema }
import streamcheck/shape { anything, int, list, number }
import ./json_helpers {
  Outcome, expect_each_not_json, expect_not_json, expect_truncated, judge_json, read, reader_for,
  rejected_at, usual, whole,
}

fn unexpected_at(byte: Size, written: Str) -> JsonVerdict {
  rejected_at(byte, 1, byte + 1, :document(:unexpected_value), whole(written))
}

test "a number is written as RFC 8259 says" {
  expect judge_json(list(number()), "[0,-0,10,-19,0.5,-0.0,1e5,0E0,1.25e+03,2E-1 ]") == :accepted
  expect_not_json("[1,]", 3)
  expect_not_json("[1.]", 3)
  expect_each_not_json(["01", "-x", "--1", "-.5", "0x1", "1+1", "1,"], 1)
  expect_each_not_json(["-01", "1.e1", "1e.", "1 2", "1e "], 2)
  expect_each_not_json(["1.5.", "1e5e", "1e5.", "1e+-"], 3)
  expect_each_not_json(["+1", ".5", "NaN", "Infinity"], 0)
  expect_truncated(each("-", "1.", "1e", "1e-", "[1"))
}

test "asking for the verdict doesn't end a number" {
  var reader = reader_for(int(10, 99))
  expect reader.feed("1") and reader.finish() == unexpected_at(0, "1")
  var fork = copy reader
  expect reader.feed("2") and reader.finish() == :accepted
  expect not fork.feed(" ") and fork.finish() == unexpected_at(0, "1")
  expect judge_json(int(10, 99), "1") == unexpected_at(0, "1")
  expect judge_json(int(10, 99), "12") == :accepted
}

test "a number is judged before the byte that shows it's complete" {
  ints = reader_for(list(int(10, 99)))
  expect read(ints, "[1").verdict == rejected_at(2, 1, 3, :document(:truncated))
  expect read(ints, "[1x") == Outcome { verdict: unexpected_at(1, "1"), stop: 2 }
  expect read(ints, "[12x") == Outcome { verdict: rejected_at(3, 1, 4, :not_json), stop: 3 }
  expect read(ints, "[01") == Outcome { verdict: unexpected_at(1, "0"), stop: 2 }
  expect read(ints, "[1.x").verdict == rejected_at(3, 1, 4, :not_json)
}

test "a number is an int if it's written as one and fits" {
  for upload in ["9223372036854775807", "-9223372036854775808", "-0"] {
    expect judge_json(int(), upload) == :accepted
  }

  for upload in ["9223372036854775808", "-9223372036854775809", "1.0", "1e2"] {
    expect judge_json(int(), upload) == unexpected_at(0, upload)
    expect judge_json(number(), upload) == :accepted
  }
}

test "a number that's too large is an infinity of its sign" {
  huge = each("1e999", "1e99999999999999999999", "9".repeat(310), "1.797693134862315808e308")
  expect judge_json(int(), huge) == unexpected_at(0, huge)
    and judge_json(number(), huge) == unexpected_at(0, huge)
  expect judge_json(anything(), huge) == :accepted
  expect judge_json(number(F64.infinity(), F64.infinity()), huge) == :accepted
  expect judge_json(number(-F64.infinity(), -F64.infinity()), "-{huge}") == :accepted
}

test "a number that isn't an int is its nearest float, however far along the deciding digit is" {
  zeros = "0".repeat(4_000)
  cases: List<(Text, F64)> = [
    ("9007199254740993.{zeros}", 9007199254740992.0),
    ("9007199254740993.{zeros}1", 9007199254740994.0),
    ("0.{zeros}1e4001", 1.0),
    ("1.797693134862315807e308", F64.max_value()),
    ("1e-999", 0.0),
    ("0e99999999999999999999", 0.0),
  ]

  for (upload, nearest) in cases {
    var reader = reader_for(number(nearest, nearest))
    expect reader.feed(upload) and reader.finish() == :accepted
  }
}

test "any int or finite float reads back as itself" (whole: Int, float: F64) {
  expect judge_json(int(whole, whole), "{whole}") == :accepted
  if float.is_finite() {
    expect judge_json(number(float, float), "{float}") == :accepted
  }
}

test "the byte that passes the limit makes a number too long, unless it isn't JSON" {
  reader = JsonReader.new(Schema.new(anything()), usual, max_key_or_number_bytes: 4)
  expect read(reader, "[1234,-1e5,      1234]").verdict == :accepted
  expect read(reader, each("[12345]", "[1234.]", "[-1e+5]"))
    == Outcome { verdict: rejected_at(1, 1, 2, :too_long), stop: 5 }
  expect read(reader, each("[1234x", "[123.]")).verdict == rejected_at(5, 1, 6, :not_json)

  no_numbers = JsonReader.new(Schema.new(anything()), usual, max_key_or_number_bytes: 0)
  expect read(no_numbers, "1") == Outcome { verdict: rejected_at(0, 1, 1, :too_long), stop: 0 }
}

test "a number may usually have 4,096 bytes" {
  var reader = reader_for(anything())
  expect reader.feed("1".repeat(4_096)) and reader.finish() == :accepted
  expect not reader.feed("1") and reader.finish() == rejected_at(0, 1, 1, :too_long)
}
