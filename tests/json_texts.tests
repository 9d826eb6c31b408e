import streamcheck { Budget, Excerpt, Reason }
import streamcheck/shape { any_of, anything, int, list, literal, text }
import ./json_helpers {
  Outcome, expect_each_not_json, expect_not_json, expect_truncated, judge_json, partial, read,
  read_bytewise, reader_for, rejected_at, usual, whole,
}

fn text_budget(bytes: Size) -> Budget { Budget { ..usual, text_bytes: bytes } }

// The upload is one text, which is rejected by the byte at `stop`.
fn stopped(stop: Int, reason: Reason, excerpt: Excerpt) -> Outcome {
  Outcome { verdict: rejected_at(0, 1, 1, :document(reason), excerpt), stop }
}

test "a text is decoded before it's compared or counted" {
  expect judge_json(literal("\"\\/\u{8}\u{c}\n\r\t"), `"\"\\\/\b\f\n\r\t"`) == :accepted
  upload = each(`"aé€😀"`, `"\u0061\u00E9\u20ac\ud83d\uDE00"`)
  expect judge_json(literal("aé€😀"), upload) == :accepted
  expect read(reader_for(text(4, 4), text_budget(10)), upload).verdict == :accepted
  expect judge_json(literal("\u{0}\u{7f}\u{ffff}\u{10ffff}"), `"\u0000\u007f\uffff\udbff\udfff"`)
    == :accepted
}

test "a bad escape isn't JSON, from the first byte that can't be" {
  expect_each_not_json([`"\x41"`, `"\'"`, `"\U0041"`], 2)
  expect_each_not_json([`"\u00g0"`, `"\u00"`], 5)
  expect_each_not_json([`"\udc00"`, `"\uDFFF"`], 4)
  expect_each_not_json([`"\ud800"`, `"\udbffu"`], 7)
  expect_not_json(`"\ud800\n"`, 8)
  expect_each_not_json([`"\ud800\u0041"`, `"\ud800\ucfff"`, `"\ud800\ue000"`], 9)
  expect_each_not_json([`"\ud800\ud800"`, `"\ud800\udbff"`], 10)
}

test "a text with a raw control character or bad UTF-8 isn't JSON" {
  expect_not_json(['"', each(0x00, '\n', '\t', 0x1F, 0x80, 0xC0, 0xC1, 0xF5, 0xFF), '"'], 1)
  expect_not_json([0x22, 0xC3, 0x28, 0x22], 2)
  expect_not_json([0x22, 0xED, 0xA0, 0x80, 0x22], 2)
  expect judge_json(anything(), "\"\u{7f}\u{feff}\"") == :accepted
}

test "a text that stops early is truncated" {
  expect_truncated(each(`"`, `"a`, `"\`, `"\ud800`, `"\ud800\ud`))
  expect_truncated([0x22, 0xC3])
}

test "a column counts the characters that were begun, as they're written" {
  expect judge_json(anything(), `"é€😀\n"x`) == rejected_at(13, 1, 8, :not_json)
  expect judge_json(anything(), [0x22, 0xE2, 0x82, 0x28]) == rejected_at(3, 1, 3, :not_json)
  expect judge_json(anything(), [0x22, 0xE2, 0x82]) == rejected_at(3, 1, 3, :document(:truncated))
}

test "a text is blamed for what it breaks first, and for the budget on a tie" {
  upload = `"abcdefgh"`
  expect read(reader_for(text(max: 3), text_budget(3)), upload)
    == stopped(4, :too_much_text, partial(`"abcd`))
  expect read(reader_for(text(max: 3), text_budget(4)), upload)
    == stopped(4, :unexpected_value, partial(`"abcd`))
  expect read(reader_for(text(max: 3), text_budget(2)), upload)
    == stopped(3, :too_much_text, partial(`"abc`))
}

test "a character is judged whole, at its last byte" {
  pair = `"\ud83d\ude00"`
  expect read(reader_for(text(max: 1), text_budget(4)), pair).verdict == :accepted
  expect read(reader_for(text(max: 1), text_budget(3)), pair)
    == stopped(12, :too_much_text, partial(`"\ud83d\ude00`))
  expect read(reader_for(text(max: 0)), `"€"`) == stopped(3, :unexpected_value, partial(`"€`))
  expect judge_json(text(max: 0), [0x22, 0xE2, 0x82, 0x22]) == rejected_at(3, 1, 3, :not_json)
}

test "a reader can be copied inside a character" {
  var reader = reader_for(literal("\u{1f600}"))
  expect reader.feed(`"\ud83d\ude`)
  var fork = copy reader
  expect reader.feed(`00"`) and reader.finish() == :accepted
  expect not fork.feed(`01"`)
  expect "{fork.finish()}"
    == "rejected at line 1, column 1 (byte 0): the schema doesn't allow this value here"
      + ` (found "\ud83d\ude01...)`
}

test "a quote or a character is judged before a later byte that isn't JSON" {
  expect read(reader_for(int()), `"\x`) == stopped(0, :unexpected_value, partial(`"`))
  expect read(reader_for(literal("ab")), `"ac\x`) == stopped(2, :unexpected_value, partial(`"ac`))
  expect read(reader_for(text(min: 2)), `"a"x`) == stopped(2, :unexpected_value, whole(`"a"`))
}

test "a text goes on for as long as any alternative does" {
  reader = reader_for(any_of([literal("abcx"), text(1, 2), literal("abcde"), literal("abd")]))
  expect read(reader, each(`"z"`, `"abd"`, `"abcx"`, `"abcde"`)).verdict == :accepted
  expect read(reader, `"zzzz"`) == stopped(3, :unexpected_value, partial(`"zzz`))
  expect read(reader, `"abc"`) == stopped(4, :unexpected_value, whole(`"abc"`))
  expect read(reader, `"abdx"`) == stopped(4, :unexpected_value, partial(`"abdx`))
  expect read(reader, `"abcdef"`) == stopped(6, :unexpected_value, partial(`"abcdef`))
}

test "the text budget is for all of the texts" {
  expect read(reader_for(list(text()), text_budget(4)), `["ab", "cde"]`) == Outcome {
    verdict: rejected_at(7, 1, 8, :document(:too_much_text), partial(`"cde`)),
    stop: 10,
  }
}

test "a long text is stopped at just the character that breaks its shape or the budget" {
  length = each(250..270) * each(1, 4)
  upload = `"` + "é".repeat(2_000)
  ample = text_budget(4_000)
  stop = 2 * length + 2
  found = partial(`"` + "é".repeat(length + 1))
  for root in [text(max: length), literal("é".repeat(length) + "è")] {
    expect read_bytewise(reader_for(root, ample), upload) == stopped(stop, :unexpected_value, found)
    expect read_bytewise(reader_for(root, text_budget(2 * length + 1)), upload)
      == stopped(stop, :too_much_text, found)
  }

  exact = reader_for(any_of([text(length, length), text(max: 3)]), text_budget(2 * length))
  expect read_bytewise(exact, `"` + "é".repeat(length) + `"`).verdict == :accepted
}
