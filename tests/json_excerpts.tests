// What a rejection shows of the upload.

import streamcheck { Budget, Excerpt, JsonReader, JsonVerdict, Schema }
import streamcheck/shape { Shape, any_of, anything, int, list, literal, text }
import ./helpers { roomy }
import ./json_helpers {
  Outcome, judge_json, order, partial, read, read_bytewise, reader_for, rejected_at, usual, whole,
}
import ./json_model { model_outcome }

fn found(root: Shape, upload: Str, budget: Budget = usual) -> Excerpt? {
  :rejected(rejection) = read(reader_for(root, budget), upload).verdict else return none
  rejection.excerpt
}

fn unexpected(excerpt: Excerpt) -> JsonVerdict {
  rejected_at(0, 1, 1, :document(:unexpected_value), excerpt)
}

test "a value is shown as it was written" {
  expect "{judge_json(order(), "\{\"qty\":12,\n \"name\":7}")}"
    == "rejected at line 2, column 9 (byte 19): the schema doesn't allow this value here (found 7)"
  expect found(order(), `{"qty":0 }`) == whole("0")
  expect found(order(), `{"qty":1.50E+1}`) == whole("1.50E+1")
  expect found(order(), `{"qty":null}`) == whole("null")
  expect found(order(), `{"qty":[1]}`) == whole("[")
}

test "a partial excerpt is printed with dots, which aren't part of it" {
  expect "{judge_json(order(), `{"qty":"12"}`)}"
    == "rejected at line 1, column 8 (byte 7): the schema doesn't allow this value here"
      + ` (found "...)`
  expect found(order(), `{"qty":"12"}`) == partial(`"`)
}

test "a key is shown with its quotes and escapes" {
  expect "{judge_json(order(), `{"nämé":"x"}`)}"
    == "rejected at line 1, column 2 (byte 1): the schema doesn't allow this key here"
      + ` (found "nämé")`
  expect judge_json(order(), `{"qty":1,"\u0071ty":2}`)
    == rejected_at(9, 1, 10, :document(:repeated_key), whole(`"\u0071ty"`))
}

test "a missing field shows the brace" {
  expect "{judge_json(order(), `{"name":"Zoë"}`)}"
    == "rejected at line 1, column 14 (byte 14): the object has no field named qty (found })"
}

test "a text is shown through the quote or the character that decides" {
  color = any_of([literal("red"), literal("green")])
  expect judge_json(color, `"gree"`) == unexpected(whole(`"gree"`))
  expect judge_json(color, `""`) == unexpected(whole(`""`))
  expect judge_json(color, `"grey"`) == unexpected(partial(`"grey`))
  expect judge_json(color, `"r\u0065x"`) == unexpected(partial(`"r\u0065x`))
  expect judge_json(color, `"red\""`) == unexpected(partial(`"red\"`))
  expect found(text(max: 1), `"aéb"`) == partial(`"aé`)
  expect found(text(max: 1), `"a\ud83d\ude00b"`) == partial(`"a\ud83d\ude00`)
}

test "what goes over a budget is shown" {
  short = Budget { ..usual, text_bytes: 3 }
  expect "{read(reader_for(anything(), short), `["abcdef"]`).verdict}"
    == "rejected at line 1, column 2 (byte 1): there is more text than the budget's text_bytes"
      + ` (found "abcd...)`
  expect found(anything(), `{"abcdef":1}`, short) == whole(`"abcdef"`)
  expect found(anything(), `{"a":1,"b":2}`, Budget { ..usual, keys: 1 }) == whole(`"b"`)
  expect found(anything(), `[{}]`, Budget { ..usual, depth: 1 }) == whole(`{`)
}

test "asking for a lone number's excerpt doesn't end the number" {
  var reader = reader_for(int(10, 99))
  expect reader.feed("1") and reader.finish() == unexpected(whole("1"))
  expect reader.feed("2") and reader.finish() == :accepted
  expect reader.feed("3") and reader.finish() == unexpected(whole("123"))
  expect judge_json(int(10, 99), "123") == unexpected(whole("123"))
}

test "an upload that isn't JSON, is too long or is truncated has no excerpt" {
  (upload, message) = each(
    ("[1,]", "rejected at line 1, column 4 (byte 3): this isn't JSON"),
    ("[12345]", "rejected at line 1, column 2 (byte 1): the key or number is too long"),
    (`"a`, "rejected at line 1, column 3 (byte 2): the document isn't finished"),
  )

  verdict = read(JsonReader.new(Schema.new(anything()), usual, 4), upload).verdict
  expect "{verdict}" == message
  expect verdict is :rejected(rejection) and rejection.excerpt is none
}

// Every cut would take too long, so this reads a byte at a time and whole, and asks the model too.
fn read_long(root: Shape, upload: Str, limit: Size = 4_096) -> Outcome {
  schema = Schema.new(root)
  var reader = JsonReader.new(schema, roomy, limit)
  outcome = read_bytewise(reader, upload)
  expect reader.feed(upload) == (outcome.stop is none) and reader.finish() == outcome.verdict
  expect outcome == model_outcome(schema, roomy, limit, upload)
  outcome
}

test "a text is shown in full up to 4,096 bytes, whatever the limit on keys and numbers" {
  limit = each(0, 4_096, 1 << 56)
  start = `"` + "a".repeat(4_096)
  expect read_long(text(min: 5_000), start + `"`, limit)
    == Outcome { verdict: unexpected(whole(start + `"`)), stop: 4_097 }
  expect read_long(text(min: 5_000), start + `a"`, limit)
    == Outcome { verdict: unexpected(partial(start)), stop: 4_098 }
  expect read_long(text(max: 5_000), start + "b".repeat(1_000), limit)
    == Outcome { verdict: unexpected(partial(start)), stop: 5_001 }
}

test "a long text's excerpt is never cut inside a character, an escape or a pair of escapes" {
  char = each("é", "€", "😀", `\"`, `\\`, `\u00e9`, `\ud83d\ude00`)
  for room in 0..=char.size {
    start = `"` + "a".repeat(4_096 - room)
    shown = if room == char.size { start + char } else { start }
    expect read_long(text(min: 5_000), start + char + `bc"`).verdict == unexpected(partial(shown))
  }
}

test "an excerpt is cut by the upload's bytes, and not by how they print" {
  excerpt = partial(`"` + "\u{9b}".repeat(2_048))
  expect read_long(text(max: 3_000), `"` + "\u{9b}".repeat(3_001)).verdict == unexpected(excerpt)
  expect excerpt.text.size == 4_097 and "{excerpt}" == `"` + `\u009b`.repeat(2_048) + "..."
}

test "a long text leaves no mark on a later excerpt" {
  expect read_long(list(text(min: 2)), `["` + "a".repeat(5_000) + `","b"]`).verdict
    == rejected_at(5_004, 1, 5_005, :document(:unexpected_value), whole(`"b"`))
}

test "a key or a number is shown whole, however long its limit lets it be" {
  limit = each(2, 4_096, 10_000)
  key = `"` + `\n`.repeat(limit / 2) + `"`
  expect read_long(order(), `{` + key, limit).verdict
    == rejected_at(1, 1, 2, :document(:unexpected_key), whole(key))

  number = "1".repeat(limit)
  expect read_long(text(), number + each("", " "), limit).verdict == unexpected(whole(number))
}
