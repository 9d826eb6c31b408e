// Nothing that an uploader writes may steer the terminal or the log that a verdict is printed in.

import streamcheck { Excerpt, JsonReader, JsonRejection, JsonVerdict, Schema }
import streamcheck/shape { null, object, required, text }
import ./helpers { judge, roomy }
import ./json_helpers { judge_json, whole }

const refused_key = "rejected at line 1, column 2 (byte 1): the schema doesn't allow this key here"

fn excerpt_of(verdict: JsonVerdict) -> Excerpt {
  :rejected(JsonRejection { excerpt: some(excerpt), .. }) =
    verdict else panic("the schema refuses this upload")
  excerpt
}

test "a control character in a key is printed as an escape, and the caller gets it as it was" {
  verdict = judge_json(object([]), "\{\"a\u{9b}b\":1}")
  expect "{verdict}" == refused_key + ` (found "a\u009bb")`
  expect "{excerpt_of(verdict)}" == `"a\u009bb"`
  expect excerpt_of(verdict) == whole("\"a\u{9b}b\"") and excerpt_of(verdict).text.size == 6
}

test "a control character that ends a partial excerpt is printed as an escape" {
  expect "{judge_json(text(max: 1), "\"a\u{202e}b\"")}"
    == "rejected at line 1, column 1 (byte 0): the schema doesn't allow this value here"
      + ` (found "a\u202e...)`
}

test "the uploader's own escapes, and other characters, are printed as they were written" {
  key = each(`\u202E`, "~", "\u{a0}", "é", "\u{200d}", "\u{2027}", "\u{202f}", "\u{1f600}")
  expect "{judge_json(object([]), "\{\"{key}\":1}")}" == "{refused_key} (found \"{key}\")"
}

// These are the ranges that README.md gives, with both ends included.
const escaped = [(0x7F, 0x9F), (0x61C, 0x61C), (0x200E, 0x200F), (0x2028, 0x202E), (0x2066, 0x2069)]

fn as_printed(char: Char) -> Text {
  code = Int(char)
  if escaped.any(((low, high)) => low <= code <= high) { `\u` + code.hex(4) } else { "{char}" }
}

test "every character that an upload can have raw is printed as itself, or else as its escape" {
  block = each(0..0x110)
  var key = "", printed = ""
  for code in max(block * 0x1000, 0x20)..(block + 1) * 0x1000 {
    char = Char.of(u32(code)) else continue
    if char is '"' | '\\' { continue }
    key.push_char(char)
    printed.add(as_printed(char))
  }

  var reader = JsonReader.new(Schema.new(object([])), roomy, key.size)
  expect not reader.feed("\{\"{key}\"")
  verdict = reader.finish()
  expect excerpt_of(verdict) == whole("\"{key}\"")
  expect "{excerpt_of(verdict)}" == "\"{printed}\""
  expect "{verdict}" == "{refused_key} (found \"{printed}\")"
}

test "a rejection that's printed without its verdict escapes a control character" {
  :rejected(rejection) = judge_json(object([]), "\{\"\u{2028}\"") else panic("the key is refused")
  expect "{rejection}".contains(`\u2028`) and not "{rejection}".contains("\u{2028}")
}

test "a missing field's name is printed with the same escapes as an excerpt" (name: Text) {
  root = object([required(name + "\u{202e}", null())])
  printed = name.char_list().map(char => as_printed(char)).join("")
  message = "the object has no field named {printed}" + `\u202e`
  expect "{judge(root, `{ }`)}" == "rejected at event 1: {message}"
  expect "{judge_json(root, `{}`)}" == "rejected at line 1, column 2 (byte 1): {message} (found })"
}
