// Nothing that an uploader writes may steer the terminal or the log that a verdict is printed in.

import streamcheck { Excerpt, JsonRejection, JsonVerdict }
import streamcheck/shape { object, text }
import ./json_helpers { judge_json, whole }

const refused_key = "rejected at line 1, column 2 (byte 1): the schema doesn't allow this key here"

fn excerpt_of(verdict: JsonVerdict) -> Excerpt {
  :rejected(JsonRejection { excerpt: some(excerpt), .. }) =
    verdict else panic("the schema refuses this upload")
  excerpt
}

test "a control character in a key is printed as an escape, and the caller gets it as it was" {
  verdict = judge_json(object([]), "\{\"a\u{9b}b\":1}")
  expect "{verdict}" == refused_key + ` (found "a\u009bb")`
  expect "{excerpt_of(verdict)}" == `"a\u009bb"`
  expect excerpt_of(verdict) == whole("\"a\u{9b}b\"") and excerpt_of(verdict).text.size == 6
}

test "so is one that ends a partial excerpt" {
  expect "{judge_json(text(max: 1), "\"a\u{202e}b\"")}"
    == "rejected at line 1, column 1 (byte 0): the schema doesn't allow this value here"
      + ` (found "a\u202e...)`
}

test "the uploader's own escapes, and other characters, are printed as they were written" {
  key = each(`\u202E`, "~", "\u{a0}", "é", "\u{200d}", "\u{2027}", "\u{202f}", "\u{1f600}")
  expect "{judge_json(object([]), "\{\"{key}\":1}")}" == "{refused_key} (found \"{key}\")"
}
