import streamcheck { Budget, JsonReader, Schema }
import tasks
import streamcheck/shape { anything, int, object, optional, required, tuple }
import ./json_helpers {
  Outcome, expect_each_not_json, expect_truncated, judge_json, order, read, reader_for, rejected_at,
  usual, whole,
}

test "an object's faults are placed by byte, line and column" {
  expect judge_json(order(), "\{\"name\":\"Zoë\",\n \"qty\":12}\n") == :accepted
  expect judge_json(order(), "\{\n\"name\":\"Zoë\",\"qty\":0}")
    == rejected_at(22, 2, 20, :document(:unexpected_value), whole("0"))
  expect judge_json(order(), `{"name":"Zoë"}`)
    == rejected_at(14, 1, 14, :document(:missing_field("qty")), whole("}"))
}

test "objects that differ only in whether a field is required stay apart" {
  root = tuple([object([required("a", int())]), object([optional("a", int())])])
  expect judge_json(root, `[{"a":1},{}]`) == :accepted
  expect "{judge_json(root, `[{},{}]`)}"
    == "rejected at line 1, column 3 (byte 2): the object has no field named a (found })"
}

test "a key is decoded before it's compared or counted" {
  expect judge_json(order(), `{"qty":1,"\u0071ty":2}`)
    == rejected_at(9, 1, 10, :document(:repeated_key), whole(`"\u0071ty"`))

  reader = reader_for(anything(), Budget { ..usual, text_bytes: 3 })
  expect read(reader, `{"\u00e9\n":1}`).verdict == :accepted
  expect read(reader, `{"\u00e9é":1}`).verdict
    == rejected_at(1, 1, 2, :document(:too_much_text), whole(`"\u00e9é"`))
}

test "a key is judged at its closing quote" {
  expect read(reader_for(order()), `{"color":`) == Outcome {
    verdict: rejected_at(1, 1, 2, :document(:unexpected_key), whole(`"color"`)),
    stop: 7,
  }

  expect read(reader_for(anything(), Budget { ..usual, keys: 1 }), `{"a":1,"a":2}`)
    == Outcome { verdict: rejected_at(7, 1, 8, :document(:too_many_keys), whole(`"a"`)), stop: 9 }
  expect read(reader_for(anything(), Budget { ..usual, text_bytes: 1 }), `{"abc":1}`)
    == Outcome { verdict: rejected_at(1, 1, 2, :document(:too_much_text), whole(`"abc"`)), stop: 5 }
}

test "an object is punctuated as RFC 8259 says" {
  expect judge_json(anything(), `{ "" : { } , "" : [ { "a" : [ ] } ] }`) == :accepted
  expect_each_not_json([`{]`, `[}`, `{,`, `{:`, `{1:2}`, `{a:1}`, `{[`], 1)
  expect_each_not_json([`{} {}`, `[{}}`, `[""::`, `{"\x`], 3)
  expect_each_not_json([`{"a"}`, `{"a",`, `{"a"1`, `{"a""`], 4)
  expect_each_not_json([`{"a":}`, `{"a":]`, `{"a"::`, `{"a":,`], 5)
  expect_each_not_json([`{"a":1]`, `{"a":1:`, `{"a":1"`], 6)
  expect_each_not_json([`{"a":1,}`, `{"a":1,2`, `{"a":1,,`], 7)
  expect_truncated(each(`{`, `{"a`, `{"a"`, `{"a":`, `{"a":1`, `{"a":1,`))
}

test "a key's limit counts its bytes as they're written, and a text has none" {
  reader = JsonReader.new(Schema.new(anything()), usual, max_key_or_number_bytes: 4)
  expect read(reader, each(`{"abcd":1234}`, `["abcdefgh"]`, `{"é\"":1}`)).verdict == :accepted
  expect read(reader, each(`{"abcde":1}`, `{"\u0061":1}`, `{"abcé":1}`, `{"abc\"":1}`))
    == Outcome { verdict: rejected_at(1, 1, 2, :too_long), stop: 6 }
  expect read(reader, each("\{\"abcd\n", `{"abc\x`)).verdict == rejected_at(6, 1, 7, :not_json)

  no_keys = JsonReader.new(Schema.new(anything()), usual, max_key_or_number_bytes: 0)
  expect read(no_keys, `{"":null}`).verdict == :accepted
}

test "a key may usually have 4,096 bytes" {
  expect read(reader_for(anything()), `{"` + "a".repeat(5_000))
    == Outcome { verdict: rejected_at(1, 1, 2, :too_long), stop: 4_098 }
}

test "uploads of JSON that share a schema can be read at the same time" {
  schema = Schema.new(order())
  uploads = [`{"name":"Zoë","qty":12}`, `{"qty":1000}`, `{"name":"Al`]
  simulate(() => {
    verdicts = tasks.map(uploads, upload => {
      var reader = JsonReader.new(schema, usual)
      for chunk in upload.bytes.chunks(4) {
        _ = reader.feed(chunk)
        _ = tasks.sleep(1ms)
      }

      reader.finish()
    })

    expect verdicts == [
      :accepted,
      rejected_at(7, 1, 8, :document(:unexpected_value), whole("1000")),
      rejected_at(11, 1, 12, :document(:truncated)),
    ]
  })
}
