// Times long and hostile streams. Give it a number of records, and watch the process's memory too.

import streamcheck { Budget, Event, JsonReader, Schema, Validator }
import streamcheck/shape {
  Shape, any_of, define, int, list, literal, named, null, object, required, text,
}

const unlimited = Budget { depth: 1 << 56, keys: 1 << 56, text_bytes: 1 << 56 }

// A list of records, each of which could be any of `kinds` kinds until its last field.
fn log_schema(kinds: Int) -> Schema {
  entries = List.filled_by(kinds, kind => object([
    required("id", int()),
    required("tags", list(text(max: 20))),
    required("kind", literal("kind{kind}")),
  ]))

  Schema.new(list(any_of(entries)))
}

// A tree whose every node could be any of `kinds` kinds until after its child.
fn syntax_schema(kinds: Int, child: Shape) -> Schema {
  nodes = List.filled_by(kinds, kind => shape.tuple([copy child, literal("kind{kind}")]))
  Schema.new(named("node"), [define("node", any_of([null(), any_of(nodes)]))])
}

// Feeds each run of events its number of times.
fn time(title: Str, schema: Schema, runs: [(Int, List<Event>)]) {
  start = Clock.monotonic()
  var validator = Validator.new(schema, unlimited)
  for (times, events) in runs {
    for _ in 0..times { _ = validator.feed_all(events) }
  }

  elapsed = Clock.monotonic() - start
  Console.print("{title}: {validator.finish()}, {validator.position} events in {elapsed}")
}

// Reads an opening, a part so many times, and a closing, in chunks of about 64 KiB.
fn time_json(title: Str, schema: Schema, opening: Str, part: Str, times: Int, closing: Str) {
  per_chunk = 65_536 / part.size
  chunk = part.repeat(per_chunk)
  start = Clock.monotonic()
  var reader = JsonReader.new(schema, unlimited)
  _ = reader.feed(opening)
  for _ in 0..times / per_chunk { _ = reader.feed(chunk) }
  _ = reader.feed(part.repeat(times % per_chunk))
  _ = reader.feed(closing)

  elapsed = Clock.monotonic() - start
  Console.print("JSON, {title}: {reader.finish()}, {times * part.size} bytes in {elapsed}")
}

fn time_json_uploads(records: Int) {
  record = `{"id":7,"tags":["red","green"],"kind":"kind0"}`
  time_json("records", log_schema(1), "[", "{record},", records, "{record}]")
  time_json("numbers", Schema.new(list(shape.number())), "[", "12345,-0.5e3,", records, "0]")
  time_json("whitespace", Schema.new(null()), "", " ", 100 * records, "null")
  for kinds in [1, 1_000] {
    texts = Schema.new(any_of(List.filled_by(kinds, least => text(least))))
    time_json("a text of {kinds} kinds", texts, `"`, `abcdefé\n`, 10 * records, `"`)
  }
}

fn main() -> u8 {
  records = Env.args().first()?.to_int() else {
    Log.line("usage: bench RECORDS")
    return 2
  }

  record: List<Event> = [
    :open_object,
    :key("id"),
    :int(7),
    :key("tags"),
    :open_list,
    :text("red"),
    :text("green"),
    :close_list,
    :key("kind"),
    :text("kind0"),
    :close_object,
  ]

  for kinds in [1, 10, 1_000] {
    time("records of {kinds} kinds", log_schema(kinds), [
      (1, [:open_list]),
      (records / kinds, copy record),
      (1, [:close_list]),
    ])
  }

  time("one text", Schema.new(text()), [
    (1, [:open_text]),
    (records, [:piece("é".repeat(512))]),
    (1, [:close_text]),
  ])

  time("other keys", Schema.new(shape.anything()), [
    (1, [:open_object]),
    (records, [:key("a"), :null]),
    (1, [:close_object]),
  ])

  nested = any_of([null(), list(named("tree")), list(named("tree"), max: 1)])
  time("nested 10,000 deep", Schema.new(named("tree"), [define("tree", nested)]), [
    (10_000, [:open_list]),
    (records, [:null]),
    (10_000, [:close_list]),
  ])

  children = [("300 kinds", named("node")), ("300 kinds or null", any_of([named("node"), null()]))]
  for (title, child) in children {
    time("{title} in 300 kinds", syntax_schema(300, child), [
      (1_000, [:open_list]),
      (1, [:null]),
      (1_000, [:text("kind299"), :close_list]),
    ])
  }

  time_json_uploads(records)
  0
}
