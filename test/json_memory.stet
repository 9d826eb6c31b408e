// Gives a built program long uploads of JSON, and watches the process's memory.

import streamcheck { Budget, Excerpt, JsonReader, Schema }
import streamcheck/shape { anything }
import ./support/process_memory { resident_bytes }

const budget = Budget { depth: 8, keys: 100, text_bytes: 200_000_000 }

// One byte for each item of the list would be ten times this.
const slack = 1_000_000

// An opening, many repeats of a part, and a closing.
data Upload { opening: Str, part: Str, times: Int, closing: Str }

// Returns the process's memory as the upload is about to close, or none if it isn't accepted.
fn memory_for(upload: Upload, chunk: Str) -> Int? {
  var reader = JsonReader.new(Schema.new(anything()), budget)
  _ = reader.feed(upload.opening)
  var left = upload.times * upload.part.size
  while left > 0 {
    _ = reader.feed(chunk.first_bytes(left))
    left -= chunk.size
  }

  memory = resident_bytes()
  if reader.feed(upload.closing) and reader.finish() is :accepted { memory } else { none }
}

fn stays_flat(upload: Upload, chunk_size: Int = 65_536) -> Bool {
  chunk = upload.part.repeat(chunk_size / upload.part.size)
  short = memory_for(Upload { ..upload, times: upload.times / 100 }, chunk) else return false
  long = memory_for(upload, chunk) else return false

  Console.print("{upload.times} of '{upload.part}' took {long - short} more bytes than a hundredth")
  long - short <= slack
}

// The deciding byte is 200 MB into the text, and the excerpt is still just its start.
fn late_rejection_stays_flat() -> Bool {
  chunk = "a".repeat(65_536)
  var reader = JsonReader.new(Schema.new(anything()), budget)
  _ = reader.feed(`"`)
  before = resident_bytes()
  for _ in 0..=budget.text_bytes / chunk.size { _ = reader.feed(chunk) }
  growth = resident_bytes() - before

  Console.print("a text that's rejected late took {growth} more bytes than its quote")
  :rejected(rejection) = reader.finish() else return false
  start = Excerpt { text: `"` + "a".repeat(4_096), is_partial: true }
  growth <= slack and rejection.excerpt == start
}

fn main() -> u8 {
  results = [
    stays_flat(Upload { opening: "[", part: "1,", times: 9_999_999, closing: "1]" }),
    stays_flat(Upload { opening: `"`, part: "a", times: 100_000_000, closing: `"` }),
    stays_flat(Upload { opening: "", part: " ", times: 100_000_000, closing: "null" }),
    // Nothing that's decoded from one large chunk is kept either.
    stays_flat(Upload { opening: `"`, part: `\n`, times: 10_000_000, closing: `"` }, 20_000_000),
    late_rejection_stays_flat(),
  ]

  if results.all(is_flat => is_flat) { 0 } else { 1 }
}
