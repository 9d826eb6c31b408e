import streamcheck {
  Budget, Excerpt, JsonReader, JsonReason, JsonRejection, JsonVerdict, Place, Schema,
}
import streamcheck/shape { Shape, int, object, required, text }

pub const usual = Budget { depth: 8, keys: 100, text_bytes: 1_000 }

// A verdict, and the offset of the byte whose call said to stop, if one did.
pub data Outcome { verdict: JsonVerdict, stop: Int? }

// A customer's order.
pub fn order() -> Shape {
  object([required("name", text()), required("qty", int(1, 999))])
}

pub fn reader_for(root: Shape, budget: Budget = usual) -> JsonReader {
  JsonReader.new(Schema.new(root), budget)
}

pub fn rejected_at(
  byte: Size,
  line: Size,
  column: Size,
  reason: JsonReason,
  excerpt: Excerpt? = none,
) -> JsonVerdict {
  :rejected(JsonRejection { place: Place { byte, line, column }, reason, excerpt })
}

pub fn whole(text: Str) -> Excerpt { Excerpt { text, is_partial: false } }

pub fn partial(text: Str) -> Excerpt { Excerpt { text, is_partial: true } }

pub fn read_bytewise(start: JsonReader, upload: [u8]) -> Outcome {
  var reader = copy start, stop: Int? = none
  for at, byte in upload {
    goes_on = reader.feed([byte])
    if not goes_on and stop is none { stop = at }
    expect goes_on == (stop is none)
  }

  Outcome { verdict: reader.finish(), stop }
}

// Reads an upload a byte at a time, whole, and cut in two at every byte. They all have to agree, on
// the verdict and on which calls say to stop.
pub fn read(start: JsonReader, upload: [u8]) -> Outcome {
  outcome = read_bytewise(start, upload)
  var uncut = copy start
  expect uncut.feed(upload) == (outcome.stop is none) and uncut.finish() == outcome.verdict

  for cut in 0..=upload.size {
    var reader = copy start
    expect reader.feed(upload[..cut]) == not (outcome.stop is some(stop) and stop < cut)
    _ = reader.finish()
    expect reader.feed(upload[cut..]) == (outcome.stop is none)
    expect reader.finish() == outcome.verdict
  }

  outcome
}

pub fn judge_json(root: Shape, upload: [u8]) -> JsonVerdict {
  read(reader_for(root), upload).verdict
}

// Expects that an upload on one line of ASCII is JSON up to that byte, whose call says to stop.
pub fn expect_not_json(upload: [u8], byte: Size) {
  expect read(reader_for(shape.anything()), upload)
    == Outcome { verdict: rejected_at(byte, 1, byte + 1, :not_json), stop: byte }
}

pub fn expect_each_not_json(uploads: [Str], byte: Size) {
  for upload in uploads { expect_not_json(upload, byte) }
}

pub fn expect_truncated(upload: [u8]) {
  verdict = rejected_at(upload.size, 1, upload.size + 1, :document(:truncated))
  expect read(reader_for(shape.anything()), upload) == Outcome { verdict, stop: none }
}
