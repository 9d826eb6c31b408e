// Compares the JSON reader with the model, and with Stet's own parser.

import json { Sample }
import random { Rng }
import streamcheck { Budget, JsonReader, Schema }
import streamcheck/shape { anything }
import ./generated { random_case }
import ./helpers { roomy }
import ./json_helpers { Outcome, read, read_bytewise }
import ./json_model { model_outcome }

type Setup { schema: Schema, budget: Budget, limit: Size }

fn any_json() -> Setup {
  Setup { schema: Schema.new(anything()), budget: roomy, limit: 4_096 }
}

fn Setup.reader(self) -> JsonReader { JsonReader.new(@schema, @budget, @limit) }

fn Setup.expect_model_agrees(self, upload: [u8]) -> Outcome {
  outcome = read_bytewise(@reader(), upload)
  expect outcome == model_outcome(@schema, @budget, @limit, upload)
  outcome
}

// These use the few names and values that the random schemas do.
const fragments = `[ ] { } , : " "a": "b": "c": a é \u0061 \u00e9 \ null true false 0 1 2 .5 e - x`

// Tries every fragment at each step, and goes on with one that passed.
fn Setup.expect_walk_agrees(self, edit rng: Rng) {
  var upload = ""
  for _ in 0..20 {
    passing = (fragments.words().list() + [" ", "\n"]).filter(fragment => {
      @expect_model_agrees(upload + fragment).stop is none
    })

    upload.add(rng.choice(passing) else break)

    // Almost any fragment can go in a string, so few would end without help.
    if rng.chance(0.4) and @expect_model_agrees(upload + `"`).stop is none { upload.add(`"`) }
  }

  _ = read(@reader(), upload)
}

test "every outcome along a random walk through JSON is the model's" (seed: u32) {
  var rng = random.new(seed)
  case = random_case(edit rng)
  schema = Schema.new(case.root, case.definitions) catch :matches_nothing { return }
  limit = if rng.chance(0.25) { rng.below(7) } else { 4_096 }
  Setup { schema, budget: case.budget, limit }.expect_walk_agrees(edit rng)
}

test "any byte, at any point of the grammar, gets the model's outcome" {
  sample = each(
    ` [true,false ,null]`,
    `{"a" :{},"":[] }`,
    `[-0.12E+34,10e1,0]`,
    `-12.5`,
    `"é€😀\n\ud7ff"`,
    `{"\ud83d\uDE00":1}`,
  )

  setup = Setup { ..any_json(), limit: each(3, 4_096) }
  for length in 0..=sample.size {
    for byte in 0..=255 {
      _ = setup.expect_model_agrees(concat([sample.bytes[..length], [u8(byte)]]))
    }
  }
}

test "any bytes at all get the model's outcome" (bytes: List<u8>, budget: Budget, limit: Size) {
  _ = Setup { ..any_json(), budget, limit }.expect_model_agrees(concat([
    each("", `"`, `{"`),
    bytes,
  ]))
}

fn is_json_to_stet(upload: [u8]) -> Bool {
  options = json.Options { allow_duplicates: true, from_request: true, max_depth: roomy.depth }
  _ = json.parse_with(upload, options) catch _ { return false }
  not json.has_lone_surrogate(upload)
}

test "a document, whole or damaged, is accepted just if another parser reads it" (
  sample: Sample,
  seed: u32,
) {
  // The other parser has no limit on a key or a number.
  setup = Setup { ..any_json(), limit: 1 << 56 }
  var rng = random.new(seed), upload = json.encode(sample.tree()).into_bytes()
  for _ in 0..4 {
    expect (setup.expect_model_agrees(upload).verdict is :accepted) == is_json_to_stet(upload)

    if upload.is_empty() { break }
    at = rng.below(upload.size)
    match rng.below(3) {
      0 => _ = upload.remove(at)
      1 => upload[at] = u8(rng.below(256))
      else => upload.insert(at, fragments[rng.below(fragments.size)])
    }
  }
}
