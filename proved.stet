// Laws about several calls, and about what shapes mean. This file is only here for its proofs, and
// users can't import it.

import ./budget { Budget }
import ./events { Event }
import ./json_reader { JsonReader }
import ./json_verdict { JsonVerdict }
import ./proofs/naming { match_has_hops, matches_within }
import ./schema { Schema }
import ./shape {
  Definition, Shape, define, int, list, literal, named, number, optional, required, text,
}
import ./spec/document { Value }
import ./spec/matching { Hops, matches }
import ./validator { Validator, fed_in_two }

// Wherever a stream is paused, the validator ends up just as it would have without the pause. This
// starts from any validator, so it covers any number of pauses.
pub fn pausing_changes_nothing(start: Validator, events: [Event], pause: Size) -> ProofOnly<Bool> {
  proved require pause <= events.size
  claim result

  var paused = copy start, unpaused = copy start
  _ = paused.feed_all(events[..pause])
  _ = paused.feed_all(events[pause..])
  _ = unpaused.feed_all(events)

  proof fed_in_two(start, events, pause)
  proof_only(identical(paused, unpaused) and paused.finish() == unpaused.finish())
}

// Wherever an upload is cut, the reader ends up just as it would have without the cut. This starts
// from any reader, so it covers any number of chunks, and empty ones.
pub fn cutting_changes_nothing(start: JsonReader, upload: [u8], cut: Size) -> ProofOnly<Bool> {
  proved require cut <= upload.size
  claim result

  var in_two = copy start, whole = copy start
  _ = in_two.feed(upload[..cut])
  goes_on = in_two.feed(upload[cut..])
  whole_goes_on = whole.feed(upload)
  verdict = in_two.finish()
  whole_verdict = whole.finish()

  proof json_reader.fed_in_two(start, upload, cut)
  proof_only(identical(in_two, whole) and goes_on == whole_goes_on and verdict == whole_verdict)
}

// An excerpt is made from the upload's own bytes, from the rejection's place on, with none skipped.
// By the law above, that goes for an upload in any chunks. That they're whole characters, so that
// `utf8_lossy` changes none of them, is only tested.
pub fn excerpt_is_from_the_upload(
  schema: Schema,
  budget: Budget,
  limit: Size,
  upload: [u8],
) -> JsonVerdict {
  claim if result is :rejected(rejection) and rejection.excerpt is some(excerpt) {
    spec start = rejection.place.byte
    any end in start..=upload.size { excerpt.text == upload[start..end].utf8_lossy() }
  }

  var reader = JsonReader.new(schema, budget, limit)
  _ = reader.feed(upload)
  reader.finish()
}

// The other claims are only as good as `matches`, so the rest of these check it from a user's side.

// An alternative never hides or adds to another, whatever their order.
pub proof fn alternatives_are_independent(definitions: [Definition], shape: Shape, value: Value) {
  claim if shape is :any_of(alternatives) {
    matches(definitions, shape, value)
      == any other in alternatives { matches(definitions, other, value) }
  }
}

// Giving a shape a name neither lets a value in nor keeps one out.
pub proof fn a_name_is_its_definition(definitions: [Definition], shape: Shape, value: Value) {
  claim if shape is :named(name) {
    matches(definitions, shape, value) == any definition in definitions {
      definition.name == name and matches(definitions, definition.value, value)
    }
  }

  match_has_hops(definitions, shape, value)
  prove every definition in definitions {
    matches(definitions, definition.value, value) == any hops: Hops {
      matches_within(definitions, definition.value, value, hops.count)
    }
  }

  prove every definition in definitions {
    every hops: Hops {
      if shape is :named(name)
          and definition.name == name
          and matches_within(definitions, definition.value, value, hops.count) {
        matches_within(definitions, shape, value, Hops { count: max(hops.count, 0) + 1 }.count)
      }
    }
  }
}

// An upload can't give a field twice, to show one value to the validator and another to its reader.
pub proof fn no_field_is_smuggled(definitions: [Definition], shape: Shape, value: Value) {
  require matches(definitions, shape, value)
  claim if shape is :object(fields, _) and value is :object(entries) {
    every field in fields {
      every j in 0..entries.size {
        every i in 0..j { entries[i].key != field.name or entries[j].key != field.name }
      }
    }
  }
}

// A bound that's left out never keeps a value out. Only a number has to be finite.
pub proof fn no_limit_is_hidden(definitions: [Definition], item: Shape, value: Value) {
  claim matches(definitions, int(), value) == (value is :scalar(:int(_)))
  claim if value is :scalar(:float(given)) {
    matches(definitions, number(), value) == given.is_finite()
  }

  // No stream can have a text or a list that's longer than this.
  claim if value is :text(bytes) and bytes.size <= 1 << 56 { matches(definitions, text(), value) }
  claim if value is :list(items) and items.size <= 1 << 56 {
    matches(definitions, list(item), value)
      == every inner in items { matches(definitions, item, inner) }
  }
}

// A name or a literal is taken just as it's spelled.
pub proof fn spellings_are_kept(definitions: [Definition], name: Text, shape: Shape, value: Value) {
  claim matches(definitions, literal(name), value)
    == (value is :text(given) and given == name.bytes)
  claim required(name, shape).name == name and optional(name, shape).name == name
  claim define(name, shape).name == name and named(name) is :named(given) and given == name
}
