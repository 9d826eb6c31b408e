// A Shape that has been checked and prepared for validators. That takes four steps:
// 1. builder.stet checks the shapes, and flattens them into tables.
// 2. prune.stet takes out the alternatives that no value could match.
// 3. shorten.stet shortens the way from each choice to its nodes.
// 4. prepared.stet adds the lookups that save an event work.

import ./builder { tables_for }
import ./prepared { Prepared }
import ./proofs/completing { are_tables_for }
import ./prune { pruned }
import ./shape { Definition, Shape }
import ./shorten { shortened }
import ./spec/document { Value }
import ./spec/matching { Rules }

// Make one schema and use it for every document. Copies and validators share its tables.
pub type Schema {
  internal readonly prepared: Frozen<Prepared>,
  // Only claims have this, and it's never built.
  internal readonly rules: ProofOnly<Rules>,
}
  claim are_tables_for(@prepared.tables, @rules)

pub type SchemaError =
  // A min is above its max, a length is negative, or a bound is NaN.
  | bad_bounds
  // One object has two fields with this name.
  | duplicate_field(Text)
  // Two definitions have this name, or none has.
  | duplicate_definition(Text)
  | undefined_name(Text)
  // No document could be accepted.
  | matches_nothing

pub SchemaError is Shown {
  fn text(self) -> Text {
    match self {
      :bad_bounds => "a shape's min is above its max, or is NaN or a negative length"
      :duplicate_field(name) => "an object has two fields named {name}"
      :duplicate_definition(name) => "two definitions are named {name}"
      :undefined_name(name) => "no definition is named {name}"
      :matches_nothing => "no document matches the schema"
    }
  }
}

// The definitions are what `shape.named` refers to. They may refer to each other, in any order.
pub fn Schema.new(root: Shape, definitions: [Definition] = []) -> Schema fails SchemaError {
  spec rules = Rules { root, definitions }
  claim if succeeds { identical(result.rules, rules) }

  // A schema is refused just if it's faulty, or if no document matches it.
  claim succeeds == (rules.are_sound() and any document: Value { rules.allow(document) })
  claim if fails :matches_nothing { rules.are_sound() }

  flat = tables_for(root, definitions)
  possible = pruned(flat) else fail :matches_nothing
  short = shortened(possible)
  prepared = Prepared.with_lookups(short)
  Schema { prepared: Frozen.of(prepared), rules: proof_only(rules) }
}
