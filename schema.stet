// A Shape that has been checked and prepared for validators.

import ./builder { tables_for }
import ./prepared { Prepared }
import ./proofs/completing { are_tables_for }
import ./prune { pruned }
import ./shape { Definition, Shape }
import ./spec/document { Value }
import ./spec/matching { Rules }

// Make one schema and use it for every document. Copies and validators share its tables.
pub type Schema {
  internal readonly prepared: Frozen<Prepared>,
  // Only claims have this, and it's never built.
  internal readonly rules: ProofOnly<Rules>,
}
  claim are_tables_for(@prepared.tables, @rules)

pub type SchemaError =
  // A min is above its max, a length is negative, or a bound is NaN.
  | bad_bounds
  // One object has two fields with this name.
  | duplicate_field(Text)
  // Two definitions have this name, or none has.
  | duplicate_definition(Text)
  | undefined_name(Text)
  // No document could be accepted.
  | matches_nothing

pub SchemaError is Shown {
  fn text(self) -> Text {
    match self {
      :bad_bounds => "a shape's min is above its max, or is NaN or a negative length"
      :duplicate_field(name) => "an object has two fields named {name}"
      :duplicate_definition(name) => "two definitions are named {name}"
      :undefined_name(name) => "no definition is named {name}"
      :matches_nothing => "no document matches the schema"
    }
  }
}

// The definitions are what `shape.named` refers to. They may refer to each other, in any order.
pub fn Schema.new(root: Shape, definitions: [Definition] = []) -> Schema fails SchemaError {
  spec rules = Rules { root, definitions }
  claim if succeeds { identical(result.rules, rules) }

  // A schema is refused just if it's faulty, or if no document matches it.
  claim succeeds == (rules.are_sound() and any document: Value { rules.allow(document) })
  claim if fails :matches_nothing { rules.are_sound() }

  tables = pruned(tables_for(root, definitions)) else fail :matches_nothing
  Schema { prepared: Frozen.of(Prepared.with_lookups(tables)), rules: proof_only(rules) }
}
