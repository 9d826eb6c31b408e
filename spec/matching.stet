// Which values match a shape, for claims. It's written from README.md, and calls none of the
// package's code.

import ../shape { Bounds, Definition, Leaf, Shape }
import ./document { Draft, Entry, Value, size_of }

// What `Schema.new` was given.
pub spec data Rules { root: Shape, definitions: List<Definition> }

pub spec fn Rules.allow(self, document: Value) -> Bool { matches(@definitions, @root, document) }

// Says whether a document that has begun like this could still turn out to match.
pub spec fn Rules.may_yet_allow(self, draft: Draft) -> Bool {
  opaque

  any document: Value { @allow(document) and draft.can_become(document) }
}

// A shape stands for its own alternatives, and for those of each definition that it refers to.
pub spec fn matches(definitions: [Definition], shape: Shape, value: Value) -> Bool {
  opaque

  decreases (size_of(value), 1, 0)

  matches_directly(definitions, shape, value) or any definition in definitions {
    refers_to(definitions, shape, definition.name)
      and matches_directly(definitions, definition.value, value)
  }
}

pub spec fn matches_directly(definitions: [Definition], shape: Shape, value: Value) -> Bool {
  decreases (size_of(value), 0, width_of(shape))

  match shape {
    :leaf(leaf) => leaf_matches(leaf, value)
    :list(item, length) => value is :list(items)
      and is_between(items.size, length)
      and every i in 0..items.size { matches(definitions, item, items[i]) }
    :tuple(shapes) => value is :list(items)
      and items.size == shapes.size
      and every i in 0..items.size { matches(definitions, shapes[i], items[i]) }
    :object(fields, others) => value is :object(entries)
      and every field in fields { has_key(entries, field.name) or not field.is_required }
      and every i, entry in entries {
        if fields.first_where(field => field.name == entry.key) is some(field) {
          matches(definitions, field.value, entry.value) and not has_key(entries[..i], entry.key)
        } else {
          matches(definitions, others, entry.value)
        }
      }
    :any_of(alternatives) => any other in alternatives {
      matches_directly(definitions, other, value)
    }
    :named(_) => false
  }
}

// A number of definitions to pass through.
pub spec data Hops { count: Int }

// Says whether the name is one of the shape's alternatives, or of a definition that it refers to.
pub spec fn refers_to(definitions: [Definition], shape: Shape, name: Text) -> Bool {
  any hops: Hops { refers_within(definitions, shape, name, hops.count) }
}

pub spec fn refers_within(definitions: [Definition], shape: Shape, name: Text, hops: Int) -> Bool {
  decreases max(hops, 0)

  mentions(shape, name)
    or (hops > 0 and any via in definitions {
      mentions(shape, via.name) and refers_within(definitions, via.value, name, hops - 1)
    })
}

pub spec fn mentions(shape: Shape, name: Text) -> Bool {
  match shape {
    :named(given) => given == name
    :any_of(alternatives) => any other in alternatives { mentions(other, name) }
    else => false
  }
}

pub spec fn has_key(entries: [Entry], key: Text) -> Bool {
  any entry in entries { entry.key == key }
}

// Counts a shape and its alternatives, to show that a recursion ends.
spec fn width_of(shape: Shape) -> Int {
  claim result >= 1

  if shape is :any_of(others) { 1 + others.sum(other => width_of(other)) } else { 1 }
}

pub spec fn leaf_matches(leaf: Leaf, value: Value) -> Bool {
  match leaf {
    :anything => true
    :null => value is :scalar(:null)
    :bool(wanted) => value is :scalar(:bool(given)) and given == wanted
    :int(bounds) => value is :scalar(:int(given)) and is_between(given, bounds)
    :number(low, high) => (value is :scalar(:int(given)) and low <= F64(given) <= high)
      or (value is :scalar(:float(given)) and low <= given <= high)
    :text(length) => value is :text(given) and is_between(given.char_count(), length)
    :literal(wanted) => value is :text(given) and given == wanted.bytes
  }
}

pub spec fn is_between(number: Int, bounds: Bounds) -> Bool { bounds.min <= number <= bounds.max }

// Says that `Schema.new` has nothing to complain of, unless it's that no document matches.
pub spec fn Rules.are_sound(self) -> Bool {
  is_sound(@definitions, @root) and every at, definition in @definitions {
    is_sound(@definitions, definition.value)
      and every earlier in 0..at { @definitions[earlier].name != definition.name }
  }
}

// Says that its bounds are fair, its names are defined, and no object in it has a field twice.
pub spec fn is_sound(definitions: [Definition], shape: Shape) -> Bool {
  match shape {
    :leaf(leaf) => has_fair_bounds(leaf)
    :list(item, length) => is_fair_length(length) and is_sound(definitions, item)
    :tuple(shapes) | :any_of(shapes) => every other in shapes { is_sound(definitions, other) }
    :object(fields, others) => is_sound(definitions, others) and every at, field in fields {
      is_sound(definitions, field.value)
        and every earlier in 0..at { fields[earlier].name != field.name }
    }
    :named(name) => any definition in definitions { definition.name == name }
  }
}

// Says that its min isn't above its max, and that neither is NaN or a negative length.
pub spec fn has_fair_bounds(leaf: Leaf) -> Bool {
  match leaf {
    :int(bounds) => bounds.min <= bounds.max
    :number(low, high) => low <= high
    :text(length) => is_fair_length(length)
    else => true
  }
}

pub spec fn is_fair_length(length: Bounds) -> Bool { 0 <= length.min <= length.max }
