// Which values match a shape, for claims. It's written from README.md, and calls none of the
// package's code.

import ../shape { Bounds, Leaf }
import ./document { Value }

// A number of names to follow.
pub spec data Hops { count: Int }

pub spec fn leaf_matches(leaf: Leaf, value: Value) -> Bool {
  match leaf {
    :anything => true
    :null => value is :scalar(:null)
    :bool(wanted) => value is :scalar(:bool(given)) and given == wanted
    :int(bounds) => value is :scalar(:int(given)) and is_between(given, bounds)
    :number(low, high) => (value is :scalar(:int(given)) and low <= F64(given) <= high)
      or (value is :scalar(:float(given)) and low <= given <= high)
    :text(length) => value is :text(given) and is_between(given.char_count(), length)
    :literal(wanted) => value is :text(given) and given == wanted.bytes
  }
}

pub spec fn is_between(number: Int, bounds: Bounds) -> Bool { bounds.min <= number <= bounds.max }

// Says that its min isn't above its max, and that neither is NaN or a negative length.
pub spec fn has_fair_bounds(leaf: Leaf) -> Bool {
  match leaf {
    :int(bounds) => bounds.min <= bounds.max
    :number(low, high) => low <= high
    :text(length) => is_fair_length(length)
    else => true
  }
}

pub spec fn is_fair_length(length: Bounds) -> Bool { 0 <= length.min <= length.max }
