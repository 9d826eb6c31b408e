// Describes the documents that you accept. `Schema.new` prepares a Shape for validators.

pub module

// Build these with the functions below.
pub type Shape =
  | leaf(Leaf)
  | list(Shape, Bounds)
  | tuple(List<Shape>)
  | object(List<Field>, Shape)
  | any_of(List<Shape>)
  | named(Text)

// A shape that has no other shapes in it.
pub type Leaf =
  | anything
  | null
  | bool(Bool)
  | int(Bounds)
  | number(F64, F64)
  | text(Bounds)
  | literal(Text)

pub data Field { name: Text, value: Shape, is_required: Bool }

pub data Definition { name: Text, value: Shape }

// Both ends are included.
pub data Bounds { min: Int, max: Int }

// Any value at all. It still counts against the budget.
pub fn anything() -> Shape { :leaf(:anything) }

// No value at all. As an optional field's shape, it forbids that key.
pub fn nothing() -> Shape { :any_of([]) }

pub fn null() -> Shape { :leaf(:null) }

pub fn bool() -> Shape { any_of([exact_bool(false), exact_bool(true)]) }

pub fn exact_bool(value: Bool) -> Shape { :leaf(:bool(value)) }

// An int event. A float doesn't match, even if it's 1.0.
pub fn int(min: Int = Int.min_value(), max: Int = Int.max_value()) -> Shape {
  :leaf(:int(Bounds { min, max }))
}

// A float event, or an int event taken as its nearest float. NaN never matches, and an infinity
// only does if you give it as a bound.
pub fn number(min: F64 = -F64.max_value(), max: F64 = F64.max_value()) -> Shape {
  :leaf(:number(min, max))
}

// A text of `min` to `max` characters, counted as Unicode code points.
pub fn text(min: Int = 0, max: Int = Int.max_value()) -> Shape { :leaf(:text(Bounds { min, max })) }

// Just this text, byte for byte.
pub fn literal(value: Str) -> Shape { :leaf(:literal(value)) }

// A list of `min` to `max` items, which all match `item`.
pub fn list(take item: Shape, min: Int = 0, max: Int = Int.max_value()) -> Shape {
  :list(item, Bounds { min, max })
}

// A list with one item for each of these shapes, in order.
pub fn tuple(items: [Shape]) -> Shape { :tuple(items) }

// An object with these fields, in any order and each at most once. It may only have other keys if
// you give a shape for their values. Those keys aren't remembered, so they may repeat.
pub fn object(fields: [Field], take others: Shape = nothing()) -> Shape { :object(fields, others) }

pub fn required(name: Str, take value: Shape) -> Field { Field { name, value, is_required: true } }

pub fn optional(name: Str, take value: Shape) -> Field { Field { name, value, is_required: false } }

// A value that matches at least one of the alternatives.
pub fn any_of(alternatives: [Shape]) -> Shape { :any_of(alternatives) }

// Stands for the definition with this name, which is how a shape can contain itself.
pub fn named(name: Str) -> Shape { :named(name) }

// Gives a shape a name. Pass it to `Schema.new`.
pub fn define(name: Str, take value: Shape) -> Definition { Definition { name, value } }
