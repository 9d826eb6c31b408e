// What one alternative makes of one event.

import ./events { Event }
import ./shape { Bounds, Leaf }
import ./spec/matching { has_fair_bounds, is_fair_length }

// A node is one alternative for a value, and a choice is all of the nodes that may fill one place.
pub type NodeId = Size
pub type ChoiceId = Size

// A definition's position among those that the schema was given.
pub type DefinitionId = Size

// A field name's position among all of the schema's field names.
pub type NameId = Size

// The first node of every schema, which is the one alternative of `any_value`.
pub const anything_node: NodeId = 0

// The first two choices of every schema.
pub const nothing: ChoiceId = 0
pub const any_value: ChoiceId = 1

// A document is matched as a tuple of one item.
pub type Node = leaf(Leaf) | list(ChoiceId, Bounds) | tuple(List<ChoiceId>) | object(Fields)

pub data Fields { named: Map<NameId, ChoiceId>, required: List<NameId>, others: ChoiceId }

// How far the stream has got in an open value. That's the same for each of its alternatives.
pub data Progress {
  // The items of a list, or the characters of a text, so far.
  length: Size = 0,
  // The bytes of a text so far.
  bytes: Size = 0,
  // An object's latest key, or none if the schema has no field of that name.
  key: NameId? = none,
  // Whether the object had that key before.
  is_repeat: Bool = false,
  // Which of the schema's field names the object has had.
  seen: Set<NameId> = Set(),
}

pub spec fn Progress.items_held(self) -> Int {
  Progress { seen, length: _, bytes: _, key: _, is_repeat: _ } = self
  seen.size
}

// Says whether it only refers to the first so many choices and field names, and has fair bounds.
pub spec fn Node.is_valid(self, choices: Int, field_names: Int) -> Bool {
  match self {
    :leaf(leaf) => has_fair_bounds(leaf)
    :list(item, length) => item < choices and is_fair_length(length)
    :tuple(items) => every item in items { item < choices }
    :object(fields) => fields.is_within(choices, field_names)
  }
}

pub spec fn Fields.is_within(self, choices: Int, field_names: Int) -> Bool {
  @others < choices
    and every name, value in @named { name < field_names and value < choices }
    and every name in @required { @named.has(name) }
}

// Lists the choices for all of the values that it may have inside it.
pub fn Node.choices(self) -> List<ChoiceId> {
  match self {
    :leaf(_) => []
    :list(item, _) => [item]
    :tuple(items) => items
    :object(fields) => fields.named.values() + [fields.others]
  }
}

pub fn Node.literal(self) -> Str? {
  :leaf(:literal(text)) = self else return none
  text
}

// Says whether a value of this node can begin with an event that opens one.
pub fn Node.can_begin(self, opening: Event) -> Bool {
  match self {
    :leaf(:text(_) | :literal(_)) => opening is :open_text
    :leaf(leaf) => leaf is :anything
    :list(_, _) | :tuple(_) => opening is :open_list
    :object(_) => opening is :open_object
  }
}

// Says whether a value that's one event matches this node. The caller reads a text once for all of
// the alternatives, and says how many characters it has, and whether it's this node's literal.
pub fn Node.can_be(self, scalar: Event, chars: Size, is_its_literal: Bool) -> Bool {
  :leaf(leaf) = self else return false
  match leaf {
    :anything => true
    :null => scalar is :null
    :bool(wanted) => scalar is :bool(value) and value == wanted
    :int(bounds) => scalar is :int(value) and is_within(value, bounds)
    :number(low, high) => as_float(scalar) is some(value) and low <= value <= high
    :text(length) => scalar is :text(_) and is_within(chars, length)
    :literal(_) => is_its_literal
  }
}

// Returns what the next value inside an open one has to be.
pub fn Node.next_choice(self, progress: Progress) -> ChoiceId {
  match self {
    :leaf(leaf) => if leaf is :anything { any_value } else { nothing }
    :list(item, length) => if progress.length < length.max { item } else { nothing }
    :tuple(items) => items.get(progress.length) else nothing
    :object(fields) => {
      key = progress.key else return fields.others
      value = fields.named.get(key) else return fields.others
      if progress.is_repeat { nothing } else { value }
    }
  }
}

// Says whether an open text can go on with a piece, which has `chars` characters.
pub fn Node.can_extend(self, progress: Progress, piece: Str, chars: Size) -> Bool {
  match self {
    :leaf(:text(length)) => progress.length + chars <= length.max
    :leaf(:literal(wanted)) =>
      wanted.bytes.slice(progress.bytes, progress.bytes + piece.size) == piece.bytes
    else => self is :leaf(:anything)
  }
}

// Returns how many more characters an open text can go on with, whichever they are.
pub fn Node.free_chars(self, progress: Progress) -> Int {
  match self {
    :leaf(:text(length)) => max(length.max, progress.length) - progress.length
    :leaf(:anything) => Int.max_value()
    else => 0
  }
}

// Says whether an open value has all that the node asks for.
pub fn Node.can_close(self, progress: Progress) -> Bool {
  match self {
    :leaf(:text(length)) | :list(_, length) => progress.length >= length.min
    :leaf(:literal(wanted)) => progress.bytes == wanted.size
    :leaf(leaf) => leaf is :anything
    :tuple(items) => progress.length == items.size
    :object(_) => @missing_field(progress) is none
  }
}

// Returns the first of the node's required fields that an open object hasn't had.
pub fn Node.missing_field(self, progress: Progress) -> NameId? {
  :object(fields) = self else return none
  fields.required.first_where(name => not progress.seen.has(name))
}

fn is_within(number: Int, bounds: Bounds) -> Bool { bounds.min <= number <= bounds.max }

fn as_float(event: Event) -> F64? {
  match event {
    :int(value) => F64(value)
    :float(value) => value
    else => none
  }
}
