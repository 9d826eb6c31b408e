// Checks a Shape, and flattens it into tables.

import ./node { ChoiceId, Fields, NameId, Node, NodeId }
import ./prune { prune }
import ./shape { Bounds, Field, Leaf, Shape }
import ./tables { Tables }

// Make one schema and use it for every document. Copies and validators share its tables.
pub type Schema { internal readonly tables: Frozen<Tables> }

pub type SchemaError =
  // A min is above its max, a length is negative, or a bound is NaN.
  | bad_bounds
  // One object has two fields with this name.
  | duplicate_field(Text)
  // No document could be accepted.
  | matches_nothing

pub SchemaError is Shown {
  fn text(self) -> Text {
    match self {
      :bad_bounds => "a shape's min is above its max, or is NaN or a negative length"
      :duplicate_field(name) => "an object has two fields named {name}"
      :matches_nothing => "no document matches the schema"
    }
  }
}

pub fn Schema.new(root: Shape) -> Schema fails SchemaError {
  var builder = Builder {}
  top = builder.add_choice(root)
  document = builder.add_node(:tuple([top]))
  Builder { nodes, choices, names } = take builder
  var tables = Tables { nodes, choices, names, document }
  if not prune(edit tables) { fail :matches_nothing }
  Schema { tables: Frozen.of(tables) }
}

// It starts with the choices `nothing` and `any_value`.
type Builder {
  nodes: List<Node> = [:leaf(:anything)],
  choices: List<List<NodeId>> = [[], [0]],
  names: Map<Text, NameId> = Map(),
}

fn Builder.add_node(edit self, take node: Node) -> NodeId {
  @nodes.push(node)
  @nodes.size - 1
}

fn Builder.add_choice(edit self, from: Shape) -> ChoiceId fails SchemaError {
  var alternatives = List<NodeId>()
  @add_alternatives(from, edit alternatives)
  @choices.push(alternatives)
  @choices.size - 1
}

fn Builder.add_alternatives(edit self, from: Shape, edit into: List<NodeId>) fails SchemaError {
  node: Node = match from {
    :any_of(alternatives) => {
      for alternative in alternatives { @add_alternatives(alternative, edit into) }
      return
    }
    :leaf(leaf) => {
      check_leaf(leaf)
      :leaf(leaf)
    }
    :list(item, length) => {
      check_length(length)
      :list(@add_choice(item), length)
    }
    :tuple(items) => :tuple(items.map(item => @add_choice(item)))
    :object(fields, others) => :object(@add_fields(fields, others))
  }

  into.push(@add_node(node))
}

fn Builder.add_fields(edit self, fields: [Field], others: Shape) -> Fields fails SchemaError {
  var named = Map<NameId, ChoiceId>(), required = List<NameId>()
  for field in fields {
    name = @add_name(field.name)
    if named.has(name) { fail :duplicate_field(field.name) }
    named[name] = @add_choice(field.value)
    if field.is_required { required.push(name) }
  }

  Fields { named, required, others: @add_choice(others) }
}

fn Builder.add_name(edit self, name: Str) -> NameId {
  unused = @names.size
  @names.get_or_insert(name, unused)
}

fn check_leaf(leaf: Leaf) fails SchemaError {
  match leaf {
    :int(bounds) => if bounds.min > bounds.max { fail :bad_bounds }
    :number(low, high) => if low.is_nan() or high.is_nan() or low > high { fail :bad_bounds }
    :text(length) => check_length(length)
    :anything | :null | :bool(_) | :literal(_) => {}
  }
}

fn check_length(length: Bounds) fails SchemaError {
  if length.min < 0 or length.min > length.max { fail :bad_bounds }
}
