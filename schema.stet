// Checks a Shape, and flattens it into tables.

import ./node { ChoiceId, DefinitionId, Fields, NameId, Node, NodeId }
import ./prune { prune }
import ./shape { Bounds, Definition, Field, Leaf, Shape }
import ./tables { Choice, Tables }

// Make one schema and use it for every document. Copies and validators share its tables.
pub type Schema { internal readonly tables: Frozen<Tables> }

pub type SchemaError =
  // A min is above its max, a length is negative, or a bound is NaN.
  | bad_bounds
  // One object has two fields with this name.
  | duplicate_field(Text)
  // Two definitions have this name, or none has.
  | duplicate_definition(Text)
  | undefined_name(Text)
  // No document could be accepted.
  | matches_nothing

pub SchemaError is Shown {
  fn text(self) -> Text {
    match self {
      :bad_bounds => "a shape's min is above its max, or is NaN or a negative length"
      :duplicate_field(name) => "an object has two fields named {name}"
      :duplicate_definition(name) => "two definitions are named {name}"
      :undefined_name(name) => "no definition is named {name}"
      :matches_nothing => "no document matches the schema"
    }
  }
}

// The definitions are what `shape.named` refers to. They may refer to each other, in any order.
pub fn Schema.new(root: Shape, definitions: [Definition] = []) -> Schema fails SchemaError {
  var builder = Builder { defined: names_of(definitions) }
  drafts = definitions.map(definition => builder.choice_for(definition.value))
  top = builder.add_choice(root)
  document = builder.add_node(:tuple([top]))

  var tables = Tables {
    nodes: builder.nodes,
    choices: builder.choices,
    definitions: List.filled_by(drafts.size, id => resolve(drafts, id)),
    names: builder.names,
    document,
  }

  if not prune(edit tables) { fail :matches_nothing }
  Schema { tables: Frozen.of(tables) }
}

// It starts with the choices `nothing` and `any_value`.
type Builder {
  defined: Set<Text>,
  nodes: List<Node> = [:leaf(:anything)],
  choices: List<Choice> = [Choice {}, Choice { nodes: [0] }],
  names: Set<Text> = Set(),
}

fn names_of(definitions: [Definition]) -> Set<Text> fails SchemaError {
  var names = Set<Text>()
  for definition in definitions {
    if not names.add(definition.name) { fail :duplicate_definition(definition.name) }
  }

  names
}

fn Builder.add_node(edit self, take node: Node) -> NodeId {
  @nodes.push(node)
  @nodes.size - 1
}

fn Builder.add_choice(edit self, from: Shape) -> ChoiceId fails SchemaError {
  choice = @choice_for(from)
  @choices.push(choice)
  @choices.size - 1
}

fn Builder.choice_for(edit self, from: Shape) -> Choice fails SchemaError {
  var choice = Choice {}
  @add_alternatives(from, edit choice)
  choice
}

// allow(deep-input): it only goes as deep as the caller's own Shape, and never sees a document.
fn Builder.add_alternatives(edit self, from: Shape, edit into: Choice) fails SchemaError {
  claim terminates

  node: Node = match from {
    :any_of(alternatives) => {
      for alternative in alternatives { @add_alternatives(alternative, edit into) }
      return
    }
    :named(name) => {
      id = @defined.position(name) else fail :undefined_name(name)
      return into.definitions.push(id)
    }
    :leaf(leaf) => {
      check_leaf(leaf)
      :leaf(leaf)
    }
    :list(item, length) => {
      check_length(length)
      :list(@add_choice(item), length)
    }
    :tuple(items) => :tuple(items.map(item => @add_choice(item)))
    :object(fields, others) => :object(@add_fields(fields, others))
  }

  into.nodes.push(@add_node(node))
}

fn Builder.add_fields(edit self, fields: [Field], others: Shape) -> Fields fails SchemaError {
  var named = Map<NameId, ChoiceId>(), required = List<NameId>()
  for field in fields {
    name = position_in(edit @names, field.name)
    if named.has(name) { fail :duplicate_field(field.name) }
    named[name] = @add_choice(field.value)
    if field.is_required { required.push(name) }
  }

  Fields { named, required, others: @add_choice(others) }
}

// Adds the key if it's new.
fn position_in<K: Key + Copy + Owned>(edit set: Set<K>, key: read K) -> Size {
  set.add(key)
  set.position(key) else panic("the key was just added")
}

// Follows a definition's references. Each definition is taken once, so a cycle adds nothing.
fn resolve(drafts: [Choice], start: DefinitionId) -> List<NodeId> {
  claim terminates

  var nodes = List<NodeId>(), waiting: List<DefinitionId> = [start], taken = Set<DefinitionId>()
  while waiting.pop() is some(id) {
    invariant every other in taken { other < drafts.size }
    decreases (drafts.size - taken.size, waiting.size)

    draft = drafts.get(id) else panic("a definition's id is its position")
    if taken.add(id) {
      proof pigeonhole_in_range(taken.keys(), other => other, 0, drafts.size)
      nodes.extend(draft.nodes)
      waiting.extend(draft.definitions)
    }
  }

  nodes
}

fn check_leaf(leaf: Leaf) fails SchemaError {
  match leaf {
    :int(bounds) => if bounds.min > bounds.max { fail :bad_bounds }
    :number(low, high) => if low.is_nan() or high.is_nan() or low > high { fail :bad_bounds }
    :text(length) => check_length(length)
    :anything | :null | :bool(_) | :literal(_) => {}
  }
}

fn check_length(length: Bounds) fails SchemaError {
  if length.min < 0 or length.min > length.max { fail :bad_bounds }
}
