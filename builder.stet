// Checks a Shape, and flattens it into tables.

import ./node { ChoiceId, Fields, NameId, Node, NodeId }
import ./resolve { resolve }
import ./schema { SchemaError }
import ./shape { Bounds, Definition, Field, Leaf, Shape }
import ./spec/matching { has_fair_bounds, is_fair_length }
import ./tables { Choice, Tables, begins_as_usual }

pub fn tables_for(root: Shape, definitions: [Definition]) -> Tables fails SchemaError {
  var builder = Builder { defined: names_of(definitions) }
  drafts = builder.add_definitions(definitions)
  top = builder.add_choice(root)
  document = builder.add_node(:tuple([top]))

  resolved = List.filled_by(drafts.size, id => resolve(drafts, id))
  Tables.new(builder.nodes, builder.choices, resolved, builder.names, document)
}

// It starts with the choices `nothing` and `any_value`.
type Builder {
  defined: Set<Text>,
  nodes: List<Node> = [:leaf(:anything)],
  choices: List<Choice> = [Choice {}, Choice { nodes: [0] }],
  names: Set<Text> = Set(),
}

// Says that every id in it stands for something.
spec fn Builder.is_valid(self) -> Bool {
  begins_as_usual(@nodes, @choices)
    and every node in @nodes { node.is_valid(@choices.size, @names.size) }
    and every choice in @choices { @has_all_of(choice) }
}

spec fn Builder.has_all_of(self, choice: Choice) -> Bool {
  choice.is_within(@nodes.size, @defined.size)
}

// Says that it has only been added to.
spec fn Builder.grew_from(self, before: Builder) -> Bool {
  @is_valid()
    and identical(@defined, before.defined)
    and @nodes.size >= before.nodes.size
    and @choices.size >= before.choices.size
    and @names.size >= before.names.size
}

fn names_of(definitions: [Definition]) -> Set<Text> fails SchemaError {
  claim if succeeds { result.size == definitions.size }

  var names = Set<Text>()
  for at, definition in definitions {
    invariant names.size == at

    if not names.add(definition.name) { fail :duplicate_definition(definition.name) }
  }

  names
}

// Returns each definition's choice.
fn Builder.add_definitions(edit self, definitions: [Definition]) -> List<Choice> fails SchemaError {
  proved require @is_valid()
  claim if succeeds {
    @grew_from(old self)
      and result.size == definitions.size
      and every draft in result { @has_all_of(draft) }
  }

  var drafts = List<Choice>()
  for at, definition in definitions {
    invariant @grew_from(old self) and drafts.size == at
    invariant every draft in drafts { @has_all_of(draft) }

    var draft = Choice {}
    @add_alternatives(definition.value, edit draft)
    drafts.push(draft)
  }

  drafts
}

fn Builder.add_node(edit self, take node: Node) -> NodeId {
  @nodes.push(node)
  @nodes.size - 1
}

fn Builder.add_choice(edit self, from: Shape) -> ChoiceId fails SchemaError {
  proved require @is_valid()
  claim if succeeds { @grew_from(old self) and result < @choices.size }

  var choice = Choice {}

  @add_alternatives(from, edit choice)
  @choices.push(choice)
  @choices.size - 1
}

// allow(deep-input): it only goes as deep as the caller's own Shape, and never sees a document.
fn Builder.add_alternatives(edit self, from: Shape, edit into: Choice) fails SchemaError {
  proved require @is_valid() and @has_all_of(into)
  claim if succeeds { @grew_from(old self) and @has_all_of(into) }
  claim terminates

  node: Node = match from {
    :any_of(alternatives) => {
      for alternative in alternatives {
        invariant @grew_from(old self) and @has_all_of(into)

        @add_alternatives(alternative, edit into)
      }

      return
    }
    :named(name) => {
      id = @defined.position(name) else fail :undefined_name(name)
      return into.definitions.push(id)
    }
    :leaf(leaf) => {
      check_leaf(leaf)
      :leaf(leaf)
    }
    :list(item, length) => {
      check_length(length)
      :list(@add_choice(item), length)
    }
    :tuple(items) => :tuple(@add_items(items))
    :object(fields, others) => :object(@add_fields(fields, others))
  }

  into.nodes.push(@add_node(node))
}

fn Builder.add_items(edit self, items: [Shape]) -> List<ChoiceId> fails SchemaError {
  proved require @is_valid()
  claim if succeeds {
    @grew_from(old self) and every id in result { id < @choices.size }
  }

  var choices = List<ChoiceId>()
  for item in items {
    invariant @grew_from(old self) and every id in choices { id < @choices.size }

    choices.push(@add_choice(item))
  }

  choices
}

fn Builder.add_fields(edit self, fields: [Field], others: Shape) -> Fields fails SchemaError {
  proved require @is_valid()
  claim if succeeds {
    @grew_from(old self) and result.is_within(@choices.size, @names.size)
  }

  var named = Map<NameId, ChoiceId>(), required = List<NameId>()
  for field in fields {
    invariant @grew_from(old self)
    invariant every name, value in named { name < @names.size and value < @choices.size }
    invariant every name in required { named.has(name) }

    name = position_in(edit @names, field.name)
    if named.has(name) { fail :duplicate_field(field.name) }
    named[name] = @add_choice(field.value)
    if field.is_required { required.push(name) }
  }

  Fields { named, required, others: @add_choice(others) }
}

// Adds the key if it's new.
fn position_in<K: Key + Copy + Owned>(edit set: Set<K>, key: read K) -> Size {
  set.add(key)
  set.position(key) else panic("the key was just added")
}

fn check_leaf(leaf: Leaf) fails SchemaError {
  claim succeeds == has_fair_bounds(leaf)

  match leaf {
    :int(bounds) => if bounds.min > bounds.max { fail :bad_bounds }
    :number(low, high) => if low.is_nan() or high.is_nan() or low > high { fail :bad_bounds }
    :text(length) => check_length(length)
    :anything | :null | :bool(_) | :literal(_) => {}
  }
}

fn check_length(length: Bounds) fails SchemaError {
  claim succeeds == is_fair_length(length)

  if length.min < 0 or length.min > length.max { fail :bad_bounds }
}
