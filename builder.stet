// Checks a Shape, and flattens it into tables. A shape that's written in several places gets just
// one node, so places that allow the same alternatives end up with the same ids.

import ./node { ChoiceId, Fields, NameId, Node, NodeId, anything_node }
import ./proofs/building { are_built_from, choice_is_right }
import ./proofs/completing { accepts }
import ./proofs/sources {
  Sources, are_fields_for, are_sources_of, choice_is_kept, choice_is_reused, gains,
  gains_alternatives, gains_more, is_choice_for, is_kept, is_node_for, node_is_reused,
  order_is_ignored,
}
import ./schema { SchemaError }
import ./shape { Bounds, Definition, Field, Leaf, Shape }
import ./spec/document { Value }
import ./spec/matching { Rules, has_fair_bounds, is_fair_length, is_sound, matches }
import ./tables { Choice, Tables, begins_as_usual }

pub fn tables_for(root: Shape, definitions: [Definition]) -> Tables fails SchemaError {
  claim succeeds == Rules { root, definitions }.are_sound()
  claim never fails :matches_nothing
  claim if succeeds {
    every value: Value { accepts(result, value) == matches(definitions, root, value) }
  }

  var builder = Builder.new(definitions)
  drafts = builder.add_definitions(definitions)
  spec with_drafts = builder.sources
  top = builder.add_choice(root)
  document = builder.add_node(:tuple([top]), proof_only(:tuple([root])))

  spec sources = builder.sources
  prove every id, draft in drafts { is_choice_for(sources, draft, definitions[id].value) } by {
    choice_is_kept(with_drafts, sources, draft, definitions[id].value)
  }

  tables = Tables.new(builder.nodes, builder.choices, drafts, builder.field_names, document)
  prove every value: Value { accepts(tables, value) == matches(definitions, root, value) } by {
    choice_is_right(tables, sources, top, value)
  }

  tables
}

type Builder {
  defined: Set<Text>,
  nodes: List<Node>,
  choices: List<Choice>,
  field_names: Set<Text>,
  // A node can't be a key, since it may have floats or a Map, so it's found by how it prints.
  node_ids: Map<Text, NodeId> = Map(),
  // twins.stet says why equal choices are looked for again later.
  choice_ids: Map<Choice, ChoiceId> = Map(),
  sources: ProofOnly<Sources>,
}

// Says that every id in it stands for something, and each node and choice for its source.
spec fn Builder.is_valid(self) -> Bool {
  begins_as_usual(@nodes, @choices)
    and every node in @nodes { node.is_valid(@choices.size, @field_names.size) }
    and every choice in @choices { @has_all_of(choice) }
    and every _, id in @node_ids { id < @nodes.size }
    and every choice, id in @choice_ids { @choices.get(id) == choice }
    and @sources.nodes.size == @nodes.size
    and @sources.choices.size == @choices.size
    and are_names_of(@defined, @sources.definitions)
    and are_sources_of(@sources, @field_names, @nodes, @choices)
}

spec fn Builder.has_all_of(self, choice: Choice) -> Bool {
  choice.is_within(@nodes.size, @defined.size)
}

// Says that it has only been added to.
spec fn Builder.grew_from(self, before: Builder) -> Bool {
  @is_valid()
    and identical(@defined, before.defined)
    and @field_names.size >= before.field_names.size
    and is_kept(before.sources, before.field_names, @sources, @field_names)
}

spec fn are_names_of(defined: Set<Text>, definitions: [Definition]) -> Bool {
  defined.size == definitions.size
    and every id, definition in definitions { defined.key_at(id) == definition.name }
}

// It starts with `anything_node`, and the choices `nothing` and `any_value`.
fn Builder.new(definitions: [Definition]) -> Builder fails SchemaError {
  claim succeeds == every at, definition in definitions {
    every earlier in 0..at { definitions[earlier].name != definition.name }
  }

  claim never fails :matches_nothing
  claim if succeeds {
    result.is_valid() and identical(result.sources.definitions, definitions)
  }

  var defined = Set<Text>()
  for at, definition in definitions {
    invariant are_names_of(defined, definitions[..at])

    if not defined.add(definition.name) { fail :duplicate_definition(definition.name) }
  }

  builder = Builder {
    defined,
    nodes: [:leaf(:anything)],
    choices: [Choice {}, Choice { nodes: [anything_node] }],
    field_names: Set(),
    sources: proof_only(
      Sources { definitions, nodes: [:leaf(:anything)], choices: [:any_of([]), :leaf(:anything)] }
    ),
  }

  builder
}

// Returns each definition's choice.
fn Builder.add_definitions(edit self, definitions: [Definition]) -> List<Choice> fails SchemaError {
  proved require @is_valid()
  claim succeeds
    == every definition in definitions { is_sound(old @sources.definitions, definition.value) }
  claim never fails :matches_nothing
  claim if succeeds {
    @grew_from(old self) and @has_choices_for(result, definitions)
  }

  var drafts = List<Choice>()
  for definition in definitions {
    spec before = @sources
    draft = @choice_for(definition.value)
    prove every id, earlier in drafts {
      is_choice_for(@sources, earlier, definitions[id].value)
    } by {
      choice_is_kept(before, @sources, earlier, definitions[id].value)
    }

    drafts.push(draft)
  }

  drafts
}

spec fn Builder.has_choices_for(self, drafts: [Choice], definitions: [Definition]) -> Bool {
  drafts.size == definitions.size and every id, draft in drafts {
    @has_all_of(draft) and is_choice_for(@sources, draft, definitions[id].value)
  }
}

fn Builder.add_node(edit self, take node: Node, from: ProofOnly<Shape>) -> NodeId {
  proved require @is_valid() and node.is_valid(@choices.size, @field_names.size)
  proved require is_node_for(@sources, @field_names, node, from)
  claim @grew_from(old self) and result < @nodes.size
  claim @nodes[result] == node and @sources.gave_node(result, from)

  id = @node_ids.get_or_insert("{node}", @nodes.size)
  if id < @nodes.size and @nodes[id] == node {
    proof node_is_reused(@sources, @field_names, @nodes[id], id, node, from)
    return id
  }

  @nodes.push(node)
  @sources = proof_only(Sources { ..@sources, nodes: @sources.nodes + [from] })

  @nodes.size - 1
}

fn Builder.add_name(edit self, name: Str) -> NameId {
  proved require @is_valid()
  claim @grew_from(old self) and @field_names.position(name) == result

  @field_names.add(name)

  @field_names.position(name) else panic("the name was just added")
}

fn Builder.add_choice(edit self, from: Shape) -> ChoiceId fails SchemaError {
  proved require @is_valid()
  claim succeeds == is_sound(old @sources.definitions, from)
  claim never fails :matches_nothing
  claim if succeeds { @grew_from(old self) and @sources.gave(result, from) }

  choice = @choice_for(from)
  if @choice_ids.get(choice) is some(id) {
    proof choice_is_reused(@sources, choice, id, from)
    return id
  }

  @choice_ids[choice] = @choices.size
  @choices.push(choice)
  @sources = proof_only(Sources { ..@sources, choices: @sources.choices + [from] })

  @choices.size - 1
}

fn Builder.choice_for(edit self, from: Shape) -> Choice fails SchemaError {
  proved require @is_valid()
  claim succeeds == is_sound(old @sources.definitions, from)
  claim never fails :matches_nothing
  claim if succeeds {
    @grew_from(old self) and @has_all_of(result) and is_choice_for(@sources, result, from)
  }

  var choice = Choice {}
  @add_alternatives(from, edit choice)
  spec unsorted = choice
  sorted = Choice.of(choice.nodes, choice.definitions)
  proof order_is_ignored(@sources, unsorted, sorted, from)
  sorted
}

// allow(deep-input): it only goes as deep as the caller's own Shape, and never sees a document.
fn Builder.add_alternatives(edit self, from: Shape, edit into: Choice) fails SchemaError {
  proved require @is_valid() and @has_all_of(into)
  claim succeeds == is_sound(old @sources.definitions, from)
  claim never fails :matches_nothing
  claim if succeeds {
    @grew_from(old self) and @has_all_of(into) and gains(@sources, old into, into, [from])
  }

  claim terminates

  node: Node = match from {
    :any_of(alternatives) => {
      for at, alternative in alternatives {
        spec (sources, so_far) = (@sources, into)
        @add_alternatives(alternative, edit into)
        proof gains_more(sources, @sources, old into, so_far, into, alternatives[..at], alternative)
      }

      proof gains_alternatives(@sources, old into, into, from)
      return
    }
    :named(name) => {
      id = @defined.position(name) else fail :undefined_name(name)
      into.definitions.push(id)
      return
    }
    :leaf(leaf) => {
      check_leaf(leaf)
      :leaf(leaf)
    }
    :list(item, length) => {
      check_length(length)
      :list(@add_choice(item), length)
    }
    :tuple(items) => :tuple(@add_items(items))
    :object(fields, others) => :object(@add_fields(fields, others))
  }

  id = @add_node(node, proof_only(from))
  into.nodes.push(id)
}

fn Builder.add_items(edit self, items: [Shape]) -> List<ChoiceId> fails SchemaError {
  proved require @is_valid()
  claim succeeds == every item in items { is_sound(old @sources.definitions, item) }
  claim never fails :matches_nothing
  claim if succeeds {
    @grew_from(old self)
      and result.size == items.size
      and every i, id in result { @sources.gave(id, items[i]) }
  }

  var choices = List<ChoiceId>()
  for item in items { choices.push(@add_choice(item)) }

  choices
}

fn Builder.add_fields(edit self, fields: [Field], others: Shape) -> Fields fails SchemaError {
  proved require @is_valid()
  claim succeeds
    == (is_sound(old @sources.definitions, others)
      and are_sound_fields(old @sources.definitions, fields))
  claim never fails :matches_nothing
  claim if succeeds {
    @grew_from(old self)
      and result.is_within(@choices.size, @field_names.size)
      and are_fields_for(@sources, @field_names, result.named, result.required, fields)
      and @sources.gave(result.others, others)
  }

  var named = Map<NameId, ChoiceId>(), required = List<NameId>()
  for at, field in fields {
    invariant @grew_from(old self)
    invariant every name, value in named { name < @field_names.size and value < @choices.size }
    invariant every name in required { named.has(name) }
    invariant are_fields_for(@sources, @field_names, named, required, fields[..at])
    invariant are_sound_fields(@sources.definitions, fields[..at])

    name = @add_name(field.name)
    if named.has(name) { fail :duplicate_field(field.name) }
    named[name] = @add_choice(field.value)
    if field.is_required { required.push(name) }
  }

  Fields { named, required, others: @add_choice(others) }
}

spec fn are_sound_fields(definitions: [Definition], fields: [Field]) -> Bool {
  every at, field in fields {
    is_sound(definitions, field.value)
      and every earlier in 0..at { fields[earlier].name != field.name }
  }
}

fn check_leaf(leaf: Leaf) fails SchemaError {
  claim succeeds == has_fair_bounds(leaf)

  match leaf {
    :int(bounds) => if bounds.min > bounds.max { fail :bad_bounds }
    :number(low, high) => if low.is_nan() or high.is_nan() or low > high { fail :bad_bounds }
    :text(length) => check_length(length)
    :anything | :null | :bool(_) | :literal(_) => {}
  }
}

fn check_length(length: Bounds) fails SchemaError {
  claim succeeds == is_fair_length(length)

  if length.min < 0 or length.min > length.max { fail :bad_bounds }
}
