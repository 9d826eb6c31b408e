// Says how each node and choice has to stand to the shape that it was made from.

import ../node { Fields, Node }
import ../shape { Definition, Field, Shape }
import ../spec/document { Entry, Value }
import ../spec/matching { Hops, matches }
import ../tables { Choice }
import ./naming { match_has_hops, matches_within }

// The shape that each node and each choice was first made from, by its id.
pub spec data Sources { definitions: List<Definition>, nodes: List<Shape>, choices: List<Shape> }

// Says that the later sources and field names only add to the earlier ones.
pub spec fn is_kept(
  before: Sources,
  field_names_before: Set<Text>,
  after: Sources,
  field_names: Set<Text>,
) -> Bool {
  identical(after.definitions, before.definitions)
    and after.nodes.size >= before.nodes.size
    and after.choices.size >= before.choices.size
    and every id, shape in before.nodes { identical(after.nodes[id], shape) }
    and every id, shape in before.choices { identical(after.choices[id], shape) }
    and every name: Text {
      if field_names_before.position(name) is some(id) { field_names.position(name) == id }
    }
}

// Says that the choice was made from this shape, or from one that matches the same values.
pub spec fn Sources.gave(self, choice: Int, shape: Shape) -> Bool {
  0 <= choice < @choices.size and every value: Value {
    matches(@definitions, @choices[choice], value) == matches(@definitions, shape, value)
  }
}

pub spec fn Sources.gave_node(self, id: Int, shape: Shape) -> Bool {
  0 <= id < @nodes.size and every value: Value {
    matches_within(@definitions, @nodes[id], value, 0)
      == matches_within(@definitions, shape, value, 0)
  }
}

pub spec fn is_node_for(
  sources: Sources,
  field_names: Set<Text>,
  node: Node,
  shape: Shape,
) -> Bool {
  match (node, shape) {
    (:leaf(leaf), :leaf(given)) => identical(leaf, given)
    (:list(choice, length), :list(item, given)) => sources.gave(choice, item) and length == given
    (:tuple(choices), :tuple(items)) => choices.size == items.size
      and every i in 0..items.size { sources.gave(choices[i], items[i]) }
    (:object(fields), :object(given, others)) => are_fields_for(
      sources, field_names, fields.named, fields.required, given,
    ) and sources.gave(fields.others, others)
    else => false
  }
}

pub spec fn are_fields_for(
  sources: Sources,
  field_names: Set<Text>,
  named: Map<Size, Size>,
  required: [Size],
  fields: [Field],
) -> Bool {
  every field in fields {
    field_names.position(field.name) is some(name)
      and named.get(name) is some(choice)
      and sources.gave(choice, field.value)
      and required.has(name) == field.is_required
  }
    and every name, _ in named {
      any field in fields { field_names.position(field.name) == name }
    }
}

// Says whether the value matches one of the choice's nodes or definitions.
pub spec fn choice_matches(sources: Sources, choice: Choice, value: Value, hops: Int) -> Bool {
  spec definitions = sources.definitions
  (any id in choice.nodes {
    id < sources.nodes.size and matches_within(definitions, sources.nodes[id], value, 0)
  })
    or (hops > 0 and any id in choice.definitions {
      id < definitions.size and matches_within(definitions, definitions[id].value, value, hops - 1)
    })
}

pub spec fn is_choice_for(sources: Sources, choice: Choice, shape: Shape) -> Bool {
  opaque

  every value: Value {
    every hops: Hops {
      choice_matches(sources, choice, value, hops.count)
        == matches_within(sources.definitions, shape, value, hops.count)
    }
  }
}

// Says that each of these nodes and choices stands for its source.
pub spec fn are_sources_of(
  sources: Sources,
  field_names: Set<Text>,
  nodes: [Node],
  choices: [Choice],
) -> Bool {
  opaque

  sources.nodes.size == nodes.size
    and sources.choices.size == choices.size
    and every id, node in nodes { is_node_for(sources, field_names, node, sources.nodes[id]) }
    and every id, choice in choices { is_choice_for(sources, choice, sources.choices[id]) }
}

// Says that `after` matches what `before` does, and what one of the shapes does.
pub spec fn gains(sources: Sources, before: Choice, after: Choice, shapes: [Shape]) -> Bool {
  opaque

  every value: Value {
    every hops: Hops {
      choice_matches(sources, after, value, hops.count)
        == (choice_matches(sources, before, value, hops.count) or any shape in shapes {
          matches_within(sources.definitions, shape, value, hops.count)
        })
    }
  }
}

// Says that the later sources only add to the earlier ones, which cover the choice.
pub spec fn is_kept_for(choice: Choice, before: Sources, after: Sources) -> Bool {
  identical(after.definitions, before.definitions) and every id in choice.nodes {
    id < before.nodes.size
      and id < after.nodes.size
      and identical(after.nodes[id], before.nodes[id])
  }
}

pub proof fn choice_is_kept(before: Sources, after: Sources, choice: Choice, shape: Shape) {
  require is_kept_for(choice, before, after), is_choice_for(before, choice, shape)
  claim is_choice_for(after, choice, shape)
}

pub proof fn gains_more(
  before: Sources,
  after: Sources,
  first: Choice,
  second: Choice,
  third: Choice,
  shapes: [Shape],
  shape: Shape,
) {
  require is_kept_for(first, before, after), is_kept_for(second, before, after)
  require gains(before, first, second, shapes), gains(after, second, third, [shape])
  claim gains(after, first, third, shapes + [shape])
}

pub proof fn gains_alternatives(sources: Sources, before: Choice, after: Choice, shape: Shape) {
  require shape is :any_of(alternatives) and gains(sources, before, after, alternatives)
  claim gains(sources, before, after, [shape])
}

pub proof fn order_is_ignored(sources: Sources, before: Choice, after: Choice, shape: Shape) {
  require gains(sources, Choice {}, before, [shape])
  require every id: Size { after.nodes.has(id) == before.nodes.has(id) }
  require every id: Size { after.definitions.has(id) == before.definitions.has(id) }
  claim is_choice_for(sources, after, shape)
}

// Two shapes that make the same choice match the same values.
pub proof fn choice_is_reused(sources: Sources, choice: Choice, id: Size, shape: Shape) {
  require id < sources.choices.size
  require is_choice_for(sources, choice, sources.choices[id]), is_choice_for(sources, choice, shape)
  claim sources.gave(id, shape)

  prove every value: Value {
    matches(sources.definitions, sources.choices[id], value)
      == matches(sources.definitions, shape, value)
  } by {
    match_has_hops(sources.definitions, sources.choices[id], value)
  }
}

// So do two that make equal nodes.
pub proof fn node_is_reused(
  sources: Sources,
  field_names: Set<Text>,
  first: Node,
  id: Size,
  node: Node,
  shape: Shape,
) {
  require id < sources.nodes.size, first == node
  require is_node_for(sources, field_names, first, sources.nodes[id]),
    is_node_for(sources, field_names, node, shape)
  claim sources.gave_node(id, shape)

  if node is :object(fields)
      and sources.nodes[id] is :object(one, others)
      and shape is :object(two, more) {
    prove every value: Value {
      matches_within(sources.definitions, sources.nodes[id], value, 0)
        == matches_within(sources.definitions, shape, value, 0)
    } by {
      if value is :object(entries) {
        object_is_reused(sources, field_names, fields, one, others, two, more, entries)
        object_is_reused(sources, field_names, fields, two, more, one, others, entries)
      }
    }
  }
}

proof fn object_is_reused(
  sources: Sources,
  field_names: Set<Text>,
  fields: Fields,
  one: [Field],
  others: Shape,
  two: [Field],
  more: Shape,
  entries: [Entry],
) {
  require are_fields_for(sources, field_names, fields.named, fields.required, one),
    sources.gave(fields.others, others)
  require are_fields_for(sources, field_names, fields.named, fields.required, two),
    sources.gave(fields.others, more)
  claim if matches_within(sources.definitions, :object(one, others), :object(entries), 0) {
    matches_within(sources.definitions, :object(two, more), :object(entries), 0)
  }

  prove every field in two {
    any other in one { other.name == field.name }
  }
}
