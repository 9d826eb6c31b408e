// Says how each node and choice has to stand to the shape that it was made from.

import ../node { Fields, Node }
import ../shape { Definition, Field, Shape }
import ../spec/document { Value }
import ../spec/matching { Hops }
import ../tables { Choice }
import ./naming { matches_within }

// The shape that each node and each choice was made from, by its id.
pub spec data Sources { definitions: List<Definition>, nodes: List<Shape>, choices: List<Shape> }

// Says that the later sources and names only add to the earlier ones.
pub spec fn is_kept(
  before: Sources,
  names_before: Set<Text>,
  after: Sources,
  names: Set<Text>,
) -> Bool {
  identical(after.definitions, before.definitions)
    and after.nodes.size >= before.nodes.size
    and after.choices.size >= before.choices.size
    and every id, shape in before.nodes { identical(after.nodes[id], shape) }
    and every id, shape in before.choices { identical(after.choices[id], shape) }
    and every name: Text {
      if names_before.position(name) is some(id) { names.position(name) == id }
    }
}

pub spec fn Sources.gave(self, choice: Int, shape: Shape) -> Bool {
  0 <= choice < @choices.size and identical(@choices[choice], shape)
}

pub spec fn is_node_for(sources: Sources, names: Set<Text>, node: Node, shape: Shape) -> Bool {
  match (node, shape) {
    (:leaf(leaf), :leaf(given)) => identical(leaf, given)
    (:list(choice, length), :list(item, given)) => sources.gave(choice, item) and length == given
    (:tuple(choices), :tuple(items)) => choices.size == items.size
      and every i in 0..items.size { sources.gave(choices[i], items[i]) }
    (:object(fields), :object(given, others)) => are_fields_for(
      sources, names, fields.named, fields.required, given,
    ) and sources.gave(fields.others, others)
    else => false
  }
}

pub spec fn are_fields_for(
  sources: Sources,
  names: Set<Text>,
  named: Map<Size, Size>,
  required: [Size],
  fields: [Field],
) -> Bool {
  every field in fields {
    names.position(field.name) is some(name)
      and named.get(name) is some(choice)
      and sources.gave(choice, field.value)
      and required.has(name) == field.is_required
  }
    and every name, _ in named {
      any field in fields { names.position(field.name) == name }
    }
}

// Says whether the value matches one of the choice's nodes or definitions.
pub spec fn choice_matches(sources: Sources, choice: Choice, value: Value, hops: Int) -> Bool {
  spec definitions = sources.definitions
  (any id in choice.nodes {
    id < sources.nodes.size and matches_within(definitions, sources.nodes[id], value, 0)
  })
    or (hops > 0 and any id in choice.definitions {
      id < definitions.size and matches_within(definitions, definitions[id].value, value, hops - 1)
    })
}

pub spec fn is_choice_for(sources: Sources, choice: Choice, shape: Shape) -> Bool {
  opaque

  every value: Value {
    every hops: Hops {
      choice_matches(sources, choice, value, hops.count)
        == matches_within(sources.definitions, shape, value, hops.count)
    }
  }
}

pub proof fn node_is_kept(
  before: Sources,
  names_before: Set<Text>,
  after: Sources,
  names: Set<Text>,
  node: Node,
  shape: Shape,
) {
  require is_kept(before, names_before, after, names),
    is_node_for(before, names_before, node, shape)
  claim is_node_for(after, names, node, shape)
}

pub proof fn choice_is_kept(
  before: Sources,
  names_before: Set<Text>,
  after: Sources,
  names: Set<Text>,
  choice: Choice,
) {
  require is_kept(before, names_before, after, names),
    every id in choice.nodes { id < before.nodes.size }
  claim every value: Value {
    every hops: Hops {
      choice_matches(after, choice, value, hops.count)
        == choice_matches(before, choice, value, hops.count)
    }
  }
}
