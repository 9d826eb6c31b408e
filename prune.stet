// Takes the nodes that no value can match out of a schema's choices.
//
// Such a node would otherwise stay alive until the stream reached its impossible part, and the
// rejection would come late. Once they're gone, every live alternative can still be completed.

import ./node { ChoiceId, Node, NodeId }
import ./tables { Choice, Tables }

// Returns none if no document matches the schema.
pub fn pruned(tables: Tables) -> Tables? {
  possible = possible_nodes(tables)
  if not possible.has(tables.document) { return none }

  definitions = tables.definitions.map(nodes => nodes.filter(id => possible.has(id)))
  choices = tables.choices.map(choice => Choice {
    nodes: choice.nodes.filter(id => possible.has(id)),
    definitions: choice.definitions.filter(id => not definitions[id].is_empty()),
  })

  Tables.new(tables.nodes, choices, definitions, tables.names, tables.document)
}

// Works up from the leaves, so a shape that always has to contain itself is never reached.
fn possible_nodes(tables: Tables) -> Set<NodeId> {
  var possible = Set<NodeId>(), doubtful = List.filled_by(tables.nodes.size, id => NodeId(id))
  loop {
    decreases doubtful.size

    before = doubtful.size
    doubtful.retain(id => {
      found = is_possible(tables.node(id), choice => has_any(tables, choice, possible))
      if found { possible.add(id) }
      not found
    })

    if doubtful.size == before { return possible }
  }
}

fn has_any(tables: Tables, id: ChoiceId, nodes: Set<NodeId>) -> Bool {
  choice = tables.choice(id)
  choice.nodes.any(inner => nodes.has(inner))
    or choice.definitions.any(shared => tables.definition(shared).any(inner => nodes.has(inner)))
}

// A leaf is always possible, since a schema with bad bounds is refused.
fn is_possible(node: Node, can_fill: fn(ChoiceId) -> Bool) -> Bool {
  match node {
    :leaf(_) => true
    :list(item, length) => length.min == 0 or can_fill(item)
    :tuple(items) => items.all(can_fill)
    :object(fields) =>
      fields.named.all((name, value) => can_fill(value) or not fields.required.has(name))
  }
}
