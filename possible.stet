// The nodes that are known to have a value, and the definitions that stand for any of them.

import ./links { Links }
import ./node { DefinitionId, NodeId }
import ./proofs/reaching { are_those_with, has_its_parts, holders_are_marked, parts_are_reached }
import ./tables { Choice }

pub type Possible {
  pub readonly nodes: Set<NodeId> = Set(),
  pub readonly definitions: Set<DefinitionId> = Set(),
  // These lead to the definitions that have a node of their own, and that include a definition.
  owners: Links,
  includers: Links,
}

pub spec fn Possible.is_for(self, definitions: [Choice]) -> Bool {
  are_those_with(definitions, @nodes, @definitions)
    and are_links_of(@owners, @includers, definitions)
}

spec fn are_links_of(owners: Links, includers: Links, definitions: [Choice]) -> Bool {
  every part: Size {
    every id: Size {
      owners.has(part, id) == (id < definitions.size and definitions[id].nodes.has(part))
        and includers.has(part, id)
          == (id < definitions.size and definitions[id].definitions.has(part))
    }
  }
}

pub fn Possible.new(definitions: [Choice]) -> Possible {
  claim result.is_for(definitions) and result.nodes.is_empty()

  var owners = Links.new(), includers = Links.new()
  for id, definition in definitions {
    owners.add(id, definition.nodes)
    includers.add(id, definition.definitions)
  }

  Possible { owners, includers }
}

pub fn Possible.add(edit self, definitions: [Choice], node: NodeId) {
  proved require @is_for(definitions)
  claim @is_for(definitions)
  claim every other: Size {
    @nodes.has(other) == (other == node or (old @nodes).has(other))
  }

  prove every id in 0..definitions.size { has_its_parts(definitions, id) } by {
    parts_are_reached(definitions, id)
  }

  @nodes.add(node)
  @includers.spread(definitions, @owners.above(node), edit @definitions)
  proof holders_are_marked(definitions, @definitions, node)
}
