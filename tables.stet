// A schema, flattened into the tables that a validator reads.

import ./node { ChoiceId, DefinitionId, NameId, Node, NodeId }

pub data Tables {
  nodes: List<Node>,
  choices: List<Choice>,
  // Each definition's nodes, with those of the definitions that it leads to.
  definitions: List<List<NodeId>>,
  names: Set<Text>,
  document: NodeId,
} where document < nodes.size

// A choice has nodes of its own, and those of some definitions. It refers to a definition and
// doesn't copy it, so that the matcher can go through that once for all of the choices that have
// it.
pub data Choice { nodes: List<NodeId> = [], definitions: List<DefinitionId> = [] }

pub fn Choice.is_empty(self) -> Bool { @nodes.is_empty() and @definitions.is_empty() }

pub fn Tables.node(self, id: NodeId) -> read Node {
  @nodes.get(id) else panic("a node's id comes from its own tables")
}

pub fn Tables.choice(self, id: ChoiceId) -> read Choice {
  @choices.get(id) else panic("a choice's id comes from its own tables")
}

pub fn Tables.definition(self, id: DefinitionId) -> [NodeId] {
  @definitions.get(id) else panic("a definition's id comes from its own tables")
}

pub fn Tables.name(self, id: NameId) -> Str {
  if id >= @names.size { panic("a name's id comes from its own tables") }
  @names.key_at(id)
}
