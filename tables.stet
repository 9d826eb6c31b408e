// A schema, flattened into the tables that a validator reads.

import ./node { ChoiceId, NameId, Node, NodeId }

pub data Tables {
  nodes: List<Node>,
  choices: List<List<NodeId>>,
  names: Set<Text>,
  document: NodeId,
} where document < nodes.size

pub fn Tables.node(self, id: NodeId) -> read Node {
  @nodes.get(id) else panic("a node's id comes from its own tables")
}

pub fn Tables.choice(self, id: ChoiceId) -> [NodeId] {
  @choices.get(id) else panic("a choice's id comes from its own tables")
}

pub fn Tables.name(self, id: NameId) -> Str {
  if id >= @names.size { panic("a name's id comes from its own tables") }
  @names.key_at(id)
}
