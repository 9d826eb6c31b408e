// A schema, flattened into the tables that a validator reads.

import ./node { ChoiceId, Node, NodeId }

pub data Tables { nodes: List<Node>, choices: List<List<NodeId>>, document: NodeId }

pub fn Tables.node(self, id: NodeId) -> read Node {
  @nodes.get(id) else panic("a node's id comes from its own tables")
}

pub fn Tables.choice(self, id: ChoiceId) -> [NodeId] {
  @choices.get(id) else panic("a choice's id comes from its own tables")
}
