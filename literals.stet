// Numbers a schema's literals in alphabetical order.

import ./node { Node, NodeId }

// A literal's position among all of the schema's different ones, once they're sorted.
pub type Rank = Size

pub type Literals { ranks: List<Rank?> }

pub fn Literals.of(nodes: [Node]) -> Literals {
  texts = Set.of(nodes.filter_map(node => node.literal()).sorted())
  Literals { ranks: nodes.map(node => texts.position(try node.literal())) }
}

// Returns none for a node that isn't a literal.
pub fn Literals.rank(self, id: NodeId) -> Rank? { try @ranks.get(id) }

// Returns the literal that's nearest to halfway between the first and the last of these nodes, in
// alphabetical order. If a text parts from it, those that are left are all on one side of it. So
// however they were listed, they span at most half as many ranks.
pub fn Literals.middle(self, ids: [NodeId]) -> NodeId? {
  claim if result is some(id) { ids.has(id) }

  var first: Rank = 1 << 56, last: Rank = 0
  for id in ids {
    rank = @rank(id) else continue
    first = min(first, rank)
    last = max(last, rank)
  }

  halfway = (first + last) / 2
  ids.min_by(id => if @rank(id) is some(rank) { (rank - halfway).abs() } else { Int.max_value() })
}
