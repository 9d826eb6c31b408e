// Numbers a schema's literals in alphabetical order, so that they can be compared without being
// read.

import ./node { Node, NodeId }

// A literal's position among all of the schema's different ones, once they're sorted.
pub type Rank = Size

pub type Literals { texts: Set<Text>, longest: Size, ranks: List<Rank?> }

// Says that each literal node's text is found at its rank.
pub spec fn Literals.are_of(self, nodes: [Node]) -> Bool {
  @ranks.size == nodes.size and every id, node in nodes {
    if node is :leaf(:literal(text)) {
      text.size <= @longest and @texts.has(text) and @ranks[id] == @texts.position(text)
    }
  }
}

pub fn Literals.of(nodes: [Node]) -> Literals {
  claim result.are_of(nodes)

  var texts = Set<Text>(), longest: Size = 0
  for text in nodes.filter_map(node => node.literal()).sorted() {
    texts.add(text)
    longest = max(longest, text.size)
  }

  ranks: List<Rank?> = nodes.map(node => texts.position(try node.literal()))
  Literals { texts, longest, ranks }
}

// Returns none for a text that isn't one of the literals.
pub fn Literals.find(self, text: Str) -> Rank? {
  if text.size > @longest { none } else { @texts.position(text) }
}

// Returns none for a node that isn't a literal.
pub fn Literals.rank(self, id: NodeId) -> Rank? { try @ranks.get(id) }
