// Finds the nodes that a definition stands for.

import ./node { DefinitionId, NodeId }
import ./tables { Choice }

// Follows a definition's references. Each definition is taken once, so a cycle adds nothing.
pub fn resolve(drafts: [Choice], start: DefinitionId) -> List<NodeId> {
  claim every node in result {
    any draft in drafts { draft.nodes.has(node) }
  }

  claim terminates

  var nodes = List<NodeId>(), waiting: List<DefinitionId> = [start], taken = Set<DefinitionId>()
  while waiting.pop() is some(id) {
    invariant every other in taken { other < drafts.size }
    invariant every node in nodes {
      any draft in drafts { draft.nodes.has(node) }
    }

    decreases (drafts.size - taken.size, waiting.size)

    draft = drafts.get(id) else panic("a definition's id is its position")
    if taken.add(id) {
      proof pigeonhole_in_range(taken.keys(), other => other, 0, drafts.size)
      nodes.extend(draft.nodes)
      waiting.extend(draft.definitions)
    }
  }

  nodes
}
