// Finds the nodes that a definition stands for.

import ./node { DefinitionId, NodeId }
import ./spec/matching { Hops }
import ./tables { Choice }

// Follows a definition's references. Each definition is taken once, so a cycle adds nothing.
pub fn resolve(drafts: [Choice], start: DefinitionId) -> List<NodeId> {
  claim every node in result {
    any draft in drafts { draft.nodes.has(node) }
  }

  claim every node: Size { result.has(node) == reaches(drafts, start, node) }
  claim terminates

  var nodes = List<NodeId>(), waiting: List<DefinitionId> = [start], taken = Set<DefinitionId>()
  while waiting.pop() is some(id) {
    invariant every node in nodes {
      reaches(drafts, start, node) and any draft in drafts { draft.nodes.has(node) }
    }

    invariant every other in waiting { is_part_of(drafts, other, start) }
    invariant (taken.has(start) or waiting.has(start))
      and are_followed(drafts, taken, waiting, nodes)
    decreases (drafts.size - taken.size, waiting.size)

    draft = drafts.get(id) else panic("a definition's id is its position")
    if taken.add(id) {
      proof pigeonhole_in_range(taken.keys(), other => other, 0, drafts.size)
      proof parts_are_reached(drafts, id)
      nodes.extend(draft.nodes)
      waiting.extend(draft.definitions)
    }
  }

  proof all_are_found(drafts, taken, nodes, start)
  nodes
}

// Says whether a definition has the node, or leads to one that does.
pub spec fn reaches(drafts: [Choice], definition: Int, node: Size) -> Bool {
  any hops: Hops { reaches_within(drafts, definition, node, hops.count) }
}

pub spec fn reaches_within(drafts: [Choice], definition: Int, node: Size, hops: Int) -> Bool {
  decreases max(hops, 0)

  draft = drafts.get(definition) else return false
  draft.nodes.has(node)
    or (hops > 0 and any next in draft.definitions { reaches_within(drafts, next, node, hops - 1) })
}

spec fn is_part_of(drafts: [Choice], part: Int, whole: Int) -> Bool {
  every node: Size {
    if reaches(drafts, part, node) { reaches(drafts, whole, node) }
  }
}

// Says that each taken definition's nodes have been found, and its references taken or queued.
spec fn are_followed(
  drafts: [Choice],
  taken: Set<DefinitionId>,
  waiting: [DefinitionId],
  found: [NodeId],
) -> Bool {
  every id in 0..drafts.size {
    if taken.has(id) {
      every node in drafts[id].nodes { found.has(node) }
        and every next in drafts[id].definitions { taken.has(next) or waiting.has(next) }
    }
  }
}

proof fn parts_are_reached(drafts: [Choice], id: Int) {
  require 0 <= id < drafts.size
  claim every node in drafts[id].nodes { reaches(drafts, id, node) }

  claim every next in drafts[id].definitions { is_part_of(drafts, next, id) } by {
    prove every node: Size {
      every hops: Hops {
        if reaches_within(drafts, next, node, hops.count) { reaches(drafts, id, node) }
      }
    } by {
      one_hop_more(drafts, id, next, node, hops.count)
    }
  }
}

proof fn one_hop_more(drafts: [Choice], id: Int, next: Size, node: Size, hops: Int) {
  require 0 <= id < drafts.size,
    drafts[id].definitions.has(next),
    reaches_within(drafts, next, node, hops)
  claim reaches_within(drafts, id, node, max(hops, 0) + 1)
}

proof fn all_are_found(drafts: [Choice], taken: Set<DefinitionId>, found: [NodeId], start: Size) {
  require are_followed(drafts, taken, [], found), taken.has(start)
  claim every node: Size {
    every hops: Hops {
      if reaches_within(drafts, start, node, hops.count) { found.has(node) }
    }
  } by {
    is_found(drafts, taken, found, start, node, hops.count)
  }
}

proof fn is_found(
  drafts: [Choice],
  taken: Set<DefinitionId>,
  found: [NodeId],
  id: Size,
  node: Size,
  hops: Int,
) {
  require are_followed(drafts, taken, [], found),
    taken.has(id),
    reaches_within(drafts, id, node, hops)
  decreases max(hops, 0)
  claim found.has(node)

  if hops > 0 {
    prove every next in drafts[id].definitions {
      if reaches_within(drafts, next, node, hops - 1) { found.has(node) }
    } by {
      is_found(drafts, taken, found, next, node, hops - 1)
    }
  }
}
