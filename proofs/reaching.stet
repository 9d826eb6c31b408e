// Which nodes a definition stands for, through the definitions that it includes.

import ../node { DefinitionId, NodeId }
import ../spec/matching { Hops }
import ../tables { Choice }

// Says that the definitions only include each other.
pub spec fn are_linked(definitions: [Choice]) -> Bool {
  every definition in definitions {
    every part in definition.definitions { part < definitions.size }
  }
}

// Says whether a definition has the node, or leads to one that does.
pub spec fn reaches(definitions: [Choice], definition: Int, node: Size) -> Bool {
  any hops: Hops { reaches_within(definitions, definition, node, hops.count) }
}

pub spec fn reaches_within(definitions: [Choice], definition: Int, node: Size, hops: Int) -> Bool {
  decreases max(hops, 0)
  claim if result {
    any owner in definitions { owner.nodes.has(node) }
  }

  own = definitions.get(definition) else return false
  own.nodes.has(node)
    or (hops > 0
      and any next in own.definitions { reaches_within(definitions, next, node, hops - 1) })
}

pub spec fn is_part_of(definitions: [Choice], part: Int, whole: Int) -> Bool {
  every node: Size {
    if reaches(definitions, part, node) { reaches(definitions, whole, node) }
  }
}

// Says that each taken definition's nodes have been found, and its references taken or queued.
pub spec fn are_followed(
  definitions: [Choice],
  taken: Set<DefinitionId>,
  waiting: [DefinitionId],
  found: [NodeId],
) -> Bool {
  every id in 0..definitions.size {
    if taken.has(id) {
      every node in definitions[id].nodes { found.has(node) }
        and every next in definitions[id].definitions { taken.has(next) or waiting.has(next) }
    }
  }
}

pub spec fn has_its_parts(definitions: [Choice], id: Int) -> Bool {
  0 <= id < definitions.size
    and every node in definitions[id].nodes { reaches(definitions, id, node) }
    and every part in definitions[id].definitions { is_part_of(definitions, part, id) }
}

pub proof fn parts_are_reached(definitions: [Choice], id: Int) {
  require 0 <= id < definitions.size
  claim every node in definitions[id].nodes { reaches(definitions, id, node) }

  claim every next in definitions[id].definitions { is_part_of(definitions, next, id) } by {
    prove every node: Size {
      every hops: Hops {
        if reaches_within(definitions, next, node, hops.count) { reaches(definitions, id, node) }
      }
    } by {
      one_hop_more(definitions, id, next, node, hops.count)
    }
  }
}

proof fn one_hop_more(definitions: [Choice], id: Int, next: Size, node: Size, hops: Int) {
  require 0 <= id < definitions.size,
    definitions[id].definitions.has(next),
    reaches_within(definitions, next, node, hops)
  claim reaches_within(definitions, id, node, max(hops, 0) + 1)
}

pub proof fn all_are_found(
  definitions: [Choice],
  taken: Set<DefinitionId>,
  found: [NodeId],
  start: Size,
) {
  require are_followed(definitions, taken, [], found), taken.has(start)
  claim every node: Size {
    every hops: Hops {
      if reaches_within(definitions, start, node, hops.count) { found.has(node) }
    }
  } by {
    is_found(definitions, taken, found, start, node, hops.count)
  }
}

proof fn is_found(
  definitions: [Choice],
  taken: Set<DefinitionId>,
  found: [NodeId],
  id: Size,
  node: Size,
  hops: Int,
) {
  require are_followed(definitions, taken, [], found),
    taken.has(id),
    reaches_within(definitions, id, node, hops)
  decreases max(hops, 0)
  claim found.has(node)

  if hops > 0 {
    prove every next in definitions[id].definitions {
      if reaches_within(definitions, next, node, hops - 1) { found.has(node) }
    } by {
      is_found(definitions, taken, found, next, node, hops - 1)
    }
  }
}

pub spec fn has_match_in(definitions: [Choice], id: Int, matches: fn(NodeId) -> Bool) -> Bool {
  any node: Size { reaches(definitions, id, node) and matches(node) }
}

// Says that a tried definition which hasn't matched could only reach the node through another such
// one.
spec fn is_cut_off(
  definitions: [Choice],
  tried: Set<DefinitionId>,
  matched: Set<DefinitionId>,
  node: Size,
) -> Bool {
  every id in tried {
    matched.has(id)
      or not reaches(definitions, id, node)
      or (id < definitions.size
        and not definitions[id].nodes.has(node)
        and every part in definitions[id].definitions { tried.has(part) and not matched.has(part) })
  }
}

pub proof fn is_never_reached(
  definitions: [Choice],
  tried: Set<DefinitionId>,
  matched: Set<DefinitionId>,
  node: Size,
) {
  require is_cut_off(definitions, tried, matched, node)
  claim every id in tried { matched.has(id) or not reaches(definitions, id, node) }

  prove every id in tried {
    every hops: Hops {
      matched.has(id) or not reaches_within(definitions, id, node, hops.count)
    }
  } by {
    is_out_of_reach(definitions, tried, matched, id, node, hops.count)
  }
}

proof fn is_out_of_reach(
  definitions: [Choice],
  tried: Set<DefinitionId>,
  matched: Set<DefinitionId>,
  id: Size,
  node: Size,
  hops: Int,
) {
  require is_cut_off(definitions, tried, matched, node)
  decreases max(hops, 0)
  claim if tried.has(id) and not matched.has(id) { not reaches_within(definitions, id, node, hops) }

  if hops > 0 and id < definitions.size {
    prove every part in definitions[id].definitions {
      if tried.has(part) and not matched.has(part) {
        not reaches_within(definitions, part, node, hops - 1)
      }
    } by {
      is_out_of_reach(definitions, tried, matched, part, node, hops - 1)
    }
  }
}

// Says that the marked definitions are just those that stand for one of the nodes.
pub spec fn are_those_with(
  definitions: [Choice],
  nodes: Set<NodeId>,
  marked: Set<DefinitionId>,
) -> Bool {
  every id in marked { id < definitions.size } and every id: Size {
    marked.has(id) == any node: Size { nodes.has(node) and reaches(definitions, id, node) }
  }
}

// Says that a definition is marked if it has the node, or includes one that's marked.
spec fn are_marked_upward(definitions: [Choice], marked: Set<DefinitionId>, node: Size) -> Bool {
  every id in 0..definitions.size {
    if definitions[id].nodes.has(node)
        or any part in definitions[id].definitions { marked.has(part) } {
      marked.has(id)
    }
  }
}

pub proof fn holders_are_marked(definitions: [Choice], marked: Set<DefinitionId>, node: Size) {
  require are_marked_upward(definitions, marked, node)
  claim every id: Size {
    every hops: Hops {
      if reaches_within(definitions, id, node, hops.count) { marked.has(id) }
    }
  } by {
    is_marked(definitions, marked, id, node, hops.count)
  }
}

proof fn is_marked(
  definitions: [Choice],
  marked: Set<DefinitionId>,
  id: Size,
  node: Size,
  hops: Int,
) {
  require are_marked_upward(definitions, marked, node), reaches_within(definitions, id, node, hops)
  decreases max(hops, 0)
  claim marked.has(id)

  if hops > 0 {
    prove every part in definitions[id].definitions {
      if reaches_within(definitions, part, node, hops - 1) { marked.has(part) }
    } by {
      is_marked(definitions, marked, part, node, hops - 1)
    }
  }
}
