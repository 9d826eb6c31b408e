// Follows definitions to those that they include. Each is taken once, however many ways lead to it,
// so the work is their sum and a cycle adds nothing.

import ./links { Links }
import ./node { DefinitionId, NodeId }
import ./proofs/reaching {
  all_are_found, are_followed, are_linked, has_match_in, is_never_reached, is_part_of,
  parts_are_reached, reaches,
}
import ./tables { Choice }

// Returns the nodes that any of these definitions stands for.
pub fn resolve(definitions: [Choice], starts: [DefinitionId]) -> List<NodeId> {
  proved require are_linked(definitions) and every start in starts { start < definitions.size }
  claim every node in result {
    any definition in definitions { definition.nodes.has(node) }
  }

  claim every node: Size {
    result.has(node) == any start in starts { reaches(definitions, start, node) }
  }

  claim never panics
  claim terminates

  var nodes = List<NodeId>(), waiting = copy starts, taken = Set<DefinitionId>()
  while waiting.pop() is some(id) {
    invariant every other in waiting {
      other < definitions.size and any start in starts { is_part_of(definitions, other, start) }
    }

    invariant every start in starts { taken.has(start) or waiting.has(start) }
    invariant are_followed(definitions, taken, waiting, nodes)
    decreases (definitions.size - taken.size, waiting.size)

    if taken.add(id) {
      proof pigeonhole_in_range(taken.keys(), other => other, 0, definitions.size)
      proof parts_are_reached(definitions, id)
      nodes.extend(definitions[id].nodes)
      waiting.extend(definitions[id].definitions)
    }
  }

  prove every start in starts {
    every node: Size {
      if reaches(definitions, start, node) { nodes.has(node) }
    }
  } by {
    all_are_found(definitions, taken, nodes, start)
  }

  nodes
}

// The definitions that have been searched for a matching node, and those that stand for one. Give
// every call on one Answers the same definitions and the same `matches`.
pub type Answers { tried: Set<DefinitionId> = Set(), matched: Set<DefinitionId> = Set() }

pub fn Answers.new() -> Answers { Answers {} }

pub spec fn Answers.is_sound(self, definitions: [Choice], matches: fn(NodeId) -> Bool) -> Bool {
  opaque

  every id in @tried { id < definitions.size } and every id: Size {
    @matched.has(id) == (@tried.has(id) and has_match_in(definitions, id, matches))
  }
}

// Says whether a definition stands for a node that `matches` is true of.
pub fn Answers.has_match(
  edit self,
  definitions: [Choice],
  id: DefinitionId,
  matches: fn(NodeId) -> Bool,
) -> Bool {
  proved require are_linked(definitions) and id < definitions.size
  proved require @is_sound(definitions, matches)
  claim @is_sound(definitions, matches) and result == has_match_in(definitions, id, matches)

  if not @tried.has(id) {
    search = @search_from(definitions, id, matches)
    search.includers.spread(definitions, search.found, edit @matched)
    prove every node: Size {
      if matches(node) {
        every other in @tried { @matched.has(other) or not reaches(definitions, other, node) }
      }
    } by {
      is_never_reached(definitions, @tried, @matched, node)
    }
  }

  @matched.has(id)
}

// A definition matches if one that it includes does. In a cycle that isn't known yet on the way
// down, so a search only notes the matches that it finds, and the ways back up from them.
type Search { found: List<DefinitionId> = [], includers: Links = Links.new() }

// Goes down through the definitions that haven't been tried, as far as those that match.
fn Answers.search_from(
  edit self,
  definitions: [Choice],
  start: DefinitionId,
  matches: fn(NodeId) -> Bool,
) -> Search {
  proved require are_linked(definitions) and start < definitions.size
  proved require @is_sound(definitions, matches)
  claim @tried.has(start) and @is_under_way(definitions, result, [], matches)
  claim terminates

  var search = Search {}, waiting: List<DefinitionId> = [start]
  while waiting.pop() is some(id) {
    invariant @is_under_way(definitions, search, waiting, matches)
    invariant (@tried.has(start) or waiting.has(start))
      and every other in waiting { other < definitions.size }
    decreases (definitions.size - @tried.size, waiting.size)

    if not @tried.add(id) { continue }
    proof pigeonhole_in_range(@tried.keys(), other => other, 0, definitions.size)
    proof parts_are_reached(definitions, id)

    parts = definitions[id].definitions
    if definitions[id].nodes.any(matches) or parts.any(part => @matched.has(part)) {
      search.found.push(id)
    } else {
      search.includers.add(id, parts)
      waiting.extend(parts)
    }
  }

  search
}

// Says that every match so far is real, and that one can only be missing where the search has a way
// to it still to follow.
spec fn Answers.is_under_way(
  self,
  definitions: [Choice],
  search: Search,
  waiting: [DefinitionId],
  matches: fn(NodeId) -> Bool,
) -> Bool {
  every id: Size {
    if @matched.has(id) or search.found.has(id) {
      @tried.has(id) and has_match_in(definitions, id, matches)
    }
  }
    and every part: Size {
      every id: Size {
        if search.includers.has(part, id) { @tried.has(id) and is_part_of(definitions, part, id) }
      }
    }
    and every id in @tried {
      id < definitions.size
        and (@matched.has(id)
          or search.found.has(id)
          or not has_match_in(definitions, id, matches)
          or (every node in definitions[id].nodes { not matches(node) }
            and every part in definitions[id].definitions {
              search.includers.has(part, id)
                and not @matched.has(part)
                and (@tried.has(part) or waiting.has(part))
            }))
    }
}
