// Takes the nodes that no value can match out of a schema's choices.
//
// Such a node would otherwise stay alive until the stream reached its impossible part, and the
// rejection would come late. Once they're gone, every live alternative can still be completed.

import ./node { ChoiceId, Node, NodeId }
import ./proofs/completing { accepts, is_pruned }
import ./proofs/fitting { offers }
import ./proofs/pruning {
  alternatives_are_offered, are_all, are_completable, has_no_empty_definition, is_made_of,
  keeps_only, made_is_completable, offers_any, pruning_is_right,
}
import ./spec/document { Value }
import ./tables { Choice, Tables }

// Many alternatives may want the same definition. The matcher goes through one with more nodes than
// this once for each event. A smaller one is quicker to repeat, so each choice gets a copy of it.
const small_definition = 4

// Returns none if no document matches the schema.
pub fn pruned(tables: Tables) -> Tables? {
  claim (result is not none) == any value: Value { accepts(tables, value) }
  claim if result is some(kept) {
    is_pruned(kept) and every value: Value { accepts(kept, value) == accepts(tables, value) }
  }

  possible = possible_nodes(tables)
  if not possible.has(tables.document) { return none }

  kept = with_only(tables, possible)
  proof pruning_is_right(kept, tables, possible)
  kept
}

fn with_only(tables: Tables, possible: Set<NodeId>) -> Tables {
  proved require possible.has(0)
  claim keeps_only(result, tables, possible)

  definitions = tables.definitions.map(nodes => nodes.filter(id => possible.has(id)))
  choices = tables.choices.map(choice => choice_with_only(choice, definitions, possible))
  kept = Tables.new(tables.nodes, choices, definitions, tables.names, tables.document)

  proof {
    alternatives_are_offered(kept)
    prove every shared in 0..kept.definitions.size {
      every id: Size {
        kept.definitions[shared].has(id)
          == (tables.definitions[shared].has(id) and possible.has(id))
      }
    }

    prove every choice in 0..kept.choices.size {
      every id in 0..tables.nodes.size {
        has_node(kept.choices[choice], kept.definitions, id)
          == (offers(tables, choice, id) and possible.has(id))
      }
    }

    prove every choice in 0..kept.choices.size {
      every id in 0..tables.nodes.size {
        offers(kept, choice, id) == has_node(kept.choices[choice], kept.definitions, id)
      }
    }
  }

  kept
}

// The definitions have been pruned already.
fn choice_with_only(choice: Choice, definitions: [List<NodeId>], possible: Set<NodeId>) -> Choice {
  claim has_no_empty_definition(result, definitions)
  claim every node: Size {
    has_node(result, definitions, node)
      == ((choice.nodes.has(node) and possible.has(node))
        or is_in_any(choice.definitions, definitions, node))
  }

  claim if choice.nodes.has(0) and possible.has(0) { result.nodes.has(0) }

  var kept = Choice { nodes: choice.nodes.filter(id => possible.has(id)) }
  for shared in choice.definitions {
    nodes = definitions.get(shared) else panic("a definition's id comes from its own tables")
    if nodes.size <= small_definition {
      kept.nodes.extend(nodes)
    } else {
      kept.definitions.push(shared)
    }
  }

  kept
}

spec fn has_node(choice: Choice, definitions: [List<NodeId>], node: Size) -> Bool {
  choice.nodes.has(node) or is_in_any(choice.definitions, definitions, node)
}

spec fn is_in_any(ids: [Size], definitions: [List<NodeId>], node: Size) -> Bool {
  any id in ids { id < definitions.size and definitions[id].has(node) }
}

// Works up from the leaves, so a shape that always has to contain itself is never reached.
fn possible_nodes(tables: Tables) -> Set<NodeId> {
  claim are_all(tables, result) and are_completable(tables, result)

  var possible = Set<NodeId>(), doubtful = List.filled_by(tables.nodes.size, id => NodeId(id))
  loop {
    invariant every id in 0..tables.nodes.size { possible.has(id) or doubtful.has(id) }
    invariant are_completable(tables, possible)
    decreases doubtful.size

    spec before = possible
    var left = List<NodeId>()
    for at, id in doubtful {
      invariant every other in before { possible.has(other) }
      invariant every i in 0..at { possible.has(doubtful[i]) or left.has(doubtful[i]) }
      invariant are_completable(tables, possible) and left.size <= at
      invariant if left.size == at {
        identical(possible, before) and every other in left {
          other < tables.nodes.size and not is_made_of(tables, tables.nodes[other], before)
        }
      }

      if is_possible(tables, tables.node(id), possible) {
        proof made_is_completable(tables, tables.nodes[id], possible)
        possible.add(id)
      } else {
        left.push(id)
      }
    }

    if left.size == doubtful.size { return possible }
    doubtful = left
  }
}

// Says whether a value of the node can be made from values of the `possible` ones. A leaf always
// can, since a schema with bad bounds is refused.
fn is_possible(tables: Tables, node: Node, possible: Set<NodeId>) -> Bool {
  proved require node.is_valid(tables.choices.size, tables.names.size)
  claim result == is_made_of(tables, node, possible)

  match node {
    :leaf(_) => true
    :list(item, length) => length.min == 0 or has_any(tables, item, possible)
    :tuple(items) => items.all(item => has_any(tables, item, possible))
    :object(fields) => fields.named.all(
      (name, value) => has_any(tables, value, possible) or not fields.required.has(name)
    )
  }
}

fn has_any(tables: Tables, id: ChoiceId, nodes: Set<NodeId>) -> Bool {
  claim result == offers_any(tables, id, nodes)

  choice = tables.choice(id)
  choice.nodes.any(inner => nodes.has(inner))
    or choice.definitions.any(shared => tables.definition(shared).any(inner => nodes.has(inner)))
}
