// Takes the nodes that no value can match out of a schema's choices.
//
// Such a node would otherwise stay alive until the stream reached its impossible part, and the
// rejection would come late. Once they're gone, every live alternative can still be completed.

import ./node { ChoiceId, Node, NodeId, anything_node }
import ./possible { Possible }
import ./proofs/completing { accepts, is_pruned }
import ./proofs/pruning {
  are_all, are_completable, is_made_of, keeps_only, made_is_completable, offers_any,
  pruning_is_right,
}
import ./proofs/trimming { is_trimmed, trimming_is_right }
import ./spec/document { Value }
import ./tables { Choice, Tables }

// Returns none if no document matches the schema.
pub fn pruned(tables: Tables) -> Tables? {
  claim (result is not none) == any value: Value { accepts(tables, value) }
  claim if result is some(kept) {
    is_pruned(kept) and every value: Value { accepts(kept, value) == accepts(tables, value) }
  }

  possible = find_possible(tables)
  if not possible.nodes.has(tables.document) { return none }

  kept = with_only(tables, possible)
  proof pruning_is_right(kept, tables, possible.nodes)
  kept
}

fn with_only(tables: Tables, possible: Possible) -> Tables {
  proved require possible.is_for(tables.definitions) and possible.nodes.has(anything_node)
  claim keeps_only(result, tables, possible.nodes)

  definitions = tables.definitions.map(own => choice_with_only(own, possible))
  choices = tables.choices.map(choice => choice_with_only(choice, possible))
  kept = Tables.new(tables.nodes, choices, definitions, tables.field_names, tables.document)

  proof trimming_is_right(kept, tables, possible.nodes, possible.definitions)
  kept
}

fn choice_with_only(choice: Choice, possible: Possible) -> Choice {
  claim is_trimmed(result, choice, possible.nodes, possible.definitions)

  Choice {
    nodes: choice.nodes.filter(id => possible.nodes.has(id)),
    definitions: choice.definitions.filter(definition => possible.definitions.has(definition)),
  }
}

// Works up from the leaves, so a shape that always has to contain itself is never reached.
fn find_possible(tables: Tables) -> Possible {
  claim result.is_for(tables.definitions)
  claim are_all(tables, result.nodes) and are_completable(tables, result.nodes)

  var possible = Possible.new(tables.definitions)
  var doubtful = List.filled_by(tables.nodes.size, id => NodeId(id))
  loop {
    invariant every id in 0..tables.nodes.size { possible.nodes.has(id) or doubtful.has(id) }
    invariant possible.is_for(tables.definitions) and are_completable(tables, possible.nodes)
    decreases doubtful.size

    spec before = possible.nodes
    var left = List<NodeId>()
    for at, id in doubtful {
      invariant every other in before { possible.nodes.has(other) }
      invariant every i in 0..at { possible.nodes.has(doubtful[i]) or left.has(doubtful[i]) }
      invariant possible.is_for(tables.definitions)
      invariant are_completable(tables, possible.nodes) and left.size <= at
      invariant if left.size == at {
        identical(possible.nodes, before) and every other in left {
          other < tables.nodes.size and not is_made_of(tables, tables.nodes[other], before)
        }
      }

      if is_possible(tables, tables.node(id), possible) {
        proof made_is_completable(tables, tables.nodes[id], possible.nodes)
        possible.add(tables.definitions, id)
      } else {
        left.push(id)
      }
    }

    if left.size == doubtful.size { return possible }
    doubtful = left
  }
}

// Says whether a value of the node can be made from values of the `possible` ones. A leaf always
// can, since a schema with bad bounds is refused.
fn is_possible(tables: Tables, node: Node, possible: Possible) -> Bool {
  proved require node.is_valid(tables.choices.size, tables.field_names.size)
  proved require possible.is_for(tables.definitions)
  claim result == is_made_of(tables, node, possible.nodes)

  match node {
    :leaf(_) => true
    :list(item, length) => length.min == 0 or has_any(tables, item, possible)
    :tuple(items) => items.all(item => has_any(tables, item, possible))
    :object(fields) => fields.named.all(
      (name, value) => has_any(tables, value, possible) or not fields.required.has(name)
    )
  }
}

fn has_any(tables: Tables, id: ChoiceId, possible: Possible) -> Bool {
  proved require possible.is_for(tables.definitions)
  claim result == offers_any(tables, id, possible.nodes)

  choice = tables.choice(id)
  choice.nodes.any(inner => possible.nodes.has(inner))
    or choice.definitions.any(definition => possible.definitions.has(definition))
}
