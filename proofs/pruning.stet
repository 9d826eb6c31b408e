// Shows that pruning keeps every match, and leaves no dead ends.

import ../node { Node, NodeId, nothing }
import ../spec/document { Value, size_of }
import ../tables { Choice, Tables }
import ./completing { accepts, is_pruned }
import ./finishing { can_fill, has_an_example, is_completable }
import ./fitting { field_slot, fills, has_alternatives, node_matches, offers }

pub spec fn offers_any(tables: Tables, choice: Int, nodes: Set<NodeId>) -> Bool {
  any id in 0..tables.nodes.size { offers(tables, choice, id) and nodes.has(id) }
}

// Says that each part which a value of the node has to have may be one of these nodes.
pub spec fn is_made_of(tables: Tables, node: Node, nodes: Set<NodeId>) -> Bool {
  match node {
    :leaf(_) => true
    :list(item, length) => length.min == 0 or offers_any(tables, item, nodes)
    :tuple(items) => every item in items { offers_any(tables, item, nodes) }
    :object(fields) => every name in fields.required {
      fields.named.get(name) is some(choice) and offers_any(tables, choice, nodes)
    }
  }
}

pub spec fn are_completable(tables: Tables, nodes: Set<NodeId>) -> Bool {
  every id in 0..tables.nodes.size {
    if nodes.has(id) { is_completable(tables, tables.nodes[id]) }
  }
}

// Says that no other node can be made of these.
pub spec fn are_all(tables: Tables, nodes: Set<NodeId>) -> Bool {
  every id in 0..tables.nodes.size {
    nodes.has(id) or not is_made_of(tables, tables.nodes[id], nodes)
  }
}

proof fn offer_can_be_filled(tables: Tables, choice: Int, nodes: Set<NodeId>) {
  require are_completable(tables, nodes), offers_any(tables, choice, nodes)
  claim can_fill(tables, choice)

  prove every id in 0..tables.nodes.size {
    if offers(tables, choice, id) and nodes.has(id) { can_fill(tables, choice) }
  } by {
    has_an_example(tables, tables.nodes[id])
  }
}

pub proof fn made_is_completable(tables: Tables, node: Node, nodes: Set<NodeId>) {
  require are_completable(tables, nodes), is_made_of(tables, node, nodes)
  claim is_completable(tables, node)

  prove every choice: Size {
    if offers_any(tables, choice, nodes) { can_fill(tables, choice) }
  } by {
    offer_can_be_filled(tables, choice, nodes)
  }
}

proof fn match_is_possible(tables: Tables, possible: Set<NodeId>, id: Int, value: Value) {
  require are_all(tables, possible),
    0 <= id < tables.nodes.size,
    node_matches(tables, tables.nodes[id], value)
  decreases (size_of(value), 0)
  claim possible.has(id)

  spec node = tables.nodes[id]
  if node is :list(item, _) and value is :list(items) and items.size > 0 {
    filled_is_possible(tables, possible, item, items[0])
  }

  if node is :tuple(choices) and value is :list(items) {
    prove every i in 0..items.size { offers_any(tables, choices[i], possible) } by {
      filled_is_possible(tables, possible, choices[i], items[i])
    }
  }

  if node is :object(fields) and value is :object(entries) {
    prove every i in 0..entries.size {
      offers_any(tables, field_slot(tables, fields, entries[..i], entries[i].key), possible)
    } by {
      filled_is_possible(
        tables,
        possible,
        field_slot(tables, fields, entries[..i], entries[i].key),
        entries[i].value,
      )
    }

    prove not offers_any(tables, nothing, possible)
  }

  prove is_made_of(tables, node, possible)
}

proof fn filled_is_possible(tables: Tables, possible: Set<NodeId>, choice: Int, value: Value) {
  require are_all(tables, possible), fills(tables, choice, value)
  decreases (size_of(value), 1)
  claim offers_any(tables, choice, possible)

  prove every id in 0..tables.nodes.size {
    if node_matches(tables, tables.nodes[id], value) { possible.has(id) }
  } by {
    match_is_possible(tables, possible, id, value)
  }
}

// Says that `after` is `before` with only the possible nodes in its choices.
pub spec fn keeps_only(after: Tables, before: Tables, possible: Set<NodeId>) -> Bool {
  identical(after.nodes, before.nodes)
    and identical(after.field_names, before.field_names)
    and after.document == before.document
    and after.choices.size == before.choices.size
    and every choice in 0..before.choices.size {
      has_alternatives(after, choice) == offers_any(before, choice, possible)
        and every id in 0..before.nodes.size {
          offers(after, choice, id) == (offers(before, choice, id) and possible.has(id))
        }
    }
}

// Says that no choice has gained a node, or lost one that some value matches.
pub spec fn keeps_each_match(after: Tables, before: Tables) -> Bool {
  identical(after.nodes, before.nodes)
    and identical(after.field_names, before.field_names)
    and after.choices.size == before.choices.size
    and every choice in 0..before.choices.size {
      every id in 0..before.nodes.size {
        offers(after, choice, id) == offers(before, choice, id)
          or (offers(before, choice, id)
            and every value: Value { not node_matches(before, before.nodes[id], value) })
      }
    }
}

pub proof fn same_fills(after: Tables, before: Tables, choice: Int, value: Value) {
  require keeps_each_match(after, before)
  decreases (size_of(value), 1)
  claim fills(after, choice, value) == fills(before, choice, value)

  prove every id in 0..before.nodes.size {
    node_matches(after, before.nodes[id], value) == node_matches(before, before.nodes[id], value)
  } by {
    same_matches(after, before, before.nodes[id], value)
  }
}

proof fn same_matches(after: Tables, before: Tables, node: Node, value: Value) {
  require keeps_each_match(after, before)
  decreases (size_of(value), 0)
  claim node_matches(after, node, value) == node_matches(before, node, value)

  if node is :list(item, _) and value is :list(items) {
    prove every i in 0..items.size {
      fills(after, item, items[i]) == fills(before, item, items[i])
    } by {
      same_fills(after, before, item, items[i])
    }
  }

  if node is :tuple(choices) and value is :list(items) and items.size == choices.size {
    prove every i in 0..items.size {
      fills(after, choices[i], items[i]) == fills(before, choices[i], items[i])
    } by {
      same_fills(after, before, choices[i], items[i])
    }
  }

  if node is :object(fields) and value is :object(entries) {
    prove every i in 0..entries.size {
      fills(after, field_slot(after, fields, entries[..i], entries[i].key), entries[i].value)
        == fills(before, field_slot(before, fields, entries[..i], entries[i].key), entries[i].value)
    } by {
      same_fills(
        after,
        before,
        field_slot(before, fields, entries[..i], entries[i].key),
        entries[i].value,
      )
    }
  }
}

pub proof fn pruning_is_right(after: Tables, before: Tables, possible: Set<NodeId>) {
  require keeps_only(after, before, possible), possible.has(before.document)
  require are_all(before, possible), are_completable(before, possible)
  claim every value: Value { accepts(after, value) == accepts(before, value) }
  claim is_pruned(after)

  prove every id in 0..before.nodes.size {
    every value: Value {
      if node_matches(before, before.nodes[id], value) { possible.has(id) }
    }
  } by {
    match_is_possible(before, possible, id, value)
  }

  prove every choice in 0..before.choices.size {
    every value: Value { fills(after, choice, value) == fills(before, choice, value) }
  } by {
    same_fills(after, before, choice, value)
  }

  prove every choice in 0..before.choices.size {
    can_fill(after, choice) == can_fill(before, choice)
  }

  prove every choice in 0..before.choices.size {
    if has_alternatives(after, choice) { can_fill(before, choice) }
  } by {
    offer_can_be_filled(before, choice, possible)
  }
}
