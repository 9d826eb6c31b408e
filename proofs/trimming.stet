// Shows that a trimmed choice stands for just the possible nodes that it stood for before.

import ../node { DefinitionId, NodeId }
import ../spec/matching { Hops }
import ../tables { Choice, Tables }
import ./fitting { definitions_are_valid, has_alternatives, offers }
import ./pruning { keeps_only, offers_any }
import ./reaching { are_those_with, parts_are_reached, reaches, reaches_within }

// Says that `after` is `before` with nothing that's impossible.
pub spec fn is_trimmed(
  after: Choice,
  before: Choice,
  possible: Set<NodeId>,
  filled: Set<DefinitionId>,
) -> Bool {
  opaque

  every node: Size {
    after.nodes.has(node) == (before.nodes.has(node) and possible.has(node))
  }
    and every part: Size {
      after.definitions.has(part) == (before.definitions.has(part) and filled.has(part))
    }
}

spec fn are_trimmed(
  after: [Choice],
  before: [Choice],
  possible: Set<NodeId>,
  filled: Set<DefinitionId>,
) -> Bool {
  after.size == before.size
    and are_those_with(before, possible, filled)
    and every id in 0..before.size { is_trimmed(after[id], before[id], possible, filled) }
}

proof fn none_is_gained(
  after: [Choice],
  before: [Choice],
  possible: Set<NodeId>,
  filled: Set<DefinitionId>,
  id: Size,
  node: Size,
  hops: Int,
) {
  require are_trimmed(after, before, possible, filled), reaches_within(after, id, node, hops)
  decreases max(hops, 0)
  claim possible.has(node) and reaches(before, id, node)

  parts_are_reached(before, id)

  if hops > 0 {
    prove every part in after[id].definitions {
      if reaches_within(after, part, node, hops - 1) {
        possible.has(node) and reaches(before, part, node)
      }
    } by {
      none_is_gained(after, before, possible, filled, part, node, hops - 1)
    }
  }
}

proof fn none_is_lost(
  after: [Choice],
  before: [Choice],
  possible: Set<NodeId>,
  filled: Set<DefinitionId>,
  id: Size,
  node: Size,
  hops: Int,
) {
  require are_trimmed(after, before, possible, filled),
    possible.has(node),
    reaches_within(before, id, node, hops)
  decreases max(hops, 0)
  claim reaches_within(after, id, node, hops)

  if hops > 0 {
    prove every part in before[id].definitions {
      if reaches_within(before, part, node, hops - 1) {
        filled.has(part) and reaches_within(after, part, node, hops - 1)
      }
    } by {
      none_is_lost(after, before, possible, filled, part, node, hops - 1)
    }
  }
}

proof fn same_reach(
  after: [Choice],
  before: [Choice],
  possible: Set<NodeId>,
  filled: Set<DefinitionId>,
  id: Size,
  node: Size,
) {
  require are_trimmed(after, before, possible, filled)
  claim reaches(after, id, node) == (possible.has(node) and reaches(before, id, node))

  prove every hops: Hops {
    if reaches_within(after, id, node, hops.count) {
      possible.has(node) and reaches(before, id, node)
    }
  } by {
    none_is_gained(after, before, possible, filled, id, node, hops.count)
  }

  prove every hops: Hops {
    if possible.has(node) and reaches_within(before, id, node, hops.count) {
      reaches(after, id, node)
    }
  } by {
    none_is_lost(after, before, possible, filled, id, node, hops.count)
  }
}

pub spec fn are_trimmed_tables(
  after: Tables,
  before: Tables,
  possible: Set<NodeId>,
  filled: Set<DefinitionId>,
) -> Bool {
  identical(after.nodes, before.nodes)
    and identical(after.field_names, before.field_names)
    and after.document == before.document
    and after.choices.size == before.choices.size
    and are_trimmed(after.definitions, before.definitions, possible, filled)
    and every id in 0..before.choices.size {
      is_trimmed(after.choices[id], before.choices[id], possible, filled)
    }
}

proof fn same_offers(
  after: Tables,
  before: Tables,
  possible: Set<NodeId>,
  filled: Set<DefinitionId>,
  choice: Size,
  node: Size,
) {
  require are_trimmed_tables(after, before, possible, filled), choice < before.choices.size
  claim offers(after, choice, node) == (offers(before, choice, node) and possible.has(node))

  prove every part in before.choices[choice].definitions {
    reaches(after.definitions, part, node)
      == (possible.has(node) and reaches(before.definitions, part, node))
  } by {
    same_reach(after.definitions, before.definitions, possible, filled, part, node)
  }
}

pub proof fn trimming_is_right(
  after: Tables,
  before: Tables,
  possible: Set<NodeId>,
  filled: Set<DefinitionId>,
) {
  require are_trimmed_tables(after, before, possible, filled)
  claim keeps_only(after, before, possible)

  definitions_are_valid(before)
  prove every choice in 0..before.choices.size {
    every id in 0..before.nodes.size {
      offers(after, choice, id) == (offers(before, choice, id) and possible.has(id))
    }
  } by {
    same_offers(after, before, possible, filled, choice, id)
  }

  prove every choice in 0..before.choices.size {
    has_alternatives(after, choice) == offers_any(before, choice, possible)
  } by {
    if after.choices[choice].nodes.first() is some(own) { prove offers(after, choice, own) }
    if after.choices[choice].definitions.first() is some(definition) {
      prove filled.has(definition) and before.choices[choice].definitions.has(definition)
      prove every node: Size {
        if reaches(before.definitions, definition, node) {
          offers(before, choice, node) and node < before.nodes.size
        }
      }
    }
  }
}
