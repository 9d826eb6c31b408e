// Shows that copying and merging definitions leaves each choice standing for the same nodes.

import ../shorten { Copied }
import ../spec/document { Value }
import ../spec/matching { Hops }
import ../tables { Choice, Tables }
import ./completing { accepts, is_pruned }
import ./finishing { can_fill }
import ./fitting { fills, offers }
import ./pruning { same_fills }
import ./reaching { are_linked, parts_are_reached, reaches, reaches_within }

pub spec fn stands_for(definitions: [Choice], choice: Choice, node: Size) -> Bool {
  choice.nodes.has(node) or any part in choice.definitions { reaches(definitions, part, node) }
}

pub spec fn reach_alike(after: [Choice], before: [Choice]) -> Bool {
  opaque

  after.size == before.size and are_linked(after) and every id: Size {
    every node: Size { reaches(after, id, node) == reaches(before, id, node) }
  }
}

// Says that `after` is `before` with what some of its definitions have, in place of those.
pub spec fn is_unfolded(
  after: Choice,
  before: Choice,
  definitions: [Choice],
  copied: Copied,
) -> Bool {
  opaque

  every part in before.definitions { part < definitions.size }
    and every node: Size {
      after.nodes.has(node)
        == (before.nodes.has(node)
          or any part in before.definitions { copied.gives_node(definitions, part, node) })
    }
    and every id: Size {
      after.definitions.has(id)
        == any part in before.definitions { copied.gives_part(definitions, part, id) }
    }
}

pub proof fn definition_is_its_choice(definitions: [Choice], id: Int) {
  require 0 <= id < definitions.size
  claim every node: Size {
    reaches(definitions, id, node) == stands_for(definitions, definitions[id], node)
  }

  parts_are_reached(definitions, id)
}

pub proof fn unfolding_is_right(
  after: Choice,
  before: Choice,
  definitions: [Choice],
  copied: Copied,
) {
  require is_unfolded(after, before, definitions, copied)
  claim every node: Size {
    stands_for(definitions, after, node) == stands_for(definitions, before, node)
  }

  prove every part in before.definitions {
    every node: Size {
      reaches(definitions, part, node)
        == (copied.gives_node(definitions, part, node) or any id: Size {
          copied.gives_part(definitions, part, id) and reaches(definitions, id, node)
        })
    }
  } by {
    definition_is_its_choice(definitions, part)
  }
}

// Says that each of the `wide` definitions reaches all that its `narrow` one has.
spec fn covers(wide: [Choice], narrow: [Choice]) -> Bool {
  every id in 0..narrow.size {
    every node: Size {
      if stands_for(wide, narrow[id], node) { reaches(wide, id, node) }
    }
  }
}

proof fn covered_is_reached(wide: [Choice], narrow: [Choice], id: Size, node: Size, hops: Int) {
  require covers(wide, narrow), reaches_within(narrow, id, node, hops)
  decreases max(hops, 0)
  claim reaches(wide, id, node)

  if hops > 0 {
    prove every part in narrow[id].definitions {
      if reaches_within(narrow, part, node, hops - 1) { reaches(wide, part, node) }
    } by {
      covered_is_reached(wide, narrow, part, node, hops - 1)
    }
  }
}

spec fn differ_only_at(after: [Choice], before: [Choice], id: Int) -> Bool {
  0 <= id < before.size
    and after.size == before.size
    and every other in 0..before.size { other == id or after[other] == before[other] }
}

// A change to one definition loses nothing, if that still reaches all that it had.
proof fn nothing_is_lost(after: [Choice], before: [Choice], changed: Size) {
  require differ_only_at(after, before, changed)
  require every node: Size {
    if stands_for(after, before[changed], node) { reaches(after, changed, node) }
  }

  claim every id: Size {
    every node: Size {
      if reaches(before, id, node) { reaches(after, id, node) }
    }
  }

  prove every id in 0..before.size {
    every node: Size {
      if stands_for(after, before[id], node) { reaches(after, id, node) }
    }
  } by {
    definition_is_its_choice(after, id)
  }

  prove every id: Size {
    every node: Size {
      every hops: Hops {
        if reaches_within(before, id, node, hops.count) { reaches(after, id, node) }
      }
    }
  } by {
    covered_is_reached(after, before, id, node, hops.count)
  }
}

pub proof fn unfolding_keeps_reach(
  after: [Choice],
  before: [Choice],
  id: Size,
  own: Choice,
  copied: Copied,
) {
  require differ_only_at(after, before, id),
    are_linked(before),
    is_unfolded(own, before[id], before, copied)
  require after[id].nodes == own.nodes
  require every part: Size {
    after[id].definitions.has(part) == (own.definitions.has(part) and part != id)
  }

  claim reach_alike(after, before)

  unfolding_is_right(own, before[id], before, copied)
  definition_is_its_choice(before, id)
  nothing_is_lost(before, after, id)

  definition_is_its_choice(after, id)
  prove every part in before[id].definitions {
    every node: Size {
      if reaches(after, part, node) { reaches(after, id, node) }
    }
  } by {
    definition_is_its_choice(after, part)
  }

  nothing_is_lost(after, before, id)
}

pub proof fn merging_keeps_reach(after: [Choice], before: [Choice], id: Size, twin: Size) {
  require differ_only_at(after, before, id),
    are_linked(before),
    twin < id,
    before[twin] == before[id]
  require after[id].nodes.size == 0 and after[id].definitions == [twin]
  claim reach_alike(after, before)

  nothing_is_lost(before, after, id)

  definition_is_its_choice(after, id)
  definition_is_its_choice(after, twin)
  nothing_is_lost(after, before, id)
}

// Says that each choice stands for the same nodes, and that an empty one is still empty.
pub spec fn offer_alike(after: Tables, before: Tables) -> Bool {
  identical(after.nodes, before.nodes)
    and identical(after.field_names, before.field_names)
    and after.document == before.document
    and after.choices.size == before.choices.size
    and every choice in 0..before.choices.size {
      every id in 0..before.nodes.size { offers(after, choice, id) == offers(before, choice, id) }
    }
    and every id, choice in before.choices {
      if choice.is_empty() { after.choices[id].is_empty() }
    }
}

pub proof fn shortening_is_right(after: Tables, before: Tables) {
  require offer_alike(after, before), is_pruned(before)
  claim every value: Value { accepts(after, value) == accepts(before, value) }
  claim is_pruned(after)

  prove every choice in 0..before.choices.size {
    every value: Value { fills(after, choice, value) == fills(before, choice, value) }
  } by {
    same_fills(after, before, choice, value)
  }

  prove every choice in 0..before.choices.size {
    can_fill(after, choice) == can_fill(before, choice)
  }
}
