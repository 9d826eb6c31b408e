// Shortens the way from each choice to its nodes, without changing which nodes those are.

import ./node { DefinitionId }
import ./proofs/completing { accepts, is_pruned }
import ./proofs/fitting { definitions_are_valid }
import ./proofs/reaching { are_linked, reaches }
import ./proofs/shortening {
  definition_is_its_choice, is_unfolded, merging_keeps_reach, offer_alike, reach_alike,
  shortening_is_right, stands_for, unfolding_is_right, unfolding_keeps_reach,
}
import ./spec/document { Value }
import ./tables { Choice, Tables }
import ./twins { first_twins }

pub fn shortened(tables: Tables) -> Tables {
  proved require is_pruned(tables)
  claim is_pruned(result)
    and every value: Value { accepts(result, value) == accepts(tables, value) }
  claim offer_alike(result, tables)

  var definitions = copy tables.definitions

  // Aliases go first, so that twins are seen to be alike before a cycle can copy different parts
  // into them. In a cycle, some definition comes before its part, so it takes two rounds to finish.
  unfold_all(edit definitions, :aliases)
  for _ in 0..2 {
    invariant reach_alike(definitions, tables.definitions)

    merge_twins(edit definitions)
    unfold_all(edit definitions, :small)
  }

  choices = tables.choices.map(choice => unfolded(choice, definitions, :small))
  proof definitions_are_valid(tables)
  prove every id in 0..definitions.size {
    definitions[id].is_within(tables.nodes.size, definitions.size)
  } by {
    definition_is_its_choice(definitions, id)
  }

  prove every id in 0..choices.size {
    every node: Size {
      stands_for(definitions, choices[id], node)
        == stands_for(tables.definitions, tables.choices[id], node)
    }
  } by {
    unfolding_is_right(choices[id], tables.choices[id], definitions, :small)
  }

  short = Tables.new(tables.nodes, choices, definitions, tables.field_names, tables.document)
  proof shortening_is_right(short, tables)
  short
}

// Which definitions to copy: aliases, which only stand for another, or all that are small.
pub type Copied = aliases | small

fn Copied.includes(self, definition: Choice) -> Bool {
  definition.is_small() and (self is :small or definition.nodes.is_empty())
}

// These two say what a choice ends up with, for having a definition.
pub spec fn Copied.gives_node(self, definitions: [Choice], id: Size, node: Size) -> Bool {
  definitions.get(id) is some(own) and @includes(own) and own.nodes.has(node)
}

pub spec fn Copied.gives_part(self, definitions: [Choice], id: Size, part: Size) -> Bool {
  if definitions.get(id) is some(own) and @includes(own) {
    own.definitions.has(part)
  } else {
    part == id
  }
}

// Returns the choice with what some of its definitions have, in place of those.
fn unfolded(choice: Choice, definitions: [Choice], copied: Copied) -> Choice {
  proved require are_linked(definitions)
    and every id in choice.definitions { id < definitions.size }
  claim is_unfolded(result, choice, definitions, copied)
  claim every id in result.definitions { id < definitions.size }
  claim every node in result.nodes {
    choice.nodes.has(node) or any definition in definitions { definition.nodes.has(node) }
  }

  claim every node in choice.nodes { result.nodes.has(node) }
  claim if choice.is_empty() { result.is_empty() }

  var nodes = copy choice.nodes, parts = List<DefinitionId>()
  for at, id in choice.definitions {
    invariant every node: Size {
      nodes.has(node)
        == (choice.nodes.has(node)
          or any part in choice.definitions[..at] { copied.gives_node(definitions, part, node) })
    }

    invariant every other: Size {
      parts.has(other)
        == any part in choice.definitions[..at] { copied.gives_part(definitions, part, other) }
    }

    if copied.includes(definitions[id]) {
      nodes.extend(definitions[id].nodes)
      parts.extend(definitions[id].definitions)
    } else {
      parts.push(id)
    }
  }

  Choice.of(nodes, parts)
}

// Parts come first, so a chain of aliases collapses from its far end.
fn unfold_all(edit definitions: List<Choice>, copied: Copied) {
  proved require are_linked(definitions)
  claim reach_alike(definitions, old definitions)

  for id in parts_first(definitions) {
    spec before = definitions
    var own = unfolded(definitions[id], definitions, copied)
    spec with_itself = own
    own.definitions.retain(part => part != id)
    definitions[id] = own
    proof unfolding_keeps_reach(definitions, before, id, with_itself, copied)
  }
}

// Makes each definition that's the same as an earlier one an alias of that one.
fn merge_twins(edit definitions: List<Choice>) {
  proved require are_linked(definitions)
  claim reach_alike(definitions, old definitions)

  twins = first_twins(definitions)
  for id, first in twins {
    // The first of some twins is never changed, so an alias of it still has something behind it.
    invariant every other in 0..twins.size {
      if other >= id or twins[other] == other { definitions[other] == (old definitions)[other] }
    }

    if first != id {
      spec before = definitions
      definitions[id] = Choice { definitions: [first] }
      proof merging_keeps_reach(definitions, before, id, first)
    }
  }
}

type Visit = enter(DefinitionId) | leave(DefinitionId)

// Lists each definition after those that it includes, unless they're in a cycle with it.
fn parts_first(definitions: [Choice]) -> List<DefinitionId> {
  proved require are_linked(definitions)
  claim every id in result { id < definitions.size }
  claim terminates

  var order = List<DefinitionId>(), entered = Set<DefinitionId>()
  var waiting = List.filled_by(definitions.size, id => Visit.enter(id))
  while waiting.pop() is some(visit) {
    invariant every other in waiting { other is :enter(id) | :leave(id) and id < definitions.size }
    decreases (definitions.size - entered.size, waiting.size)

    match visit {
      :leave(id) => order.push(id)
      :enter(id) => if entered.add(id) {
        proof pigeonhole_in_range(entered.keys(), other => other, 0, definitions.size)
        waiting.push(:leave(id))
        for part in definitions[id].definitions { waiting.push(:enter(part)) }
      }
    }
  }

  order
}
