// Shortens the way from each choice to its nodes, without changing which nodes those are.

import ./node { DefinitionId }
import ./tables { Choice, Tables }
import ./twins { first_twins }

pub fn shortened(tables: Tables) -> Tables {
  var definitions = copy tables.definitions

  // Names go first, so that lists are seen to be alike before a cycle can copy different parts into
  // them. In a cycle, some definition comes before its part, so it takes two rounds to finish.
  unfold_all(edit definitions, :names)
  for _ in 0..2 {
    merge_twins(edit definitions)
    unfold_all(edit definitions, :small)
  }

  choices = tables.choices.map(choice => unfolded(choice, definitions, :small))
  Tables.new(tables.nodes, choices, definitions, tables.names, tables.document)
}

// Which definitions to copy: those that only name another, or all that are small.
type Copied = names | small

fn Copied.includes(self, definition: Choice) -> Bool {
  definition.is_small() and (self is :small or definition.nodes.is_empty())
}

// Returns the choice with what some of its definitions have, in place of those.
fn unfolded(choice: Choice, definitions: [Choice], copied: Copied) -> Choice {
  var nodes = copy choice.nodes, parts = List<DefinitionId>()
  for id in choice.definitions {
    if copied.includes(definitions[id]) {
      nodes.extend(definitions[id].nodes)
      parts.extend(definitions[id].definitions)
    } else {
      parts.push(id)
    }
  }

  Choice.of(nodes, parts)
}

// Parts come first, so a chain of names collapses from its far end.
fn unfold_all(edit definitions: List<Choice>, copied: Copied) {
  for id in parts_first(definitions) {
    var own = unfolded(definitions[id], definitions, copied)
    own.definitions.retain(part => part != id)
    definitions[id] = own
  }
}

// Makes each definition that's the same as an earlier one a name for that one.
fn merge_twins(edit definitions: List<Choice>) {
  for id, first in first_twins(definitions) {
    if first != id { definitions[id] = Choice { definitions: [first] } }
  }
}

type Visit = enter(DefinitionId) | leave(DefinitionId)

// Lists each definition after those that it includes, unless they're in a cycle with it.
fn parts_first(definitions: [Choice]) -> List<DefinitionId> {
  var order = List<DefinitionId>(), entered = Set<DefinitionId>()
  var waiting = List.filled_by(definitions.size, id => Visit.enter(id))
  while waiting.pop() is some(visit) {
    match visit {
      :leave(id) => order.push(id)
      :enter(id) => if entered.add(id) {
        waiting.push(:leave(id))
        for part in definitions[id].definitions { waiting.push(:enter(part)) }
      }
    }
  }

  order
}
