// Shortens the way from each choice to its nodes, without changing which nodes those are.

import ./node { DefinitionId }
import ./tables { Choice, Tables }

pub fn shortened(tables: Tables) -> Tables {
  var definitions = copy tables.definitions

  // In a cycle, some definition has to come before its part, so it's finished in a second round.
  for _ in 0..2 {
    for id in parts_first(definitions) { unfold_definition(edit definitions, id) }
  }

  choices = tables.choices.map(choice => unfolded(choice, definitions))
  Tables.new(tables.nodes, choices, definitions, tables.names, tables.document)
}

// Many alternatives may want the same definition, and the matcher goes through it once for each
// event. A small one is quicker to repeat, so whatever names it gets a copy. That includes a name
// for a name, so a chain of those comes to nothing.
pub fn is_small(definition: Choice) -> Bool {
  definition.nodes.size <= 4 and definition.definitions.size <= 1
}

// Returns the choice with its small definitions copied in.
fn unfolded(choice: Choice, definitions: [Choice]) -> Choice {
  var nodes = copy choice.nodes, parts = List<DefinitionId>()
  for id in choice.definitions {
    if is_small(definitions[id]) {
      nodes.extend(definitions[id].nodes)
      parts.extend(definitions[id].definitions)
    } else {
      parts.push(id)
    }
  }

  Choice.of(nodes, parts)
}

fn unfold_definition(edit definitions: List<Choice>, id: DefinitionId) {
  var own = unfolded(definitions[id], definitions)
  own.definitions.retain(part => part != id)
  definitions[id] = own
}

type Visit = enter(DefinitionId) | leave(DefinitionId)

// Lists each definition after those that it includes, unless they're in a cycle with it.
fn parts_first(definitions: [Choice]) -> List<DefinitionId> {
  var order = List<DefinitionId>(), entered = Set<DefinitionId>()
  var waiting = List.filled_by(definitions.size, id => Visit.enter(id))
  while waiting.pop() is some(visit) {
    match visit {
      :leave(id) => order.push(id)
      :enter(id) => if entered.add(id) {
        waiting.push(:leave(id))
        for part in definitions[id].definitions { waiting.push(:enter(part)) }
      }
    }
  }

  order
}
