// The ways back up, from a node or a definition to the definitions that have it.

import ./node { DefinitionId }
import ./proofs/reaching { is_part_of }
import ./tables { Choice }

pub type Links { holders: Map<Size, List<DefinitionId>> = Map() }

pub fn Links.new() -> Links { Links {} }

pub spec fn Links.has(self, part: Size, holder: Size) -> Bool {
  @holders.get(part) is some(holders) and holders.has(holder)
}

pub fn Links.add(edit self, holder: DefinitionId, parts: [Size]) {
  claim every part: Size {
    every other: Size {
      @has(part, other) == ((old self).has(part, other) or (other == holder and parts.has(part)))
    }
  }

  for part in parts { @holders.get_or_insert(part, []).push(holder) }
}

pub fn Links.above(self, part: Size) -> [DefinitionId] {
  claim every holder: Size { result.has(holder) == @has(part, holder) }

  @holders.get(part) else []
}

// Says that each link leads from a definition to one that includes it.
pub spec fn Links.are_inclusions(self, definitions: [Choice]) -> Bool {
  every part: Size {
    every holder: Size {
      if @has(part, holder) {
        holder < definitions.size and is_part_of(definitions, part, holder)
      }
    }
  }
}

// Marks these definitions and all that are above them. It stops at one that was marked already.
pub fn Links.spread(
  self,
  definitions: [Choice],
  starts: [DefinitionId],
  edit marked: Set<DefinitionId>,
) {
  proved require @are_inclusions(definitions)
  proved require every id in starts { id < definitions.size }
  proved require every id in marked { id < definitions.size }
  claim every id: Size {
    if (old marked).has(id) or starts.has(id) { marked.has(id) }
  }

  claim every id in marked {
    (old marked).has(id)
      or (@comes_from(definitions, starts, id) and every holder: Size {
        if @has(id, holder) { marked.has(holder) }
      })
  }

  claim terminates

  var waiting = copy starts
  while waiting.pop() is some(id) {
    invariant every other in waiting { @comes_from(definitions, starts, other) }
    invariant every other in old marked { marked.has(other) }
    invariant every start in starts { marked.has(start) or waiting.has(start) }
    invariant every other in marked {
      (old marked).has(other)
        or (@comes_from(definitions, starts, other) and every holder: Size {
          if @has(other, holder) { marked.has(holder) or waiting.has(holder) }
        })
    }

    decreases (definitions.size - marked.size, waiting.size)

    if marked.add(id) {
      proof pigeonhole_in_range(marked.keys(), other => other, 0, definitions.size)
      waiting.extend(@above(id))
    }
  }
}

// Says that a definition is one of the starts, or is linked to and includes one.
pub spec fn Links.comes_from(
  self,
  definitions: [Choice],
  starts: [DefinitionId],
  id: Size,
) -> Bool {
  id < definitions.size
    and (starts.has(id) or any part: Size { @has(part, id) })
    and any start in starts { is_part_of(definitions, start, id) }
}
