// Finds twins, which are choices that are equal, so that an event goes through just one of them.
//
// Twins are looked for three times, and each finds some that the others can't:
// 1. `Builder.choice_ids` gives equal choices one id as they're built. A node has the ids of its
//    choices, so that's what lets a list or an object that's written twice be one node.
// 2. `merge_twins` in shorten.stet merges definitions. Step 1 leaves those alone, since a shape may
//    refer to a definition by its id before that's built.
// 3. `SharedChoices.of` finds the choices that only became equal as they were pruned and shortened.
//    Their ids are in the nodes by then, so it doesn't merge them, but notes each one's first twin.
//    It also notes a choice that step 1 gave to several places.

import ./node { ChoiceId, Node }
import ./tables { Choice }

// Returns the position of the first choice that's equal to each of these.
pub fn first_twins(choices: [Choice]) -> List<Size> {
  claim are_first_twins(result, choices)

  var firsts = Map<Choice, Size>(), twins = List<Size>()
  for id, choice in choices {
    invariant every earlier, first in firsts {
      first < id and twins[first] == first and choices[first] == earlier
    }

    twins.push(firsts.get_or_insert(choice, id))
  }

  twins
}

pub spec fn are_first_twins(twins: [Size], choices: [Choice]) -> Bool {
  twins.size == choices.size and every id, first in twins {
    first <= id and twins[first] == first and choices[first] == choices[id]
  }
}

// The choices that an event might otherwise go through many times: those that several places have,
// unless they're small. Remembering any other would cost more than it saves.
pub type SharedChoices { twins: List<ChoiceId?> }

pub spec fn SharedChoices.are_of(self, choices: [Choice]) -> Bool {
  @twins.size == choices.size and every id, twin in @twins {
    if twin is some(first) { choices.get(first) == choices[id] }
  }
}

pub fn SharedChoices.of(nodes: [Node], choices: [Choice]) -> SharedChoices {
  claim result.are_of(choices)

  firsts = first_twins(choices)
  var wanted = Set<ChoiceId>(), shared = Set<ChoiceId>()
  for node in nodes {
    for id in node.choices() {
      first = firsts.get(id) else panic("a choice's id comes from its own tables")
      if not choices[first].is_small() and not wanted.add(first) { shared.add(first) }
    }
  }

  SharedChoices { twins: firsts.map(first => if shared.has(first) { first } else { none }) }
}

// Returns the choice that stands for this one and all that equal it, if an event should remember
// going through it. With just one alternative alive, the event won't come to it again.
pub fn SharedChoices.twin_to_remember(self, id: ChoiceId, alive: Size) -> ChoiceId? {
  if alive == 1 { none } else { try @twins.get(id) }
}
