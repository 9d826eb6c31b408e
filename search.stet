// Searches the choices that a level's alternatives want, for a node that a whole value matches.

import ./id_set { IdSet }
import ./node { ChoiceId, NodeId, Progress }
import ./prepared { Prepared }
import ./proofs/fitting { offers }
import ./resolve { Answers }
import ./tables { Tables }

// Keeps the alternatives that want a node next which `matches` is true of.
pub inline fn keep_matches(
  prepared: Prepared,
  edit alternatives: IdSet,
  progress: Progress,
  matches: fn(NodeId) -> Bool,
) {
  spec tables = prepared.tables
  proved require alternatives.is_below(tables.nodes.size)
  claim alternatives.is_below(tables.nodes.size)
  claim every outer in 0..tables.nodes.size {
    alternatives.ids.has(outer)
      == ((old alternatives.ids).has(outer) and any id in 0..tables.nodes.size {
        offers(tables, tables.nodes[outer].next_choice(progress), id) and matches(id)
      })
  }

  // Each definition and each shared choice is searched once, however many alternatives want it.
  var answers = Answers.new(), known = Map<ChoiceId, Bool>()
  alive = alternatives.ids.size
  alternatives.retain(outer => {
    invariant answers.is_sound(tables.definitions, matches)

    wanted = prepared.tables.node(outer).next_choice(progress)
    if prepared.shared_choices.twin_to_remember(wanted, alive) is some(twin) {
      remembered_match(prepared.tables, twin, edit known, edit answers, matches)
    } else {
      offers_match(prepared.tables, wanted, edit answers, matches)
    }
  })
}

spec fn are_right(tables: Tables, known: Map<ChoiceId, Bool>, matches: fn(NodeId) -> Bool) -> Bool {
  every twin, answer in known {
    answer == any id in 0..tables.nodes.size { offers(tables, twin, id) and matches(id) }
  }
}

// Gives the answer of `offers_match`, which it only asks once for each twin. Few schemas get here,
// and writing this out in `keep_matches` would slow every value of the others.
fn remembered_match(
  tables: Tables,
  twin: ChoiceId,
  edit known: Map<ChoiceId, Bool>,
  edit answers: Answers,
  matches: fn(NodeId) -> Bool,
) -> Bool {
  proved require answers.is_sound(tables.definitions, matches) and are_right(tables, known, matches)
  claim answers.is_sound(tables.definitions, matches) and are_right(tables, known, matches)
  claim result == any id in 0..tables.nodes.size { offers(tables, twin, id) and matches(id) }

  known.get_or_insert_by(twin, () => offers_match(tables, twin, edit answers, matches))
}

inline fn offers_match(
  tables: Tables,
  wanted: ChoiceId,
  edit answers: Answers,
  matches: fn(NodeId) -> Bool,
) -> Bool {
  proved require answers.is_sound(tables.definitions, matches)
  claim answers.is_sound(tables.definitions, matches)
  claim result == any id in 0..tables.nodes.size { offers(tables, wanted, id) and matches(id) }

  choice = tables.choice(wanted)
  if choice.nodes.any(matches) { return true }

  for definition in choice.definitions {
    if answers.has_match(tables.definitions, definition, matches) { return true }
  }

  false
}
