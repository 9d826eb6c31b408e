// Shows that the test which a level puts to each alternative keeps just those that are alive.

import ../events { Event }
import ../node { Progress }
import ../spec/document { Draft, Entry, Kind, Open, Value, opened, step_of }
import ../tables { Tables }
import ./fitting { has_alternatives, node_matches }
import ./live { has_live, innermost, is_live, is_wanted, live_with_value, slot_of }
import ./progress { describes }

pub proof fn slots_are_found(tables: Tables, draft: Draft, progress: Progress) {
  require draft.wants_value(), describes(tables, progress, innermost(draft))
  claim every id in 0..tables.nodes.size {
    if is_live(tables, draft, id) {
      tables.nodes[id].next_choice(progress) == slot_of(tables, draft, id)
    }
  }
}

pub proof fn key_keeps(
  tables: Tables,
  outer: Draft,
  entries: [Entry],
  key: Text,
  progress: Progress,
  id: Int,
) {
  require describes(tables, progress, :keyed(entries, key)), 0 <= id < tables.nodes.size
  claim is_live(tables, :inside(outer, :keyed(entries, key)), id)
    == (is_live(tables, :inside(outer, :object(entries)), id)
      and has_alternatives(tables, tables.nodes[id].next_choice(progress)))
}

pub proof fn piece_keeps(
  tables: Tables,
  outer: Draft,
  text: [u8],
  piece: Str,
  progress: Progress,
  id: Int,
) {
  require describes(tables, progress, :text(text)), 0 <= id < tables.nodes.size
  claim is_live(tables, :inside(outer, :text(text + piece.bytes)), id)
    == (is_live(tables, :inside(outer, :text(text)), id)
      and tables.nodes[id].can_extend(progress, piece, piece.char_count()))
}

pub proof fn opening_finds(tables: Tables, draft: Draft, event: Event, kind: Kind, id: Int) {
  require draft.wants_value(), step_of(event) is :open(given) and given == kind
  require 0 <= id < tables.nodes.size
  claim is_live(tables, :inside(draft, opened(kind)), id)
    == (tables.nodes[id].can_begin(event) and is_wanted(tables, draft, id))
}

// Of the nodes that are wanted for a value, it matches just those that were alive and could close.
pub proof fn close_finds(
  tables: Tables,
  outer: Draft,
  open: Open,
  kind: Kind,
  value: Value,
  progress: Progress,
) {
  require describes(tables, progress, open), outer.wants_value()
  require open.closed(kind) is some(closed) and identical(closed, value)
  claim every id in 0..tables.nodes.size {
    if is_wanted(tables, outer, id) {
      node_matches(tables, tables.nodes[id], value)
        == (is_live(tables, :inside(outer, open), id) and tables.nodes[id].can_close(progress))
    }
  }
}

pub proof fn no_match_is_the_end(tables: Tables, draft: Draft, value: Value) {
  require draft.wants_value()
  require every id in 0..tables.nodes.size {
    not (is_wanted(tables, draft, id) and node_matches(tables, tables.nodes[id], value))
  }

  claim not has_live(tables, draft.with_value(value))

  prove every id in 0..tables.nodes.size { not is_live(tables, draft.with_value(value), id) } by {
    live_with_value(tables, draft, value, id)
  }
}
