// Shows that the test which a level puts to each alternative keeps just those that are alive.

import ../events { Event }
import ../node { Progress }
import ../spec/document { Draft, Entry, Kind, Open, Value, opened, step_of }
import ../tables { Tables }
import ./fitting { fills, fits, has_alternatives, node_matches }
import ./live {
  has_live, innermost, is_live, is_wanted, live_fits, live_with_more, live_with_value, slot_of,
}
import ./progress {
  close_is_tested, describes, match_fitted, opening_is_tested, piece_is_tested, slot_is_found,
}

pub proof fn slots_are_found(tables: Tables, draft: Draft, progress: Progress) {
  require draft.wants_value(), describes(tables, progress, innermost(draft))
  claim every id in 0..tables.nodes.size {
    if is_live(tables, draft, id) {
      tables.nodes[id].next_choice(progress) == slot_of(tables, draft, id)
    }
  } by {
    live_fits(tables, draft, id)
    slot_is_found(tables, tables.nodes[id], progress, innermost(draft))
  }
}

pub proof fn key_keeps(
  tables: Tables,
  outer: Draft,
  entries: [Entry],
  key: Text,
  progress: Progress,
  id: Int,
) {
  require describes(tables, progress, :keyed(entries, key)), 0 <= id < tables.nodes.size
  claim is_live(tables, :inside(outer, :keyed(entries, key)), id)
    == (is_live(tables, :inside(outer, :object(entries)), id)
      and has_alternatives(tables, tables.nodes[id].next_choice(progress)))

  live_with_more(tables, outer, :object(entries), :keyed(entries, key), id)
  if is_live(tables, :inside(outer, :object(entries)), id) {
    live_fits(tables, :inside(outer, :object(entries)), id)
    slot_is_found(tables, tables.nodes[id], progress, :keyed(entries, key))
  }
}

pub proof fn piece_keeps(
  tables: Tables,
  outer: Draft,
  text: [u8],
  piece: Str,
  progress: Progress,
  id: Int,
) {
  require describes(tables, progress, :text(text)), 0 <= id < tables.nodes.size
  claim is_live(tables, :inside(outer, :text(text + piece.bytes)), id)
    == (is_live(tables, :inside(outer, :text(text)), id)
      and tables.nodes[id].can_extend(progress, piece))

  live_with_more(tables, outer, :text(text), :text(text + piece.bytes), id)
  if is_live(tables, :inside(outer, :text(text)), id) {
    live_fits(tables, :inside(outer, :text(text)), id)
    piece_is_tested(tables, tables.nodes[id], progress, text, piece)
  }
}

pub proof fn opening_finds(tables: Tables, draft: Draft, event: Event, kind: Kind, id: Int) {
  require draft.wants_value(), step_of(event) is :open(given) and given == kind
  require 0 <= id < tables.nodes.size
  claim is_live(tables, :inside(draft, opened(kind)), id)
    == (tables.nodes[id].can_begin(event) and is_wanted(tables, draft, id))

  unfold is_live(tables, :inside(draft, opened(kind)), id)
  opening_is_tested(tables, tables.nodes[id], event, kind)
}

// Of the nodes that are wanted for a value, it matches just those that were alive and could close.
pub proof fn close_finds(
  tables: Tables,
  outer: Draft,
  open: Open,
  kind: Kind,
  value: Value,
  progress: Progress,
) {
  require describes(tables, progress, open), outer.wants_value()
  require open.closed(kind) is some(closed) and identical(closed, value)
  claim every id in 0..tables.nodes.size {
    if is_wanted(tables, outer, id) {
      node_matches(tables, tables.nodes[id], value)
        == (is_live(tables, :inside(outer, open), id) and tables.nodes[id].can_close(progress))
    }
  } by {
    unfold is_live(tables, :inside(outer, open), id)
    if node_matches(tables, tables.nodes[id], value) {
      match_fitted(tables, tables.nodes[id], open, kind, value)
    }

    if fits(tables, tables.nodes[id], open) {
      close_is_tested(tables, tables.nodes[id], progress, open, kind, value)
    }
  }
}

pub proof fn no_match_is_the_end(tables: Tables, draft: Draft, value: Value) {
  require draft.wants_value()
  require every id in 0..tables.nodes.size {
    not (is_wanted(tables, draft, id) and node_matches(tables, tables.nodes[id], value))
  }

  claim not has_live(tables, draft.with_value(value))

  prove every id in 0..tables.nodes.size { not is_live(tables, draft.with_value(value), id) } by {
    live_with_value(tables, draft, value, id)
    unfold fills(tables, slot_of(tables, draft, id), value)
  }
}
