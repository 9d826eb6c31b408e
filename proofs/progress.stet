// Shows that a node's tests of an event, which only see a Progress, agree with what fits it.

import ../events { Event }
import ../node { Node, Progress }
import ../spec/document { Kind, Open, Value, opened, step_of }
import ../tables { Tables }
import ./fitting { fits, has_name, node_matches, slot }

// Says that the progress sums up this open value.
pub spec fn describes(tables: Tables, progress: Progress, open: Open) -> Bool {
  match open {
    :text(text) => progress.bytes == text.size and progress.length == text.char_count()
    :list(items) => progress.length == items.size
    :object(entries) => every name: Size {
      progress.seen.ids.has(name) == has_name(tables, entries, name)
    }
    :keyed(entries, key) => progress.key == tables.names.position(key)
      and progress.is_repeat == (progress.key is some(name) and has_name(tables, entries, name))
      and every name: Size {
        progress.seen.ids.has(name) == (has_name(tables, entries, name) or progress.key == name)
      }
  }
}

pub spec fn is_valid(tables: Tables, node: Node) -> Bool {
  node.is_valid(tables.choices.size, tables.names.size)
}

pub proof fn scalar_is_tested(tables: Tables, node: Node, event: Event, value: Value) {
  require step_of(event) is :value(given) and identical(given, value)
  claim node.can_begin(event) == node_matches(tables, node, value)
}

pub proof fn opening_is_tested(tables: Tables, node: Node, event: Event, kind: Kind) {
  require is_valid(tables, node), step_of(event) is :open(given) and given == kind
  claim node.can_begin(event) == fits(tables, node, opened(kind))
}

pub proof fn slot_is_found(tables: Tables, node: Node, progress: Progress, open: Open) {
  require describes(tables, progress, open), open is :list(_) | :keyed(_, _)
  require fits(tables, node, if open is :keyed(entries, _) { :object(entries) } else { open })
  claim node.next_choice(progress) == slot(tables, node, open)
}

pub proof fn piece_is_tested(
  tables: Tables,
  node: Node,
  progress: Progress,
  text: [u8],
  piece: Str,
) {
  require describes(tables, progress, :text(text)), fits(tables, node, :text(text))
  claim node.can_extend(progress, piece) == fits(tables, node, :text(text + piece.bytes))

  chars_add_up(text, piece.bytes)
}

pub proof fn close_is_tested(
  tables: Tables,
  node: Node,
  progress: Progress,
  open: Open,
  kind: Kind,
  value: Value,
) {
  require describes(tables, progress, open), fits(tables, node, open)
  require open.closed(kind) is some(closed) and identical(closed, value)
  claim node.can_close(progress) == node_matches(tables, node, value)
}

pub proof fn match_fitted(tables: Tables, node: Node, open: Open, kind: Kind, value: Value) {
  require open.closed(kind) is some(closed) and identical(closed, value)
  require node_matches(tables, node, value)
  claim fits(tables, node, open)
}

pub proof fn chars_add_up(text: [u8], piece: [u8]) {
  claim (text + piece).char_count() == text.char_count() + piece.char_count()

  if piece.size > 0 { chars_add_up(text, piece[..piece.size - 1]) }
}

pub proof fn value_is_counted(
  tables: Tables,
  before: Progress,
  after: Progress,
  open: Open,
  value: Value,
  next: Open,
) {
  require describes(tables, before, open)
  require open.with_value(value) is some(added) and identical(added, next)
  require after.length == before.length + 1 and identical(after.seen, before.seen)
  claim describes(tables, after, next)
}
