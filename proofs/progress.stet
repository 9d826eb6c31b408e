// Relates what a node's tests see, an event and a Progress, to the value that they stand for.

import ../events { Event }
import ../node { Node, Progress }
import ../spec/document { Open, Value, step_of }
import ../tables { Tables }
import ./fitting { has_name, node_matches }

// Says that the progress sums up this open value.
pub spec fn describes(tables: Tables, progress: Progress, open: Open) -> Bool {
  match open {
    :text(text) => progress.bytes == text.size and progress.length == text.char_count()
    :list(items) => progress.length == items.size
    :object(entries) => every name: Size {
      progress.seen.has(name) == has_name(tables, entries, name)
    }
    :keyed(entries, key) => progress.key == tables.field_names.position(key)
      and progress.is_repeat == (progress.key is some(name) and has_name(tables, entries, name))
      and every name: Size {
        progress.seen.has(name) == (has_name(tables, entries, name) or progress.key == name)
      }
  }
}

pub spec fn is_valid(tables: Tables, node: Node) -> Bool {
  node.is_valid(tables.choices.size, tables.field_names.size)
}

pub proof fn scalar_is_tested(
  tables: Tables,
  node: Node,
  event: Event,
  chars: Size,
  is_its_literal: Bool,
  value: Value,
) {
  require step_of(event) is :value(given) and identical(given, value)
  require if event is :text(text) { chars == text.char_count() }
  require if node is :leaf(:literal(wanted)) {
    is_its_literal == (event is :text(text) and text == wanted)
  }

  claim node.can_be(event, chars, is_its_literal) == node_matches(tables, node, value)
}

pub proof fn chars_add_up(text: [u8], piece: [u8]) {
  claim (text + piece).char_count() == text.char_count() + piece.char_count()

  if piece.size > 0 { chars_add_up(text, piece[..piece.size - 1]) }
}
