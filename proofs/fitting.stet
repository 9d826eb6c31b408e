// Which values, whole or open, fit a node of a schema's tables.

import ../node { Fields, Node, any_value, nothing }
import ../spec/document { Entry, Open, Value, size_of }
import ../spec/matching { is_between, leaf_matches }
import ../tables { Tables }
import ./reaching { are_linked, reaches }

// Says whether the node is one of the choice's alternatives.
pub spec fn offers(tables: Tables, choice: Int, id: Int) -> Bool {
  0 <= choice < tables.choices.size
    and ((any own in tables.choices[choice].nodes { own == id })
      or any definition in tables.choices[choice].definitions { defines(tables, definition, id) })
}

pub spec fn defines(tables: Tables, definition: Int, id: Int) -> Bool {
  Size.of(id) is some(node) and reaches(tables.definitions, definition, node)
}

pub proof fn definitions_are_valid(tables: Tables) {
  claim are_linked(tables.definitions)
  claim every definition: Size {
    every id: Size {
      if reaches(tables.definitions, definition, id) { id < tables.nodes.size }
    }
  }
}

pub spec fn fills(tables: Tables, choice: Int, value: Value) -> Bool {
  opaque

  decreases (size_of(value), 1)

  any id in 0..tables.nodes.size {
    offers(tables, choice, id) and node_matches(tables, tables.nodes[id], value)
  }
}

pub spec fn node_matches(tables: Tables, node: Node, value: Value) -> Bool {
  decreases (size_of(value), 0)

  match node {
    :leaf(leaf) => leaf_matches(leaf, value)
    :list(item, length) => value is :list(items)
      and is_between(items.size, length)
      and every i in 0..items.size { fills(tables, item, items[i]) }
    :tuple(choices) => value is :list(items)
      and items.size == choices.size
      and every i in 0..items.size { fills(tables, choices[i], items[i]) }
    :object(fields) => value is :object(entries)
      and has_required(tables, fields, entries)
      and every i in 0..entries.size {
        fills(tables, field_slot(tables, fields, entries[..i], entries[i].key), entries[i].value)
      }
  }
}

// Returns the choice for a key's value, in an object that has had these entries.
pub spec fn field_slot(tables: Tables, fields: Fields, earlier: [Entry], key: Text) -> Int {
  name = tables.field_names.position(key) else return fields.others
  choice = fields.named.get(name) else return fields.others
  if has_name(tables, earlier, name) { nothing } else { choice }
}

pub spec fn has_name(tables: Tables, entries: [Entry], name: Int) -> Bool {
  any entry in entries { tables.field_names.position(entry.key) == name }
}

pub spec fn has_required(tables: Tables, fields: Fields, entries: [Entry]) -> Bool {
  every name in fields.required { has_name(tables, entries, name) }
}

// Says whether an open value hasn't yet had anything that the node rules out.
pub spec fn fits(tables: Tables, node: Node, open: Open) -> Bool {
  match (node, open) {
    (:leaf(:anything), _) => true
    (:leaf(:text(length)), :text(text)) => text.char_count() <= length.max
    (:leaf(:literal(wanted)), :text(text)) => text.is_prefix_of(wanted.bytes)
    (:list(item, length), :list(items)) => items.size <= length.max
      and every i in 0..items.size { fills(tables, item, items[i]) }
    (:tuple(choices), :list(items)) => items.size <= choices.size
      and every i in 0..items.size { fills(tables, choices[i], items[i]) }
    (:object(fields), :object(entries)) => entries_fit(tables, fields, entries)
    (:object(fields), :keyed(entries, key)) => entries_fit(tables, fields, entries)
      and has_alternatives(tables, field_slot(tables, fields, entries, key))
    else => false
  }
}

pub spec fn entries_fit(tables: Tables, fields: Fields, entries: [Entry]) -> Bool {
  every i in 0..entries.size {
    fills(tables, field_slot(tables, fields, entries[..i], entries[i].key), entries[i].value)
  }
}

pub spec fn has_alternatives(tables: Tables, choice: Int) -> Bool {
  0 <= choice < tables.choices.size and not tables.choices[choice].is_empty()
}

// Returns the choice for the next value inside an open one.
pub spec fn slot(tables: Tables, node: Node, open: Open) -> Int {
  match (node, open) {
    (:leaf(:anything), _) => any_value
    (:list(item, length), :list(items)) => if items.size < length.max { item } else { nothing }
    (:tuple(choices), :list(items)) => choices.get(items.size) else nothing
    (:object(fields), :keyed(entries, key)) => field_slot(tables, fields, entries, key)
    else => nothing
  }
}

pub proof fn fits_with_value(tables: Tables, node: Node, open: Open, value: Value, next: Open) {
  require open.with_value(value) is some(added) and identical(added, next)
  claim fits(tables, node, next)
    == (fits(tables, node, open) and fills(tables, slot(tables, node, open), value))
}
