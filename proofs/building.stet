// Shows that tables which stand to their sources as they should match just what the shapes do.

import ../node { Fields }
import ../shape { Field, Shape }
import ../spec/document { Entry, Value, size_of }
import ../spec/matching { Hops, has_key, matches }
import ../tables { Choice, Tables }
import ./fitting { defines, field_slot, fills, node_matches, offers }
import ./naming { match_has_hops, matches_within }
import ./reaching { reaches_within }
import ./sources { Sources, are_fields_for, choice_matches, is_choice_for, is_node_for }

pub spec fn are_built_from(tables: Tables, sources: Sources) -> Bool {
  sources.nodes.size == tables.nodes.size
    and sources.choices.size == tables.choices.size
    and sources.definitions.size == tables.definitions.size
    and every id, node in tables.nodes {
      is_node_for(sources, tables.field_names, node, sources.nodes[id])
    }
    and every id, choice in tables.choices { is_choice_for(sources, choice, sources.choices[id]) }
    and every id, draft in tables.definitions {
      is_choice_for(sources, draft, sources.definitions[id].value)
    }
}

spec fn source_matches(sources: Sources, id: Int, value: Value) -> Bool {
  0 <= id < sources.nodes.size and matches_within(sources.definitions, sources.nodes[id], value, 0)
}

proof fn choice_means(sources: Sources, choice: Choice, shape: Shape, value: Value, hops: Int) {
  require is_choice_for(sources, choice, shape)
  claim choice_matches(sources, choice, value, hops)
    == matches_within(sources.definitions, shape, value, hops)
}

proof fn definition_means(sources: Sources, drafts: [Choice], id: Int, value: Value, hops: Int) {
  require drafts.size == sources.definitions.size, 0 <= id < drafts.size
  require every at, draft in drafts { is_choice_for(sources, draft, sources.definitions[at].value) }
  decreases max(hops, 0)
  claim matches_within(sources.definitions, sources.definitions[id].value, value, hops)
    == any node: Size {
      reaches_within(drafts, id, node, hops) and source_matches(sources, node, value)
    }

  if hops > 0 {
    prove every next in 0..drafts.size {
      matches_within(sources.definitions, sources.definitions[next].value, value, hops - 1)
        == any node: Size {
          reaches_within(drafts, next, node, hops - 1) and source_matches(sources, node, value)
        }
    } by {
      definition_means(sources, drafts, next, value, hops - 1)
    }
  }
}

// A match of a choice's shape is a match of one of the nodes that it offers.
proof fn match_is_offered(tables: Tables, sources: Sources, choice: Int, value: Value, hops: Int) {
  require are_built_from(tables, sources), 0 <= choice < tables.choices.size
  require matches_within(sources.definitions, sources.choices[choice], value, hops)
  claim any id in 0..tables.nodes.size {
    offers(tables, choice, id) and source_matches(sources, id, value)
  }

  prove every definition in 0..tables.definitions.size {
    if matches_within(sources.definitions, sources.definitions[definition].value, value, hops - 1) {
      any id in 0..tables.nodes.size {
        defines(tables, definition, id) and source_matches(sources, id, value)
      }
    }
  } by {
    definition_means(sources, tables.definitions, definition, value, hops - 1)
  }
}

proof fn offer_is_a_match(tables: Tables, sources: Sources, choice: Int, id: Size, value: Value) {
  require are_built_from(tables, sources), 0 <= choice < tables.choices.size
  require offers(tables, choice, id), source_matches(sources, id, value)
  claim matches(sources.definitions, sources.choices[choice], value)

  spec own = tables.choices[choice]
  spec shape = sources.choices[choice]
  match_has_hops(sources.definitions, shape, value)
  if own.definitions.first_where(definition => defines(tables, definition, id))
      is some(definition) {
    prove every hops: Hops {
      if reaches_within(tables.definitions, definition, id, hops.count) {
        matches(sources.definitions, shape, value)
      }
    } by {
      spec enough = max(hops.count, 0)
      definition_means(sources, tables.definitions, definition, value, enough)
      choice_means(sources, own, shape, value, enough + 1)
    }
  }
}

pub proof fn choice_is_right(tables: Tables, sources: Sources, choice: Int, value: Value) {
  require are_built_from(tables, sources), 0 <= choice < tables.choices.size
  decreases (size_of(value), 1)
  claim fills(tables, choice, value) == matches(sources.definitions, sources.choices[choice], value)

  prove every id in 0..tables.nodes.size {
    node_matches(tables, tables.nodes[id], value) == source_matches(sources, id, value)
  } by {
    node_is_right(tables, sources, id, value)
  }

  match_has_hops(sources.definitions, sources.choices[choice], value)
  prove every hops: Hops {
    if matches_within(sources.definitions, sources.choices[choice], value, hops.count) {
      fills(tables, choice, value)
    }
  } by {
    match_is_offered(tables, sources, choice, value, hops.count)
  }

  prove every id in 0..tables.nodes.size {
    if offers(tables, choice, id) and source_matches(sources, id, value) {
      matches(sources.definitions, sources.choices[choice], value)
    }
  } by {
    offer_is_a_match(tables, sources, choice, id, value)
  }
}

proof fn node_is_right(tables: Tables, sources: Sources, id: Int, value: Value) {
  require are_built_from(tables, sources), 0 <= id < tables.nodes.size
  decreases (size_of(value), 0)
  claim node_matches(tables, tables.nodes[id], value) == source_matches(sources, id, value)

  if value is :object(entries) {
    prove every i in 0..entries.size { is_agreed(tables, sources, entries[i].value) } by {
      prove every choice in 0..tables.choices.size {
        fills(tables, choice, entries[i].value)
          == matches(sources.definitions, sources.choices[choice], entries[i].value)
      } by {
        choice_is_right(tables, sources, choice, entries[i].value)
      }
    }

    if tables.nodes[id] is :object(fields) and sources.nodes[id] is :object(given, others) {
      object_is_right(tables, sources, fields, given, others, entries)
    }
  }
}

// Says that the value fills each choice just if it matches that choice's shape.
spec fn is_agreed(tables: Tables, sources: Sources, value: Value) -> Bool {
  every choice, shape in sources.choices {
    fills(tables, choice, value) == matches(sources.definitions, shape, value)
  }
}

proof fn object_is_right(
  tables: Tables,
  sources: Sources,
  fields: Fields,
  given: [Field],
  others: Shape,
  entries: [Entry],
) {
  require are_fields_for(sources, tables.field_names, fields.named, fields.required, given),
    sources.gave(fields.others, others)
  require every name in fields.required { fields.named.has(name) }
  require every entry in entries { is_agreed(tables, sources, entry.value) }
  claim node_matches(tables, :object(fields), :object(entries))
    == matches_within(sources.definitions, :object(given, others), :object(entries), 0)

  prove every i, entry in entries {
    fills(tables, field_slot(tables, fields, entries[..i], entry.key), entry.value)
      == if given.first_where(field => field.name == entry.key) is some(field) {
        matches(sources.definitions, field.value, entry.value)
          and not has_key(entries[..i], entry.key)
      } else {
        matches(sources.definitions, others, entry.value)
      }
  }
}
