// Which alternatives a draft leaves alive, and how each step changes that.

import ../spec/document { Draft, Kind, Open, Value, opened }
import ../tables { Tables }
import ./fitting { fills, fits, fits_with_value, node_matches, offers, slot }
import ./progress { chars_add_up }

// The document itself is a list of one item.
pub spec fn innermost(draft: Draft) -> Open {
  match draft {
    :inside(_, open) => open
    :whole(value) => :list([value])
    else => :list([])
  }
}

// A node is alive if the innermost open value fits it, and a live node of the next one out wants
// it.
pub spec fn is_live(tables: Tables, draft: Draft, id: Int) -> Bool {
  opaque

  claim if result { 0 <= id < tables.nodes.size }

  0 <= id < tables.nodes.size and fits(tables, tables.nodes[id], innermost(draft)) and match draft {
    :inside(outer, _) => outer.wants_value() and any parent in 0..tables.nodes.size {
      is_live(tables, outer, parent) and offers(tables, slot_of(tables, outer, parent), id)
    }
    :broken => false
    else => id == tables.document
  }
}

pub spec fn has_live(tables: Tables, draft: Draft) -> Bool {
  any id in 0..tables.nodes.size { is_live(tables, draft, id) }
}

// Says whether the next value may be this node.
pub spec fn is_wanted(tables: Tables, draft: Draft, id: Int) -> Bool {
  any parent in 0..tables.nodes.size {
    is_live(tables, draft, parent) and offers(tables, slot_of(tables, draft, parent), id)
  }
}

pub spec fn slot_of(tables: Tables, draft: Draft, id: Int) -> Int {
  if 0 <= id < tables.nodes.size { slot(tables, tables.nodes[id], innermost(draft)) } else { 0 }
}

pub proof fn live_fits(tables: Tables, draft: Draft, id: Int) {
  require is_live(tables, draft, id)
  claim 0 <= id < tables.nodes.size and fits(tables, tables.nodes[id], innermost(draft))
  claim draft is not :broken

  unfold is_live(tables, draft, id)
}

pub proof fn live_with_value(tables: Tables, draft: Draft, value: Value, id: Int) {
  require draft.wants_value()
  claim is_live(tables, draft.with_value(value), id)
    == (is_live(tables, draft, id) and fills(tables, slot_of(tables, draft, id), value))

  spec next = draft.with_value(value)
  unfold is_live(tables, draft, id)
  unfold is_live(tables, next, id)
  if 0 <= id < tables.nodes.size {
    fits_with_value(tables, tables.nodes[id], innermost(draft), value, innermost(next))
  }
}

// A key or a piece only changes the innermost value.
pub proof fn live_with_more(tables: Tables, outer: Draft, before: Open, after: Open, id: Int) {
  require goes_on(before, after)
  claim is_live(tables, :inside(outer, after), id)
    == (is_live(tables, :inside(outer, before), id)
      and 0 <= id < tables.nodes.size
      and fits(tables, tables.nodes[id], after))

  unfold is_live(tables, :inside(outer, before), id)
  unfold is_live(tables, :inside(outer, after), id)
  if before is :text(text) and after is :text(longer) {
    chars_add_up(text, longer[text.size..])
    prove longer == text + longer[text.size..]
  }
}

pub spec fn goes_on(before: Open, after: Open) -> Bool {
  match (before, after) {
    (:text(text), :text(longer)) => text.is_prefix_of(longer)
    (:object(entries), :keyed(same, _)) => identical(entries, same)
    else => false
  }
}
