// Which alternatives a draft leaves alive, and how each step changes that.

import ../node { nothing }
import ../spec/document { Draft, Open, Value }
import ../tables { Tables }
import ./fitting { fills, fits, fits_with_value, offers, slot }

// The document itself is a list of one item.
pub spec fn innermost(draft: Draft) -> Open {
  match draft {
    :inside(_, open) => open
    :whole(value) => :list([value])
    else => :list([])
  }
}

// A node is alive if the innermost open value fits it, and a live node of the next one out wants
// it.
pub spec fn is_live(tables: Tables, draft: Draft, id: Int) -> Bool {
  opaque

  claim if result { 0 <= id < tables.nodes.size }

  0 <= id < tables.nodes.size and fits(tables, tables.nodes[id], innermost(draft)) and match draft {
    :inside(outer, _) => outer.wants_value() and any parent in 0..tables.nodes.size {
      is_live(tables, outer, parent) and offers(tables, slot_of(tables, outer, parent), id)
    }
    :broken => false
    else => id == tables.document
  }
}

pub spec fn has_live(tables: Tables, draft: Draft) -> Bool {
  any id in 0..tables.nodes.size { is_live(tables, draft, id) }
}

// Says whether the next value may be this node.
pub spec fn is_wanted(tables: Tables, draft: Draft, id: Int) -> Bool {
  any parent in 0..tables.nodes.size {
    is_live(tables, draft, parent) and offers(tables, slot_of(tables, draft, parent), id)
  }
}

pub spec fn slot_of(tables: Tables, draft: Draft, id: Int) -> Int {
  if 0 <= id < tables.nodes.size {
    slot(tables, tables.nodes[id], innermost(draft))
  } else {
    nothing
  }
}

pub proof fn live_with_value(tables: Tables, draft: Draft, value: Value, id: Int) {
  require draft.wants_value()
  claim is_live(tables, draft.with_value(value), id)
    == (is_live(tables, draft, id) and fills(tables, slot_of(tables, draft, id), value))

  spec next = draft.with_value(value)
  if 0 <= id < tables.nodes.size {
    fits_with_value(tables, tables.nodes[id], innermost(draft), value, innermost(next))
  }
}
