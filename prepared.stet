// A schema's final tables, with the lookups that save an event work.

import ./literals { Literals }
import ./tables { Tables }
import ./twins { SharedLists }

pub type Prepared {
  pub readonly tables: Tables,
  pub readonly literals: Literals,
  pub readonly shared: SharedLists,
}
  claim @literals.are_of(@tables.nodes) and @shared.are_of(@tables.choices)

pub fn Prepared.with_lookups(take tables: Tables) -> Prepared {
  claim identical(result.tables, tables)

  literals = Literals.of(tables.nodes)
  shared = SharedLists.of(tables.nodes, tables.choices)
  Prepared { tables, literals, shared }
}
