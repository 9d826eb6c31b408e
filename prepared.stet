// A schema's final tables, with the lookups that save an event work.

import ./literals { Literals }
import ./tables { Tables }
import ./twins { SharedChoices }

pub type Prepared {
  pub readonly tables: Tables,
  pub readonly literals: Literals,
  pub readonly shared_choices: SharedChoices,
}
  claim @literals.are_of(@tables.nodes) and @shared_choices.are_of(@tables.choices)

pub fn Prepared.with_lookups(take tables: Tables) -> Prepared {
  claim identical(result.tables, tables)

  literals = Literals.of(tables.nodes)
  shared_choices = SharedChoices.of(tables.nodes, tables.choices)
  Prepared { tables, literals, shared_choices }
}
