// Gathers the nodes that an opening event can begin, from all of the outer value's alternatives.

import ./events { Event }
import ./id_set { IdSet, limit_repeats }
import ./node { ChoiceId, DefinitionId, NodeId, Progress }
import ./prepared { Prepared }
import ./proofs/fitting { defines, offers }
import ./resolve { resolve }
import ./tables { Tables }

// Lists the nodes that some alternative wants next, and that can begin with the event.
pub fn beginners(
  prepared: Prepared,
  alternatives: IdSet,
  progress: Progress,
  opening: Event,
) -> List<NodeId> {
  spec tables = prepared.tables
  proved require alternatives.is_below(tables.nodes.size)
  claim every id in result { id < tables.nodes.size }
  claim every id in 0..tables.nodes.size {
    result.has(id)
      == (tables.nodes[id].can_begin(opening) and any outer in alternatives.ids {
        offers(tables, tables.nodes[outer].next_choice(progress), id)
      })
  }

  claim never panics

  // A choice that several alternatives want is only taken once.
  var found = Gathering {}, taken = Set<ChoiceId>()
  for at, outer in alternatives.ids {
    invariant every id in 0..tables.nodes.size {
      found.has(tables, opening, id)
        == (tables.nodes[id].can_begin(opening) and any earlier in alternatives.ids[..at] {
          offers(tables, tables.nodes[earlier].next_choice(progress), id)
        })
    }

    invariant every twin in taken {
      every id in 0..tables.nodes.size {
        if offers(tables, twin, id) and tables.nodes[id].can_begin(opening) {
          found.has(tables, opening, id)
        }
      }
    }

    wanted = prepared.tables.node(outer).next_choice(progress)
    if prepared.shared_choices.twin_to_remember(wanted, alternatives.ids.size) is some(twin)
        and not taken.add(twin) {
      continue
    }

    found.add_choice(prepared.tables, wanted, opening)
  }

  found.into_nodes(prepared.tables, opening)
}

// The nodes found so far, and the definitions that are left to go through together at the end.
type Gathering { nodes: List<NodeId> = [], definitions: List<DefinitionId> = [] }

spec fn Gathering.is_within(self, tables: Tables) -> Bool {
  every id in @nodes { id < tables.nodes.size }
    and every id in @definitions { id < tables.definitions.size }
}

spec fn Gathering.has(self, tables: Tables, opening: Event, id: NodeId) -> Bool {
  opaque

  @nodes.has(id)
    or (tables.nodes.get(id) is some(node)
      and node.can_begin(opening)
      and any definition in @definitions { defines(tables, definition, id) })
}

fn Gathering.add_choice(edit self, tables: Tables, wanted: ChoiceId, opening: Event) {
  proved require @is_within(tables) and wanted < tables.choices.size
  claim @is_within(tables)
  claim every id in 0..tables.nodes.size {
    @has(tables, opening, id)
      == ((old self).has(tables, opening, id)
        or (offers(tables, wanted, id) and tables.nodes[id].can_begin(opening)))
  }

  claim never panics

  choice = tables.choice(wanted)
  gather(edit @nodes, tables, choice.nodes, opening)
  @definitions.extend(choice.definitions)
  limit_repeats(edit @nodes, tables.nodes.size)
  limit_repeats(edit @definitions, tables.definitions.size)
}

inline fn Gathering.into_nodes(take self, tables: Tables, opening: Event) -> List<NodeId> {
  proved require @is_within(tables)
  claim every id in result { id < tables.nodes.size }
  claim every id in 0..tables.nodes.size { result.has(id) == (old self).has(tables, opening, id) }
  claim never panics

  gather(edit @nodes, tables, resolve(tables.definitions, @definitions), opening)
  @nodes
}

fn gather(edit found: List<NodeId>, tables: Tables, nodes: [NodeId], opening: Event) {
  proved require every id in nodes { id < tables.nodes.size }
  claim every id: Size {
    found.has(id)
      == ((old found).has(id) or (nodes.has(id) and tables.nodes[id].can_begin(opening)))
  }

  claim never panics

  for id in nodes {
    if tables.node(id).can_begin(opening) { found.push(id) }
  }
}
