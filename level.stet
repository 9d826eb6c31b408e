// The alternatives that one open value might still be, and what each event does to them.

import ./events { Event, count_is_full }
import ./id_set { IdSet, limit_repeats, size_is_limited }
import ./node { ChoiceId, DefinitionId, NodeId, Progress }
import ./proofs/fitting { defines, node_matches, offers }
import ./proofs/live { has_live, innermost, is_live, is_wanted, live_with_value }
import ./proofs/progress { chars_add_up, describes, scalar_is_tested }
import ./proofs/steps { key_keeps, opening_finds, piece_keeps, slots_are_found }
import ./resolve { Answers, resolve }
import ./spec/document { Draft, Value, step_of }
import ./tables { Tables }
import ./verdict { Reason }

// One open value, or the document around them all.
pub type Level { pub readonly alternatives: IdSet, pub readonly progress: Progress = Progress {} }

// A level only holds ids of the schema's own nodes and names.
pub spec fn Level.is_within(self, tables: Tables) -> Bool {
  @alternatives.is_below(tables.nodes.size)
    and every name in @progress.seen { name < tables.names.size }
}

// Says that it's the level of the draft's innermost value, with just the nodes that are alive
// there.
pub spec fn Level.tracks(self, tables: Tables, draft: Draft) -> Bool {
  describes(tables, @progress, innermost(draft))
    and every id in 0..tables.nodes.size { @alternatives.ids.has(id) == is_live(tables, draft, id) }
}

pub spec fn Level.ids_held(self) -> Int {
  Level { alternatives, progress } = self
  alternatives.ids_held() + progress.ids_held()
}

pub proof fn level_is_limited(level: Level, tables: Tables) {
  require level.is_within(tables)
  claim level.ids_held() <= tables.nodes.size + tables.names.size

  size_is_limited(level.alternatives, tables.nodes.size)
  pigeonhole_in_range(level.progress.seen.keys(), name => name, 0, tables.names.size)
}

pub proof fn emptiness_is_tracked(level: Level, tables: Tables, draft: Draft) {
  require level.is_within(tables), level.tracks(tables, draft)
  claim has_live(tables, draft) == (level.alternatives.ids.size > 0)

  if level.alternatives.ids.first() is some(id) { prove is_live(tables, draft, id) }
}

// Returns the level around the whole document.
pub fn Level.for_document(tables: Tables) -> Level {
  claim result.is_within(tables) and result.tracks(tables, :empty)
  claim result.alternatives.ids.has(tables.document)

  Level { alternatives: IdSet.of([tables.document]) }
}

// Returns the level for the value that an event opens.
pub fn Level.inner_level(self, tables: Tables, opening: Event, draft: ProofOnly<Draft>) -> Level {
  proved require @is_within(tables) and @tracks(tables, draft)
  proved require draft.wants_value() and step_of(opening) is :open(_)
  claim result.is_within(tables) and result.tracks(tables, draft.after(step_of(opening)))
  claim never panics

  found = @beginners(tables, opening)
  proof slots_are_found(tables, draft, @progress)
  proof if step_of(opening) is :open(kind) {
    prove every id in 0..tables.nodes.size {
      found.has(id) == is_live(tables, draft.after(:open(kind)), id)
    } by {
      opening_finds(tables, draft, opening, kind, id)
    }
  }

  Level { alternatives: IdSet.of(found) }
}

// Lists the nodes that some alternative wants next, and that can begin with the event.
fn Level.beginners(self, tables: Tables, opening: Event) -> List<NodeId> {
  proved require @is_within(tables)
  claim every id in result { id < tables.nodes.size }
  claim every id in 0..tables.nodes.size {
    result.has(id)
      == (tables.nodes[id].can_begin(opening) and any outer in @alternatives.ids {
        offers(tables, tables.nodes[outer].next_choice(@progress), id)
      })
  }

  claim never panics

  // A list that several alternatives want is only taken once. A lone one needn't remember it.
  var found = Gathering {}, taken = Set<ChoiceId>()
  is_alone = @alternatives.ids.size == 1
  for at, outer in @alternatives.ids {
    invariant every id in 0..tables.nodes.size {
      found.has(tables, opening, id)
        == (tables.nodes[id].can_begin(opening) and any earlier in @alternatives.ids[..at] {
          offers(tables, tables.nodes[earlier].next_choice(@progress), id)
        })
    }

    invariant every twin in taken {
      every id in 0..tables.nodes.size {
        if offers(tables, twin, id) and tables.nodes[id].can_begin(opening) {
          found.has(tables, opening, id)
        }
      }
    }

    wanted = tables.node(outer).next_choice(@progress)
    if not is_alone and tables.shared.twin(wanted) is some(twin) and not taken.add(twin) {
      continue
    }

    found.add_choice(tables, wanted, opening)
  }

  found.into_nodes(tables, opening)
}

// The nodes found so far, and the definitions that are left to go through together at the end.
type Gathering { nodes: List<NodeId> = [], definitions: List<DefinitionId> = [] }

spec fn Gathering.is_within(self, tables: Tables) -> Bool {
  every id in @nodes { id < tables.nodes.size }
    and every id in @definitions { id < tables.definitions.size }
}

spec fn Gathering.has(self, tables: Tables, opening: Event, id: NodeId) -> Bool {
  opaque

  @nodes.has(id)
    or (tables.nodes.get(id) is some(node)
      and node.can_begin(opening)
      and any shared in @definitions { defines(tables, shared, id) })
}

fn Gathering.add_choice(edit self, tables: Tables, wanted: ChoiceId, opening: Event) {
  proved require @is_within(tables) and wanted < tables.choices.size
  claim @is_within(tables)
  claim every id in 0..tables.nodes.size {
    @has(tables, opening, id)
      == ((old self).has(tables, opening, id)
        or (offers(tables, wanted, id) and tables.nodes[id].can_begin(opening)))
  }

  claim never panics

  choice = tables.choice(wanted)
  gather(edit @nodes, tables, choice.nodes, opening)
  @definitions.extend(choice.definitions)
  limit_repeats(edit @nodes, tables.nodes.size)
  limit_repeats(edit @definitions, tables.definitions.size)
}

fn Gathering.into_nodes(take self, tables: Tables, opening: Event) -> List<NodeId> {
  proved require @is_within(tables)
  claim every id in result { id < tables.nodes.size }
  claim every id in 0..tables.nodes.size { result.has(id) == (old self).has(tables, opening, id) }
  claim never panics

  gather(edit @nodes, tables, resolve(tables.definitions, @definitions), opening)
  @nodes
}

fn gather(edit found: List<NodeId>, tables: Tables, nodes: [NodeId], opening: Event) {
  proved require every id in nodes { id < tables.nodes.size }
  claim every id: Size {
    found.has(id)
      == ((old found).has(id) or (nodes.has(id) and tables.nodes[id].can_begin(opening)))
  }

  claim never panics

  for id in nodes {
    if tables.node(id).can_begin(opening) { found.push(id) }
  }
}

// Moves past a value that's one event.
pub fn Level.add_scalar(edit self, tables: Tables, event: Event, draft: ProofOnly<Draft>) {
  proved require @is_within(tables) and @tracks(tables, draft)
  proved require draft.wants_value() and step_of(event) is :value(_)
  claim @is_within(tables) and @tracks(tables, draft.after(step_of(event)))
  claim never panics except [count_is_full]

  chars: Size = if event is :text(text) { text.char_count() } else { 0 }
  rank = if event is :text(text) { tables.literals.find(text) } else { none }
  spec value = if step_of(event) is :value(given) { given } else { never }
  prove every id, node in tables.nodes {
    node.can_be(event, chars, tables.literals.rank(id) == rank) == node_matches(tables, node, value)
  } by {
    scalar_is_tested(tables, node, event, chars, tables.literals.rank(id) == rank, value)
  }

  // Claims call this closure too, so it doesn't use `tables.node`, which they'd have to assume
  // returns.
  @add_value(
    tables,
    draft,
    proof_only(value),
    id => tables.nodes.get(id) is some(node)
      and node.can_be(event, chars, tables.literals.rank(id) == rank),
  )
}

// Moves past a value that has closed, as one of these nodes.
pub fn Level.add_closed(
  edit self,
  tables: Tables,
  closed_as: IdSet,
  draft: ProofOnly<Draft>,
  value: ProofOnly<Value>,
) {
  proved require @is_within(tables) and @tracks(tables, draft) and draft.wants_value()
  proved require every id in 0..tables.nodes.size {
    if is_wanted(tables, draft, id) {
      closed_as.ids.has(id) == node_matches(tables, tables.nodes[id], value)
    }
  }

  claim @is_within(tables) and @tracks(tables, draft.with_value(value))
  claim never panics except [count_is_full]

  @add_value(tables, draft, value, id => closed_as.has(id))
}

// Moves past a whole value, which matches the nodes that `matches` is true of.
inline fn Level.add_value(
  edit self,
  tables: Tables,
  draft: ProofOnly<Draft>,
  value: ProofOnly<Value>,
  matches: fn(NodeId) -> Bool,
) {
  proved require @is_within(tables) and @tracks(tables, draft) and draft.wants_value()
  proved require every id in 0..tables.nodes.size {
    if is_wanted(tables, draft, id) { matches(id) == node_matches(tables, tables.nodes[id], value) }
  }

  claim @is_within(tables) and @tracks(tables, draft.with_value(value))

  @keep_matches(tables, matches)
  @progress.length = Size.of(@progress.length + 1) else count_is_full()

  proof {
    prove every id in 0..tables.nodes.size {
      @alternatives.ids.has(id) == is_live(tables, draft.with_value(value), id)
    } by {
      live_with_value(tables, draft, value, id)
    }
  }
}

inline fn Level.keep_matches(edit self, tables: Tables, matches: fn(NodeId) -> Bool) {
  proved require @is_within(tables)
  claim @is_within(tables) and identical(@progress, old @progress)
  claim every outer in 0..tables.nodes.size {
    @alternatives.ids.has(outer)
      == ((old @alternatives.ids).has(outer) and any id in 0..tables.nodes.size {
        offers(tables, tables.nodes[outer].next_choice(@progress), id) and matches(id)
      })
  }

  // Each definition and each shared list is searched once, however many alternatives want it.
  var answers = Answers.new(), known = Map<ChoiceId, Bool>()
  is_alone = @alternatives.ids.size == 1
  @alternatives.retain(outer => {
    invariant answers.is_sound(tables.definitions, matches)
    invariant every twin, answer in known {
      answer == any id in 0..tables.nodes.size { offers(tables, twin, id) and matches(id) }
    }

    wanted = tables.node(outer).next_choice(@progress)
    if not is_alone and tables.shared.twin(wanted) is some(twin) {
      known.get_or_insert_by(twin, () => offers_match(tables, twin, edit answers, matches))
    } else {
      offers_match(tables, wanted, edit answers, matches)
    }
  })
}

inline fn offers_match(
  tables: Tables,
  wanted: ChoiceId,
  edit answers: Answers,
  matches: fn(NodeId) -> Bool,
) -> Bool {
  proved require answers.is_sound(tables.definitions, matches)
  claim answers.is_sound(tables.definitions, matches)
  claim result == any id in 0..tables.nodes.size { offers(tables, wanted, id) and matches(id) }

  choice = tables.choice(wanted)
  if choice.nodes.any(matches) { return true }

  for shared in choice.definitions {
    if answers.has_match(tables.definitions, shared, matches) { return true }
  }

  false
}

pub fn Level.add_key(edit self, tables: Tables, name: Str, draft: ProofOnly<Draft>) {
  proved require @is_within(tables) and @tracks(tables, draft) and draft is :inside(_, :object(_))
  claim @is_within(tables) and @tracks(tables, draft.after(:key(name)))
  claim never panics

  @progress.key = tables.names.position(name)
  @progress.is_repeat = @progress.key is some(key) and not @progress.seen.add(key)
  prove every id in @alternatives.ids {
    tables.nodes[id].next_choice(@progress) < tables.choices.size
  }

  @alternatives.retain(id => not tables.choice(tables.node(id).next_choice(@progress)).is_empty())
  proof if draft is :inside(outer, :object(entries)) {
    prove every id in 0..tables.nodes.size {
      @alternatives.ids.has(id) == is_live(tables, draft.after(:key(name)), id)
    } by {
      key_keeps(tables, outer, entries, name, @progress, id)
    }
  }
}

pub fn Level.add_piece(edit self, tables: Tables, piece: Str, draft: ProofOnly<Draft>) {
  proved require @is_within(tables) and @tracks(tables, draft)
  proved require draft is :inside(_, :text(text)) and text.size + piece.size <= 1 << 56
  claim @is_within(tables) and @tracks(tables, draft.after(:piece(piece.bytes)))
  claim never panics

  chars = piece.char_count()
  @alternatives.retain(id => tables.node(id).can_extend(@progress, piece, chars))
  proof if draft is :inside(outer, :text(text)) {
    chars_add_up(text, piece.bytes)
    prove every id in 0..tables.nodes.size {
      @alternatives.ids.has(id) == is_live(tables, draft.after(:piece(piece.bytes)), id)
    } by {
      piece_keeps(tables, outer, text, piece, @progress, id)
    }
  }

  @progress.length = add_text(@progress.length, chars)
  @progress.bytes = add_text(@progress.bytes, piece.size)
}

fn add_text(total: Size, more: Size) -> Size {
  Size.of(total + more) else panic("the piece was within the budget, which is a Size")
}

// Keeps the alternatives that the value may end on. If there are none, says what it lacks.
pub fn Level.close(edit self, tables: Tables, closing: Event) -> Reason? {
  proved require @is_within(tables) and not @alternatives.is_empty()
  claim @is_within(tables) and (result is none) == not @alternatives.is_empty()
  claim every id in 0..tables.nodes.size {
    @alternatives.ids.has(id)
      == ((old @alternatives.ids).has(id) and tables.nodes[id].can_close(old @progress))
  }

  claim result is none | some(:missing_field(_) | :too_few_items | :unexpected_value)
  claim never panics

  first = @alternatives.ids.first() else panic("an open value always has an alternative")
  @alternatives.retain(id => tables.node(id).can_close(@progress))
  if not @alternatives.is_empty() { return none }

  if tables.node(first).missing_field(@progress) is some(name) {
    return :missing_field(tables.name(name))
  }

  if closing is :close_list { :too_few_items } else { :unexpected_value }
}
