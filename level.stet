// The alternatives that one open value might still be, and what each event does to them.

import ./events { Event, count_is_full }
import ./gathering { beginners }
import ./id_set { IdSet, size_is_limited }
import ./node { NodeId, Progress }
import ./prepared { Prepared }
import ./proofs/fitting { node_matches }
import ./proofs/live { has_live, innermost, is_live, is_wanted, live_with_value }
import ./proofs/progress { chars_add_up, describes, scalar_is_tested }
import ./proofs/steps { key_keeps, opening_finds, piece_keeps, slots_are_found }
import ./search { keep_matches }
import ./spec/document { Draft, Value, step_of }
import ./tables { Tables }
import ./verdict { Reason }

// One open value, or the document around them all.
pub type Level { pub readonly alternatives: IdSet, pub readonly progress: Progress = Progress {} }

// A level only holds ids of the schema's own nodes and field names.
pub spec fn Level.is_within(self, tables: Tables) -> Bool {
  @alternatives.is_below(tables.nodes.size)
    and every name in @progress.seen { name < tables.field_names.size }
}

// Says that it's the level of the draft's innermost value, with just the nodes that are alive
// there.
pub spec fn Level.tracks(self, tables: Tables, draft: Draft) -> Bool {
  describes(tables, @progress, innermost(draft))
    and every id in 0..tables.nodes.size { @alternatives.ids.has(id) == is_live(tables, draft, id) }
}

pub spec fn Level.items_held(self) -> Int {
  Level { alternatives, progress } = self
  alternatives.items_held() + progress.items_held()
}

pub proof fn level_is_limited(level: Level, tables: Tables) {
  require level.is_within(tables)
  claim level.items_held() <= tables.nodes.size + tables.field_names.size

  size_is_limited(level.alternatives, tables.nodes.size)
  pigeonhole_in_range(level.progress.seen.keys(), name => name, 0, tables.field_names.size)
}

pub proof fn emptiness_is_tracked(level: Level, tables: Tables, draft: Draft) {
  require level.is_within(tables), level.tracks(tables, draft)
  claim has_live(tables, draft) == (level.alternatives.ids.size > 0)

  if level.alternatives.ids.first() is some(id) { prove is_live(tables, draft, id) }
}

// Returns the level around the whole document.
pub fn Level.for_document(tables: Tables) -> Level {
  claim result.is_within(tables) and result.tracks(tables, :empty)
  claim result.alternatives.ids.has(tables.document)

  Level { alternatives: IdSet.of([tables.document]) }
}

// Returns the level for the value that an event opens.
pub fn Level.inner_level(
  self,
  prepared: Prepared,
  opening: Event,
  draft: ProofOnly<Draft>,
) -> Level {
  spec tables = prepared.tables
  proved require @is_within(tables) and @tracks(tables, draft)
  proved require draft.wants_value() and step_of(opening) is :open(_)
  claim result.is_within(tables) and result.tracks(tables, draft.after(step_of(opening)))
  claim never panics

  found = beginners(prepared, @alternatives, @progress, opening)
  proof slots_are_found(tables, draft, @progress)
  proof if step_of(opening) is :open(kind) {
    prove every id in 0..tables.nodes.size {
      found.has(id) == is_live(tables, draft.after(:open(kind)), id)
    } by {
      opening_finds(tables, draft, opening, kind, id)
    }
  }

  Level { alternatives: IdSet.of(found) }
}

// Moves past a value that's one event.
pub fn Level.add_scalar(edit self, prepared: Prepared, event: Event, draft: ProofOnly<Draft>) {
  spec tables = prepared.tables
  proved require @is_within(tables) and @tracks(tables, draft)
  proved require draft.wants_value() and step_of(event) is :value(_)
  claim @is_within(tables) and @tracks(tables, draft.after(step_of(event)))
  claim never panics except [count_is_full]

  chars: Size = if event is :text(text) { text.char_count() } else { 0 }
  rank = if event is :text(text) { prepared.literals.find(text) } else { none }
  spec value = if step_of(event) is :value(given) { given } else { never }
  prove every id, node in tables.nodes {
    node.can_be(event, chars, prepared.literals.rank(id) == rank)
      == node_matches(tables, node, value)
  } by {
    scalar_is_tested(tables, node, event, chars, prepared.literals.rank(id) == rank, value)
  }

  // Claims call this closure too, so it doesn't use `tables.node`, which they'd have to assume
  // returns.
  @add_value(
    prepared,
    draft,
    proof_only(value),
    id => prepared.tables.nodes.get(id) is some(node)
      and node.can_be(event, chars, prepared.literals.rank(id) == rank),
  )
}

// Moves past a value that has closed, as one of these nodes.
pub fn Level.add_closed(
  edit self,
  prepared: Prepared,
  closed_as: IdSet,
  draft: ProofOnly<Draft>,
  value: ProofOnly<Value>,
) {
  spec tables = prepared.tables
  proved require @is_within(tables) and @tracks(tables, draft) and draft.wants_value()
  proved require every id in 0..tables.nodes.size {
    if is_wanted(tables, draft, id) {
      closed_as.ids.has(id) == node_matches(tables, tables.nodes[id], value)
    }
  }

  claim @is_within(tables) and @tracks(tables, draft.with_value(value))
  claim never panics except [count_is_full]

  @add_value(prepared, draft, value, id => closed_as.has(id))
}

// Moves past a whole value, which matches the nodes that `matches` is true of.
inline fn Level.add_value(
  edit self,
  prepared: Prepared,
  draft: ProofOnly<Draft>,
  value: ProofOnly<Value>,
  matches: fn(NodeId) -> Bool,
) {
  spec tables = prepared.tables
  proved require @is_within(tables) and @tracks(tables, draft) and draft.wants_value()
  proved require every id in 0..tables.nodes.size {
    if is_wanted(tables, draft, id) { matches(id) == node_matches(tables, tables.nodes[id], value) }
  }

  claim @is_within(tables) and @tracks(tables, draft.with_value(value))

  keep_matches(prepared, edit @alternatives, @progress, matches)
  @progress.length = Size.of(@progress.length + 1) else count_is_full()

  proof {
    prove every id in 0..tables.nodes.size {
      @alternatives.ids.has(id) == is_live(tables, draft.with_value(value), id)
    } by {
      live_with_value(tables, draft, value, id)
    }
  }
}

pub fn Level.add_key(edit self, tables: Tables, name: Str, draft: ProofOnly<Draft>) {
  proved require @is_within(tables) and @tracks(tables, draft) and draft is :inside(_, :object(_))
  claim @is_within(tables) and @tracks(tables, draft.after(:key(name)))
  claim never panics

  @progress.key = tables.field_names.position(name)
  @progress.is_repeat = @progress.key is some(key) and not @progress.seen.add(key)
  prove every id in @alternatives.ids {
    tables.nodes[id].next_choice(@progress) < tables.choices.size
  }

  @alternatives.retain(id => not tables.choice(tables.node(id).next_choice(@progress)).is_empty())
  proof if draft is :inside(outer, :object(entries)) {
    prove every id in 0..tables.nodes.size {
      @alternatives.ids.has(id) == is_live(tables, draft.after(:key(name)), id)
    } by {
      key_keeps(tables, outer, entries, name, @progress, id)
    }
  }
}

pub inline fn Level.add_piece(edit self, tables: Tables, piece: Str, draft: ProofOnly<Draft>) {
  proved require @is_within(tables) and @tracks(tables, draft)
  proved require draft is :inside(_, :text(text)) and text.size + piece.size <= 1 << 56
  claim @is_within(tables) and @tracks(tables, draft.after(:piece(piece.bytes)))
  claim never panics

  chars = piece.char_count()
  @alternatives.retain(id => tables.node(id).can_extend(@progress, piece, chars))
  proof if draft is :inside(outer, :text(text)) {
    chars_add_up(text, piece.bytes)
    prove every id in 0..tables.nodes.size {
      @alternatives.ids.has(id) == is_live(tables, draft.after(:piece(piece.bytes)), id)
    } by {
      piece_keeps(tables, outer, text, piece, @progress, id)
    }
  }

  @progress.length = add_text(@progress.length, chars)
  @progress.bytes = add_text(@progress.bytes, piece.size)
}

fn add_text(total: Size, more: Size) -> Size {
  Size.of(total + more) else panic("the piece was within the budget, which is a Size")
}

// Keeps the alternatives that the value may end on. If there are none, says what it lacks.
pub fn Level.close(edit self, tables: Tables, closing: Event) -> Reason? {
  proved require @is_within(tables) and not @alternatives.is_empty()
  claim @is_within(tables) and (result is none) == not @alternatives.is_empty()
  claim every id in 0..tables.nodes.size {
    @alternatives.ids.has(id)
      == ((old @alternatives.ids).has(id) and tables.nodes[id].can_close(old @progress))
  }

  claim result is none | some(:missing_field(_) | :too_few_items | :unexpected_value)
  claim never panics

  first = @alternatives.ids.first() else panic("an open value always has an alternative")
  @alternatives.retain(id => tables.node(id).can_close(@progress))
  if not @alternatives.is_empty() { return none }

  if tables.node(first).missing_field(@progress) is some(name) {
    return :missing_field(tables.name(name))
  }

  if closing is :close_list { :too_few_items } else { :unexpected_value }
}
