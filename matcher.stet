// Keeps every alternative of a schema that the events so far still fit.
//
// Each open value has one set of nodes that it might be. An opening event gathers those from all of
// the outer value's alternatives, and the close strikes out each outer alternative whose nodes have
// all died. A node that several of them want is tracked once, so nested alternatives add up instead
// of multiplying.

import ./events { Event, count_is_full }
import ./level { Level, emptiness_is_tracked, level_is_limited }
import ./prepared { Prepared }
import ./proofs/live { has_live }
import ./proofs/steps { close_finds, no_match_is_the_end }
import ./spec/document { Draft, step_of }
import ./tables { Tables }
import ./verdict { Reason }

pub type Matcher {
  pub readonly prepared: Frozen<Prepared>,
  pub readonly innermost: Level,
  outer: List<Level> = [],
}
  claim @innermost.is_within(@prepared.tables)
  claim every around in @outer { around.is_within(@prepared.tables) }

pub spec fn Matcher.levels(self) -> Int { @outer.size + 1 }

// Says that it has a level for each of the draft's open values, with the nodes that are alive
// there.
pub spec fn Matcher.tracks(self, draft: Draft) -> Bool {
  @innermost.tracks(@prepared.tables, draft) and are_around(@outer, @prepared.tables, draft)
}

spec fn are_around(levels: [Level], tables: Tables, draft: Draft) -> Bool {
  :inside(outer, _) = draft else return levels.size == 0
  levels.last() is some(last)
    and outer.wants_value()
    and last.tracks(tables, outer)
    and are_around(levels[..levels.size - 1], tables, outer)
}

// Counts the ids in all of the levels, which are a level's only parts that vary in size.
pub spec fn Matcher.items_held(self) -> Int {
  Matcher { innermost, outer, prepared: _ } = self
  innermost.items_held() + outer.sum(around => around.items_held())
}

pub proof fn items_are_limited(matcher: Matcher) {
  spec tables = matcher.prepared.tables
  claim matcher.items_held() <= matcher.levels() * (tables.nodes.size + tables.field_names.size)

  level_is_limited(matcher.innermost, tables)

  // Each outer level has the same limit, so their sum has a multiple of it.
  prove every around in matcher.outer {
    around.items_held() <= tables.nodes.size + tables.field_names.size
  }
}

pub fn Matcher.new(take prepared: Frozen<Prepared>) -> Matcher {
  claim result.tracks(:empty) and has_live(prepared.tables, :empty)

  innermost = Level.for_document(prepared.tables)
  Matcher { prepared, innermost }
}

// Moves past an event that's in its place. If that eliminates the last alternative, says why.
pub fn Matcher.advance(edit self, event: Event, draft: ProofOnly<Draft>) -> Reason? {
  spec next = draft.after(step_of(event))
  proved require @tracks(draft) and has_live(@prepared.tables, draft) and next is not :broken
  proved require if next is :inside(_, :text(text)) { text.size <= 1 << 56 }
  claim (result is none) == has_live(@prepared.tables, next)
  claim if result is none { @tracks(next) }
  claim if result is some(reason) { reason.is_mismatch() }
  claim never panics except [count_is_full]

  match event {
    :null | :bool(_) | :int(_) | :float(_) | :text(_) =>
      @innermost.add_scalar(@prepared, event, draft)
    :open_list | :open_object | :open_text => @open(event, draft)
    :key(name) => {
      @innermost.add_key(@prepared.tables, name, draft)
      proof emptiness_is_tracked(@innermost, @prepared.tables, next)
      if @innermost.alternatives.is_empty() {
        return if @innermost.progress.is_repeat { :repeated_key } else { :unexpected_key }
      }
    }
    :piece(piece) => @innermost.add_piece(@prepared.tables, piece, draft)
    :close_list | :close_object | :close_text => {
      if @close(event, draft) is some(reason) { return reason }
    }
  }

  if @innermost.alternatives.is_empty() { :unexpected_value } else { none }
}

fn Matcher.open(edit self, opening: Event, draft: ProofOnly<Draft>) {
  proved require @tracks(draft) and draft.wants_value() and step_of(opening) is :open(_)
  claim @tracks(draft.after(step_of(opening)))
  claim never panics

  inner = @innermost.inner_level(@prepared, opening, draft)
  @outer.push(replace(edit @innermost, inner))
}

// If the value can't end here, says what it lacks.
fn Matcher.close(edit self, closing: Event, draft: ProofOnly<Draft>) -> Reason? {
  spec next = draft.after(step_of(closing))
  proved require @tracks(draft) and has_live(@prepared.tables, draft)
  proved require step_of(closing) is :close(_) and next is not :broken
  claim if result is some(reason) {
    reason.is_mismatch() and not has_live(@prepared.tables, next)
  } else {
    @tracks(next)
  }

  claim never panics except [count_is_full]

  spec (around, open) = if draft is :inside(a, b) { (a, b) } else { never }
  spec kind = if step_of(closing) is :close(given) { given } else { never }
  spec value = open.closed(kind) else never
  proof close_finds(@prepared.tables, around, open, kind, value, @innermost.progress)

  if @innermost.close(@prepared.tables, closing) is some(reason) {
    proof no_match_is_the_end(@prepared.tables, around, value)
    return reason
  }

  parent = @outer.pop() else panic("a close that's in its place has something to close")
  closed = replace(edit @innermost, parent)
  @innermost.add_closed(@prepared, closed.alternatives, proof_only(around), proof_only(value))
  none
}
