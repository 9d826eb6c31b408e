// Keeps every alternative of a schema that the events so far still fit.
//
// Each open value has one set of nodes that it might be. An opening event gathers those from all of
// the outer value's alternatives, and the close strikes out each outer alternative whose nodes have
// all died. A node that several of them want is tracked once, so nested alternatives add up instead
// of multiplying.

import ./events { Event, count_is_full }
import ./level { Level, level_is_limited }
import ./tables { Tables }
import ./verdict { Reason }

pub type Matcher { pub readonly tables: Frozen<Tables>, innermost: Level, outer: List<Level> = [] }
  claim @innermost.is_within(@tables)
  claim every around in @outer { around.is_within(@tables) }

pub spec fn Matcher.levels(self) -> Int { @outer.size + 1 }

pub spec fn Matcher.has_alternative(self) -> Bool { not @innermost.alternatives.is_empty() }

// Neither count of an open text is more than this.
pub spec fn Matcher.text_so_far(self) -> Int {
  max(@innermost.progress.length, @innermost.progress.bytes)
}

// Counts the ids in all of the levels, which are a level's only parts that vary in size.
pub spec fn Matcher.ids_held(self) -> Int {
  Matcher { innermost, outer, tables: _ } = self
  innermost.ids_held() + outer.sum(around => around.ids_held())
}

pub proof fn ids_are_limited(matcher: Matcher) {
  spec tables = matcher.tables
  claim matcher.ids_held() <= matcher.levels() * (tables.nodes.size + tables.names.size)

  level_is_limited(matcher.innermost, tables)

  // Each outer level has the same limit, so their sum has a multiple of it.
  prove every around in matcher.outer { around.ids_held() <= tables.nodes.size + tables.names.size }
}

pub fn Matcher.new(take tables: Frozen<Tables>) -> Matcher {
  innermost = Level.for_document(tables)
  Matcher { tables, innermost }
}

// Moves past an event that's in its place. If that eliminates the last alternative, says why.
pub fn Matcher.advance(edit self, event: Event) -> Reason? {
  proved require @has_alternative()
  proved require if event is :close_list | :close_object | :close_text { @levels() > 1 }
  proved require if event is :piece(piece) { @text_so_far() + piece.size <= 1 << 56 }
  claim never panics except [count_is_full]
  claim if result is some(reason) {
    not reason.is_over_budget() and reason is not :truncated | :out_of_place
  }

  match event {
    :null | :bool(_) | :int(_) | :float(_) | :text(_) =>
      @innermost.add_value(@tables, id => @tables.node(id).can_begin(event))
    :open_list | :open_object | :open_text => {
      inner = @innermost.inner_level(@tables, event)
      @outer.push(replace(edit @innermost, inner))
    }
    :key(name) => {
      @innermost.add_key(@tables, name)
      if @innermost.alternatives.is_empty() {
        return if @innermost.progress.is_repeat { :repeated_key } else { :unexpected_key }
      }
    }
    :piece(piece) => @innermost.add_piece(@tables, piece)
    :close_list | :close_object | :close_text => {
      if @innermost.close(@tables, event) is some(reason) { return reason }
      parent = @outer.pop() else panic("a close that's in its place has something to close")
      closed = replace(edit @innermost, parent)
      @innermost.add_value(@tables, id => closed.alternatives.has(id))
    }
  }

  if @innermost.alternatives.is_empty() { :unexpected_value } else { none }
}
