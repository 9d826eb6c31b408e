// Keeps every alternative of a schema that the events so far still fit.
//
// Each open value has one set of nodes that it might be. An opening event gathers those from all of
// the outer value's alternatives, and the close strikes out each outer alternative whose nodes have
// all died. A node that several of them want is tracked once, so nested alternatives add up instead
// of multiplying.

import ./events { Event, count_is_full }
import ./id_set { IdSet, size_is_limited }
import ./node { NodeId, Progress }
import ./tables { Tables }
import ./verdict { Reason }

// Many alternatives may want the same definition. One with more nodes than this is only gone
// through once for each event, and a smaller one is quicker to repeat than to remember.
const small_definition = 4

// One open value, or the document around them all.
type Level { alternatives: IdSet, progress: Progress = Progress {} }

pub type Matcher { pub readonly tables: Frozen<Tables>, innermost: Level, outer: List<Level> = [] }
  claim @innermost.is_within(@tables)
  claim every level in @outer { level.is_within(@tables) }

// A level only holds ids of the schema's own nodes and names.
spec fn Level.is_within(self, tables: Tables) -> Bool {
  @alternatives.is_below(tables.nodes.size) and @progress.seen.is_below(tables.names.size)
}

spec fn Level.ids_held(self) -> Int {
  Level { alternatives, progress } = self
  alternatives.ids_held() + progress.ids_held()
}

pub spec fn Matcher.levels(self) -> Int { @outer.size + 1 }

pub spec fn Matcher.has_alternative(self) -> Bool { not @innermost.alternatives.is_empty() }

// Neither count of an open text is more than this.
pub spec fn Matcher.text_so_far(self) -> Int {
  max(@innermost.progress.length, @innermost.progress.bytes)
}

// Counts the ids in all of the levels, which are a level's only parts that vary in size.
pub spec fn Matcher.ids_held(self) -> Int {
  Matcher { innermost, outer, tables: _ } = self
  innermost.ids_held() + outer.sum(level => level.ids_held())
}

pub proof fn ids_are_limited(matcher: Matcher) {
  spec tables = matcher.tables
  claim matcher.ids_held() <= matcher.levels() * (tables.nodes.size + tables.names.size)

  level_is_limited(matcher.innermost, tables)

  // Each outer level has the same limit, so their sum has a multiple of it.
  prove every level in matcher.outer { level.ids_held() <= tables.nodes.size + tables.names.size }
}

proof fn level_is_limited(level: Level, tables: Tables) {
  require level.is_within(tables)
  claim level.ids_held() <= tables.nodes.size + tables.names.size

  size_is_limited(level.alternatives, tables.nodes.size)
  size_is_limited(level.progress.seen, tables.names.size)
}

pub fn Matcher.new(take tables: Frozen<Tables>) -> Matcher {
  var alternatives = IdSet.new()
  _ = alternatives.add(tables.document)
  Matcher { tables, innermost: Level { alternatives } }
}

// Moves past an event that's in its place. If that eliminates the last alternative, says why.
pub fn Matcher.advance(edit self, event: Event) -> Reason? {
  proved require @has_alternative()
  proved require if event is :close_list | :close_object | :close_text { @levels() > 1 }
  proved require if event is :piece(piece) { @text_so_far() + piece.size <= 1 << 56 }
  claim never panics except [count_is_full]
  claim if result is some(reason) {
    not reason.is_over_budget() and reason is not :truncated | :out_of_place
  }

  match event {
    :null | :bool(_) | :int(_) | :float(_) | :text(_) =>
      @innermost.add_value(@tables, id => @tables.node(id).can_begin(event))
    :open_list | :open_object | :open_text => {
      inner = @innermost.inner_level(@tables, event)
      @outer.push(replace(edit @innermost, inner))
    }
    :key(name) => {
      @innermost.add_key(@tables, name)
      if @innermost.alternatives.is_empty() {
        return if @innermost.progress.is_repeat { :repeated_key } else { :unexpected_key }
      }
    }
    :piece(piece) => @innermost.add_piece(@tables, piece)
    :close_list | :close_object | :close_text => {
      if @innermost.close(@tables, event) is some(reason) { return reason }
      parent = @outer.pop() else panic("a close that's in its place has something to close")
      closed = replace(edit @innermost, parent)
      @innermost.add_value(@tables, id => closed.alternatives.has(id))
    }
  }

  if @innermost.alternatives.is_empty() { :unexpected_value } else { none }
}

// Returns the level for the value that an event opens.
fn Level.inner_level(self, tables: Tables, opening: Event) -> Level {
  proved require @is_within(tables)
  claim result.is_within(tables)
  claim never panics

  var found = List<NodeId>(), gathered = IdSet.new()
  for outer in @alternatives.ids {
    invariant every inner in found { inner < tables.nodes.size }

    choice = tables.choice(tables.node(outer).next_choice(@progress))
    gather(edit found, tables, choice.nodes, opening)
    for id in choice.definitions {
      invariant every inner in found { inner < tables.nodes.size }

      nodes = tables.definition(id)
      if nodes.size <= small_definition or gathered.add(id) {
        gather(edit found, tables, nodes, opening)
      }
    }
  }

  Level { alternatives: IdSet.of(found) }
}

fn gather(edit found: List<NodeId>, tables: Tables, nodes: [NodeId], opening: Event) {
  proved require every id in nodes { id < tables.nodes.size }
  claim never panics

  for id in nodes {
    if tables.node(id).can_begin(opening) { found.push(id) }
  }
}

// Moves past a whole value, which matches the nodes that `matches` is true of.
inline fn Level.add_value(edit self, tables: Tables, matches: fn(NodeId) -> Bool) {
  var tried = IdSet.new(), matched = IdSet.new()
  @alternatives.retain(outer => {
    choice = tables.choice(tables.node(outer).next_choice(@progress))
    choice.nodes.any(matches) or choice.definitions.any(id => {
      nodes = tables.definition(id)
      if nodes.size <= small_definition { return nodes.any(matches) }
      if tried.add(id) and nodes.any(matches) { _ = matched.add(id) }
      matched.has(id)
    })
  })

  @progress.length = Size.of(@progress.length + 1) else count_is_full()
}

fn Level.add_key(edit self, tables: Tables, name: Str) {
  proved require @is_within(tables)
  claim never panics

  @progress.key = tables.names.position(name)
  @progress.is_repeat = @progress.key is some(key) and not @progress.seen.add(key)
  @alternatives.retain(id => not tables.choice(tables.node(id).next_choice(@progress)).is_empty())
}

fn Level.add_piece(edit self, tables: Tables, piece: Str) {
  proved require @is_within(tables)
  proved require max(@progress.length, @progress.bytes) + piece.size <= 1 << 56
  claim never panics

  @alternatives.retain(id => tables.node(id).can_extend(@progress, piece))
  @progress.length = add_text(@progress.length, piece.char_count())
  @progress.bytes = add_text(@progress.bytes, piece.size)
}

fn add_text(total: Size, more: Size) -> Size {
  Size.of(total + more) else panic("the piece was within the budget, which is a Size")
}

// Keeps the alternatives that the value may end on. If there are none, says what it lacks.
fn Level.close(edit self, tables: Tables, closing: Event) -> Reason? {
  proved require @is_within(tables) and not @alternatives.is_empty()
  claim never panics

  first = @alternatives.ids.first() else panic("an open value always has an alternative")
  @alternatives.retain(id => tables.node(id).can_close(@progress))
  if not @alternatives.is_empty() { return none }

  if tables.node(first).missing_field(@progress) is some(name) {
    return :missing_field(tables.name(name))
  }

  if closing is :close_list { :too_few_items } else { :unexpected_value }
}
