// The alternatives that one open value might still be, and what each event does to them.

import ./events { Event, count_is_full }
import ./id_set { IdSet, size_is_limited }
import ./node { NodeId, Progress }
import ./tables { Tables }
import ./verdict { Reason }

// Many alternatives may want the same definition. One with more nodes than this is only gone
// through once for each event, and a smaller one is quicker to repeat than to remember.
const small_definition = 4

// One open value, or the document around them all.
pub type Level { pub readonly alternatives: IdSet, pub readonly progress: Progress = Progress {} }

// A level only holds ids of the schema's own nodes and names.
pub spec fn Level.is_within(self, tables: Tables) -> Bool {
  @alternatives.is_below(tables.nodes.size) and @progress.seen.is_below(tables.names.size)
}

pub spec fn Level.ids_held(self) -> Int {
  Level { alternatives, progress } = self
  alternatives.ids_held() + progress.ids_held()
}

pub proof fn level_is_limited(level: Level, tables: Tables) {
  require level.is_within(tables)
  claim level.ids_held() <= tables.nodes.size + tables.names.size

  size_is_limited(level.alternatives, tables.nodes.size)
  size_is_limited(level.progress.seen, tables.names.size)
}

// Returns the level around the whole document.
pub fn Level.for_document(tables: Tables) -> Level {
  Level { alternatives: IdSet.of([tables.document]) }
}

// Returns the level for the value that an event opens.
pub fn Level.inner_level(self, tables: Tables, opening: Event) -> Level {
  proved require @is_within(tables)
  claim result.is_within(tables)
  claim never panics

  var found = List<NodeId>(), gathered = IdSet.new()
  for outer in @alternatives.ids {
    invariant every inner in found { inner < tables.nodes.size }

    choice = tables.choice(tables.node(outer).next_choice(@progress))
    gather(edit found, tables, choice.nodes, opening)
    for id in choice.definitions {
      invariant every inner in found { inner < tables.nodes.size }

      nodes = tables.definition(id)
      if nodes.size <= small_definition or gathered.add(id) {
        gather(edit found, tables, nodes, opening)
      }
    }
  }

  Level { alternatives: IdSet.of(found) }
}

fn gather(edit found: List<NodeId>, tables: Tables, nodes: [NodeId], opening: Event) {
  proved require every id in nodes { id < tables.nodes.size }
  claim never panics

  for id in nodes {
    if tables.node(id).can_begin(opening) { found.push(id) }
  }
}

// Moves past a whole value, which matches the nodes that `matches` is true of.
pub inline fn Level.add_value(edit self, tables: Tables, matches: fn(NodeId) -> Bool) {
  var tried = IdSet.new(), matched = IdSet.new()
  @alternatives.retain(outer => {
    choice = tables.choice(tables.node(outer).next_choice(@progress))
    choice.nodes.any(matches) or choice.definitions.any(id => {
      nodes = tables.definition(id)
      if nodes.size <= small_definition { return nodes.any(matches) }
      if tried.add(id) and nodes.any(matches) { _ = matched.add(id) }
      matched.has(id)
    })
  })

  @progress.length = Size.of(@progress.length + 1) else count_is_full()
}

pub fn Level.add_key(edit self, tables: Tables, name: Str) {
  proved require @is_within(tables)
  claim never panics

  @progress.key = tables.names.position(name)
  @progress.is_repeat = @progress.key is some(key) and not @progress.seen.add(key)
  @alternatives.retain(id => not tables.choice(tables.node(id).next_choice(@progress)).is_empty())
}

pub fn Level.add_piece(edit self, tables: Tables, piece: Str) {
  proved require @is_within(tables)
  proved require max(@progress.length, @progress.bytes) + piece.size <= 1 << 56
  claim never panics

  @alternatives.retain(id => tables.node(id).can_extend(@progress, piece))
  @progress.length = add_text(@progress.length, piece.char_count())
  @progress.bytes = add_text(@progress.bytes, piece.size)
}

fn add_text(total: Size, more: Size) -> Size {
  Size.of(total + more) else panic("the piece was within the budget, which is a Size")
}

// Keeps the alternatives that the value may end on. If there are none, says what it lacks.
pub fn Level.close(edit self, tables: Tables, closing: Event) -> Reason? {
  proved require @is_within(tables) and not @alternatives.is_empty()
  claim never panics

  first = @alternatives.ids.first() else panic("an open value always has an alternative")
  @alternatives.retain(id => tables.node(id).can_close(@progress))
  if not @alternatives.is_empty() { return none }

  if tables.node(first).missing_field(@progress) is some(name) {
    return :missing_field(tables.name(name))
  }

  if closing is :close_list { :too_few_items } else { :unexpected_value }
}
