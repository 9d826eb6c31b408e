// A slow validator, written from the spec's words. It holds the whole stream, tries one alternative
// at a time, and calls none of the package's code.

import streamcheck { Budget, Event }
import streamcheck/shape { Bounds, Definition, Field, Leaf, Shape }

// Where a stream stops being the start of some matching value, and whether that value is whole.
pub data Reach { end: Int, is_whole: Bool }

pub data Model { definitions: [Definition], events: [Event] }

// Returns the position of the first event that takes the stream over budget.
pub fn first_overrun(budget: Budget, events: [Event]) -> Int? {
  var depth = 0, keys = 0, bytes = 0
  for position, event in events {
    if event is :open_list | :open_object { depth += 1 }
    if event is :close_list | :close_object { depth -= 1 }
    if event is :key(_) { keys += 1 }
    if event is :key(text) | :text(text) | :piece(text) { bytes += text.size }
    if depth > budget.depth or keys > budget.keys or bytes > budget.text_bytes { return position }
  }

  none
}

// Says whether any value matches, without using the definitions that it's already inside.
pub fn Model.is_possible(self, wanted: Shape, inside: [Text] = []) -> Bool {
  match wanted {
    :leaf(_) => true
    :list(item, length) => length.min == 0 or @is_possible(item, inside)
    :tuple(items) => items.all(item => @is_possible(item, inside))
    :object(fields, _) => fields.all(f => not f.is_required or @is_possible(f.value, inside))
    :any_of(alternatives) => alternatives.any(alternative => @is_possible(alternative, inside))
    :named(name) => not inside.has(name) and @is_possible(@lookup(name), inside + [name])
  }
}

// Matches the value that starts at `at`. `tried` has the definitions being tried there already.
pub fn Model.reach(self, wanted: Shape, at: Int, tried: [Text] = []) -> Reach {
  if at == @events.size or not @is_possible(wanted) { return stuck(at) }

  match wanted {
    :leaf(leaf) => @reach_leaf(leaf, at)
    :list(item, length) => @reach_list([], item, length, at)
    :tuple(items) =>
      @reach_list(items, :any_of([]), Bounds { min: items.size, max: items.size }, at)
    :object(fields, others) => @reach_object(fields, others, at)
    :any_of(alternatives) => best(alternatives.map(other => @reach(other, at, tried)), at)
    :named(name) => if tried.has(name) {
      stuck(at)
    } else {
      @reach(@lookup(name), at, tried + [name])
    }
  }
}

fn Model.reach_leaf(self, leaf: Leaf, at: Int) -> Reach {
  unlimited = Bounds { min: 0, max: Int.max_value() }
  is_match = match (leaf, @events[at]) {
    (:anything, :open_list) => return @reach_list([], :leaf(:anything), unlimited, at)
    (:anything, :open_object) => return @reach_object([], :leaf(:anything), at)
    (:anything, :open_text) => return @reach_pieces(:text(unlimited), at)
    (:anything, :null | :bool(_) | :int(_) | :float(_) | :text(_)) => true
    (:null, :null) => true
    (:bool(wanted), :bool(value)) => value == wanted
    (:int(bounds), :int(value)) => bounds.min <= value <= bounds.max
    (:number(low, high), :int(value)) => low <= F64(value) <= high
    (:number(low, high), :float(value)) => low <= value <= high
    (:text(_) | :literal(_), :open_text) => return @reach_pieces(leaf, at)
    (_, :text(text)) => is_whole_text(leaf, text)
    else => false
  }

  if is_match { whole(at + 1) } else { stuck(at) }
}

fn Model.reach_pieces(self, leaf: Leaf, start: Int) -> Reach {
  var at = start + 1, text = ""
  while @events.get(at) is some(:piece(piece)) {
    text.add(piece)
    if leaf is :literal(wanted) and not wanted.starts_with(text) { return stuck(at) }
    if leaf is :text(length) and text.char_list().size > length.max { return stuck(at) }
    at += 1
  }

  if @events.get(at) is some(:close_text) and is_whole_text(leaf, text) {
    whole(at + 1)
  } else {
    stuck(at)
  }
}

fn Model.reach_list(self, leading: [Shape], rest: Shape, length: Bounds, start: Int) -> Reach {
  if @events[start] is not :open_list { return stuck(start) }

  var at = start + 1, count = 0
  while @events.get(at) is not some(:close_list) {
    if count == length.max { return stuck(at) }
    item = @reach(leading.get(count) else rest, at)
    if not item.is_whole { return item }
    at = item.end
    count += 1
  }

  if count >= length.min { whole(at + 1) } else { stuck(at) }
}

fn Model.reach_object(self, fields: [Field], others: Shape, start: Int) -> Reach {
  if @events[start] is not :open_object { return stuck(start) }

  var at = start + 1, had = List<Text>()
  while @events.get(at) is some(:key(key)) {
    field = fields.first_where(f => f.name == key)
    wanted = field?.value else others
    if (field is not none and had.has(key)) or not @is_possible(wanted) { return stuck(at) }
    had.push(key)
    value = @reach(wanted, at + 1)
    if not value.is_whole { return value }
    at = value.end
  }

  has_all = fields.all(f => not f.is_required or had.has(f.name))
  if @events.get(at) is some(:close_object) and has_all { whole(at + 1) } else { stuck(at) }
}

fn Model.lookup(self, name: Str) -> Shape {
  @definitions.first_where(definition => definition.name == name)?.value else panic("undefined")
}

fn is_whole_text(leaf: Leaf, text: Str) -> Bool {
  match leaf {
    :literal(wanted) => text == wanted
    :text(length) => length.min <= text.char_list().size <= length.max
    else => false
  }
}

fn best(tries: [Reach], at: Int) -> Reach {
  tries.max_by(reach => (reach.end, reach.is_whole)) else stuck(at)
}

fn stuck(end: Int) -> Reach { Reach { end, is_whole: false } }

fn whole(end: Int) -> Reach { Reach { end, is_whole: true } }
