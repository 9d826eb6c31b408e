// Shows that an open value which fits a node can be finished, if the node's parts can be filled.

import ../node { Node }
import ../spec/document { Draft, Ending, Entry, Kind, Open, Step, Value, opened }
import ../tables { Tables }
import ./fitting { fills, fits, has_name, node_matches, slot }
import ./progress { is_valid }

pub spec fn can_fill(tables: Tables, choice: Int) -> Bool {
  any value: Value { fills(tables, choice, value) }
}

// Says that each part which a value of the node has to have can be filled.
pub spec fn is_completable(tables: Tables, node: Node) -> Bool {
  match node {
    :leaf(_) => true
    :list(item, length) => length.min == 0 or can_fill(tables, item)
    :tuple(items) => every item in items { can_fill(tables, item) }
    :object(fields) => every name in fields.required {
      fields.named.get(name) is some(choice) and can_fill(tables, choice)
    }
  }
}

// Says that the open value fits the node, and that nothing stands in the way of finishing it.
pub spec fn is_on_track(tables: Tables, node: Node, open: Open) -> Bool {
  is_valid(tables, node)
    and is_completable(tables, node)
    and fits(tables, node, open)
    and (open is not :keyed(_, _) or can_fill(tables, slot(tables, node, open)))
}

// Counts the steps that have to come before the close.
spec fn owed(tables: Tables, node: Node, open: Open) -> Int {
  claim result >= 0

  match (node, open) {
    (:leaf(:text(length)), :text(text)) => max(length.min - text.char_count(), 0)
    (:leaf(:literal(wanted)), :text(text)) => max(wanted.size - text.size, 0)
    (:list(_, length), :list(items)) => max(length.min - items.size, 0)
    (:tuple(choices), :list(items)) => max(choices.size - items.size, 0)
    (:object(fields), :object(entries)) => 2 * missing(tables, fields.required, entries)
    (:object(fields), :keyed(entries, key)) =>
      2 * missing(tables, fields.required, entries + [Entry { key, value: :list([]) }]) + 1
    (_, :keyed(_, _)) => 1
    else => 0
  }
}

spec fn missing(tables: Tables, names: [Size], entries: [Entry]) -> Int {
  names.count(name => not has_name(tables, entries, name))
}

// Says that a step takes it nearer to its close.
spec fn is_headway(tables: Tables, node: Node, outer: Draft, open: Open, step: Step) -> Bool {
  Draft.inside(outer, open).after(step) is :inside(same, next)
    and identical(same, outer)
    and is_on_track(tables, node, next)
    and owed(tables, node, next) < owed(tables, node, open)
}

proof fn text_goes_on(tables: Tables, node: Node, outer: Draft, text: [u8]) {
  require is_on_track(tables, node, :text(text)), owed(tables, node, :text(text)) > 0
  claim any step: Step { is_headway(tables, node, outer, :text(text), step) }

  if node is :leaf(:literal(wanted)) {
    prove is_headway(tables, node, outer, :text(text), :piece(wanted.bytes[text.size..]))
  } else {
    prove is_headway(tables, node, outer, :text(text), :piece(['a']))
  }
}

proof fn value_comes(tables: Tables, node: Node, outer: Draft, open: Open) {
  require is_on_track(tables, node, open), owed(tables, node, open) > 0
  require open is :list(_) | :keyed(_, _)
  claim any step: Step { is_headway(tables, node, outer, open, step) }

  prove every value: Value {
    if fills(tables, slot(tables, node, open), value) {
      is_headway(tables, node, outer, open, :value(value))
    }
  }
}

proof fn key_comes(tables: Tables, node: Node, outer: Draft, entries: [Entry]) {
  require is_on_track(tables, node, :object(entries)), owed(tables, node, :object(entries)) > 0
  claim any step: Step { is_headway(tables, node, outer, :object(entries), step) }

  if node is :object(fields)
      and fields.required.first_where(name => not has_name(tables, entries, name)) is some(name) {
    spec key = tables.field_names.key_at(name)
    prove tables.field_names.position(key) == name
    prove is_headway(tables, node, outer, :object(entries), :key(key))
  }
}

// Says that whatever `later` can become, so can `earlier`.
pub spec fn leads_to(earlier: Draft, later: Draft) -> Bool {
  every value: Value {
    if later.can_become(value) { earlier.can_become(value) }
  }
}

pub proof fn step_leads_on(draft: Draft, step: Step) {
  claim leads_to(draft, draft.after(step))

  prove every value: Value {
    if draft.after(step).can_become(value) { draft.can_become(value) }
  } by {
    prove every ending: Ending {
      identical(
        draft.after_all(Ending { steps: [step] + ending.steps }.steps),
        draft.after(step).after_all(ending.steps),
      )
    }
  }
}

pub spec fn can_end_as(tables: Tables, node: Node, outer: Draft, open: Open) -> Bool {
  any value: Value {
    node_matches(tables, node, value) and leads_to(:inside(outer, open), outer.with_value(value))
  }
}

pub proof fn value_can_end(tables: Tables, node: Node, outer: Draft, open: Open) {
  require is_on_track(tables, node, open)
  decreases owed(tables, node, open)
  claim can_end_as(tables, node, outer, open)

  if owed(tables, node, open) == 0 {
    value_closes(tables, node, outer, open)
    return
  }

  if open is :text(text) { text_goes_on(tables, node, outer, text) }
  if open is :object(entries) { key_comes(tables, node, outer, entries) }
  if open is :list(_) | :keyed(_, _) { value_comes(tables, node, outer, open) }

  prove every step: Step {
    if is_headway(tables, node, outer, open, step) { can_end_as(tables, node, outer, open) }
  } by {
    step_leads_on(:inside(outer, open), step)
    if Draft.inside(outer, open).after(step) is :inside(_, next) {
      value_can_end(tables, node, outer, next)
    }
  }
}

proof fn value_closes(tables: Tables, node: Node, outer: Draft, open: Open) {
  require is_on_track(tables, node, open), owed(tables, node, open) == 0
  claim can_end_as(tables, node, outer, open)

  spec kind: Kind = if open is :text(_) {
    :text
  } else if open is :list(_) {
    :list
  } else {
    :object
  }

  step_leads_on(:inside(outer, open), :close(kind))
}

// Some value matches a node whose parts can be filled.
pub proof fn has_an_example(tables: Tables, node: Node) {
  require is_valid(tables, node), is_completable(tables, node)
  claim any value: Value { node_matches(tables, node, value) }

  if node is :leaf(:anything | :null) {
    prove node_matches(tables, node, :scalar(:null))
  } else if node is :leaf(:bool(wanted)) {
    prove node_matches(tables, node, :scalar(:bool(wanted)))
  } else if node is :leaf(:int(bounds)) {
    prove node_matches(tables, node, :scalar(:int(bounds.min)))
  } else if node is :leaf(:number(low, _)) {
    prove node_matches(tables, node, :scalar(:float(low)))
  } else {
    spec kind: Kind = if node is :leaf(_) {
      :text
    } else if node is :object(_) {
      :object
    } else {
      :list
    }

    value_can_end(tables, node, :empty, opened(kind))
  }
}
