// Shows that a draft has a live alternative just if it can still become an accepted document.

import ../events { Event }
import ../spec/document { Draft, Ending, Open, Step, Value, step_of }
import ../spec/matching { Rules }
import ../tables { Tables }
import ./finishing { can_end_as, can_fill, is_completable, leads_to, step_leads_on, value_can_end }
import ./fitting { fills, fits, has_alternatives, node_matches, offers }
import ./live { has_live, is_live, live_with_value, slot_of }

pub spec fn accepts(tables: Tables, value: Value) -> Bool {
  fills(tables, slot_of(tables, :empty, tables.document), value)
}

pub spec fn can_be_accepted(tables: Tables, draft: Draft) -> Bool {
  any value: Value { accepts(tables, value) and draft.can_become(value) }
}

// Says that the tables have no dead ends.
pub spec fn is_pruned(tables: Tables) -> Bool {
  opaque

  can_fill(tables, slot_of(tables, :empty, tables.document))
    and every choice in 0..tables.choices.size {
      (can_fill(tables, choice) or not has_alternatives(tables, choice))
        and every id in 0..tables.nodes.size {
          if offers(tables, choice, id) { is_completable(tables, tables.nodes[id]) }
        }
    }
}

// No step brings a draft back to life.
proof fn was_live(tables: Tables, draft: Draft, step: Step, id: Int) {
  require is_live(tables, draft.after(step), id)
  claim has_live(tables, draft)

  if step is :close(kind) and draft is :inside(outer, open) and open.closed(kind) is some(value) {
    live_with_value(tables, outer, value, id)
  }
}

proof fn was_live_throughout(tables: Tables, draft: Draft, steps: [Step]) {
  require has_live(tables, draft.after_all(steps))
  decreases steps.size
  claim has_live(tables, draft)

  if steps.first() is some(step) {
    was_live_throughout(tables, draft.after(step), steps[1..])
    prove every id in 0..tables.nodes.size {
      if is_live(tables, draft.after(step), id) { has_live(tables, draft) }
    } by {
      was_live(tables, draft, step, id)
    }
  }
}

// A rejection never comes too soon.
proof fn acceptable_is_live(tables: Tables, draft: Draft, value: Value) {
  require accepts(tables, value), draft.can_become(value)
  claim has_live(tables, draft)

  prove every ending: Ending {
    if identical(draft.after_all(ending.steps), :whole(value)) { has_live(tables, draft) }
  } by {
    was_live_throughout(tables, draft, ending.steps)
  }
}

spec fn depth_of(draft: Draft) -> Int {
  claim result >= 0

  if draft is :inside(outer, _) { depth_of(outer) + 1 } else { 0 }
}

// A rejection never comes too late.
proof fn live_is_acceptable(tables: Tables, draft: Draft, id: Int) {
  require is_pruned(tables), is_live(tables, draft, id)
  decreases depth_of(draft)
  claim can_be_accepted(tables, draft)

  if draft is :inside(outer, open) {
    prove every parent in 0..tables.nodes.size {
      if is_live(tables, outer, parent) and offers(tables, slot_of(tables, outer, parent), id) {
        can_be_accepted(tables, draft)
      }
    } by {
      offered_can_end(tables, slot_of(tables, outer, parent), id, outer, open)
      prove every value: Value {
        if node_matches(tables, tables.nodes[id], value)
            and leads_to(draft, outer.with_value(value)) {
          can_be_accepted(tables, draft)
        }
      } by {
        unfold fills(tables, slot_of(tables, outer, parent), value)
        live_is_acceptable(tables, outer.with_value(value), parent)
      }
    }
  } else if draft is :empty {
    empty_is_acceptable(tables)
  }
}

proof fn offered_can_end(tables: Tables, choice: Int, id: Int, outer: Draft, open: Open) {
  require is_pruned(tables),
    0 <= id < tables.nodes.size,
    offers(tables, choice, id),
    fits(tables, tables.nodes[id], open)
  claim can_end_as(tables, tables.nodes[id], outer, open)

  value_can_end(tables, tables.nodes[id], outer, open)
}

proof fn empty_is_acceptable(tables: Tables) {
  require is_pruned(tables)
  claim can_be_accepted(tables, :empty)

  prove every value: Value { Draft.empty.can_become(value) } by {
    step_leads_on(:empty, :value(value))
  }
}

proof fn live_means_acceptable(tables: Tables, draft: Draft) {
  require is_pruned(tables)
  claim has_live(tables, draft) == can_be_accepted(tables, draft)

  prove every id in 0..tables.nodes.size {
    if is_live(tables, draft, id) { can_be_accepted(tables, draft) }
  } by {
    live_is_acceptable(tables, draft, id)
  }

  prove every value: Value {
    if accepts(tables, value) and draft.can_become(value) { has_live(tables, draft) }
  } by {
    acceptable_is_live(tables, draft, value)
  }
}

pub spec fn are_tables_for(tables: Tables, rules: Rules) -> Bool {
  opaque

  is_pruned(tables) and every value: Value { accepts(tables, value) == rules.allow(value) }
}

pub proof fn live_means_allowed(tables: Tables, rules: Rules, draft: Draft) {
  require are_tables_for(tables, rules)
  claim has_live(tables, draft) == rules.may_yet_allow(draft)
  claim if draft is :whole(value) { has_live(tables, draft) == rules.allow(value) }
  claim if draft is :broken { not has_live(tables, draft) }

  live_means_acceptable(tables, draft)
}

// If a stream may yet be allowed, so could each shorter one.
pub proof fn start_was_allowed(rules: Rules, events: [Event], count: Int) {
  require 0 <= count <= events.size, rules.may_yet_allow(Draft.empty.after_events(events))
  claim rules.may_yet_allow(Draft.empty.after_events(events[..count]))

  if count < events.size {
    spec earlier = events[..events.size - 1]
    step_leads_on(Draft.empty.after_events(earlier), step_of(events[events.size - 1]))
    start_was_allowed(rules, earlier, count)
  }
}
