// Takes one document's events in order, and keeps the first rejection.

import ./budget { Budget, Meter, depth_after, keys_in, text_in }
import ./events { Event, count_is_full }
import ./matcher { Matcher, items_are_limited }
import ./nesting { Nesting }
import ./proofs/completing { are_tables_for, live_means_allowed }
import ./proofs/live { has_live }
import ./schema { Schema }
import ./spec/document { Draft, step_of }
import ./spec/matching { Rules }
import ./verdict { Reason, Rejection, Verdict }

pub type Validator {
  internal readonly nesting: Nesting,
  internal readonly meter: Meter,
  internal readonly matcher: Matcher,
  // How many events have passed, which is the position of the next one.
  pub readonly position: Int = 0,
  internal readonly refusal: Reason? = none,
  // Only claims have these two, which are never built. The draft is the events that have passed.
  internal readonly rules: ProofOnly<Rules>,
  internal readonly draft: ProofOnly<Draft> = proof_only(:empty),
}
  claim are_tables_for(@matcher.prepared.tables, @rules)
  claim @nesting.follows(@draft) and @rules.may_yet_allow(@draft)
  claim @nesting.depth() <= @meter.budget.depth
  claim @matcher.levels() <= @meter.budget.depth + 2
  claim if @refusal is none { @matcher.levels() == @nesting.open_values() + 1 }
  claim if @refusal is none {
    @matcher.tracks(@draft) and has_live(@matcher.prepared.tables, @draft)
  }
  claim if @draft is :inside(_, :text(text)) { text.size <= @meter.text_bytes }
  claim @refusal is not some(:truncated)

pub fn Validator.new(schema: Schema, budget: Budget) -> Validator {
  claim never panics
  claim result.meter.budget == budget and identical(result.matcher.prepared, schema.prepared)
  claim identical(result.rules, schema.rules) and result.draft is :empty and result.refusal is none

  proof live_means_allowed(schema.prepared.tables, schema.rules, :empty)
  Validator {
    nesting: Nesting.new(),
    meter: Meter.new(budget),
    matcher: Matcher.new(schema.prepared),
    rules: schema.rules,
  }
}

// Checks the next event. Returns false if the document is rejected, by this event or an earlier
// one, so that you can stop reading it. True only means "so far": `finish` has the verdict.
pub fn Validator.feed(edit self, event: Event) -> Bool {
  spec before = old self
  spec next = before.draft.after(step_of(event))

  claim never panics except [count_is_full]
  claim terminates

  // An event passes just if it's within the budget, and the document could still come to match.
  claim if before.refusal is none {
    result == (before.can_afford([event]) and @rules.may_yet_allow(next))
  }

  // A rejection is final.
  claim result == (@refusal is none)
  claim if before.refusal is not none { identical(self, before) }

  // An event is out of place just if no document could have it there.
  claim if before.refusal is none { (@refusal is some(:out_of_place)) == (next is :broken) }
  claim identical(@draft, if result { next } else { before.draft })

  claim @meter.budget == before.meter.budget
    and identical(@matcher.prepared, before.matcher.prepared)
  claim identical(@rules, before.rules)
  claim @position == before.position + if result { 1 } else { 0 }
  claim if result { @has_counted(before, [event]) }
  claim if before.refusal is none {
    @is_over_budget() == (next is not :broken and not before.can_afford([event]))
  }

  if @refusal is not none { return false }

  proof live_means_allowed(@matcher.prepared.tables, @rules, next)
  @refusal = if @nesting.allows(event) {
    @meter.charge(event, @nesting.depth()) else @matcher.advance(event, @draft)
  } else {
    :out_of_place
  }

  if @refusal is not none { return false }

  @nesting.advance(event)
  @draft = proof_only(@draft.after(step_of(event)))
  @position = @position.checked_add(1) else count_is_full()
  true
}

// Feeds a batch of events, and returns false if the document is rejected.
pub fn Validator.feed_all(edit self, events: [Event]) -> Bool {
  spec before = old self
  claim never panics except [count_is_full]
  claim terminates
  claim result == (@refusal is none)
  claim if before.refusal is not none { identical(self, before) }
  claim identical(self, fed(before, events))
  claim 0 <= @position - before.position <= events.size
  claim if before.refusal is none { result == (@position - before.position == events.size) }
  claim every count in 0..=@position - before.position { before.can_afford(events[..count]) }
  claim if before.refusal is none and @refusal is some(reason) {
    spec taken = events[..@position - before.position + 1]
    (reason is :out_of_place) == (before.draft.after_events(taken) is :broken)
      and reason.is_over_budget() == (reason is not :out_of_place and not before.can_afford(taken))
  }

  // It passes just the events after which the document could still come to match.
  claim identical(@rules, before.rules)
    and identical(@draft, before.draft.after_events(events[..@position - before.position]))
  claim if before.refusal is none and not result {
    not (before.can_afford(events[..@position - before.position + 1])
      and @rules.may_yet_allow(
        before.draft.after_events(events[..@position - before.position + 1])
      ))
  }

  for at, event in events {
    invariant @position == before.position + at and @meter.budget == before.meter.budget
    invariant if before.refusal is none {
      @refusal is none
    } else {
      at == 0 and identical(self, before)
    }

    invariant identical(self, fed(before, events[..at]))
    invariant identical(@rules, before.rules)
      and identical(@draft, before.draft.after_events(events[..at]))
    invariant @has_counted(before, events[..at])
    invariant every count in 0..=at { before.can_afford(events[..count]) }

    if not @feed(event) {
      proof rejection_lasts(before, events, at + 1)
      break
    }
  }

  @refusal is none
}

// Returns the verdict on a stream that ends here. It changes nothing, so you can feed more later.
pub fn Validator.finish(self) -> Verdict {
  claim (result is :accepted)
    == (@refusal is none and @draft is :whole(document) and @rules.allow(document))
  claim if result is :rejected(rejection) {
    rejection.position == @position and rejection.reason == (@refusal else :truncated)
  }

  claim never panics

  if @refusal is none and @nesting.is_complete() { return :accepted }
  :rejected(Rejection { position: @position, reason: @refusal else :truncated })
}

// Says that it has the same schema and budget as another.
internal spec fn Validator.has_setup_of(self, other: Validator) -> Bool {
  @meter.budget == other.meter.budget
    and identical(@rules, other.rules)
    and identical(@matcher.prepared, other.matcher.prepared)
}

spec fn Validator.is_over_budget(self) -> Bool {
  @refusal is some(reason) and reason.is_over_budget()
}

// Says whether its counts are those of an earlier validator, plus these events.
spec fn Validator.has_counted(self, before: Validator, events: [Event]) -> Bool {
  @nesting.depth() == before.nesting.depth() + depth_after(events)
    and @meter.keys == before.meter.keys + keys_in(events)
    and @meter.text_bytes == before.meter.text_bytes + text_in(events)
}

// Says whether it would be within its budget at the end of these events.
spec fn Validator.can_afford(self, events: [Event]) -> Bool {
  @nesting.depth() + depth_after(events) <= @meter.budget.depth
    and @meter.keys + keys_in(events) <= @meter.budget.keys
    and @meter.text_bytes + text_in(events) <= @meter.budget.text_bytes
}

// What a validator becomes when it's fed these events, one call for each.
pub spec fn fed(start: Validator, events: [Event]) -> Validator {
  last = events.last() else return start
  before = fed(start, events[..events.size - 1])
  if before.refusal is none { fed_one(before, last) } else { before }
}

fn fed_one(start: Validator, event: Event) -> Validator {
  var next = copy start
  _ = next.feed(event)
  next
}

proof fn rejection_lasts(start: Validator, events: [Event], count: Int) {
  require 0 <= count <= events.size and fed(start, events[..count]).refusal is not none
  claim identical(fed(start, events), fed(start, events[..count]))

  if count < events.size { rejection_lasts(start, events[..events.size - 1], count) }
}

pub proof fn fed_in_two(start: Validator, events: [Event], pause: Int) {
  require 0 <= pause <= events.size
  claim identical(fed(fed(start, events[..pause]), events[pause..]), fed(start, events))

  if pause < events.size { fed_in_two(start, events[..events.size - 1], pause) }
}

// Counts the items in all of a validator's Lists and Sets. Each `items_held` names every field of
// its type, with no `..`, so a new field doesn't compile until it's counted or is seen to have a
// fixed size.
internal spec fn Validator.items_held(self) -> Int {
  Validator { nesting, matcher, meter, position: _, refusal: _, rules: _, draft: _ } = self
  Meter { budget: _, keys: _, text_bytes: _ } = meter
  nesting.items_held() + matcher.items_held()
}

// All that a validator holds is limited by its schema and its budget's depth, whatever it was fed.
// The two extra levels are the document's and an open text's.
pub proof fn memory_is_limited(checker: Validator) {
  spec depth = checker.meter.budget.depth
  spec tables = checker.matcher.prepared.tables
  claim checker.nesting.depth() <= depth and checker.matcher.levels() <= depth + 2
  claim checker.items_held() <= depth + (depth + 2) * (tables.nodes.size + tables.field_names.size)

  items_are_limited(checker.matcher)
}
