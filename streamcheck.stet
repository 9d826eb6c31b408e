// Validates a document from its stream of events or its JSON bytes, without building the document.

pub module

// Events come from outside, so a release has to prove each index and sum.
must only panic explicitly

import ./budget { covers }
import ./events { count_is_full }
import ./excerpt
import ./json_reader
import ./json_verdict
import ./place
import ./proofs/completing { live_means_allowed, start_was_allowed }
import ./schema
import ./spec/document { draft_of }
import ./validator
import ./verdict

pub type Budget = budget.Budget
pub type Event = events.Event
pub type Schema = schema.Schema
pub type SchemaError = schema.SchemaError
pub type Validator = validator.Validator
pub type Verdict = verdict.Verdict
pub type Rejection = verdict.Rejection
pub type Reason = verdict.Reason

pub type JsonReader = json_reader.JsonReader
pub type JsonVerdict = json_verdict.JsonVerdict
pub type JsonRejection = json_verdict.JsonRejection
pub type JsonReason = json_verdict.JsonReason
pub type Place = place.Place
pub type Excerpt = excerpt.Excerpt

// Returns the verdict on a stream that you already hold in full.
pub fn validate(schema: Schema, budget: Budget, stream: [Event]) -> Verdict {
  spec passed = if result is :rejected(rejection) { rejection.position } else { stream.size }
  spec rules = schema.rules
  claim 0 <= passed <= stream.size

  // A stream is accepted just if it's one whole value that matches, and stays within the budget.
  claim (result is :accepted)
    == (draft_of(stream) is :whole(document)
      and rules.allow(document)
      and every count in 0..=stream.size { covers(budget, stream[..count]) })

  // A rejection is never late: until then, the document could still have come to match.
  claim every count in 0..=passed { rules.may_yet_allow(draft_of(stream[..count])) }

  // Nor is it early: after its event, the document is over budget or nothing could make it match.
  claim if passed < stream.size {
    not covers(budget, stream[..passed + 1])
      or not rules.may_yet_allow(draft_of(stream[..passed + 1]))
  }

  // No stream, however broken, crashes the caller or keeps it waiting forever.
  claim never panics except [count_is_full]
  claim terminates

  // Nothing gets past a budget.
  claim every count in 0..=passed { covers(budget, stream[..count]) }

  // Truncation is blamed just at the end. Any other event is blamed for its place if no document
  // could have it there, or else for the budget if it's over that, and only then for the schema.
  claim if result is :rejected(rejection) {
    (rejection.reason is :truncated) == (passed == stream.size)
  }

  claim if result is :rejected(Rejection { reason, position: _ }) and passed < stream.size {
    spec is_misplaced = draft_of(stream[..passed + 1]) is :broken
    spec is_over = not is_misplaced and not covers(budget, stream[..passed + 1])
    (reason is :out_of_place) == is_misplaced
      and (reason is :too_deep | :too_many_keys | :too_much_text) == is_over
      and reason.is_over_budget() == is_over
  }

  var checker = Validator.new(schema, budget)
  _ = checker.feed_all(stream)

  proof {
    spec count = checker.position
    live_means_allowed(schema.prepared.tables, rules, draft_of(stream))
    prove every earlier in 0..=count { rules.may_yet_allow(draft_of(stream[..earlier])) } by {
      start_was_allowed(rules, stream[..count], earlier)
    }
  }

  checker.finish()
}
