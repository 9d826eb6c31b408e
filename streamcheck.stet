// Validates a document from its stream of events, without building the document.

pub module

// Events come from outside, so a release has to prove each index and sum.
must only panic explicitly

import ./budget { covers }
import ./events { count_is_full }
import ./schema
import ./validator
import ./verdict

pub type Budget = budget.Budget
pub type Event = events.Event
pub type Schema = schema.Schema
pub type SchemaError = schema.SchemaError
pub type Validator = validator.Validator
pub type Verdict = verdict.Verdict
pub type Rejection = verdict.Rejection
pub type Reason = verdict.Reason

// Returns the verdict on a stream that you already hold in full.
pub fn validate(schema: Schema, budget: Budget, stream: [Event]) -> Verdict {
  spec passed = if result is :rejected(rejection) { rejection.position } else { stream.size }

  // No stream, however broken, crashes the caller or keeps it waiting forever.
  claim never panics except [count_is_full]
  claim terminates

  // Nothing gets past a budget.
  claim 0 <= passed <= stream.size
  claim every count in 0..=passed { covers(budget, stream[..count]) }

  // A budget is only blamed at the event that exceeds it, and truncation at the end.
  claim if result is :rejected(rejection) {
    (rejection.reason is :truncated) == (passed == stream.size)
  }

  claim if result is :rejected(rejection) and rejection.reason.is_over_budget() {
    not covers(budget, stream[..passed + 1])
  }

  var checker = Validator.new(schema, budget)
  _ = checker.feed_all(stream)
  checker.finish()
}
