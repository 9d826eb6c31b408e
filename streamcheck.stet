// Validates a document from its stream of events, without building the document.

pub module

// Events come from outside, so a release has to prove each index and sum.
must only panic explicitly

import ./budget
import ./events
import ./schema
import ./validator
import ./verdict

pub type Budget = budget.Budget
pub type Event = events.Event
pub type Schema = schema.Schema
pub type SchemaError = schema.SchemaError
pub type Validator = validator.Validator
pub type Verdict = verdict.Verdict
pub type Rejection = verdict.Rejection
pub type Reason = verdict.Reason

// Returns the verdict on a stream that you already hold in full.
pub fn validate(schema: Schema, budget: Budget, stream: [Event]) -> Verdict {
  var checker = Validator.new(schema, budget)
  _ = checker.feed_all(stream)
  checker.finish()
}
