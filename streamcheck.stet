// Validates a document from its stream of events, without building the document.

pub module

// Events come from outside, so a release has to prove each index and sum.
must only panic explicitly

import ./budget
import ./events
import ./validator
import ./verdict

pub type Budget = budget.Budget
pub type Event = events.Event
pub type Validator = validator.Validator
pub type Verdict = verdict.Verdict
pub type Rejection = verdict.Rejection
pub type Reason = verdict.Reason

// Returns the verdict on a stream that you already hold in full.
pub fn validate(limits: Budget, stream: [Event]) -> Verdict {
  var checker = Validator.new(limits)
  _ = checker.feed_all(stream)
  checker.finish()
}
