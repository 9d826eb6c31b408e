// Takes one document's events in order, and keeps the first rejection.

import ./budget { Budget, Meter }
import ./events { Event }
import ./matcher { Matcher }
import ./nesting { Nesting }
import ./schema { Schema }
import ./verdict { Reason, Rejection, Verdict }

pub type Validator {
  nesting: Nesting,
  meter: Meter,
  matcher: Matcher,
  // How many events have passed, which is the position of the next one.
  pub readonly position: Int = 0,
  refusal: Reason? = none,
}

pub fn Validator.new(schema: Schema, budget: Budget) -> Validator {
  Validator {
    nesting: Nesting.new(),
    meter: Meter.new(budget),
    matcher: Matcher.new(schema.tables),
  }
}

// Checks the next event. Returns false if the document is rejected, by this event or an earlier
// one, so that you can stop reading it. True only means "so far": `finish` has the verdict.
pub fn Validator.feed(edit self, event: Event) -> Bool {
  if @refusal is not none { return false }

  @refusal = if @nesting.allows(event) {
    @meter.charge(event, @nesting.depth()) else @matcher.advance(event)
  } else {
    :out_of_place
  }

  if @refusal is not none { return false }

  @nesting.advance(event)
  @position += 1
  true
}

// Feeds a batch of events, and returns false if the document is rejected.
pub fn Validator.feed_all(edit self, events: [Event]) -> Bool {
  for event in events {
    if not @feed(event) { break }
  }

  @refusal is none
}

// Returns the verdict on a stream that ends here. It changes nothing, so you can feed more later.
pub fn Validator.finish(self) -> Verdict {
  if @refusal is none and @nesting.is_complete() { return :accepted }
  :rejected(Rejection { position: @position, reason: @refusal else :truncated })
}
