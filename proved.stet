// Laws about several calls. This file is only here for its proofs, and users can't import it.

import ./events { Event }
import ./validator { Validator, fed_in_two }

// Wherever a stream is paused, the validator ends up just as it would have without the pause. This
// starts from any validator, so it covers any number of pauses.
pub fn pausing_changes_nothing(start: Validator, events: [Event], pause: Size) -> ProofOnly<Bool> {
  proved require pause <= events.size
  claim result

  var paused = copy start, unpaused = copy start
  _ = paused.feed_all(events[..pause])
  _ = paused.feed_all(events[pause..])
  _ = unpaused.feed_all(events)

  proof fed_in_two(start, events, pause)
  proof_only(identical(paused, unpaused) and paused.finish() == unpaused.finish())
}
