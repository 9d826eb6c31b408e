// Counts the steps that a hostile upload takes. Unlike a time, that's the same on every machine.

import runtime
import streamcheck { Event, Schema, Validator }
import streamcheck/shape { Shape, literal, tuple }
import ./helpers { roomy }

pub fn steps_so_far() -> Int {
  runtime.read(:test_steps) else panic("a test's steps are counted")
}

// Returns the steps that a whole document takes, which has to be accepted.
pub fn steps_for_events(schema: Schema, events: [Event]) -> Int {
  var validator = Validator.new(schema, roomy)
  before = steps_so_far()
  expect validator.feed_all(events) and validator.finish() == :accepted
  steps_so_far() - before
}

// A tree whose every node could be any of `kinds` kinds until after its child.
pub fn tagged_last(kinds: Int, child: Shape) -> List<Shape> {
  List.filled_by(kinds, kind => tuple([child, literal("kind{kind}")]))
}
