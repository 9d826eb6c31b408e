// What a validator says about a document.

import ./printable { printable }

pub type Verdict = accepted | rejected(Rejection)

// The position is the offending event's, counting from 0. For a truncated document, it's where the
// next event would have been.
pub data Rejection { position: Int, reason: Reason }

pub type Reason =
  // No document could have this event here, such as a key in a list, or a second top-level value.
  | out_of_place
  // The stream ended before the document did.
  | truncated
  // The event went over a budget.
  | too_deep
  | too_many_keys
  | too_much_text
  // The event eliminated the schema's last alternative. One item too many is an unexpected value.
  | unexpected_value
  | too_few_items
  | unexpected_key
  | repeated_key
  // A required field that's missing from one of the alternatives that got this far.
  | missing_field(Text)

pub fn Reason.is_over_budget(self) -> Bool { self is :too_deep | :too_many_keys | :too_much_text }

// Says that the schema is why.
internal spec fn Reason.is_mismatch(self) -> Bool {
  not @is_over_budget() and self is not :out_of_place | :truncated
}

pub Verdict is Shown {
  fn text(self) -> Text {
    match self {
      :accepted => "accepted"
      :rejected(rejection) => "rejected at event {rejection.position}: {rejection.reason}"
    }
  }
}

pub Reason is Shown {
  fn text(self) -> Text {
    match self {
      :out_of_place => "no document can have this event here"
      :truncated => "the document isn't finished"
      :too_deep => "the nesting is over the budget's depth"
      :too_many_keys => "there are more keys than the budget's keys"
      :too_much_text => "there is more text than the budget's text_bytes"
      :unexpected_value => "the schema doesn't allow this value here"
      :too_few_items => "the list has too few items"
      :unexpected_key => "the schema doesn't allow this key here"
      :repeated_key => "the object already has this key"
      :missing_field(name) => "the object has no field named {printable(name)}"
    }
  }
}
