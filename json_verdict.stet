// What a JSON reader says about an upload.

import ./excerpt { Excerpt }
import ./place { Place }
import ./verdict { Reason }

pub type JsonVerdict = accepted | rejected(JsonRejection)

// The place is the first byte of the offending key, value, bracket or brace. For an upload that
// isn't JSON, it's the first byte that JSON can't have there, and for a truncated one, its end.
// There's an excerpt just if the schema or a budget is the reason.
pub data JsonRejection { place: Place, reason: JsonReason, excerpt: Excerpt? = none }

// These aren't cases of Reason, since a program that feeds events would then have to match them.
pub type JsonReason =
  | not_json
  // A key or a number has more bytes than the reader's limit.
  | too_long
  // It's JSON so far, but it's truncated, or over a budget, or it doesn't match the schema.
  | document(Reason)

pub JsonVerdict is Shown {
  fn text(self) -> Text {
    match self {
      :accepted => "accepted"
      :rejected(rejection) => {
        found = if rejection.excerpt is some(excerpt) { " (found {excerpt})" } else { "" }
        "rejected at {rejection.place}: {rejection.reason}{found}"
      }
    }
  }
}

pub JsonReason is Shown {
  fn text(self) -> Text {
    match self {
      :not_json => "this isn't JSON"
      :too_long => "the key or number is too long"
      :document(reason) => "{reason}"
    }
  }
}
