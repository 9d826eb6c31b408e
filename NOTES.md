# Notes

## Open questions about the spec
- **Does a pause have to outlive the process?** We took it to mean that the caller stops feeding
  and carries on later, or from a copy. A validator can't be saved to disk.
- **Are the budgets for keys and text per document, or per object and per text?** We took them to
  be totals for the document, with the keys' own bytes counted as text. A schema can limit one text.
- **Is a repeated key an error?** It is if the object's shape names that field. Other keys may
  repeat, and each of their values is checked. Catching those too would mean keeping the upload's
  keys, so memory would grow with the document.
- **Should there be a budget for events?** The spec names only depth, keys and text, so there's none.
  An upload of endless nulls under `anything()`, or of endless empty pieces under any `text`, is
  never rejected. It costs time but no memory, and the caller can watch `position`.
- **Should `number` compare a large int exactly?** It takes the nearest float, as most readers of
  JSON do, so `number(max: 2^53)` lets in 2^53 + 1. `int` is exact.

## What must always hold
1. A document is accepted exactly when it's one whole value that matches the schema and stays
   within the budget.
2. Rejection comes at the event that eliminates the last alternative or exceeds a budget, neither
   sooner nor later, and the verdict gives that event's position.
3. Nothing gets past a budget.
4. Memory never grows with the length of a list.
5. Pausing between any two events doesn't change the verdict.
6. A rejection is final, whatever is fed afterward.
7. No stream of events, however broken, crashes the caller.
8. An event costs about the sum of the live alternatives and its text's length, never a product.

## Other rules
- An alternative that no value could complete never counts as alive, so it doesn't put off a
  rejection. A budget isn't looked ahead at: it only rejects the event that exceeds it.
- An event with several faults is rejected for the first of these: it's out of place, it's over
  `depth`, `keys` or `text_bytes`, or it doesn't match the schema.
- A stream that's empty or stops early is `truncated`, at the position of the event that didn't come.
- Any event after the document's end is `out_of_place`.
- `finish` changes nothing, so more events may be fed after it.
- A text that arrives in pieces doesn't count toward `depth`.
- Keys and literals are compared byte for byte, with no Unicode normalization.
- `number` compares an int as its nearest float. NaN only matches `anything`.
- A schema with several faults is refused for one of them, and which one isn't promised.
- A document of 2^56 events or more may overflow a count, which is a panic.
