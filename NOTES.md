# Notes

## Open questions about the spec
None.

## What must always hold
1. A document is accepted exactly when it's one whole value that matches the schema and stays
   within the budget.
2. Rejection comes at the event that eliminates the last alternative or exceeds a budget, neither
   sooner nor later, and the verdict gives that event's position. A JSON reader says to stop in the
   call that brings the deciding byte, and its verdict gives a place.
3. Nothing gets past a budget.
4. Memory never grows with the length of a list. For each level of depth, a paused validator or
   reader keeps at most a few words for each of the schema's alternatives and field names, however
   the schema is written.
5. Pausing between any two events doesn't change the verdict.
6. A rejection is final, whatever is fed afterward.
7. No stream of events or bytes, however broken, crashes the caller.
8. An event costs about the sum of the live alternatives and its text's length, never a product.
   So does a text in a JSON upload, however it's escaped or cut into chunks, and whatever order the
   literals are listed in. Places that list the same alternatives cost about what one named list
   does, and a name for a name costs nothing. There are two exceptions, and neither is for memory:
   - Where places list different alternatives, an event may go through each list once.
   - A text may cost a step for each literal that's allowed there, and separate literals may each be
     compared with it for as long as the two agree.
9. However an upload is cut into chunks, the verdict, its reason, its place and its excerpt are the
   same.
10. An upload is accepted exactly when it's JSON, no key or number is too long, and its events would
    be accepted.
11. What a reader holds is limited by the schema, the depth budget and the limit on keys and
    numbers. It never grows with a list, a text, whitespace or a chunk.
12. An excerpt is always the upload's own bytes, from the rejection's place on, and never ends inside
    a character, an escape or a pair of escapes.
13. A printed verdict or excerpt never has one of these characters from the upload: U+007F to U+009F,
    U+061C, U+200E, U+200F, U+2028 to U+202E, and U+2066 to U+2069.

## Other rules
- A pause is in memory. A validator or a reader can't be saved to disk.
- The budgets for keys and text are totals for the document, and keys' own bytes count as text.
- Only a key that the object's shape names can't repeat.
- There's no budget for events, so endless nulls, empty pieces or whitespace are never rejected.
- An alternative that no value could complete never counts as alive, so it doesn't put off a
  rejection. A budget isn't looked ahead at: it only rejects the event that exceeds it.
- An event with several faults is rejected for the first of these: it's out of place, it's over
  `depth`, `keys` or `text_bytes`, or it doesn't match the schema.
- A stream that's empty or stops early is `truncated`, at the position of the event that didn't come.
- Any event after the document's end is `out_of_place`.
- `finish` changes nothing, so more events or bytes may be fed after it.
- A text that arrives in pieces doesn't count toward `depth`.
- Keys and literals are compared byte for byte, with no Unicode normalization.
- `number` compares an int as its nearest float, so `number(max: 2^53)` lets in 2^53 + 1. NaN only
  matches `anything`.
- Where several alternatives each lack a field, which one is named isn't promised.
- A missing field's name is printed with the same escapes as an excerpt, though it's the schema's.
- A schema with several faults is refused for one of them, and which one isn't promised.
- A document of 2^56 events or bytes, or more, may overflow a count, which is a panic.

### Reading JSON
- JSON is RFC 8259, strictly: one value in valid UTF-8, with no byte order mark or unpaired
  surrogate escape. Anything else is not JSON, at the first byte that no such upload could have
  there. An upload that stops early is truncated, at its end.
- Keys and texts are decoded before they're compared or counted.
- A number with no fraction or exponent is an int if it fits in 64 signed bits. Any other is its
  nearest float, or an infinity if it's too large.
- A bracket, a brace, a key, `true`, `false` or `null` is judged at its last byte. A comma or a colon
  is only judged as JSON, so one item too many is blamed on the item.
- A number is judged when the next byte shows that it's complete, before that byte is judged. So
  where the schema refuses 0, `01` is an unexpected value. The upload's end completes only a number
  that's the whole document.
- A text is judged as if each quote and each character were an event. A character is judged at the
  last byte of its UTF-8, its escape or its pair of escapes.
- A key or a number may have 4,096 bytes as written, not counting quotes, unless the caller sets
  another limit. The byte that passes it makes it too long, unless that byte is itself not JSON.
- A place is a byte offset from 0, and a line and a column from 1. Only a line feed ends a line, and
  the column is one more than the characters begun earlier on it. Except for not JSON and truncated,
  it's the first byte of the offending key, value, bracket or brace.
- A rejection has an excerpt just if the schema or a budget is the reason. It runs from the place
  through the deciding byte, without the byte that showed a number to be complete. It's partial if
  it stops before the end of its key or value. A bracket or a brace is shown alone, and is whole.
- An excerpt of a text stops at the last character that's within its first 4,096 bytes as written,
  not counting quotes, whatever the limit on keys and numbers is. A key or a number is never cut.
