# Notes

## Open questions about the spec
None.

## What must always hold
1. A document is accepted exactly when it's one whole value that matches the schema and stays
   within the budget, so nothing gets past a budget. An upload is accepted exactly when it's JSON,
   no key or number is too long, and its events would be accepted.
2. Rejection comes at the event that eliminates the last alternative or exceeds a budget, neither
   sooner nor later, and the verdict gives that event's position. A JSON reader says to stop in the
   call that brings the deciding byte, and its verdict gives a place.
3. A rejection is final, whatever is fed afterward.
4. Neither a pause between events nor the way that an upload is cut into chunks changes the verdict,
   its reason, its place or its excerpt.
5. What a validator or a reader holds is limited by the schema, the depth budget and a reader's
   limit on keys and numbers. It never grows with a list, a text, whitespace or a chunk. For each
   level of depth, a paused one keeps at most a few words for each of the schema's alternatives and
   field names, however the schema is written.
6. No stream of events or bytes, however broken, crashes the caller.
7. An event costs about the sum of the live alternatives and its text's length, never a product.
   So does a text in a JSON upload, however it's escaped or cut into chunks, and whatever order the
   literals are listed in. Places that allow the same alternatives cost about what one named choice
   does, and a name for a name costs nothing. There are two exceptions, and neither is for memory:
   - Where places allow different alternatives, an event may go through each of those choices once.
   - A text may cost a step for each literal that's allowed there, and separate literals may each be
     compared with it for as long as the two agree.
8. An excerpt is always the upload's own bytes, from the rejection's place on, and never ends inside
   a character, an escape or a pair of escapes.
9. A printed verdict or excerpt never has one of these characters from the upload: U+007F to U+009F,
   U+061C, U+200E, U+200F, U+2028 to U+202E, and U+2066 to U+2069.

## Other rules
These are the ones that neither SPEC.md nor README.md gives.

### Schemas and events
- A pause is in memory. A validator or a reader can't be saved to disk.
- An event that's over several budgets is rejected for the first of `depth`, `keys` and
  `text_bytes`.
- A stream that's empty or stops early is `truncated` at the position of the event that didn't come.
- A text that arrives in pieces doesn't count toward `depth`.
- Keys and literals are compared byte for byte, with no Unicode normalization.
- `number` compares an int as its nearest float, so `number(max: 2^53)` lets in 2^53 + 1. NaN only
  matches `anything`.
- Where several alternatives each lack a field, which one is named isn't promised.
- A missing field's name is printed with the same escapes as an excerpt, though it's the schema's.
- A schema with several faults is refused for one of them, and which one isn't promised.

### Which byte of JSON decides
- A bracket, a brace, a key, `true`, `false` or `null` is judged at its last byte. A comma or a
  colon is only judged as JSON, so one item too many is blamed on the item.
- A number is judged when the next byte shows that it's complete, before that byte is judged. So
  where the schema refuses 0, `01` is an unexpected value. The upload's end completes only a number
  that's the whole document.
- A text is judged as if each quote and each character were an event. A character is judged at the
  last byte of its UTF-8, its escape or its pair of escapes.
- The byte that passes the limit on a key or a number makes it too long, unless that byte is itself
  not JSON.

### Places and excerpts
- Only a line feed ends a line, and the column is one more than the characters begun earlier on it.
- An excerpt shows a bracket or a brace alone, and that's never partial.
- The 4,096 bytes that an excerpt keeps of a text don't count its quotes, and don't change with the
  limit on keys and numbers. A key or a number is never cut.
