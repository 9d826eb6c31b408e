# Reviews

## 2027-01-07, at 697d93a
No bug was found.

### What was tried
All of it went through a built caller that got the package by `stet add`.
- 310,000 random cases, against a separate model in Python. They had recursive schemas, small budgets
  and limits, escapes, damaged bytes, and texts past 4,096 bytes. They were fed in chunks of 1, 2, 3
  or 7 bytes or whole, with `finish` after each. About 28,000 had a schema that matches nothing, which
  was refused. The rest agreed on the verdict, the place, the call that says to stop, the excerpt and
  how it prints. So did the reason, though the model doesn't tell a repeated key from an unexpected
  one, or say which field is missing.
- README.md's two examples, an empty upload, the same document twice, a byte order mark, NaN, ten
  million empty pieces, and four tasks that share a schema.
- Sizes and times: three million nested lists, a 30 MB key with the limit raised, 5 MB each of
  numbers that are hard to round, a Shape nested 100,000 deep, and 1 to 1,000 live alternatives.

### For the owner to decide
None of these is counted as a bug, and all but the last follow from something that README.md or
NOTES.md says. The likeliest to hurt comes first.
1. **An excerpt can leave out the character at fault.** With `text(max: 5_000)`, a text of 5,009
   characters is rejected at its 5,001st, and the excerpt has only the first 4,096. The ticket has it
   run through the deciding byte. This is NOTES.md's open question.
2. **An uploader can put control characters in a printed verdict.** A refused key that has a raw
   U+009B (a terminal's escape), U+202E (right-to-left override) or U+2028 (line separator) prints
   with them intact by `Console.print`, as in README.md's example. `Log.line` escapes them. The ticket
   asks for the upload's own bytes, but README.md only warns of HTML and JSON, and not of terminals or
   logs. The message can also be over 4 KB, or as long as a raised limit on keys allows.
3. **A key that the shape doesn't name may repeat.** `object([], others: int())` accepts
   `{"a":1,"a":2}`. Both values are checked, but two later parsers may keep different ones.
4. **A long list of allowed codes is slow, and no budget is about time.** Against a list of `any_of`
   8,000 five-digit literals (about as many as there are language codes), an 800 KB upload of 100,000
   codes took 6.7 s. With 250 literals it took 0.3 s, and with one, 16 ms. That's the sum that rule 8
   allows, but it's 8 microseconds a byte, where README.md's figure for small records is 30 ns.
5. **An event can cost more than rule 8 says,** on unusual schemas.
   - When 1,000 alternatives all name one `literal` of 100 KB, 100 `:text` events of it took 149 ms,
     against 0.4 ms for one alternative. That's a product. The same text in JSON isn't slowed.
   - With one live alternative behind a chain of 1,000 definitions that each name the next, 100,000
     ints took 5.9 s, against 4 ms behind one.
6. **`number` compares nearest floats.** `number(0.0, 2^53)` accepts `9007199254740993`, and
   `number(0.0, 1.0)` accepts `-1e-999`.
7. **`Schema.new` can take time that's the square of the definitions.** Where each is an object that
   requires the next, 4,000 took 0.1 s, 16,000 took 1.8 s and 64,000 took 39 s. Given last to first,
   the 64,000 took 49 ms. That only matters if schemas come from strangers.

## 2027-01-07, at 7514bd8
One bug was found. This review looked where the one above didn't.

### Bug: nested alternatives multiply when each lists the same definitions
**Input.** A tree has `kinds` kinds of node, each a definition, and a child may be any of them.
```stet
fn node(kinds: Int) -> Shape { any_of(List.filled_by(kinds, n => named("k{n}")) + [null()]) }

definitions = List.filled_by(kinds, n => {
  define("k{n}", object([required("c", node(kinds)), required("t", literal("k{n}"))]))
})

schema = Schema.new(list(node(kinds)), definitions)
```
- For time, the upload is a list of 20,000 trees, each `{"c":` 7 times, `null`, and `,"t":"k0"}`
  7 times. That's 2.2 MB, with a `depth` of 8 and room for its keys and text.
- For memory, it's `[` and then `{"c":` 100 times. That's 501 bytes, with a `depth` of 101.

**The right answer.** Only `kinds` objects are alive at each depth. Rule 8 in NOTES.md has an event
cost their sum, "never a product", and README.md says of memory that "nested alternatives don't
multiply it". So it should cost about what it does when `node(kinds)` is given a name by `define`,
and each child is `named("node")`. That schema accepts the same documents.

**What it did.** The verdicts are right, but time and memory both grow as the square of `kinds`.

| Kinds | Time | With `named("node")` | Memory that the 501 bytes add | With `named("node")` |
|-|-|-|-|-|
| 100 | 9.2 s | 1.0 s | | |
| 200 | 38 s | 2.0 s | 37 MB | 0.2 MB |
| 400 | 222 s | 3.7 s | 180 MB | 0.2 MB |
| 1,000 | | | 770 MB | 0.2 MB |

The memory is the program's resident size once `feed` has returned, less what it was with the schema
built. So each paused upload keeps that much. A `Validator` that's fed the same events does too.
The uploader chooses whether it happens: with `"t"` before `"c"`, the 222 s is 2 s.

No claim is false, since work isn't proved and the memory limit leaves out spare capacity. It's also
true that this schema, written out, mentions `kinds` × `kinds` names. It's counted as a bug because
the schema is a natural one for a syntax tree, and nothing warns against it.

### What else was tried
All of it went through a built caller that got the package by `stet add`, and none of it went wrong.
- 4.4 million streams of events on 16,000 random schemas, against a new model in Python. It tries
  every kind of event at each step, and checks the exact reason, including a repeated key against an
  unexpected one, and that a field that's named as missing is so. Each event went to a copy of the
  validator, while the original was fed something else. 50,000 uploads did the same with readers.
- 60,000 numbers at or beside a tie between two floats, exponents near 2^32 and 2^64, numbers of seven
  million digits with the limit raised, and ints around 2^63 and 2^64, against Python's.
- Every code point, raw and escaped, in a key, a literal and a text's count, with places and excerpts.
- 1.2 million short uploads against Python's parser: all runs of up to five of 15 tokens, each pair
  of bytes in a text, and each `\u` escape alone and in a pair.
- Uploads of over 4 GB, with a line, a column and a text's length past 2^32.
- `stet prove deps` in the caller, and `stet release` in a copy of the package.

### For the owner to decide
1. **The order of literals can make a JSON text 140 times as slow.** Take a list of `any_of` the
   1,600 literals `b`, `ab`, `aab` and so on, and 1 MB of the longest. Sorted, they took 39 ms.
   Arranged so that the shortest that's left is always in the middle, they took 5.5 s. That's
   README.md's gap on literals, and it takes a contrived schema.
2. **With alternatives, a message can point the uploader at the wrong thing.** If a `circle` has an
   int `size` and a `label` has a text one, `{"size":"3","kind":"circle"}` is blamed on `"c...`, and
   not on `"3"`. If either `radius` or `side` would do, `{}` is told only that it has no `radius`.
   The first is what SPEC.md asks for, and verdict.stet allows the second.
