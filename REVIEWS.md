# Reviews

## 2027-01-07, at 697d93a
No bug was found.

### What was tried
All of it went through a built caller that got the package by `stet add`.
- 310,000 random cases, against a separate model in Python. They had recursive schemas, small budgets
  and limits, escapes, damaged bytes, and texts past 4,096 bytes. They were fed in chunks of 1, 2, 3
  or 7 bytes or whole, with `finish` after each. About 28,000 had a schema that matches nothing, which
  was refused. The rest agreed on the verdict, the place, the call that says to stop, the excerpt and
  how it prints. So did the reason, though the model doesn't tell a repeated key from an unexpected
  one, or say which field is missing.
- README.md's two examples, an empty upload, the same document twice, a byte order mark, NaN, ten
  million empty pieces, and four tasks that share a schema.
- Sizes and times: three million nested lists, a 30 MB key with the limit raised, 5 MB each of
  numbers that are hard to round, a Shape nested 100,000 deep, and 1 to 1,000 live alternatives.

### For the owner to decide
None of these is counted as a bug, and all but the last follow from something that README.md or
NOTES.md says. The likeliest to hurt comes first.
1. **An excerpt can leave out the character at fault.** With `text(max: 5_000)`, a text of 5,009
   characters is rejected at its 5,001st, and the excerpt has only the first 4,096. The ticket has it
   run through the deciding byte. This is NOTES.md's open question.
2. **An uploader can put control characters in a printed verdict.** A refused key that has a raw
   U+009B (a terminal's escape), U+202E (right-to-left override) or U+2028 (line separator) prints
   with them intact by `Console.print`, as in README.md's example. `Log.line` escapes them. The ticket
   asks for the upload's own bytes, but README.md only warns of HTML and JSON, and not of terminals or
   logs. The message can also be over 4 KB, or as long as a raised limit on keys allows.
3. **A key that the shape doesn't name may repeat.** `object([], others: int())` accepts
   `{"a":1,"a":2}`. Both values are checked, but two later parsers may keep different ones.
4. **A long list of allowed codes is slow, and no budget is about time.** Against a list of `any_of`
   8,000 five-digit literals (about as many as there are language codes), an 800 KB upload of 100,000
   codes took 6.7 s. With 250 literals it took 0.3 s, and with one, 16 ms. That's the sum that rule 8
   allows, but it's 8 microseconds a byte, where README.md's figure for small records is 30 ns.
5. **An event can cost more than rule 8 says,** on unusual schemas.
   - When 1,000 alternatives all name one `literal` of 100 KB, 100 `:text` events of it took 149 ms,
     against 0.4 ms for one alternative. That's a product. The same text in JSON isn't slowed.
   - With one live alternative behind a chain of 1,000 definitions that each name the next, 100,000
     ints took 5.9 s, against 4 ms behind one.
6. **`number` compares nearest floats.** `number(0.0, 2^53)` accepts `9007199254740993`, and
   `number(0.0, 1.0)` accepts `-1e-999`.
7. **`Schema.new` can take time that's the square of the definitions.** Where each is an object that
   requires the next, 4,000 took 0.1 s, 16,000 took 1.8 s and 64,000 took 39 s. Given last to first,
   the 64,000 took 49 ms. That only matters if schemas come from strangers.
