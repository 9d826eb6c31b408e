# streamcheck
This package checks a JSON upload against a schema as its bytes arrive, without building the
document. Use it on an upload that's too large or too hostile to hold in memory. It tells you to
stop as soon as the upload can no longer match or goes over your budget, and it says where and why.
For CBOR or any format like it, your own parser can [feed it events](#checking-another-format).

Add it with `stet add DIR acme/streamcheck`, where DIR is this folder and `acme` is a scope of
yours.

## Checking a JSON upload
Describe what you accept, make a reader with a budget, and feed it each chunk. Then ask for the
verdict.

```stet
import acme/streamcheck { Budget, JsonReader, Schema }
import acme/streamcheck/shape { int, object, required, text }

fn main() {
  schema = Schema.new(object([required("name", text()), required("qty", int(1, 999))]))
  upload = `{"qty":12,"name":7}`

  var reader = JsonReader.new(schema, Budget { depth: 8, keys: 100, text_bytes: 1_000 })
  for chunk in upload.bytes.chunks(5) {
    if not reader.feed(chunk) { break }  // It's rejected, so stop reading.
  }

  verdict = reader.finish()
  Console.print("{verdict}")

  // Or word your own reply.
  if verdict is :rejected(rejection) and rejection.excerpt is some(excerpt) {
    Console.print("Please check {excerpt}")
  }
}
```

That program prints:

```text
rejected at line 1, column 18 (byte 17): the schema doesn't allow this value here (found 7)
Please check 7
```

| Call | What it does |
|-|-|
| `Schema.new(shape, definitions = [])` | It prepares a schema, which any number of readers can share. It fails with a `SchemaError` if the schema is faulty, or if nothing could match it. |
| `JsonReader.new(schema, budget, max_key_or_number_bytes = 4_096)` | It starts one upload. The limit counts bytes as they're written, without a key's quotes. Texts and whitespace have no such limit. |
| `feed(chunk)` | It takes bytes, which may be none, or cut inside a character. It returns false once the upload is rejected. True only means "so far". |
| `finish()` | It gives the verdict on an upload that ends here. That's `:accepted`, or `:rejected` with a `place`, a `reason` and perhaps an `excerpt`. It changes nothing, so you can feed more afterward. |

To pause, stop calling `feed`. A reader is an ordinary value that you can keep or copy, and it
borrows nothing from your buffers.

JSON means RFC 8259, strictly: one value in valid UTF-8, with no byte order mark or unpaired
surrogate escape. Keys and texts are decoded before they're compared or counted. A number with no
fraction or exponent is an int if it fits in 64 signed bits. Any other is its nearest float, or an
infinity if it's too large. NOTES.md says just which byte decides each rejection.

### What a rejection says
The reason is `:not_json`, `:too_long`, or `:document(reason)` with one of the reasons that
verdict.stet lists, as in `:document(:truncated)`. The place has a `byte` from 0, and a `line` and a
`column` from 1. It's the first byte of the offending key, value, bracket or brace. For `:not_json`
it's the first byte that JSON can't have there, and for a truncated upload it's the end.

When the schema or a budget is the reason, the `excerpt` has the offending key, value, bracket or
brace. Its `text` is as the uploader wrote it, quotes and escapes included, from the place through
the deciding byte, or to a number's last digit. It `is_partial` if it stops before the end of its
key or value, and then prints with dots, as in `(found "abcd...)`. So that a reader doesn't grow
with a text, an excerpt has only the characters in a text's first 4,096 bytes, as written.

**An excerpt is untrusted input.** Its `text` may have characters that steer a terminal, or that
break or reorder a line of a log, so print the excerpt itself there, and not its `text`. A printed
excerpt or verdict shows each of these as `\u` and four lowercase hex digits: U+007F to U+009F,
U+061C, U+200E, U+200F, U+2028 to U+202E, and U+2066 to U+2069. You still have to escape either one
before you put it in HTML or JSON.

## Shapes
You build a schema from these functions, which are in `streamcheck/shape`.

| Shape | Matches |
|-|-|
| `null()`, `bool()`, `exact_bool(b)` | Those values |
| `int(min, max)` | An int. `1.0` isn't one |
| `number(min, max)` | An int or a float. By default, any that's finite |
| `text(min, max)`, `literal(s)` | A text of that many code points, or just that text |
| `list(item, min, max)`, `tuple(items)` | A list of like items, or one with a shape for each item |
| `object(fields, others)` | `required(name, shape)` and `optional(name, shape)` fields, in any order. Other keys are refused, unless `others` gives their values a shape |
| `any_of(shapes)` | Any of the alternatives. They need no tag, and a tag may come last |
| `named(name)` | The `define(name, shape)` that you gave `Schema.new`. This allows recursion |
| `anything()`, `nothing()` | Every value, or none |

Bounds are inclusive, and you can leave them out. A field that an object names can't be given twice.
Its other keys aren't remembered, so they may repeat, and each of their values is checked.

## Budgets
A document may use all of its budget, and no more.

| Field | Limits |
|-|-|
| `depth` | The lists and objects that are open at once |
| `keys` | The keys in the whole document |
| `text_bytes` | The UTF-8 bytes of all the document's texts and keys |

No budget limits a list's length, which costs no memory. Give the list a `max` if you want one.
Nor does one limit empty pieces, so to bound a whole upload, stop once `validator.position` is past
the number of events that you allow. With JSON, where whitespace is free too, count the bytes.

## Checking another format
A `Validator` checks a document from its events, which your parser makes.

```stet
import acme/streamcheck { Budget, Event, Schema, Validator }
import acme/streamcheck/shape { any_of, int, list, literal, object, required, text }

fn main() {
  schema = Schema.new(any_of([
    object([required("kind", literal("sum")), required("data", list(int()))]),
    object([required("kind", literal("join")), required("data", list(text()))]),
  ]))

  // {"data": [1], "kind": "join"}
  upload: List<Event> = [
    :open_object, :key("data"), :open_list, :int(1), :close_list,
    :key("kind"), :text("join"), :close_object,
  ]

  var validator = Validator.new(schema, Budget { depth: 8, keys: 1_000, text_bytes: 100_000 })
  for event in upload {
    if not validator.feed(event) { break }  // It's rejected, so stop reading.
  }

  // Prints "rejected at event 6: the schema doesn't allow this value here".
  Console.print("{validator.finish()}")
}
```

| Value | Its events |
|-|-|
| A scalar | `:null`, `:bool(b)`, `:int(n)`, `:float(x)` or `:text(s)` |
| A list | `:open_list`, its items, `:close_list` |
| An object | `:open_object`, a `:key(name)` before each value, `:close_object` |
| A text too long to hold | `:open_text`, any number of `:piece(s)` cut between characters, `:close_text` |

A key is always one event, so have your parser limit how much of one it buffers.

| Call | What it does |
|-|-|
| `Validator.new(schema, budget)` | It starts one document. You can pause or copy a validator, just as you can a reader. |
| `feed(event)`, `feed_all(events)` | They return false once the document is rejected. True only means "so far". |
| `finish()` | It returns `:accepted`, or `:rejected` with a `position` and a `reason`. Positions count events from 0. It changes nothing, so you can feed more afterward. |
| `validate(schema, budget, events)` | It does all of that for events that you already hold. |

demo/main.stet is a longer example, with a recursive schema and a list of a million items.

## What an upload costs
An event costs about the sum of the alternatives that are still alive and its text's length. The
alternatives that one place allows are its *choice*. Places that have the same choice, in any order,
cost about what one named choice does, and a name for a name costs nothing. For each level of depth,
a paused validator or reader keeps at most a few words for each of the schema's alternatives and
field names, however the schema is written.

No budget is about time, so know that these three can be slow:
- **Many different choices.** Where places allow different alternatives, an event may go through
  each of those choices once.
- **Many literals.** A text may cost a step for each literal that's allowed there. In JSON or in
  pieces, each is also compared with the text for as long as the two agree.
- **A long chain of required definitions.** Where each is an object that requires the next,
  `Schema.new` may take time that's the square of their number. It's quick if they're given last to
  first.

These figures are rough, and come from one machine. bench/main.stet times long and hostile streams
on yours.

| Work | Time |
|-|-|
| A byte of JSON in small records | 30 ns |
| A byte of a long JSON text, with one alternative or a thousand | 16 ns |
| A byte of JSON's whitespace | 6 ns |
| An event with one alternative | 45 ns |
| Each other alternative that's alive for an event | 10 ns more |
| A definition that an event wants, if it has over four alternatives, counting those it includes | Up to 200 ns more |
| A node in a syntax tree of 200 kinds, whose children all have the same choice | 12 µs |
| A node in that tree, if each kind's child may be any kind but its own | 120 µs |
| A JSON text that may be any of 8,000 five-digit codes | 100 µs |
| An 800 KB upload of 100,000 such codes | 10 s |
| `Schema.new` on a chain of 16,000 required definitions | 2 s |

## What's proved
A reader turns an upload into events and gives them to a validator. Much is proved of the validator,
and less of the reader. **That a reader accepts just the right uploads is only tested,** and so are
the reason and the place that it gives.

These hold for every upload of JSON:
- However it's cut into chunks, the reader ends up the same, and so do the verdict, its reason, its
  place and its excerpt.
- No upload makes a reader panic or loop forever, apart from the overflow below.
- Once a call has said to stop, later chunks change nothing, and the verdict is a rejection.
- However long the upload, a reader holds just a validator and a limited number of bytes: 4,354,
  plus 4 for each byte of `max_key_or_number_bytes`, plus 1 for each alternative in the whole
  prepared schema.
- A decoded character of a text is refused exactly when it's over the budget, or the document could
  no longer match. If it's both, the budget is blamed. Decoding it and handing it to that check are
  only tested.
- A rejection has an excerpt exactly when the schema or a budget is the reason.
- An excerpt is made from the upload's own bytes, from the place's `byte` on, with none skipped.
  Where it ends is only tested.

These hold for every schema, budget and stream of events:
- A document is accepted exactly when it's one whole value that matches the schema and stays within
  the budget.
- An event is rejected exactly when it takes the document over a budget, or when no further events
  could make the document match. The verdict gives that event's position.
- The reason is `out_of_place` if no document could have that event there. Otherwise it's a budget
  if the event exceeds one, and only then the schema. It's `truncated` just at the stream's end.
- No stream makes a validator panic or loop forever, apart from the overflow below.
- What a validator holds doesn't grow with a list, a text or an object, and nested alternatives
  don't multiply it. It's at most `depth + 2` times this: a few counters, and one number for each
  alternative and field name in the whole prepared schema.
- Pausing between any two events leaves the validator, and so the verdict, the same.
- A rejection is final: later events change nothing.
- `Schema.new` fails exactly when a bound is bad or NaN, a field or a definition is given twice, a
  name is undefined, or no document matches.

The main claims are on `validate`, `feed`, `finish` and `Schema.new`, and in proved.stet,
validator.stet, json_reader_claims.stet and buffered.stet. spec/ says what they mean by a document
and by a match, and proofs/ has the lemmas, which you needn't read.

### Where the proofs stop
- They start from a `Shape`. It's also proved that `int()`, `text()` and `list(item)` have no hidden
  limit, that `number()` takes every finite float, and that names and literals keep their spelling.
  Whatever else the functions in shape.stet do is only tested.
- "Could still match" ignores the budget, and allows an ending of any size.
- The memory limits count the items that a validator or a reader keeps between calls. They leave out
  what a call uses while it runs, spare capacity, and the name of a missing field in a rejection.
- Running out of memory isn't covered.

## What's checked at run time
- A count that overflows is a panic. That takes at least 2^56 events or bytes.
- `Schema.new` checks its own ids, and panics if a Shape is nested too deep for the stack. No
  document reaches that code.

## What's only tested
These promises rest on tests, and have no proof:
- **A reader gives the right verdict.** That covers which uploads are JSON, which events they stand
  for, when a key or a number is too long, a rejection's reason and place, and which call says to
  stop. The tests compare all of that with a separate slow parser.
- **An excerpt ends where this page says.** It has only whole characters and escapes, and it says
  rightly whether it's partial.
- **Printing escapes the characters that are listed above,** in an excerpt and in a verdict.
- **The exact reason is the right one.** That covers which budget or which kind of mismatch is
  blamed, which missing field is named, and which `SchemaError` a faulty schema gets.
- **The proofs mean by a match what this page does.** The tests compare verdicts on random schemas
  with a separate slow validator.
- **Memory stays small when it's measured in bytes,** with spare capacity included. That a prepared
  schema is about the size of its shapes isn't proved either.
- **The work grows as [What an upload costs](#what-an-upload-costs) says.** The tests count steps,
  so none of them checks the figures on time.
