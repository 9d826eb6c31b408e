# streamcheck
Validates a document from its stream of events, without building the document. Use it on an upload
that's too large or too hostile to hold in memory. It reads JSON straight from its bytes (see
[JSON](#json)). For CBOR or any format like it, your parser makes the events.

Add it with `stet add DIR acme/streamcheck`, where DIR is this folder and `acme` is a scope of yours.

```stet
import acme/streamcheck { Budget, Event, Schema, Validator }
import acme/streamcheck/shape { any_of, int, list, literal, object, required, text }

fn main() {
  schema = Schema.new(any_of([
    object([required("kind", literal("sum")), required("data", list(int()))]),
    object([required("kind", literal("join")), required("data", list(text()))]),
  ]))

  // {"data": [1], "kind": "join"}
  upload: List<Event> = [
    :open_object, :key("data"), :open_list, :int(1), :close_list,
    :key("kind"), :text("join"), :close_object,
  ]

  var validator = Validator.new(schema, Budget { depth: 8, keys: 1_000, text_bytes: 100_000 })
  for event in upload {
    if not validator.feed(event) { break }  // It's rejected, so stop reading.
  }

  // Prints "rejected at event 6: the schema doesn't allow this value here".
  Console.print("{validator.finish()}")
}
```

demo/main.stet is a longer example, with a recursive schema and a list of a million items.

## Calls
| Call | What it does |
|-|-|
| `Schema.new(shape, definitions = [])` | Prepares a schema, for any number of validators. Fails with a `SchemaError` if it's faulty, or if nothing could match it. |
| `Validator.new(schema, budget)` | Starts one document. |
| `feed(event)`, `feed_all(events)` | Return false once the document is rejected. True only means "so far". |
| `finish()` | Returns `:accepted`, or `:rejected` with a `position` and a `reason`. Positions count events from 0. |
| `validate(schema, budget, events)` | Does all of that for events that you already hold. |

To pause, stop calling `feed`. A validator is an ordinary value that you can store or copy, and it
borrows nothing from your buffers. verdict.stet lists the reasons for a rejection.

## Events
| Value | Its events |
|-|-|
| A scalar | `:null`, `:bool(b)`, `:int(n)`, `:float(x)` or `:text(s)` |
| A list | `:open_list`, its items, `:close_list` |
| An object | `:open_object`, a `:key(name)` before each value, `:close_object` |
| A text too long to hold | `:open_text`, any number of `:piece(s)` cut between characters, `:close_text` |

A key is always one event, so have your parser limit how much of one it buffers.

## JSON
```stet
import acme/streamcheck { Budget, JsonReader, Schema }
import acme/streamcheck/shape { int, object, required, text }

fn main() {
  schema = Schema.new(object([required("name", text()), required("qty", int(1, 999))]))
  upload = "\{\"qty\":12,\n \"name\":7}"

  var reader = JsonReader.new(schema, Budget { depth: 8, keys: 100, text_bytes: 1_000 })
  for chunk in upload.bytes.chunks(5) {
    if not reader.feed(chunk) { break }  // It's rejected, so stop reading.
  }

  // rejected at line 2, column 9 (byte 19): the schema doesn't allow this value here (found 7)
  verdict = reader.finish()
  Console.print("{verdict}")

  // Or word your own reply. This prints "Please check 7".
  if verdict is :rejected(rejection) and rejection.excerpt is some(excerpt) {
    Console.print("Please check {excerpt}")
  }
}
```

| Call | What it does |
|-|-|
| `JsonReader.new(schema, budget, max_key_or_number_bytes = 4_096)` | Starts one upload. The limit counts bytes as they're written, without a key's quotes. Texts and whitespace have no such limit. |
| `feed(chunk)` | Takes bytes, which may be none, or cut inside a character. Returns false once the upload is rejected. True only means "so far". |
| `finish()` | Returns `:accepted`, or `:rejected` with a `place`, a `reason` and perhaps an `excerpt`, for an upload that ends here. It changes nothing, and you can copy a reader too. |

The reason is `:not_json`, `:too_long`, or `:document(reason)` with one of a validator's reasons, as
in `:document(:truncated)`. The place has a `byte` from 0, and a `line` and a `column` from 1. It's
the first byte of the offending key, value, bracket or brace. For `:not_json` it's the first byte
that JSON can't have there, and for a truncated upload, its end.

When the schema or a budget is the reason, the `excerpt` has the offending key, value, bracket or
brace. Its `text` is as the uploader wrote it, quotes and escapes included, from the place through
the deciding byte, or to a number's last digit. It `is_partial` if it stops before the end of its key
or value, and then prints with dots, as in `(found "abcd...)`. So that a reader doesn't grow with a
text, an excerpt has only the characters in a text's first 4,096 bytes, as written.

**An excerpt is untrusted input.** Its `text` may have characters that steer a terminal, or that
break or reorder a line of a log, so print the excerpt itself there, and not its `text`. A printed
excerpt or verdict shows each of these as `\u` and four lowercase hex digits: U+007F to U+009F,
U+061C, U+200E, U+200F, U+2028 to U+202E, and U+2066 to U+2069. You still have to escape either one
before you put it in HTML or JSON.

JSON means RFC 8259, strictly: one value in valid UTF-8, with no byte order mark or unpaired
surrogate escape. Keys and texts are decoded before they're compared or counted. A number with no
fraction or exponent is an int if it fits in 64 signed bits. Any other is its nearest float, or an
infinity if it's too large. NOTES.md says just which byte decides each rejection.

## Shapes
| Shape | Matches |
|-|-|
| `null()`, `bool()`, `exact_bool(b)` | Those values |
| `int(min, max)` | An int. `1.0` isn't one |
| `number(min, max)` | An int or a float. By default, any that's finite |
| `text(min, max)`, `literal(s)` | A text of that many code points, or just that text |
| `list(item, min, max)`, `tuple(items)` | A list of like items, or one with a shape for each item |
| `object(fields, others)` | `required(name, shape)` and `optional(name, shape)` fields, in any order. Other keys are refused, unless `others` gives their values a shape |
| `any_of(shapes)` | Any of the alternatives. They need no tag, and a tag may come last |
| `named(name)` | The `define(name, shape)` that you gave `Schema.new`. This allows recursion |
| `anything()`, `nothing()` | Every value, or none |

Bounds are inclusive, and you can leave them out. A field that an object names can't be given twice.
Its other keys aren't remembered, so they may repeat, and each of their values is checked.

## Budgets
| Field | Limits |
|-|-|
| `depth` | The lists and objects that are open at once |
| `keys` | The keys in the whole document |
| `text_bytes` | The UTF-8 bytes of all the document's texts and keys |

No budget limits a list's length, which costs no memory. Give the list a `max` if you want one.
Nor does one limit empty pieces, so to bound a whole upload, stop once `validator.position` is past
the number of events that you allow. With JSON, where whitespace is free too, count the bytes.

## What an upload costs
An event costs about the sum of the live alternatives and its text's length. Places that list the
same alternatives, in any order, cost about what one named list does, and a name for a name costs
nothing. For each level of depth, a paused validator or reader keeps at most a few words for each of
the schema's alternatives and field names, however the schema is written.

No budget is about time, so know that these can be slow:
- **Many different lists.** Where places list different alternatives, an event may go through each
  list once. In a syntax tree of 200 kinds, where each kind's child may be any kind but its own, a
  node takes about 120 µs. If they all have the same list, it takes about 12 µs.
- **Many literals.** A text may cost a step for each literal that's allowed there. In JSON or in
  pieces, each is also compared with the text for as long as the two agree. Against 8,000 five-digit
  codes, a text in JSON takes about 100 µs, so an 800 KB upload of 100,000 codes takes about 10 s.
- **Preparing a long chain of required definitions.** Where each is an object that requires the next,
  `Schema.new` may take time that's the square of their number: about 2 s for 16,000. It's quick if
  they're given last to first.

## What's proved
For every schema, budget and stream of events:
- A document is accepted exactly when it's one whole value that matches the schema and stays within
  the budget.
- An event is rejected exactly when it takes the document over a budget, or when no further events
  could make the document match. The verdict gives that event's position.
- The reason is `out_of_place` if no document could have that event there. Otherwise it's a budget
  if the event exceeds one, and only then the schema. It's `truncated` just at the stream's end.
- No stream makes a validator panic or loop forever, apart from the overflow below.
- What a validator holds doesn't grow with a list, a text or an object, and nested alternatives
  don't multiply it. It's at most `depth + 2` times this: a few counters, and one number for each
  alternative and field name in the whole prepared schema.
- Pausing between any two events leaves the validator, and so the verdict, the same.
- A rejection is final: later events change nothing.
- `Schema.new` fails exactly when a bound is bad or NaN, a field or a definition is given twice, a
  name is undefined, or no document matches.

Less is proved of JSON. **That a reader accepts just the right uploads is only tested,** and so are
the reason and the place that it gives. These hold for every upload:
- However it's cut into chunks, the reader ends up the same, and so do the verdict, its reason, its
  place and its excerpt.
- No upload makes a reader panic or loop forever, apart from the overflow below.
- Once a call has said to stop, later chunks change nothing, and the verdict is a rejection.
- However long the upload, a reader holds just a validator and a limited number of bytes: 4,354,
  plus 4 for each byte of `max_key_or_number_bytes`, plus 1 for each alternative in the whole
  prepared schema.
- A decoded character of a text is refused exactly when it's over the budget, or the document could
  no longer match. If it's both, the budget is blamed. Decoding it and handing it to that check are
  only tested.
- A rejection has an excerpt exactly when the schema or a budget is the reason.
- An excerpt is made from the upload's own bytes, from the place's `byte` on, with none skipped.
  Where it ends is only tested.

The main claims are on `validate`, `feed`, `finish` and `Schema.new`, and in proved.stet,
json_reader.stet and buffered.stet. spec/ says what they mean by a document and by a match, and
proofs/ has the lemmas, which you needn't read.

### Where the proofs stop
- They start from a `Shape`. It's also proved that `int()`, `text()` and `list(item)` have no hidden
  limit, that `number()` takes every finite float, and that names and literals keep their spelling.
  Whatever else the functions in shape.stet do is only tested.
- "Could still match" ignores the budget, and allows an ending of any size.
- The memory limits count the items that a validator or a reader keeps between calls. They leave out
  what a call uses while it runs, spare capacity, and the name of a missing field in a rejection.
- That a prepared schema is about the size of its shapes is only tested.
- Running out of memory isn't covered.

## What's checked at run time
- A count that overflows is a panic. That takes at least 2^56 events or bytes.
- `Schema.new` checks its own ids, and panics if a Shape is nested too deep for the stack. No
  document reaches that code.

## What's only tested
- **Which reason is given** among the budgets, or among the kinds of mismatch, which missing field
  is named, and which `SchemaError` a faulty schema gets.
- **That spec/ means what this page says.** The tests compare every verdict with a separate slow
  model (tests/model.tests), on random recursive schemas, trying each kind of event at each step.
- **A reader's verdict:** which uploads are JSON, which events they stand for, when a key or a number
  is too long, a rejection's reason and place, and which call says to stop. The tests compare all of
  that with a slow parser (tests/json_model.tests), on random schemas and damaged documents, and with
  every byte at each point of some samples. They also compare which uploads are JSON with Stet's own
  parser.
- **Where an excerpt ends,** that it has only whole characters and escapes, whether it's partial,
  and how it prints. The slow parser works out excerpts too, and tests/json_excerpts.tests tries each
  kind of character across the point where a long text is cut. tests/printing.tests prints every
  character that an upload can have.
- **Memory in bytes.** tests/memory.tests weighs whole validators and readers. test/memory.stet
  watches a built program through lists of two million items, and through deeply nested
  alternatives, and test/json_memory.stet through uploads of up to 200 MB. test/tree_memory.stet
  checks that a paused upload keeps a few words for each alternative at each depth, spare capacity
  included, in syntax trees of 1,000 kinds that are written in five ways.
- **Work.** tests/work.tests counts steps, to check that an event costs about the sum of the live
  alternatives and not their product, however their definitions include each other. It also checks
  that the order of keys and the length of a chain of names don't matter, and that a text isn't read
  again for each alternative, however many of them name one literal. tests/trees.tests compares
  lists that are written in each place with one that's named. tests/json_work.tests checks a text in
  JSON, with escapes, in chunks of one byte, and with literals in hostile orders.

bench/main.stet times long and hostile streams. An event takes about 45 ns with one alternative, and
about 10 ns more for each other one that's alive. A definition that has more than four alternatives,
counting those that it includes, adds up to 200 ns to an event that wants it.

The JSON reader takes about 6 ns for a byte of whitespace, 16 ns for a byte of a long text, with one
alternative or a thousand, and 30 ns for a byte of small records.
