// Pauses uploads deep in a syntax tree, and watches what that adds to the process's memory.

import runtime
import streamcheck { Budget, Event, JsonReader, Schema, Validator }
import tasks
import streamcheck/shape {
  Definition, Shape, any_of, define, int, list, literal, named, null, object, required,
}

const kinds = 1_000
const depth = 100
const budget = Budget { depth: depth + 1, keys: 1_000, text_bytes: 1_000 }

// However the schema is written, a level may keep three words for each kind that's alive there.
const most_bytes = depth * kinds * 3 * 8

// How each kind of node says what its child may be.
type Style =
  | in_place
  | by_name
  // In the rest, each kind leaves itself out, so no two have the same list.
  | unlike
  | unlike_by_name
  // The kinds are too large to be copied into the lists.
  | unlike_and_large

fn any_node(except: Int? = none) -> Shape {
  others = List.filled_by(kinds, n => n).filter(n => n != except)
  any_of(others.map(n => named("k{n}")) + [null()])
}

fn tree(style: Style) -> Schema {
  var definitions: List<Definition> = [define("node", any_node())]
  for n in 0..kinds {
    child = match style {
      :in_place => any_node()
      :by_name => named("node")
      :unlike | :unlike_and_large => any_node(except: n)
      :unlike_by_name => {
        definitions.push(define("child{n}", any_node(except: n)))
        named("child{n}")
      }
    }

    kind = object([required("c", child), required("t", literal("k{n}"))])
    others =
      List.filled_by(if style is :unlike_and_large { 5 } else { 0 }, more => int(n, n + more))
    definitions.push(define("k{n}", any_of([kind] + others)))
  }

  Schema.new(list(if style is :by_name { named("node") } else { any_node() }), definitions)
}

// Resident memory wouldn't do, since an upload can reuse what was freed after preparing the schema.
fn bytes_in_use() -> Int {
  _ = tasks.sleep(50ms)  // The runtime only samples it now and then.
  runtime.read(:memory) else panic("the runtime reports its memory")
}

fn stays_small(style: Style) -> Bool {
  schema = tree(style)
  at_first = bytes_in_use()

  var reader = JsonReader.new(schema, budget)
  _ = reader.feed("[" + `{"c":`.repeat(depth))
  with_reader = bytes_in_use()

  var validator = Validator.new(schema, budget)
  _ = validator.feed(:open_list)
  for _ in 0..depth { _ = validator.feed_all([:open_object, :key("c")]) }
  with_both = bytes_in_use()

  Console.print(
    "{style}: a reader took {with_reader - at_first} bytes, and a validator {with_both - with_reader}"
  )
  "{reader.finish()}" == "rejected at line 1, column 502 (byte 501): the document isn't finished"
    and "{validator.finish()}" == "rejected at event 201: the document isn't finished"
    and max(with_reader - at_first, with_both - with_reader) <= most_bytes
}

fn main() -> u8 {
  if Style.all.map(style => stays_small(style)).all(is_small => is_small) { 0 } else { 1 }
}
