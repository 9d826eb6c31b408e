// Syntax trees, where each kind of node is a definition, and lists the kinds that its child may be.

import streamcheck { JsonReader, Schema }
import streamcheck/shape { Shape, any_of, define, list, literal, named, null, object, required }
import ./helpers { roomy }
import ./json_helpers { read }
import ./work { steps_so_far }

// How each kind of node says what its child may be.
type Style = in_place | by_name | unlike

fn any_node(kinds: Int, except: Int? = none) -> Shape {
  others = List.filled_by(kinds, n => n).filter(n => n != except)
  any_of(others.map(n => named("k{n}")) + [null()])
}

fn kind(n: Int, child: Shape) -> Shape {
  object([required("c", child), required("t", literal("k{n}"))])
}

fn tree(kinds: Int, style: Style) -> Schema {
  definitions = List.filled_by(kinds, n => {
    child = match style {
      :in_place => any_node(kinds)
      :by_name => named("node")
      :unlike => any_node(kinds, except: n)
    }

    define("k{n}", kind(n, child))
  })

  item = if style is :by_name { named("node") } else { any_node(kinds) }
  Schema.new(list(item), definitions + [define("node", any_node(kinds))])
}

test "a kind may have any child that it lists" {
  style = each(Style.all)
  reader = JsonReader.new(tree(200, style), roomy)
  expect read(reader, `[{"c":{"c":null,"t":"k1"},"t":"k0"}]`).verdict == :accepted

  verdict = read(reader, `[{"c":{"c":null,"t":"k1"},"t":"k1"}]`).verdict
  expect "{verdict}"
    == if style is :unlike {
      `rejected at line 1, column 31 (byte 30): the schema doesn't allow this value here (found "k1")`
    } else {
      "accepted"
    }
}

// Returns the steps for a list of two trees, which keep every kind alive seven deep.
fn steps_for(schema: Schema) -> Int {
  item = `{"c":`.repeat(7) + "null" + `,"t":"k0"}`.repeat(7)
  var reader = JsonReader.new(schema, roomy)
  before = steps_so_far()
  expect reader.feed("[{item},{item}]") and reader.finish() == :accepted
  steps_so_far() - before
}

test "listing the kinds in each place costs about as much as naming one list" {
  expect steps_for(tree(200, :in_place)) <= 3 * steps_for(tree(200, :by_name))
}
