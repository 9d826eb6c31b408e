// Syntax trees, where each kind of node is a definition, and says which kinds its child may be.
// test/tree_memory.stet measures their memory, and tests/trees.tests their work.

import streamcheck { Schema }
import streamcheck/shape {
  Definition, Shape, any_of, define, int, list, literal, named, null, object, required,
}

// How each kind of node says what its child may be.
pub type Style =
  | in_place
  | by_name
  // In the rest, each kind leaves itself out, so no two have the same choice.
  | unlike
  | unlike_by_name
  // The kinds are too large to be copied into the choices.
  | unlike_and_large

fn any_node(kinds: Int, except: Int? = none) -> Shape {
  others = List.filled_by(kinds, n => n).filter(n => n != except)
  any_of(others.map(n => named("k{n}")) + [null()])
}

// The nth kind of node. Its child is the field `c`, and its tag is the field `t`.
pub fn kind(n: Int, child: Shape) -> Shape {
  object([required("c", child), required("t", literal("k{n}"))])
}

// A list of trees.
pub fn tree(kinds: Int, style: Style) -> Schema {
  var definitions: List<Definition> = [define("node", any_node(kinds))]
  for n in 0..kinds {
    child = match style {
      :in_place => any_node(kinds)
      :by_name => named("node")
      :unlike | :unlike_and_large => any_node(kinds, except: n)
      :unlike_by_name => {
        definitions.push(define("child{n}", any_node(kinds, except: n)))
        named("child{n}")
      }
    }

    others =
      List.filled_by(if style is :unlike_and_large { 5 } else { 0 }, more => int(n, n + more))
    definitions.push(define("k{n}", any_of([kind(n, child)] + others)))
  }

  Schema.new(list(if style is :by_name { named("node") } else { any_node(kinds) }), definitions)
}
