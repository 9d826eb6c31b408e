// The verdicts and the work of syntax trees, however the choice for a child is written.

import random { Rng }
import streamcheck { JsonReader, Schema }
import streamcheck/shape {
  Definition, Shape, any_of, define, int, list, literal, named, null, object, required, tuple,
}
import ../test/support/syntax_trees { Style, kind, tree }
import ./helpers { roomy }
import ./json_helpers { read }
import ./work_helpers { steps_so_far }

test "a kind of node may have just the children that it allows, in each style of tree" {
  style = each(Style.all)
  reader = JsonReader.new(tree(200, style), roomy)
  expect read(reader, `[{"c":{"c":null,"t":"k1"},"t":"k0"}]`).verdict == :accepted

  verdict = read(reader, `[{"c":{"c":null,"t":"k1"},"t":"k1"}]`).verdict
  expect "{verdict}"
    == if style is :unlike | :unlike_by_name | :unlike_and_large {
      `rejected at line 1, column 31 (byte 30): the schema doesn't allow this value here (found "k1")`
    } else {
      "accepted"
    }
}

// Returns the steps for a list of two trees, which keep every kind alive seven deep.
fn steps_for_two_trees(schema: Schema, tags: Str = "0000000") -> Int {
  item = `{"c":`.repeat(7) + "null" + tags.char_list().map(tag => ",\"t\":\"k{tag}\"}").join("")
  var reader = JsonReader.new(schema, roomy)
  before = steps_so_far()
  expect reader.feed("[{item},{item}]") and reader.finish() == :accepted
  steps_so_far() - before
}

test "writing the kinds in each place costs about as much as naming one choice" {
  expect steps_for_two_trees(tree(200, :in_place)) <= 3 * steps_for_two_trees(tree(200, :by_name))
}

// Returns a few alternatives that aren't kinds, which are spelled out wherever they're listed.
fn extras(edit rng: Rng) -> List<Shape> {
  var pair: List<Shape> = [int(), literal("a")]
  rng.shuffle(edit pair)
  [null(), literal("none"), list(any_of(pair)), object([required("at", tuple([int(), int()]))])]
}

// Lists every kind and the extras in a new way. They're in any order, and some are given twice, are
// grouped, or go by another name.
fn respelled(edit rng: Rng, kinds: Int) -> Shape {
  var all = List.filled_by(kinds, n => named(if rng.chance(0.8) { "k{n}" } else { "also k{n}" }))
  all.append(extras(edit rng))
  all.append(rng.sample(all, rng.below(3)))
  rng.shuffle(edit all)
  group = all.split_off(rng.below(all.size))
  any_of(all + [any_of(group)])
}

// Where a kind's child is listed.
type Listing = once | in_each_field | in_a_definition_for_each

// A kind may have other alternatives of its own, and may include whatever its child can be.
fn drawn_tree(seed: u32, kinds: Int, listing: Listing) -> Schema {
  var rng = random.new(seed), definitions = List<Definition>()
  others = rng.below(2) * 5
  is_cyclic = rng.chance(0.25) and listing is not :in_each_field
  for n in 0..kinds {
    child = match listing {
      :once => named("node")
      :in_each_field => respelled(edit rng, kinds)
      :in_a_definition_for_each => {
        definitions.push(define("child{n}", respelled(edit rng, kinds)))
        named("child{n}")
      }
    }

    var own = List.filled_by(others, more => int(n, n + more)) + [kind(n, child)]
    if is_cyclic { own.push(child) }
    definitions.push(define("k{n}", any_of(own)))
    definitions.push(define("also k{n}", named("k{n}")))
  }

  definitions.push(define("node", respelled(edit rng, kinds)))
  rng.shuffle(edit definitions)
  Schema.new(list(named("node")), definitions)
}

test "places with the same alternatives cost about what one choice does, however they're spelled" {
  seed = u32(each(0..12))
  listing = each(Listing.in_each_field, :in_a_definition_for_each)
  expect steps_for_two_trees(drawn_tree(seed, 150, listing))
    <= 3 * steps_for_two_trees(drawn_tree(seed, 150, :once))
}

// Four times the kinds make the choices 16 times as long in all.
test "where the choices differ, an event costs about their total length" {
  expect steps_for_two_trees(tree(200, :unlike), "0101010")
    <= 20 * steps_for_two_trees(tree(50, :unlike), "0101010")
}
