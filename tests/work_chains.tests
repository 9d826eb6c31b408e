// A chain of names adds nothing to an event's work.

import random { Rng }
import streamcheck { Schema }
import streamcheck/shape { Definition, Shape, any_of, define, int, list, named, text, tuple }
import ./helpers { stream }
import ./work_helpers { steps_for_events }

// Each definition up to the last is a link to the next.
fn chain(links: Int, link: fn(Int) -> Shape, last: Shape) -> List<Definition> {
  List.filled_by(links, n => define("d{n}", link(n))) + [define("d{links}", last)]
}

test "a name for a name costs nothing, whichever is defined first" {
  is_reversed = each(false, true)
  steps = [1, 1_000].map(links => {
    var definitions = chain(links, n => named("d{n + 1}"), int())
    if is_reversed { definitions.reverse() }
    steps_for_events(Schema.new(list(named("d0")), definitions), stream("[ {"1 ".repeat(100)}]"))
  })

  expect steps[1] <= 3 * steps[0]
}

// What a link may have beside the next one's name, and still add no alternative.
type Padding = nesting | the_name_again | its_own_name | dead_ends

// Returns a shape that adds no alternative to the next link's, though it may seem to.
fn idle_link(n: Int, padding: Padding?) -> Shape {
  next = named("d{n + 1}")
  match padding else return next {
    :nesting => any_of([any_of([next]), shape.nothing()])
    :the_name_again => any_of([next, next])
    :its_own_name => any_of([named("d{n}"), next])
    :dead_ends => any_of([next, named("endless"), tuple([shape.nothing()])])
  }
}

// Half of the links have none.
fn random_padding(edit rng: Rng) -> Padding? { Padding.all.get(rng.below(2 * Padding.all.size)) }

test "links that add no alternative cost nothing, in any order, and whatever they lead to" (
  seed: u32,
) {
  var rng = random.new(seed)
  ending = [named("d0"), named("d1")] + List.filled_by(6, n => text(n))
  last = any_of([int(), list(int())] + rng.sample(ending, rng.below(ending.size)))
  steps = [1, 200].map(links => {
    var definitions = chain(links, n => idle_link(n, random_padding(edit rng)), last)
    definitions.push(define("endless", tuple([named("endless")])))
    rng.shuffle(edit definitions)
    schema = Schema.new(list(named("d{rng.below(links)}")), definitions)
    steps_for_events(schema, stream("[ 1 [ 2 ] ]"))
  })

  expect steps[1] <= 3 * steps[0]
}
