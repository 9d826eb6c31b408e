// Compares the package with the model, on random schemas.

import random { Rng }
import streamcheck { Budget, Event, Schema, Validator, Verdict, validate }
import streamcheck/shape { Definition, Leaf, Shape }
import ./helpers { roomy, stream }
import ./model { Model, first_overrun }

// There are few names and values, so that alternatives often overlap.
const words = `null true false 0 1 2 1.5 ' 'a 'aé ( ~ ~a ~é ) [ ] { a: b: c: }`

pub data Case { root: Shape, definitions: List<Definition>, budget: Budget }

pub fn random_case(edit rng: Rng) -> Case {
  tight = Budget { depth: rng.below(4), keys: rng.below(5), text_bytes: rng.below(9) }
  Case {
    root: shape.any_of(List.filled_by(rng.between(1, 4), _ => random_container(edit rng, 2))),
    definitions: [
      shape.define("x", random_shape(edit rng, 2)),
      // This one is wide, since the matcher treats large choices differently.
      shape.define("y", shape.any_of(List.filled_by(rng.below(8), _ => random_shape(edit rng, 1)))),
    ],
    budget: if rng.chance(0.25) { tight } else { roomy },
  }
}

fn random_shape(edit rng: Rng, depth: Int) -> Shape {
  match rng.below(if depth == 0 { 4 } else { 10 }) {
    0 => shape.named(if rng.chance(0.5) { "x" } else { "y" })
    1..=3 => random_leaf(edit rng)
    4..=6 => shape.any_of(List.filled_by(rng.below(4), _ => random_shape(edit rng, depth - 1)))
    else => random_container(edit rng, depth - 1)
  }
}

fn random_leaf(edit rng: Rng) -> Shape {
  low = rng.below(3)
  high = low + rng.below(2)
  match rng.below(8) {
    0 => shape.anything()
    1 => shape.null()
    2 => shape.exact_bool(rng.chance(0.5))
    3 => shape.int(low, high)
    4 => shape.number(F64(low), F64(high))
    5 => shape.text(low, high)
    else => shape.literal(["", "a", "aé"][low])
  }
}

fn random_container(edit rng: Rng, depth: Int) -> Shape {
  low = rng.below(3)
  match rng.below(4) {
    0 => shape.list(random_shape(edit rng, depth), low, low + rng.below(3))
    1 => shape.tuple(List.filled_by(low, _ => random_shape(edit rng, depth)))
    else => {
      fields = rng.sample(["a", "b"], low).map(name => {
        value = random_shape(edit rng, depth)
        if rng.chance(0.5) { shape.required(name, value) } else { shape.optional(name, value) }
      })

      shape.object(
        fields,
        if rng.chance(0.3) { random_shape(edit rng, depth) } else { shape.nothing() },
      )
    }
  }
}

fn expect_model_agrees(case: Case, events: [Event], verdict: Verdict) {
  model = Model { definitions: case.definitions, events }
  reach = model.reach(case.root, 0)
  overrun = first_overrun(case.budget, events)
  end = min(reach.end, overrun else events.size)
  :rejected(rejection) = verdict else {
    expect reach.is_whole and end == events.size
    return
  }

  expect rejection.position == end
  if end == events.size {
    expect not reach.is_whole and rejection.reason == :truncated
  } else if end == model.reach(shape.anything(), 0).end {
    expect rejection.reason == :out_of_place
  } else if end == overrun {
    expect rejection.reason is :too_deep | :too_many_keys | :too_much_text
  } else {
    expect match events[end] {
      :key(_) => rejection.reason is :unexpected_key | :repeated_key
      :close_list => rejection.reason is :too_few_items
      :close_object => rejection.reason is :missing_field(_)
      else => rejection.reason is :unexpected_value
    }
  }
}

// Random events would be rejected almost at once. So this tries every event at each step, and goes
// on with one that passed.
fn expect_walk_agrees(edit rng: Rng, case: Case) {
  is_possible = Model { definitions: case.definitions, events: [] }.is_possible(case.root)
  schema = Schema.new(case.root, case.definitions) catch e {
    expect e == :matches_nothing and not is_possible
    return
  }

  expect is_possible
  var validator = Validator.new(schema, case.budget), events = List<Event>()
  for _ in 0..30 {
    passing = stream(words).filter(event => {
      var fork = copy validator
      passed = fork.feed(event)
      expect_model_agrees(case, events + [event], fork.finish())
      passed
    })

    next = rng.choice(passing) else {
      // A document that hasn't been rejected can always go on, if its budget allows.
      expect validator.finish() == :accepted or case.budget != roomy
      return
    }

    expect validator.feed(next)
    events.push(next)
  }
}

test "every verdict along a random walk is the model's" (seed: u32) {
  var rng = random.new(seed)
  expect_walk_agrees(edit rng, random_case(edit rng))
}

// The definitions include each other, by chains, diamonds and cycles. Some have no match at all.
fn tangled_case(edit rng: Rng) -> Case {
  names = ["u", "v", "w", "x", "y"]
  definitions = names.map(name => {
    own = List.filled_by(rng.below(3) * rng.below(4), _ => random_shape(edit rng, 1))
    included = rng.sample(names, rng.below(3)).map(other => shape.named(other))
    shape.define(name, shape.any_of(own + included))
  })

  // The second item tells which definition the first has to have matched.
  pairs = List.filled_by(3, n => shape.tuple([shape.named(names[rng.below(5)]), shape.int(n, n)]))
  Case { root: shape.any_of(pairs), definitions, budget: roomy }
}

test "every verdict is the model's where definitions include each other" (seed: u32) {
  var rng = random.new(seed)
  expect_walk_agrees(edit rng, tangled_case(edit rng))
}

// A few large choices are each written in several places, in any order. Some of their alternatives
// go by a name, or by a name for that name, and the last definition leads back to a choice.
fn repeating_case(edit rng: Rng) -> Case {
  pool = List.filled_by(9, n => if n < 3 {
    shape.named(["x", "y", "z"][n])
  } else {
    random_shape(edit rng, 1)
  })

  choices = List.filled_by(2, _ => rng.sample(pool, rng.between(4, 8)))
  places = List.filled_by(7, _ => {
    choice = choices[rng.below(2)]
    shape.any_of(rng.sample(choice, choice.size))
  })

  definitions = [
    shape.define("x", shape.named(["y", "z"][rng.below(2)])),
    shape.define("y", if rng.chance(0.5) { pool[3] } else { places[4] }),
    shape.define("z", if rng.chance(0.5) { shape.list(places[5]) } else { places[6] }),
  ]

  // The second item tells which choice the first has to have matched.
  pairs = List.filled_by(4, n => shape.tuple([places[n], shape.int(n % 3, n % 3)]))
  Case { root: shape.any_of(pairs), definitions, budget: roomy }
}

test "every verdict is the model's where places allow the same alternatives" (seed: u32) {
  // The model tries one alternative at a time, which takes it a minute on a seed such as 720899.
  set_time_limit(5m)

  var rng = random.new(seed)
  expect_walk_agrees(edit rng, repeating_case(edit rng))
}

// The walk's few values can't show a slip that only some numbers or spellings meet.
test "any leaf and any value get the model's verdict" (leaf: Leaf, event: Event) {
  case = Case { root: :leaf(leaf), definitions: [], budget: roomy }
  schema = Schema.new(case.root) catch :bad_bounds { return }
  expect_model_agrees(case, [event], validate(schema, roomy, [event]))
}

test "any int matches a number that only allows its nearest float" (value: Int) {
  schema = Schema.new(shape.number(F64(value), F64(value)))
  expect validate(schema, roomy, [:int(value)]) == :accepted
}

test "any int is a number" (value: Int) {
  expect validate(Schema.new(shape.number()), roomy, [:int(value)]) == :accepted
}

test "a name only matches itself, as a key or a literal" (name: Text) {
  given = each(name, name.upper_ascii(), name.lower_ascii(), name.trim(), "{name} ")
  case = Case {
    root: shape.object([shape.required(name, shape.literal(name))]),
    definitions: [],
    budget: roomy,
  }

  events: List<Event> = each(
    [:open_object, :key(given), :text(name), :close_object],
    [:open_object, :key(name), :text(given), :close_object],
    [:open_object, :key(name), :open_text, :piece(given), :close_text, :close_object],
  )

  expect_model_agrees(case, events, validate(Schema.new(case.root), roomy, events))
}

test "any events at all get the model's verdict" (events: List<Event>, budget: Budget) {
  case = Case { root: shape.anything(), definitions: [], budget }
  expect_model_agrees(case, events, validate(Schema.new(case.root), budget, events))
}
