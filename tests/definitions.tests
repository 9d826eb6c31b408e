import streamcheck { Budget, JsonReader, Schema, Validator, Verdict, validate }
import streamcheck/shape {
  Definition, any_of, define, int, list, literal, named, null, object, required, tuple,
}
import ./helpers { rejected, roomy, stream }
import ./json_helpers { read, rejected_at, whole }

// The document has to match the definition that's named `a`.
fn judge_as_a(definitions: [Definition], words: Str) -> Verdict {
  validate(Schema.new(named("a"), definitions), roomy, stream(words))
}

test "a shape can contain itself" {
  tree = [define("a", any_of([int(), list(named("a"))]))]
  expect judge_as_a(tree, "[ 1 [ [ 2 ] [ ] ] ]") == :accepted
  expect judge_as_a(tree, "[ 1 [ [ null ] ] ]") == rejected(4, :unexpected_value)
}

test "a definition can use later ones" {
  chain = [define("a", tuple([named("b")])), define("b", tuple([named("c")])), define("c", int())]
  expect judge_as_a(chain, "[ [ 1 ] ]") == :accepted
}

test "names that only refer to each other add no alternatives" {
  cycle = [define("a", any_of([named("b"), int()])), define("b", any_of([named("a"), null()]))]
  expect judge_as_a(cycle, each("1", "null")) == :accepted
  expect judge_as_a(cycle, "'x") == rejected(0, :unexpected_value)
  expect Schema.new(named("a"), [define("a", named("a"))]) fails :matches_nothing
}

test "a long circle of names matches nothing" {
  circle = List.filled_by(1_001, n => define("d{n}", named("d{(n + 1) % 1_001}")))
  reader = JsonReader.new(Schema.new(list(named("d0")), circle), roomy)
  expect read(reader, "[]").verdict == :accepted
  expect read(reader, "[1]").verdict
    == rejected_at(1, 1, 2, :document(:unexpected_value), whole("1"))
}

test "a shape that always has to contain itself matches nothing" {
  endless = define("b", object([required("next", named("b"))]))
  expect judge_as_a([define("a", list(named("b"))), endless], `[ {`)
    == rejected(1, :unexpected_value)
  expect Schema.new(named("b"), [endless]) fails :matches_nothing
}

test "a name has to be defined exactly once" {
  expect Schema.new(list(named("a"))) fails :undefined_name("a")
  expect Schema.new(int(), [define("unused", named("a"))]) fails :undefined_name("a")
  expect Schema.new(int(), [define("a", int()), define("a", int())]) fails :duplicate_definition(
    "a"
  )
}

// Trying one alternative at a time would take 2^1000 tries, since each tag comes after its
// contents.
test "alternatives that are open at every depth don't multiply" {
  tagged = ["x", "y"].map(tag => tuple([named("a"), literal(tag)]))
  schema = Schema.new(named("a"), [define("a", any_of([null(), any_of(tagged)]))])
  var validator = Validator.new(schema, Budget { ..roomy, depth: 1_000 })
  for _ in 0..1_000 { expect validator.feed(:open_list) }
  expect validator.feed(:null)
  for _ in 0..500 { expect validator.feed_all(stream("'y ] 'x ]")) }
  expect validator.finish() == :accepted
}

test "alternatives that share a large definition each get its answer" {
  digits = define("digit", any_of(List.filled_by(9, n => any_of([int(n, n), tuple([int(n, n)])]))))
  words = define("word", any_of(List.filled_by(9, n => literal("w{n}"))))
  tagged = [("digit", "p"), ("word", "q"), ("digit", "r"), ("word", "s")].map(((name, tag)) => {
    tuple([named(name), literal(tag)])
  })

  all = [define("a", any_of(tagged)), digits, words]
  expect judge_as_a(all, each("[ 8 'p ]", "[ 8 'r ]", "[ [ 8 ] 'r ]", "[ ( ~w8 ) 's ]"))
    == :accepted
  expect judge_as_a(all, each("[ 8 'q ]", "[ 8 's ]", "[ 'w8 'r ]"))
    == rejected(2, :unexpected_value)
  expect judge_as_a(all, "[ 9 'p ]") == rejected(1, :unexpected_value)
}
