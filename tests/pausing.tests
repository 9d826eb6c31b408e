import streamcheck { Budget, Schema, Validator, validate }
import tasks
import streamcheck/shape { any_of, int, list, literal, object, required, text }
import ./helpers { rejected, stream }

const budget = Budget { depth: 2, keys: 2, text_bytes: 14 }

fn sum_or_join() -> Schema {
  Schema.new(any_of([
    object([required("kind", literal("sum")), required("data", list(int()))]),
    object([required("kind", literal("join")), required("data", list(text()))]),
  ]))
}

test "a pause after any event leaves the verdict alone" {
  events = stream(
    each(
      `{ data: [ 'a ( ~b ) ] kind: ( ~jo ~in ) }`,
      `{ data: [ 1 2 ] kind: ( ~jo ~in ) }`,
      `{ data: [ 'abc ] kind: 'join }`,
      `{ data: [ ] kind: 'sum } null`,
      `{ kind: 'sum data: [ 1`,
    )
  )

  for pause in 0..=events.size {
    var validator = Validator.new(sum_or_join(), budget)
    _ = validator.feed_all(events[..pause])
    _ = validator.finish()
    _ = validator.feed_all(events[pause..])
    expect validator.finish() == validate(sum_or_join(), budget, events)
  }
}

test "a copy goes on from the same point, apart from the original" {
  var validator = Validator.new(sum_or_join(), budget)
  expect validator.feed_all(stream(`{ data: [`))
  var fork = copy validator
  expect not validator.feed_all(stream(`1 ] kind: 'join }`))
  expect fork.feed_all(stream(`'a ] kind: 'join }`))
  expect validator.finish() == rejected(6, :unexpected_value) and fork.finish() == :accepted
}

test "uploads that share a schema can be checked at the same time" {
  schema = sum_or_join()
  uploads = [`{ data: [ 1 ] kind: 'sum }`, `{ data: [ 1 ] kind: 'join }`, `{ kind: 'sum }`]
  simulate(() => {
    verdicts = tasks.map(uploads, upload => {
      var validator = Validator.new(schema, budget)
      for event in stream(upload) {
        _ = validator.feed(event)
        _ = tasks.sleep(1ms)
      }

      validator.finish()
    })

    expect verdicts
      == [:accepted, rejected(6, :unexpected_value), rejected(3, :missing_field("data"))]
  })
}
