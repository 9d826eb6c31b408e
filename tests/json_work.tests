// Counts the steps that a text in JSON takes, as tests/work_texts.tests does for events.

import random { Rng }
import streamcheck/shape { Shape, any_of, anything, list, literal, text }
import ./helpers { roomy }
import ./json_helpers { reader_for }
import ./work_helpers { steps_so_far }

fn steps_for_json_text(alternatives: [Shape], written: Str, chunk_size: Int) -> Int {
  var reader = reader_for(any_of(alternatives), roomy)
  upload = `"` + written + `"`
  before = steps_so_far()
  for chunk in upload.bytes.chunks(chunk_size) { expect reader.feed(chunk) }
  expect reader.finish() == :accepted
  steps_so_far() - before
}

// Eight times the length and the alternatives make their sum 8 times as large, and their product 64
// times. The text is `n` of the letter a, which is escaped or not, in chunks of any size.
fn expect_text_work_adds_up(alternatives_for: fn(Int) -> List<Shape>) {
  letter = each("a", `\u0061`)
  chunk_size = each(1, 65_536)
  few = steps_for_json_text(alternatives_for(50), letter.repeat(50), chunk_size)
  many = steps_for_json_text(alternatives_for(400), letter.repeat(400), chunk_size)
  expect many <= 16 * few
}

test "a text's length doesn't multiply with alternatives that all last" {
  expect_text_work_adds_up(n => List.filled_by(n, least => text(least)))
}

test "a text's length doesn't multiply with alternatives that run out one by one" {
  expect_text_work_adds_up(n => List.filled_by(n + 1, most => text(max: most)))
}

test "a text's length doesn't multiply with literals that begin alike" {
  expect_text_work_adds_up(
    n => List.filled_by(n, kind => literal("a".repeat(n) + "{kind}")) + [literal("a".repeat(n))]
  )
}

// The orders that a schema may give its literals in.
type Arrangement = as_given | reversed | first_in_the_middle | last_in_the_middle | shuffled(Int)

fn arranged(words: [Text], arrangement: Arrangement) -> List<Text> {
  match arrangement {
    :as_given => words
    :reversed => words.reversed()
    :first_in_the_middle => middle_first(words)
    :last_in_the_middle => middle_first(words.reversed())
    :shuffled(seed) => {
      var rng = random.new(seed), shuffled = copy words
      rng.shuffle(edit shuffled)
      shuffled
    }
  }
}

// Takes them last to first, and puts each after the first half of those that are placed. So the
// first of any that are left is always in the middle.
fn middle_first(words: [Text]) -> List<Text> {
  var placed = List<Text>()
  for word in words.reversed() { placed.insert(placed.size.ceil_div(2), word) }
  placed
}

test "a text's length doesn't multiply with literals that part one by one, in any order" {
  arrangement =
    each(Arrangement.as_given, :reversed, :shuffled(2), :shuffled(3), :shuffled(4), :shuffled(5))
  expect_text_work_adds_up(n => {
    words = List.filled_by(n + 1, at => "a".repeat(at) + "b".repeat(n - at))
    arranged(words, arrangement).map(word => literal(word))
  })
}

test "each further character costs about the same, however many alternatives there are" {
  wanted = each(text(), anything(), literal("é".repeat(20_000)))
  added = [1, 1_000].map(count => {
    alternatives = List.filled_by(count, least => text(least)) + [copy wanted]
    steps_for_json_text(alternatives, "é".repeat(20_000), 1)
      - steps_for_json_text(alternatives, "é".repeat(10_000), 1)
  })

  expect added[1] <= 2 * added[0]
}

// Returns the steps for a list of one text, whose items may be any of these alternatives.
fn steps_for_item(alternatives: [Shape], word: Str) -> Int {
  var reader = reader_for(list(any_of(alternatives)), roomy)
  upload = "[\"{word}\"]"
  before = steps_so_far()
  expect reader.feed(upload) and reader.finish() == :accepted
  steps_so_far() - before
}

test "1,600 literals cost about as much in any order as with the shortest first" {
  words = List.filled_by(1_600, n => "a".repeat(n) + "b")
  arrangement = each(Arrangement.reversed, :first_in_the_middle, :last_in_the_middle, :shuffled(3))
  steps = [words, arranged(words, arrangement)].map(order => {
    steps_for_item(order.map(word => literal(word)), words[1_599])
  })

  expect steps[1] <= 3 * steps[0]
}

// Returns a word, and others that part from it one by one. Each is put at the same fraction of the
// way through those that outlast it, which is the worst order for a reader that looks just there.
fn parting_from(edit rng: Rng, word: Str, quarters: Int) -> List<Text> {
  var words: List<Text> = [word]
  for at in reverse 0..word.size {
    ending = match rng.below(3) {
      0 => ""
      1 => "a".repeat(1 + rng.below(word.size))
      else => "z".repeat(1 + rng.below(word.size))
    }

    words.insert((words.size * quarters).ceil_div(4), word[..at] + ending)
  }

  words
}

test "however literals part and are listed, a text costs about its length and their sum" (
  seed: u32,
) {
  var rng = random.new(seed)
  word = List.filled_by(400, _ => ["l", "m", "n"][rng.below(3)]).join("")
  literals = parting_from(edit rng, word, each(0..=4)).map(other => literal(other))
  length = steps_for_item([text()], word)
  sum = steps_for_item(literals + [text()], "")
  expect steps_for_item(literals, word) <= 3 * (length + sum)
}
