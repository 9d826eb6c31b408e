// Pauses uploads deep in a syntax tree, and watches what that adds to the process's memory.
// Resident memory wouldn't do, since an upload can reuse what was freed after preparing the schema.

import streamcheck { Budget, JsonReader, Validator }
import ./support/process_memory { bytes_in_use }
import ./support/syntax_trees { Style, tree }

const budget = Budget { depth: 10_000, keys: 10_000, text_bytes: 10_000 }
const unfinished = "the document isn't finished"

// Says whether a reader and a validator that are this many nodes deep each keep under so many
// bytes.
fn stays_under(limit: Int, kinds: Int, depth: Int, style: Style) -> Bool {
  schema = tree(kinds, style)
  at_first = bytes_in_use()

  var reader = JsonReader.new(schema, budget)
  _ = reader.feed("[" + `{"c":`.repeat(depth))
  with_reader = bytes_in_use()

  var validator = Validator.new(schema, budget)
  _ = validator.feed(:open_list)
  for _ in 0..depth { _ = validator.feed_all([:open_object, :key("c")]) }
  added = [with_reader - at_first, bytes_in_use() - with_reader]

  Console.print(
    "{kinds} kinds, {style}: a reader took {added[0]} bytes, and a validator {added[1]}"
  )
  end = 5 * depth + 1
  added.all(bytes => bytes < limit)
    and "{reader.finish()}" == "rejected at line 1, column {end + 1} (byte {end}): {unfinished}"
    and "{validator.finish()}" == "rejected at event {2 * depth + 1}: {unfinished}"
}

// A level may keep three words for each kind that's alive there. Preparing a large schema leaves
// the runtime's count unsure by a few megabytes, so this takes a smaller one and many levels.
fn keeps_a_few_words(kinds: Int, style: Style) -> Bool {
  stays_under(1_000 * kinds * 3 * 8, kinds, 1_000, style)
}

fn main() -> u8 {
  var results = Style.all.map(style => keeps_a_few_words(250, style))

  // Repeats are dropped after every few choices, and what's kept mustn't depend on where that
  // falls.
  for kinds in 251..254 { results.push(keeps_a_few_words(kinds, :unlike)) }

  // These come last, so that they can't blur the smaller counts.
  for style in Style.all { results.push(stays_under(10_000_000, 1_000, 100, style)) }

  if results.all(is_small => is_small) { 0 } else { 1 }
}
