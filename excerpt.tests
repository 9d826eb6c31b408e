// Takes down a whole text, given how each of its characters is written.
fn Transcript.add_text(edit self, chars: [Text]) {
  @begin('"')
  for char in chars {
    for at, byte in char.bytes { @add_to_text(byte, at == char.size - 1) }
  }

  @add('"')
}

expect "{Excerpt { text: "7", is_partial: false }}" == "7"
expect "{Excerpt { text: `"a`, is_partial: true }}" == `"a...`

test "a text that's cut takes no more room, and leaves nothing to the next token" {
  var transcript = Transcript.new()
  room = transcript.room.size

  // The last letter would fit in what's left, but it doesn't come next.
  transcript.add_text(List.filled_by(1_366, _ => "€") + ["a"])
  expect transcript.excerpt(false) == Excerpt { text: `"` + "€".repeat(1_365), is_partial: true }

  transcript.add_text(List.filled_by(2_048, _ => `\n`))
  expect transcript.excerpt(false)
    == Excerpt { text: `"` + `\n`.repeat(2_048) + `"`, is_partial: false }
  expect transcript.room.size == room
}

test "a token that isn't a text is kept whole" {
  var transcript = Transcript.new()
  transcript.begin('-')
  for _ in 0..5_000 { transcript.add('1') }
  expect transcript.excerpt(false) == Excerpt { text: "-" + "1".repeat(5_000), is_partial: false }
}
