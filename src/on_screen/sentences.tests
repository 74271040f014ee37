// Where a sentence ends, for tagging and for a suggestion's capitals.
import ../keystrokes { ctrl_end }
import ./helpers { Player }

test "a letter tags past an abbreviation, from either end of the sentence" {
  (story, count) = each(
    ("The accountant told Ms. Lee that she is 42 years old.", 1),
    ("The accountant, who quit on Jan. 5, is 42 years old.", 2),
    ("The accountant at Quillfeather’s U.S. Finance office is 42 years old.", 2),
    ("The accountant moved to the U.S. She is 42 years old.", 1),  // Two sentences run together.
  )
  var player = Player(story)
  expect player.press("{each("", ctrl_end)}A").contains("could be {count}!")
  expect player.marked_up() == "\{A: {story}}"
}

test "a letter doesn't tag past a contraction's full stop, or a closing quotation mark" {
  first = each("The accountant didn't.", `The accountant said "We sell in the U.S."`)
  var player = Player("{first} She is 42 years old.")
  expect player.press("A").contains("10 of 120 fit")
  expect player.marked_up() == "\{A: {first}} She is 42 years old."
}

test "a broader phrase gets no capital after an abbreviation" {
  var player = Player(`{A: The accountant, 42, joined the U.S. Finance team.}`)
  _ = player.press("3")
  expect player.marked_up() == `{A: The accountant, 42, joined the U.S. back-office team.}`
}
