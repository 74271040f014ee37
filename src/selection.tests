import ./markup

test "a selection takes in whole words, in either direction" {
  story = markup.read("one two three")
  expect story.text(between(story, 1, 5)) == "one two"
    and between(story, 5, 1) == between(story, 1, 5)
  expect story.text(between(story, 9, 9)) == "three"
  expect story.text(between(story, 13, 13)) == ""
}

test "a selection ends after the whole of an emoji" {
  story = markup.read("Jo 👍🏽!")
  expect story.text(between(story, 1, 3)) == "Jo 👍🏽"
}

test "a passage ends where its tag does" {
  story = markup.read(`{A: one }{B: two} three`)
  expect passage(story, 5) == Span { start: 4, end: 7 } and passage(story, 9) is none
}
