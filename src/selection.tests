import ./markup

test "a selection takes in whole words, in either direction" {
  story = markup.read("one two three")
  expect story.text(between(story, 1, 5)) == "one two"
    and between(story, 5, 1) == between(story, 1, 5)
  expect story.text(between(story, 9, 9)) == "three"
  expect story.text(between(story, 13, 13)) == ""
}

test "a passage ends where its tag does" {
  story = markup.read(`{A: one }{B: two} three`)
  expect passage(story, 5) == Span { start: 4, end: 7 } and passage(story, 9) is none
}

fn sentence_at(text: Str, cursor: Size) -> Text? {
  story = markup.read(text)
  story.text(try sentence(story, cursor))
}

test "a sentence ends at its stop or its paragraph" {
  expect sentence_at(`One. "Two 2.5." Three`, each(5..16)) == `"Two 2.5."`
  expect sentence_at("Title\n\nOne\ntwo", each(0..7)) == "Title"
  expect sentence_at("Title\n\nOne\ntwo", each(7..=14)) == "One\ntwo"
  expect sentence_at(`"Why?" she asked.`, 0) == `"Why?" she asked.`
  expect sentence_at(each("", " \n"), 0) is none
}
