import ./fixtures { plain_draft }

fn keys(text: Str) -> Text { split_text(text).map(word => word.key).join("|") }

expect keys("A 42-year-old, she’s in IT.") == "a|42|year|old|,|she|'|s|in|it|."
expect keys("2.5 years, 1,200 days, 3.") == "2.5|years|,|1,200|days|,|3|."

test "one line break is a space, and a blank line is a word" {
  expect keys("human\n  resources") == "human|resources"
  expect keys("human\n\nresources") == "human|\n|resources"
}

test "accents, ligatures and invisible characters don't hide a word" {
  expect keys("CAFE\u{301} \u{fb01}nance fi\u{ad}nance\u{a0}x") == "café|finance|finance|x"
  expect keys("human \u{200b} resources") == "human|resources"
}

test "a word knows where it is and how it was written" {
  expect split_text("é ex-IT")[2]
    == Word { key: "it", span: Span { start: 5, end: 7 }, is_capitals: true, follows_hyphen: true }
}

test "words are in order, and inside their text" (text: Text) {
  var end = 0
  for word in split_text(text) {
    expect end <= word.span.start < word.span.end <= text.char_count()
    end = word.span.end
  }
}

test "the cursor steps by words" {
  story = plain_draft("a 42-year-old\n\nclerk")
  expect [0, 2, 15].map(at => next_word(story, at)) == [2, 15, 20]
  expect [0, 5, 15].map(at => previous_word(story, at)) == [0, 2, 2]
}
