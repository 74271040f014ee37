import ./fixtures { plain_draft }

fn wrapped(text: Str, width: Size) -> List<Text> {
  story = plain_draft(text)
  Layout.new(story, width).rows.map(row => story.text(row))
}

test "rows break after spaces and line breaks, and inside a word that's too long" {
  expect wrapped("one two three\n\nfour", 7) == ["one two ", "three\n", "\n", "four"]
  expect wrapped("abcdefg\n", 3) == ["abc", "def", "g\n", ""]
  expect wrapped("", 3) == [""]
}

test "wide characters take two columns, and accents none" {
  expect wrapped("日本語", 5) == ["日本", "語"]
  expect wrapped("e\u{301}e\u{301}e", 2) == ["e\u{301}e\u{301}", "e"]
}

test "a column past the end of a row gives that row's last position" {
  story = plain_draft("one\ntwo")
  layout = Layout.new(story, 10)
  expect layout.position_at(story, 0, 9) == 3 and layout.position_at(story, 1, 9) == 7
}

test "the rows hold all of the text, and a character is found where it's drawn" (
  text: Text,
  width: u8,
) {
  expect wrapped(text, width).join("") == text

  story = plain_draft(text)
  layout = Layout.new(story, width)
  for char in chars_in(story, story.whole()) {
    if width_of(story, char) == 0 { continue }
    at = char.start
    expect layout.position_at(story, layout.row_of(at), layout.column_of(story, at)) == at
  }
}
