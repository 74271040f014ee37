import ./fixtures { plain_draft }

fn wrapped(text: Str, width: Size) -> List<Text> {
  story = plain_draft(text)
  Layout.new(story, width).rows.map(row => story.text(row))
}

test "rows break after spaces and line breaks, and inside a word that's too long" {
  expect wrapped("one two three\n\nfour", 7) == ["one two ", "three\n", "\n", "four"]
  expect wrapped("abcdefg\n", 3) == ["abc", "def", "g\n", ""]
  expect wrapped("", 3) == [""]
}

test "wide characters take two columns, and accents none" {
  expect wrapped("日本語", 5) == ["日本", "語"]
  expect wrapped("e\u{301}e\u{301}e", 2) == ["e\u{301}e\u{301}", "e"]
}

test "the cursor steps over a letter and its accent together" {
  story = plain_draft("ae\u{301}b")
  expect next_char(story, 1) == 3 and previous_char(story, 3) == 1
  expect next_char(story, 4) == 4 and previous_char(story, 0) == 0
}

test "the cursor steps by words" {
  story = plain_draft("a 42-year-old\n\nclerk")
  expect [0, 2, 15].map(at => next_word(story, at)) == [2, 15, 20]
  expect [0, 5, 15].map(at => previous_word(story, at)) == [0, 2, 2]
}

test "a column past the end of a row gives that row's last position" {
  story = plain_draft("one\ntwo")
  layout = Layout.new(story, 10)
  expect layout.position_at(story, 0, 9) == 3 and layout.position_at(story, 1, 9) == 7
}

test "the rows hold all of the text, and a character is found where it's drawn" (
  text: Text,
  width: u8,
) {
  expect wrapped(text, width).join("") == text

  story = plain_draft(text)
  layout = Layout.new(story, width)
  for char in chars_in(story, story.whole()) {
    if width_of(story, char) == 0 { continue }
    at = char.start
    expect layout.position_at(story, layout.row_of(at), layout.column_of(story, at)) == at
  }
}

test "a character that's spared the test for joining takes room, and joins no letter or emoji" {
  for code in 0xa0..0x10000 {
    char = Char.of(u32(code)) else continue
    if may_join(char) { continue }
    expect width_alone(char) > 0 and tui.display_width("{char}") == width_alone(char)
    expect unicode.grapheme_count("x{char}👍{char}{char}") == 5
  }
}
