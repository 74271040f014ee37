import extra/tui
import ./fixtures { plain_draft }

test "the cursor steps over a letter and its accent together" {
  story = plain_draft("ae\u{301}b")
  expect next_char(story, 1) == 3 and previous_char(story, 3) == 1
  expect next_char(story, 4) == 4 and previous_char(story, 0) == 0
}

test "a character that's spared the test for joining takes room, and joins no letter or emoji" {
  for code in 0xa0..0x10000 {
    char = Char.of(u32(code)) else continue
    if may_join(char) { continue }
    expect width_alone(char) > 0 and tui.display_width("{char}") == width_alone(char)
    expect unicode.grapheme_count("x{char}👍{char}{char}") == 5
  }
}
