// How emoji, accents and other characters are drawn, moved over and deleted.
import unicode
import extra/tui { Frame }
import ../fixtures { Speaker }
import ../keystrokes { backspace, delete, right }
import ./helpers { Player }

test "an emoji with a variation selector is drawn, and Right passes over it in one press" {
  symbol = each("⚠️", "❤️", "✔️", "®️", "1️⃣")
  story = "She texted \"{symbol} seals failed\" and \"❤️\"."
  var player = Player(story)
  expect player.press(right.repeat(12)).lines()[1].ends_with("│ {story}")
  expect player.frame().cursor == (28, 1)
  _ = player.press(right)
  expect player.frame().cursor == (30, 1) and player.marked_up() == story
}

// Things that a reader sees as one character.
table Symbol | text: Str {
  letter     | "x"
  accented   | "e\u{301}"
  wide       | "日"
  syllable   | "\u{1100}\u{1161}\u{11a8}"
  conjunct   | "क्षि"
  warning    | "⚠\u{fe0f}"
  plain      | "⚠\u{fe0e}"
  keycap     | "1\u{fe0f}\u{20e3}"
  smile      | "😀"
  toned      | "👍🏽"
  pointing   | "☝🏽"
  flag       | "🇫🇷"
  england    | "🏴\u{e0067}\u{e0062}\u{e0065}\u{e006e}\u{e0067}\u{e007f}"
  family     | "👨\u{200d}👩\u{200d}👧"
  burning    | "❤\u{fe0f}\u{200d}🔥"
  shaking    | "🙂\u{200d}↔\u{fe0f}"
  space      | " "
  bare_mark  | " \u{301}"
  ogham      | "\u{1680}"
  line_break | "\n"
}

// The story's rows on the screen, without the margin.
fn story_rows(frame: Frame) -> List<Text> {
  frame.text().lines()[1..frame.rows - 13].map(line => {
    copy (line.cut_text("│").1 else panic("it has a rule")).trim_prefix(" ")
  })
}

fn without_blanks(text: Str) -> Text { text.replace(" ", "").replace("\n", "") }

test "every symbol is on the screen, and Left and Right put the cursor on each in turn" (
  parts: List<(Symbol, Bool)>,
  indent: u8,
) {
  lead = "x".repeat(indent % 44)  // So that any of them can end a row.
  symbols = parts.first_items(12).map(part => part.0.text)
  tagged = parts.first_items(12).map(((symbol, is_tagged)) => {
    (if is_tagged { Speaker.first } else { Speaker.nobody }).tagging(symbol.text)
  })

  var player = Player(lead + tagged.join(""), (60, 30))
  rows = story_rows(player.frame())
  expect without_blanks(rows.join("")) == without_blanks(lead + symbols.join(""))

  _ = player.press(right.repeat(lead.size))
  var visited = List<(Int, Int)?>()
  for symbol in symbols {
    some((column, row)) = player.frame().cursor else panic("there's a cursor")
    before = unicode.truncate(rows[row - 1], column - 16, "")
    expect rows[row - 1][before.size..].starts_with(if symbol.is_blank() { "" } else { symbol })
    visited.push((column, row))
    _ = player.press(right)
  }

  expect player.screen.app.cursor == player.screen.app.story().size()
  for place in reverse visited {
    _ = player.press(keystrokes.left)
    expect player.frame().cursor == place
  }
}

test "a symbol is deleted whole, by any key" {
  symbol = each(Symbol.all)
  var player = Player("({symbol.text})")
  _ = player.press(right + each(delete, " {delete}", "{right}i{backspace}"))
  expect player.marked_up() == "()"
}

fn is_visible(char: Char) -> Bool {
  not char.is_unsafe_to_print()
    and not unicode.is_default_ignorable(char)
    and char != ' '
    and (not char.is_space() or char == '\u{1680}')
}

// Every visible character is drawn, in order, apart from a "?" for one that a frame can't draw.
fn expect_all_drawn(text: Str) {
  var player = Player("", (60, 60))
  player.screen.app.insert(text)
  drawn = story_rows(player.frame()).join("").char_list()
  var left = drawn.filter(is_visible)
  for char in text.char_list().filter(is_visible) {
    needs_stand_in = tui.display_width(" {char}") == 1 and unicode.grapheme_count(" {char}") == 2
    at = left.find_where(each => each == char or (needs_stand_in and each == '?'))
    expect at is some(found) and left[..found].all(each => each == '?')
    left.remove_range(0, (at else 0) + 1)
  }

  expect left.all(each => each == '?')
}

// Pieces of symbols, and characters that take no room or aren't drawn as they are.
const fragments: List<Char> = "x1 \n\t\x01\u{a0}\u{2028}\u{3000}⚠👍🏽🇫\u{fe0f}\u{20e3}\u{200d}\u{200b}\u{200e}\u{202e}\u{301}\u{600}\u{1161}क\u{94d}\u{93e}".char_list()

test "no visible character is hidden, whatever it's next to" (choices: List<u8>, text: Text) {
  chars = choices.first_items(40).map(choice => fragments[Int(choice) % fragments.size])
  expect_all_drawn(chars.map(char => "{char}").join(""))
  expect_all_drawn(text.first_bytes(40))
}

test "no visible character is hidden in a long run of any two fragments" {
  first = each(fragments)
  for second in fragments { expect_all_drawn("👍" + "{first}{second}".repeat(20) + "x") }
}
