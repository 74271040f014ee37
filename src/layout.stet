// Wraps a draft into rows, and converts between positions in it and places on the screen.
import unicode
import extra/tui
import ./draft { Draft, Span }

// A control character is drawn as one cell, and an accent as part of the letter before it.
fn width_alone(char: Char) -> Size {
  if Int(char) < 0xa0 { 1 } else { unicode.char_width(char) }
}

fn is_invisible(char: Char) -> Bool {
  width_alone(char) == 0 and unicode.is_default_ignorable(char)
}

// An accent, a vowel sign or a skin tone, which belongs on the character before it.
fn needs_base(char: Char) -> Bool {
  may_join(char) and not is_invisible(char) and unicode.grapheme_count(" {char}") == 1
}

const ogham_space = '\u{1680}'  // which is a line, and not a blank

// The screen cuts a longer character short, so that's drawn in pieces, with spaces between them.
const most_parts = 15

// What's put on the screen for one character, as `next_char` finds them. The screen leaves out
// whatever takes no room, so an accent with no letter goes on a space, and any other such sign
// becomes a "?".
pub fn drawn(story: Draft, span: Span) -> Text {
  first = story.cells[span.start].char
  base = if first.is_space() and first != ogham_space {
    " ".repeat(width_alone(first))
  } else if needs_base(first) {
    " {first}"
  } else if width_alone(first) == 0 and not is_invisible(first) {
    "?"
  } else {
    "{first}"
  }

  rest = story.text(Span { start: span.start + 1, end: span.end })
  base + rest + if span.end - span.start == most_parts { " " } else { "" }
}

// How many columns that takes. An emoji's width isn't the sum of its parts', so the frame is asked.
pub fn width_of(story: Draft, span: Span) -> Size {
  first = story.cells[span.start].char
  if span.end == span.start + 1 and not may_join(first) { return width_alone(first) }
  tui.display_width(drawn(story, span))
}

// The characters that begin in a span.
pub fn chars_in(story: Draft, span: Span) -> List<Span> {
  var found = List<Span>(), start = span.start
  while start < span.end {
    end = next_char(story, start)
    found.push(Span { start, end })
    start = end
  }

  found
}

// Every position in the draft, including its end, belongs to exactly one row.
pub type Layout { pub readonly rows: List<Span> } where rows.size > 0

// The space or line break that ends a row may take one column more than `width`.
pub fn Layout.new(story: Draft, width: Size) -> Layout {
  var rows = List<Span>(), start = 0
  while row_end(story, start, width) is some(end) {
    rows.push(Span { start, end })
    start = end
  }

  rows.push(Span { start, end: story.size() })
  Layout { rows }
}

// Returns none if the row is the last.
fn row_end(story: Draft, start: Size, width: Size) -> Size? {
  var used = 0, after_space: Size? = none, at = start
  while at < story.size() {
    char = story.cells[at].char
    end = next_char(story, at)
    if char == '\n' { return end }
    columns = width_of(story, Span { start: at, end })
    used += columns
    if char == ' ' and columns == 1 { after_space = end }
    if used > width and at > start and columns > 0 { return after_space else at }
    at = end
  }

  none
}

pub fn Layout.row_of(self, position: Size) -> Size {
  @rows.partition_point(row => row.start <= position) - 1
}

pub fn Layout.column_of(self, story: Draft, position: Size) -> Size {
  before = Span { start: @rows[@row_of(position)].start, end: position }
  chars_in(story, before).sum(char => width_of(story, char))
}

// Returns the position that's drawn at this column, or the row's last if the row is shorter.
pub fn Layout.position_at(self, story: Draft, row: Size, column: Size) -> Size {
  span = @rows[row]
  var used = 0
  for char in chars_in(story, span) {
    used += width_of(story, char)
    if used > column { return char.start }
  }

  if row == @rows.size - 1 { span.end } else { previous_char(story, span.end) }
}

// Passes over one character as a reader sees it, such as a letter with its accents or a whole
// emoji.
pub fn next_char(story: Draft, position: Size) -> Size {
  if position == story.size() { return position }
  var end = position + 1
  while end < story.size()
      and may_join(story.cells[end].char)
      and is_one_char(story, Span { start: position, end: end + 1 }) {
    end += 1
  }

  end
}

// The commonest characters join nothing before them, which spares most text a slower test.
fn may_join(char: Char) -> Bool {
  if Int(char) < 0x300 { return false }
  match char {
    '\u{370}'..='\u{482}' => false                              // Greek and Cyrillic
    '\u{5d0}'..='\u{5ea}' | '\u{620}'..='\u{64a}' => false      // Hebrew and Arabic
    '\u{2010}'..='\u{2027}' => false                            // dashes and quotation marks
    '\u{3041}'..='\u{3096}' | '\u{30a0}'..='\u{9fff}' => false  // Japanese and Chinese
    '\u{ac00}'..='\u{d7a3}' => false                            // Korean
    else => true
  }
}

// Whether a span is still one character with its last cell.
fn is_one_char(story: Draft, span: Span) -> Bool {
  first = story.cells[span.start].char
  if first == '\n' or span.end - span.start > most_parts { return false }
  if is_invisible(story.cells[span.end - 1].char) { return true }
  (width_alone(first) > 0 or needs_base(first)) and unicode.grapheme_count(story.text(span)) == 1
}

pub fn previous_char(story: Draft, position: Size) -> Size {
  start = story.cells[..position].find_last_where(cell => not may_join(cell.char)) else 0
  chars_in(story, Span { start, end: position }).last()?.start else 0
}

pub fn next_word(story: Draft, position: Size) -> Size {
  word_end = story.run_end(position, cell => not cell.char.is_space())
  story.run_end(word_end, cell => cell.char.is_space())
}

pub fn previous_word(story: Draft, position: Size) -> Size {
  word_end = story.run_start(position, cell => cell.char.is_space())
  story.run_start(word_end, cell => not cell.char.is_space())
}
