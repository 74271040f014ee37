// Wraps a draft into rows, and converts between positions in it and places on the screen.
import unicode
import ./draft { Draft, Span }

// A control character is drawn as one cell, and an accent as part of the letter before it.
pub fn width_of(char: Char) -> Size {
  if Int(char) < 0xa0 { 1 } else { unicode.char_width(char) }
}

// Every position in the draft, including its end, belongs to exactly one row.
pub type Layout { pub readonly rows: List<Span> } where rows.size > 0

// The space or line break that ends a row may take one column more than `width`.
pub fn Layout.new(story: Draft, width: Size) -> Layout {
  var rows = List<Span>(), start = 0
  while row_end(story, start, width) is some(end) {
    rows.push(Span { start, end })
    start = end
  }

  rows.push(Span { start, end: story.size() })
  Layout { rows }
}

// Returns none if the row is the last.
fn row_end(story: Draft, start: Size, width: Size) -> Size? {
  var used = 0, after_space: Size? = none
  for at in start..story.size() {
    char = story.cells[at].char
    if char == '\n' { return at + 1 }
    used += width_of(char)
    if char == ' ' { after_space = at + 1 }
    if used > width and at > start and width_of(char) > 0 { return after_space else at }
  }

  none
}

pub fn Layout.row_of(self, position: Size) -> Size {
  @rows.partition_point(row => row.start <= position) - 1
}

pub fn Layout.column_of(self, story: Draft, position: Size) -> Size {
  story.cells[@rows[@row_of(position)].start..position].sum(cell => width_of(cell.char))
}

// Returns the position that's drawn at this column, or the row's last if the row is shorter.
pub fn Layout.position_at(self, story: Draft, row: Size, column: Size) -> Size {
  span = @rows[row]
  var used = 0
  for at in span.start..span.end {
    used += width_of(story.cells[at].char)
    if used > column { return at }
  }

  if row == @rows.size - 1 { span.end } else { previous_char(story, span.end) }
}

pub fn next_char(story: Draft, position: Size) -> Size {
  if position == story.size() { return position }
  story.run_end(position + 1, cell => width_of(cell.char) == 0)
}

pub fn previous_char(story: Draft, position: Size) -> Size {
  story.cells[..position].find_last_where(cell => width_of(cell.char) > 0) else 0
}

pub fn next_word(story: Draft, position: Size) -> Size {
  word_end = story.run_end(position, cell => not cell.char.is_space())
  story.run_end(word_end, cell => cell.char.is_space())
}

pub fn previous_word(story: Draft, position: Size) -> Size {
  word_end = story.run_start(position, cell => cell.char.is_space())
  story.run_start(word_end, cell => not cell.char.is_space())
}
