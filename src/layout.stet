// Wraps a draft into rows, and converts between positions in it and places on the screen.
import extra/tui
import ./characters {
  chars_in, is_invisible, may_join, most_parts, needs_base, next_char, previous_char, width_alone,
}
import ./draft { Draft, Span }

const ogham_space = '\u{1680}'  // which is a line, and not a blank

// What's put on the screen for one character, as `next_char` finds them. The screen leaves out
// whatever takes no room, so an accent with no letter goes on a space, and any other such sign
// becomes a "?".
pub fn drawn(story: Draft, span: Span) -> Text {
  first = story.cells[span.start].char
  base = if first.is_space() and first != ogham_space {
    " ".repeat(width_alone(first))
  } else if needs_base(first) {
    " {first}"
  } else if width_alone(first) == 0 and not is_invisible(first) {
    "?"
  } else {
    "{first}"
  }

  rest = story.text(Span { start: span.start + 1, end: span.end })
  base + rest + if span.end - span.start == most_parts { " " } else { "" }
}

// How many columns that takes. An emoji's width isn't the sum of its parts', so the frame is asked.
pub fn width_of(story: Draft, span: Span) -> Size {
  first = story.cells[span.start].char
  if span.end == span.start + 1 and not may_join(first) { return width_alone(first) }
  tui.display_width(drawn(story, span))
}

// Every position in the draft, including its end, belongs to exactly one row.
pub type Layout { pub readonly rows: List<Span> } where rows.size > 0

// The space or line break that ends a row may take one column more than `width`.
pub fn Layout.new(story: Draft, width: Size) -> Layout {
  var rows = List<Span>(), start = 0
  while row_end(story, start, width) is some(end) {
    rows.push(Span { start, end })
    start = end
  }

  rows.push(Span { start, end: story.size() })
  Layout { rows }
}

// Returns none if the row is the last.
fn row_end(story: Draft, start: Size, width: Size) -> Size? {
  var used = 0, after_space: Size? = none, at = start
  while at < story.size() {
    char = story.cells[at].char
    end = next_char(story, at)
    if char == '\n' { return end }
    columns = width_of(story, Span { start: at, end })
    used += columns
    if char == ' ' and columns == 1 { after_space = end }
    if used > width and at > start and columns > 0 { return after_space else at }
    at = end
  }

  none
}

pub fn Layout.row_of(self, position: Size) -> Size {
  @rows.partition_point(row => row.start <= position) - 1
}

pub fn Layout.column_of(self, story: Draft, position: Size) -> Size {
  before = Span { start: @rows[@row_of(position)].start, end: position }
  chars_in(story, before).sum(char => width_of(story, char))
}

// Returns the position that's drawn at this column, or the row's last if the row is shorter.
pub fn Layout.position_at(self, story: Draft, row: Size, column: Size) -> Size {
  span = @rows[row]
  var used = 0
  for char in chars_in(story, span) {
    used += width_of(story, char)
    if used > column { return char.start }
  }

  if row == @rows.size - 1 { span.end } else { previous_char(story, span.end) }
}
