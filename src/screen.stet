// The state of the interface around the editor, and how the terminal's space is shared out.
import ./app { App, Correction }
import ./draft { Span }
import ./layout { Layout }

pub type Page = details | roster | help

pub data SaveRequest { then_quits: Bool = false, overwrites: Bool = false }

// What the status line is asking, to be answered with y or n.
pub type Question = save_before_quitting | overwrite(SaveRequest)

// What's being chosen: a column for the words that are to be pinned and then a meaning in it, or
// one of the corrections at the cursor.
pub type Menu = column(Span) | meaning(Span, Size) | correction(List<Correction>)

pub data Screen {
  app: App,
  question: Question? = none,
  save_request: SaveRequest? = none,  // for main to carry out
  page: Page? = none,                 // what's shown in place of the story
  menu: Menu? = none,                 // which is also shown in place of the story
  chosen: Size = 0,                   // the menu's highlighted line
  typed: Text = "",                   // the number or range that's being typed in the menu
  is_typing: Bool = false,            // whether letters go into the story, and aren't commands
  top_row: Size = 0,
  // The column that Up and Down aim for, so that a short row doesn't pull the cursor left for good.
  goal_column: Size? = none,
}

pub const margin_width = 14
pub const min_columns = 60
pub const min_rows = 20

// The size of the part that shows the story's text.
pub data Viewport { width: Size, height: Size }

// Room for the title, the status line and the keys.
const bar_rows = 3
pub const panel_rows = 11

// How many broader phrases fit in a panel, with its border, two headings and the deletion.
pub const most_phrases = panel_rows - 5

pub fn viewport_in(columns: Size, rows: Size) -> Viewport? {
  if columns < min_columns or rows < min_rows { return none }

  // The margin has a rule beside it, and the cursor needs a column after a full row.
  Viewport { width: columns - margin_width - 3, height: rows - bar_rows - panel_rows }
}

// Rows that are kept in view above and below the cursor, so that a changed sentence can be reread.
const context_rows = 2

// The first row to show, which moves no further than it has to.
pub fn Screen.first_row(self, layout: Layout, viewport: Viewport) -> Size {
  row = layout.row_of(@app.cursor)
  last_top = max(layout.rows.size - viewport.height, 0)
  top = max(min(@top_row, row - context_rows), row + context_rows + 1 - viewport.height)
  top.clamp(0, last_top)
}
