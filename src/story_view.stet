// Draws the story, and the margin that counts how many people still fit after each detail.
import extra/tui { Frame, Run, Style }
import ./app { App }
import ./characters { chars_in }
import ./dismissals
import ./draft { Span }
import ./layout { Layout, drawn, width_of }
import ./reading { Tally }
import ./screen { Screen, Viewport, margin_width }
import ./styles

const text_column = margin_width + 2

pub fn draw(edit frame: Frame, screen: Screen, viewport: Viewport) {
  app = screen.app
  layout = Layout.new(app.story(), viewport.width)
  top = screen.first_row(layout, viewport)
  for line in 0..viewport.height {
    frame.put(margin_width, line, "│", styles.muted)
    row = layout.rows.get(top + line) else continue
    draw_margin(edit frame, line, app, row)
    draw_text(edit frame, line, app, row)
  }

  frame.cursor =
    (text_column + layout.column_of(app.story(), app.cursor), layout.row_of(app.cursor) - top)
}

fn draw_text(edit frame: Frame, line: Size, app: App, row: Span) {
  story = app.story()
  mentions =
    app.reading.mentions.filter(each => each.span.start < row.end and each.span.end > row.start)
  selected = app.selected()
  var column = text_column
  for char in chars_in(story, row) {
    at = char.start
    is_detail = mentions.any(mention => mention.span.has(at))
    var style = match story.cells[at].source {
      some(source) => {
        is_counted =
          mentions.any(each => each.span.has(at) and not dismissals.hides(story, each, source))
        Style {
          ..styles.for_source(source),
          italic: true,
          bold: is_counted,
          dim: is_detail and not is_counted,
          underline: is_detail,
        }
      }
      none => Style { underline: is_detail }
    }

    style.reverse = selected is some(span) and span.has(at)
    frame.put(column, line, drawn(story, char), style)
    column += width_of(story, char)
  }
}

// Each source on the row has its letter, and then the count after each of its details there.
fn draw_margin(edit frame: Frame, line: Size, app: App, row: Span) {
  cells = app.story().cells[row.start..row.end]
  tallies = app.reading.tallies.filter(
    tally => cells.any(cell => cell.source == tally.source) or not counts_in(tally, row).is_empty()
  )
  var margin = Frame.new((margin_width, 1))
  margin.put_row(0, 0, fitted_runs(app, tallies, row))
  frame.put_frame(0, line, margin)
}

// Leaves out the earliest counts, and then the largest crowds, for which it puts a +.
fn fitted_runs(app: App, tallies: [Tally], row: Span) -> List<Run> {
  for most in reverse 1..margin_width / 2 {
    runs =
      tallies.flat_map(tally => margin_runs(app, tally, counts_in(tally, row).last_items(most)))
    if tui.row_width(runs) <= margin_width { return runs }
  }

  more = Run { text: " +", style: styles.muted }
  var kept = List<Run>()
  for tally in tallies.sorted_by(each => counts_in(each, row).last() else Size.largest()) {
    longer = kept + margin_runs(app, tally, counts_in(tally, row).last_items(1))
    if tui.row_width(longer + [more]) > margin_width { break }
    kept = longer
  }

  kept + [more]
}

fn counts_in(tally: Tally, row: Span) -> List<Size> {
  first = tally.mentions.partition_point(mention => mention.span.start < row.start)
  end = tally.mentions.partition_point(mention => mention.span.start < row.end)
  tally.counts[first..end]
}

fn margin_runs(app: App, tally: Tally, counts: [Size]) -> List<Run> {
  var runs: List<Run> = [
    Run { text: " {Char(tally.source)}", style: styles.for_source(tally.source) },
  ]
  for index, count in counts {
    runs.push(Run { text: if index == 0 { " " } else { "›" }, style: styles.muted })
    runs.push(Run { text: "{count}", style: styles.for_count(app.book, count) })
  }

  if counts.last() is some(last) and app.book.is_too_small(last) {
    runs.push(Run { text: "!", style: styles.alarm })
  }

  runs
}
