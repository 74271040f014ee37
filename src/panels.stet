// The two panels below the story: what was recognized about a source, and the crowd that's left.
import extra/term_ui as ui
import extra/tui { Run }
import ./app { App }
import ./reading { Tally }
import ./screen { panel_rows }
import ./styles

// Inside the border.
const inner_rows = panel_rows - 2

pub fn show(app: App) {
  tally = app.tally()
    else return ui.panel("No source yet", height: :fixed(panel_rows), padding: (1, 0), () => {
      ui.text(
        "Nothing is counted until a passage is tagged. Move to a sentence about an unnamed speaker, and press a capital letter, such as A, to stand for them."
      )
    })

  ui.row(height: :fixed(panel_rows), () => {
    ui.panel("Recognized about {Char(tally.source)}", width: :fill, () => details(app, tally))
    ui.panel(
      headline(app, tally.count),
      width: :fill,
      padding: (1, 0),
      () => crowd_left(app, tally),
    )
  })
}

pub fn headline(app: App, count: Size) -> Text {
  warning = if app.book.is_too_small(count) { ": fewer than {app.book.minimum}!" } else { "" }
  "{count} of {app.book.staff.people.size} {if count == 1 { "fits" } else { "fit" }}{warning}"
}

// A list that's too long for the panel follows the cursor.
fn details(app: App, tally: Tally) {
  total = tally.mentions.size
  if total == 0 {
    return ui.text("No details were recognized in these passages.", style: styles.muted)
  }

  shown = if total > inner_rows { inner_rows - 1 } else { total }
  reached = tally.mentions.partition_point(mention => mention.span.start <= app.cursor)
  first = max(reached - shown, 0)
  for index in first..first + shown { detail_line(app, tally, index) }
  if shown < total {
    ui.label("     and {total - shown} more: l lists them all", style: styles.muted)
  }
}

// The count after a detail, what the detail was taken to mean, and the story's words for it.
pub fn detail_line(app: App, tally: Tally, index: Size, wraps: Bool = false) {
  mention = tally.mentions[index]
  count = tally.counts[index]
  column = app.book.phrases.columns[mention.detail.column]
  ui.styled_text(
    [
      Run { text: if mention.span.has(app.cursor) { "›" } else { " " } },
      Run { text: "{count}".pad_start(3), style: styles.for_count(app.book, count) },
      Run { text: " {column.name}: " },
      Run {
        text: app.book.phrases.meaning(mention.detail),
        style: styles.for_source(tally.source),
      },
      Run { text: " “{app.story().quote(mention.span)}”", style: styles.muted },
    ],
    wraps: wraps,
  )
}

fn crowd_left(app: App, tally: Tally) {
  if tally.count == 0 {
    ui.text("Details conflict, or one is misread.", style: styles.alarm)
  }

  ui.text("That's only what was recognized. What a source saw or said can name them too.")
  dots(app, tally.count)
}

// A dot for each person, or for each few if the roster is too large for that.
fn dots(app: App, count: Size) {
  ui.canvas((edit frame) => {
    across = frame.columns
    room = across * (frame.rows - 1)
    if room <= 0 { return }

    total = app.book.staff.people.size
    people_per_dot = max(total.ceil_div(room), 1)
    for dot in 0..total.ceil_div(people_per_dot) {
      (mark, style) = if dot < count.ceil_div(people_per_dot) {
        ("●", styles.for_count(app.book, count))
      } else {
        ("·", styles.muted)
      }

      frame.put(dot % across, 1 + dot / across, mark, style)
    }
  })
}
