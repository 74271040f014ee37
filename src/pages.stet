// The pages that are shown in place of the story.
import unicode
import extra/term_ui as ui
import ./app { App }
import ./crowd { Detail }
import ./panels
import ./reading { Tally }
import ./screen { Page }
import ./styles

const key_guide: List<(Text, Text)> = [
  ("arrows, w, b", "Move by a character, a row or a word"),
  ("n, p", "Go to the next or the previous detail"),
  ("Tab", "Go to the next source"),
  ("Space", "Start a selection, or drop it"),
  ("A to Z", "Tag the selection, or else the sentence's untagged words, as about that source"),
  ("x", "Untag the selection, or else the passage"),
  ("+", "Pin a meaning to the selection, or else the word: choose a column, and then a value"),
  ("-", "Dismiss the detail at the cursor as not about its source, bring it back, or remove a pin"),
  ("1 to 6", "Use that broader phrase, when the crowd is too small"),
  ("d", "Make the deletion that helps most"),
  ("i", "Type into the story, until Esc"),
  ("Delete", "Delete the selection, or else one character"),
  ("u, y", "Undo, and redo"),
  ("l", "List all that was recognized or pinned about the source"),
  ("r", "Show the people on the roster who still fit"),
  ("s, q", "Save, and quit"),
]

pub fn show(app: App, page: Page) {
  match page {
    :details => if app.tally() is some(tally) { all_details(app, tally) }
    :roster => roster(app)
    :help => help()
  }
}

fn all_details(app: App, tally: Tally) {
  title = "Recognized about {Char(tally.source)}, with the count after each detail"
  entries = panels.entries_of(tally)
  ui.panel(title, height: :fill, () => {
    if entries.is_empty() { ui.text("No details were recognized in these passages.") }
    ui.scroll_list(
      "details",
      entries.size,
      index => panels.detail_line(app, tally.source, entries[index], wraps: true),
    )
  })
}

fn roster(app: App) {
  staff = app.book.staff
  var details = List<Detail>(), title = "The roster"
  if app.tally() is some(tally) {
    details = tally.details()
    title = "Who could be {Char(tally.source)}? {panels.headline(app, tally.count)}"
  }

  var fitting = List<Size>(), widths = staff.headings.map(heading => unicode.display_width(heading))
  for at, person in staff.people {
    if not person.fits_each(details) { continue }
    fitting.push(at)
    for column, cell in staff.rows[at] {
      widths[column] = max(widths[column], unicode.display_width(cell))
    }
  }

  ui.panel(title, height: :fill, () => {
    ui.label(table_row(staff.headings, widths), style: styles.strong)
    ui.scroll_list(
      "roster",
      fitting.size,
      index => ui.label(table_row(staff.rows[fitting[index]], widths)),
    )
  })
}

fn table_row(cells: [Text], widths: [Int]) -> Text {
  var row = ""
  for column, cell in cells { row.add("{unicode.fit(cell, widths[column])} ") }
  copy row.trim_end()
}

fn help() {
  ui.panel("Keys", height: :fill, padding: (1, 0), () => ui.scroll("help", () => {
    for (key, action) in key_guide {
      ui.row(() => {
        ui.label(key, style: styles.strong, width: :fixed(14))
        ui.text(action, width: :fill)
      })
    }

    ui.separator()
    ui.text(
      "Tagged passages are in color, and recognized or pinned details are underlined. One that's underlined but not in color isn't counted, and nor is a dim one, which is dismissed. The margin has each source's letter, and how many people still fit after each detail. A ! marks a crowd that's too small, and a + that the row has more sources. In the title, a ? marks one that would be too small if a denial was misread."
    )
  }))
}
